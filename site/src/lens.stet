// Takes the sea to the screen. Cells have no gaps between them, so the lens also has each group
// huddle toward its center and sway a little, which opens lanes of dark water around it.
import math { tau }
import ./counts { Level, top_level }
import ./easing { ramp }
import ./geometry { Point, Rectangle, Square }
import ./groups { Group }
import ./noise { noise }

// The canvas in pixels, the square of it in which swarms are framed, and what's in front of it.
pub data Screen { width: F64, height: F64, porthole: Square, covers: List<Rectangle> = [] }

// Whether all of this is on the canvas, with nothing in front of it.
pub fn Screen.shows(self, area: Rectangle) -> Bool {
  Rectangle { left: 0.0, top: 0.0, right: @width, bottom: @height }.encloses(area)
    and not @covers.any(cover => cover.overlaps(area))
}

// A group, as it appears on the screen. Its `tint` is from about -1 to 1.
pub data Patch { group: Group, at: Point, tint: F64 = 0.0 }

// What all the groups of one level share. `side` is in pixels before any huddling, and `scale` is
// the pixels to a unit inside such a group.
pub data Tier { side: F64, scale: F64, liveliness: F64 }

pub type Lens {
  pub readonly screen: Screen,
  pub readonly time: F64,
  // A group is divided once its parts would be this many pixels across.
  pub readonly grain: F64,
  pub readonly tiers: List<Tier>,
  view: Square,
}
  claim @tiers.size == top_level + 1

// About how many patches a screen that's full of shrimp may be divided into.
const most_patches = 3600.0
pub const tightest_huddle = 0.13

pub fn Lens.new(view: Square, screen: Screen, time: F64 = 0.0) -> Lens {
  grain = max((screen.width * screen.height / most_patches).sqrt(), 10.0)
  zoom = screen.porthole.side / view.side
  var tiers = List<Tier>(), scale = zoom
  for level in reverse 0..=top_level {
    side = zoom * geometry.side(level)

    // A group that's larger than the screen keeps still, or it would carry off what's in view.
    freedom = ramp((side / screen.porthole.side).ln(), 0.8, -1.2)
    scale *= 1.0 - tightest_huddle * freedom
    tiers.push(Tier { side, scale, liveliness: freedom * ramp(side, grain, 3.0 * grain) })
  }

  Lens { screen, time, grain, tiers: tiers.reversed(), view }
}

// Places a whole swarm just where it would be inside a larger one.
pub fn Lens.place_swarm(self, swarm: Group) -> Patch {
  claim result.group == swarm

  sea = groups.swarm(counts.max_count)
  offset = geometry.center(sea).minus(@view.center).times(@tiers[0].side)
  outermost = Patch { group: sea, at: @screen.porthole.center.plus(offset) }
  Patch { ..@descend(outermost, 1, swarm.level), group: swarm }
}

// Places all of a swarm's groups of one level, in order.
pub fn Lens.place_groups(self, swarm: Group, level: Level) -> List<Patch> {
  var all: List<Patch> = [@place_swarm(swarm)]
  while all[0].group.level > level {
    all = all.flat_map(whole => whole.group.parts().map(part => @place_part(whole, part)))
  }

  all
}

// Finds the group of this level, within a patch, that holds the shrimp with this number.
pub fn Lens.descend(self, from: Patch, number: Int, level: Level) -> Patch {
  require from.group.holds(number) and level <= from.group.level

  claim result.group.holds(number) and result.group.level == level

  var patch = from
  while patch.group.level > level {
    part = patch.group.parts().first_where(it => it.holds(number)) else panic("not in this group")
    patch = @place_part(patch, part)
  }

  patch
}

pub fn Lens.place_part(self, whole: Patch, part: Group) -> Patch {
  offset = geometry.center(part).minus(geometry.center(whole.group))
  liveliness = @tiers[part.level].liveliness
  chance = noise(part.rank, part.level)
  phase = @time * (0.5 + 0.4 * chance) + 37.0 * tau * chance
  sway = Point { x: phase.cos(), y: (1.3 * phase).sin() }.times(@sway(part.level))
  Patch {
    group: part,
    at: whole.at.plus(offset.times(@tiers[whole.group.level].scale)).plus(sway),
    tint: whole.tint + (chance - 0.5) * liveliness,
  }
}

// How many pixels a group of this level may sway from its seat, both across and down.
pub fn Lens.sway(self, level: Level) -> F64 { 0.03 * @tiers[level].side * @tiers[level].liveliness }

// The same view, with every group in its seat.
pub fn Lens.without_sway(self) -> Lens {
  Lens { ..self, tiers: @tiers.map(tier => Tier { ..tier, liveliness: 0.0 }) }
}

// The side of a full group of this level as it's drawn, in pixels.
pub fn Lens.size(self, level: Level) -> F64 { @tiers[level].scale * geometry.side(level) }

// The side of a square that has the area of this many shrimp, in pixels before any huddling.
pub fn Lens.side_of_swarm(self, count: Int) -> F64 { @tiers[0].side * F64(count).sqrt() }

pub fn Lens.can_see(self, patch: Patch) -> Bool {
  margin = geometry.reach * @tiers[patch.group.level].side
  -margin < patch.at.x < @screen.width + margin and -margin < patch.at.y < @screen.height + margin
}
