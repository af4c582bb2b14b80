// Puts the labels of a swarm that a child might count in open water, where they hide no shrimp.
//
// The places are chosen with nothing swaying, and with room for any sway. So a label doesn't hop
// about or come and go while the camera is still.
import math
import ./countable { Countable }
import ./counts { Count, Level, top_level }
import ./geometry { Point, Square, rectangle_at }
import ./groups { Group }
import ./label_shapes {
  Label, Target, marker_radius, pill_height, pointer_length, ring_gap, ring_radius,
}
import ./lens { Lens, Patch }
import ./survey { Survey }
import ./usual_labels
import ./wording { briefly }

// However a shrimp is turned, its body is in this circle. These are shares of its size.
const body_radius = 0.52
const body_rise = 0.04

// The ways in which a label can be beside something. The first is below it.
const sides: List<Point> = List.filled_by(8, i => {
  angle = F64(i) * math.tau / 8.0
  Point { x: if i % 4 == 0 { 0.0 } else { angle.sin() }, y: angle.cos() }
})

data Disc { at: Point, radius: F64 }

// Where labels may go: in the porthole, wherever they can be seen, or even out of sight.
type Range = porthole | screen | anywhere

// Labels keep off the discs, which begin with the shrimp's bodies, and stay within the range.
data Water {
  still: Lens,
  shrimp: List<Patch>,
  sway: F64,  // How far a shrimp can stray from where it is in `still`, apart from its whole swarm.
  drift: F64,  // How far the whole swarm can stray, both across and down.
  discs: List<Disc>,
  range: Range,
  placed: List<Label> = [],
}

// Where to look for room for a swarm's labels, best first.
fn ranges_for(shrimp: Countable) -> List<Range> {
  if shrimp.is_in_porthole { [:porthole, :screen] } else { [:screen] }
}

// Labels the smallest groups that all have room, and then the lit swarm if that has.
pub fn for_countable_swarm(whole: Countable, lit: Int, lens: Lens) -> List<Label> {
  swarm = whole.swarm
  for range in ranges_for(whole) {
    for level in min(usual_labels.level_with_room(swarm.last, lens), swarm.level)..=swarm.level {
      var water = around(swarm, lens, range)
      if water.label_groups(water.still.place_groups(swarm, level)) {
        water.label_lit_swarm(Survey(swarm.last, lit, water.still))
        return water.placed.map(label => water.as_it_sways(label, lens.place_swarm(swarm), lens))
      }
    }
  }

  []
}

// Puts the lit swarm's count as near the top of the porthole as there's room, pointing at it.
pub fn for_countable_blue(lit: Countable, whole: Countable?, lens: Lens) -> Label? {
  claim if result is some(label) { label.kind == :lit and label.text == briefly(lit.swarm.last) }

  porthole = lens.screen.porthole
  top = porthole.center.minus(Point { y: porthole.side / 2.0 })
  wanted = Label { text: briefly(lit.swarm.last), at: top, kind: :lit }

  // Unless the larger swarm can be counted too, there may be no open water but what it's in.
  swarm = whole?.swarm else lit.swarm
  for range in ranges_for(lit) {
    var water = around(swarm, lens, range)
    if not water.place(wanted, copy water.discs) { continue }

    at = water.placed[0].at
    nearest = try water.shrimp[..lit.swarm.last].min_by(it => it.at.distance_to(at).ordered_bits())
    aim = nearest.at.toward(at, 0.4 * lens.size(0) / nearest.at.distance_to(at))
    label = Label { ..wanted, at, target: Target { at: aim, first: nearest.group.first } }
    return water.as_it_sways(label, lens.place_swarm(swarm), lens)
  }

  none
}

// Finds room for the visited shrimp's label, which moves with its ring. If there's none just below
// that, it points at the ring from the nearest open water.
pub fn beside_ring(usual: Label, visited: Patch, whole: Countable, lens: Lens) -> Label {
  claim result.kind == usual.kind and result.text == usual.text

  // This label sways within the swarm too, so it needs that much more room.
  var water = around(whole.swarm, lens, :screen)
  water.drift += water.sway
  for edit disc in water.discs { disc.radius += water.sway }
  number = visited.group.first
  ring = Disc { at: water.shrimp[number - 1].at, radius: ring_radius(lens) + ring_gap }

  water.discs[number - 1] = ring

  stray = visited.at.minus(ring.at)
  wanted = Label { ..usual, at: usual.at.minus(stray) }

  // Right below another shrimp, it would be taken for that one's number. If all else fails, there's
  // room above the highest shrimp.
  for range in [Range.screen, Range.anywhere] {
    water.range = range
    if water.place(wanted, [ring]) or water.place(wanted, copy water.discs, sides[1..]) { break }
  }

  if water.placed[0].at.distance_to(wanted.at) < 1.0 { return usual }
  at = water.placed[0].at.plus(stray)
  aim = visited.at.toward(at, ring_radius(lens) / visited.at.distance_to(at))
  Label { ..usual, at, target: Target { at: aim, first: number } }
}

// The numbers of the shrimp that have room for one, clear of the visited shrimp's ring and label.
pub fn for_neighbors(own: Label, visited: Patch, whole: Countable, lens: Lens) -> List<Label> {
  swarm = whole.swarm
  if usual_labels.level_with_room(swarm.last, lens) > 0 { return [] }
  var water = around(swarm, lens, :screen)
  seat = water.shrimp[visited.group.first - 1].at
  water.discs.push(Disc { at: seat, radius: ring_radius(lens) + ring_gap + water.sway })

  water.discs.push(Disc {
    at: seat.plus(own.at.minus(visited.at)),
    radius: own.width() / 2.0 + water.sway,
  })

  for i, patch in copy water.shrimp {
    _ = water.place(usual_labels.for_group(patch, water.shrimp, water.still), [water.discs[i]])
  }

  water.placed.map(label => water.as_it_sways(label, lens.place_swarm(swarm), lens))
}

fn around(swarm: Group, lens: Lens, range: Range) -> Water {
  // Labels go along with the whole swarm, so only the sway within it can bring a shrimp nearer.
  var sway = 0.0, drift = 0.0
  for level in 0..=top_level {
    if level < swarm.level {
      sway += 2.0.sqrt() * lens.sway(level)
    } else {
      drift += lens.sway(level)
    }
  }

  still = lens.without_sway()
  shrimp = still.place_groups(swarm, 0)
  discs = shrimp.map(it => Disc {
    at: it.at.minus(Point { y: body_rise * lens.size(0) }),
    radius: body_radius * lens.size(0) + sway,
  })

  Water { still, shrimp, sway, drift, discs, range }
}

// Returns false if one of them has no room.
fn Water.label_groups(edit self, all: [Patch]) -> Bool {
  // The last group goes first, since it may have a marker that the others have to keep off.
  for patch in reverse all {
    label = usual_labels.for_group(patch, @shrimp, @still)
    var own = copy @discs[patch.group.first - 1..patch.group.last]
    if label.marker() is some(marker) {
      radius = marker_radius + max(pointer_length, @sway)
      own = [Disc { at: marker.at, radius }]
      @discs.extend(own)
    }

    if not @place(label, own) { return false }
  }

  true
}

// The lit swarm is in the thick of the others, so its label points in from the nearest open water.
fn Water.label_lit_swarm(edit self, survey: Survey) {
  usual = usual_labels.for_lit_swarm(survey, @still) else return
  at = @shrimp[0].at
  _ = @place(Label { ..usual, at, target: Target { at, first: 1 } }, copy @discs[..@shrimp.size])
}

// Moves a label to the nearest clear place beside one of these discs, or else returns false.
fn Water.place(edit self, label: Label, beside: [Disc], allowed: [Point] = sides) -> Bool {
  half = label.half_spine()

  // A shrimp's number would be taken for its neighbor's if it weren't right below it.
  ways = if label.kind == :shrimp { sides[..1] } else { allowed }
  var places = beside.flat_map(disc => ways.map(way => {
    end = disc.at.plus(way.times(disc.radius + pill_height / 2.0 + 0.01))
    end.plus(Point { x: half * way.x.sign() })
  }))

  places.sort_by(at => at.distance_to(label.at).ordered_bits())
  at = places.first_where(it => @is_clear(it, half)) else return false
  @placed.push(Label { ..label, at })
  true
}

// `half` is half of the length of the pill's spine.
fn Water.is_clear(self, at: Point, half: F64) -> Bool {
  Square { center, side } = @still.screen.porthole
  swept = rectangle_at(at, 2.0 * (half + @drift) + pill_height, 2.0 * @drift + pill_height)
  is_in_range = match @range {
    :porthole => rectangle_at(center, side, side).encloses(swept) and @still.screen.shows(swept)
    :screen => @still.screen.shows(swept)
    :anywhere => true
  }

  is_in_range
    and @discs.all(disc => {
      (x, y) = (max((disc.at.x - at.x).abs() - half, 0.0), disc.at.y - at.y)
      reach = disc.radius + pill_height / 2.0
      x * x + y * y >= reach * reach
    })
    and @placed.all(other => {
      apart = other.at.minus(at)
      apart.y.abs() > pill_height + 1.0
        or apart.x.abs() > half + other.half_spine() + pill_height + 1.0
    })
}

// A label moves with the whole swarm, and what it points at moves with the shrimp that's there.
fn Water.as_it_sways(self, label: Label, swarm: Patch, lens: Lens) -> Label {
  at = label.at.plus(swarm.at.minus(@still.place_swarm(swarm.group).at))
  target = label.target.map(it => {
    drift = lens.descend(swarm, it.first, 0).at.minus(@shrimp[it.first - 1].at)
    Target { ..it, at: it.at.plus(drift) }
  })

  Label { ..label, at, target }
}
