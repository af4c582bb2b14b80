// Puts the labels of a swarm that a child might count in open water, where they hide no shrimp.
//
// The places are chosen with nothing swaying, and with room for any sway. So a label doesn't hop
// about or come and go while the camera is still.
import math
import ./countable { Countable }
import ./counts { Count, Level, top_level }
import ./geometry { Point, Square, rectangle_at }
import ./groups { Group }
import ./label_shapes {
  Label, Target, marker_radius, pill_height, pointer_length, ring_gap, ring_radius,
}
import ./lens { Lens, Patch }
import ./survey { Survey }
import ./usual_labels
import ./wording { briefly }

// However a shrimp is turned, its body is in this circle. These are shares of its size.
const body_radius = 0.52
const body_rise = 0.04

// The ways in which a label can be beside something. The first is below it.
const sides: List<Point> = List.filled_by(8, i => {
  angle = F64(i) * math.tau / 8.0
  Point { x: if i % 4 == 0 { 0.0 } else { angle.sin() }, y: angle.cos() }
})

data Disc { at: Point, radius: F64 }

fn Disc.widened(self, by: F64) -> Disc { Disc { at: @at, radius: @radius + by } }

// Where labels may go: in the porthole, wherever they can be seen, or even out of sight.
type Range = porthole | screen | anywhere

// A swarm with nothing swaying, and the labels that have been placed around it so far.
data Layout {
  swarm: Group,
  still: Lens,
  shrimp: List<Patch>,
  sway: F64,  // How far a shrimp can stray from where it is in `still`, apart from its whole swarm.
  drift: F64,  // How far a label can stray, both across and down.
  discs: List<Disc>,  // What labels keep off. These begin with one for each shrimp.
  placed: List<Label> = [],
}

// Labels the smallest groups that all have room, and then the blue if that has.
pub fn for_countable_swarm(whole: Countable, blue: Int, lens: Lens) -> List<Label> {
  swarm = whole.swarm
  for range in ranges_for(whole) {
    for level in min(usual_labels.level_with_room(swarm.last, lens), swarm.level)..=swarm.level {
      var layout = Layout(swarm, lens)
      if layout.label_groups(level, range) {
        layout.label_blue(blue, range)
        return layout.placed.map(label => layout.as_it_sways(label, lens))
      }
    }
  }

  []
}

// Puts the blue's count as near the top of the porthole as there's room, pointing at it.
pub fn for_countable_blue(blue: Countable, whole: Countable?, lens: Lens) -> Label? {
  claim if result is some(label) {
    label.kind == :blue and label.text == briefly(blue.swarm.last)
  }

  porthole = lens.screen.porthole
  top = porthole.center.minus(Point { y: porthole.side / 2.0 })
  wanted = Label { text: briefly(blue.swarm.last), at: top, kind: :blue }

  // Unless the larger swarm can be counted too, there may be no open water but what it's in.
  layout = Layout(whole?.swarm else blue.swarm, lens)
  for range in ranges_for(blue) {
    at = layout.find_room(wanted, layout.discs, range) else continue
    nearest =
      try layout.shrimp[..blue.swarm.last].min_by(it => it.at.distance_to(at).ordered_bits())
    aim = nearest.at.toward(at, 0.4 * lens.size(0) / nearest.at.distance_to(at))
    label = Label { ..wanted, at, target: Target { at: aim, first: nearest.group.first } }
    return layout.as_it_sways(label, lens)
  }

  none
}

// Finds room for the visited shrimp's label, which moves with its ring. If there's none just below
// that, it points at the ring from the nearest open water.
pub fn beside_ring(usual: Label, visited: Patch, whole: Countable, lens: Lens) -> Label {
  claim result.kind == usual.kind and result.text == usual.text

  number = visited.group.first
  layout = Layout(whole.swarm, lens).for_label_on_ring(number)
  ring = layout.ring(number)
  stray = visited.at.minus(ring.at)
  wanted = Label { ..usual, at: usual.at.minus(stray) }
  room = layout.find_room_near_ring(wanted, ring)
  if room.distance_to(wanted.at) < 1.0 { return usual }
  at = room.plus(stray)
  aim = visited.at.toward(at, ring_radius(lens) / visited.at.distance_to(at))
  Label { ..usual, at, target: Target { at: aim, first: number } }
}

// The numbers of the shrimp that have room for one, clear of the visited shrimp's ring and label.
pub fn for_neighbors(own: Label, visited: Patch, whole: Countable, lens: Lens) -> List<Label> {
  if usual_labels.level_with_room(whole.swarm.last, lens) > 0 { return [] }
  var layout = Layout(whole.swarm, lens)
  ring = layout.ring(visited.group.first)
  layout.keep_off_swaying(ring)
  layout.keep_off_swaying(Disc {
    at: ring.at.plus(own.at.minus(visited.at)),
    radius: own.width() / 2.0,
  })

  layout.label_shrimp_with_room()
  layout.placed.map(label => layout.as_it_sways(label, lens))
}

// Where to look for room for a swarm's labels, best first.
fn ranges_for(shrimp: Countable) -> List<Range> {
  if shrimp.is_in_porthole { [:porthole, :screen] } else { [:screen] }
}

fn Layout.new(swarm: Group, lens: Lens) -> Layout {
  // Labels go along with the whole swarm, so only the sway within it can bring a shrimp nearer.
  var sway = 0.0, drift = 0.0
  for level in 0..=top_level {
    if level < swarm.level {
      sway += 2.0.sqrt() * lens.sway(level)
    } else {
      drift += lens.sway(level)
    }
  }

  still = lens.without_sway()
  shrimp = still.place_groups(swarm, 0)
  discs = shrimp.map(it => Disc {
    at: it.at.minus(Point { y: body_rise * lens.size(0) }),
    radius: body_radius * lens.size(0) + sway,
  })

  Layout { swarm, still, shrimp, sway, drift, discs }
}

// The ring around the shrimp with this number, and the gap that labels leave around it.
fn Layout.ring(self, number: Count) -> Disc {
  Disc { at: @shrimp[number - 1].at, radius: ring_radius(@still) + ring_gap }
}

// A label that moves with a ring sways within the swarm too, so it needs that much more room from
// all but that ring.
fn Layout.for_label_on_ring(take self, number: Count) -> Layout {
  var discs = @discs.map(disc => disc.widened(@sway))
  discs[number - 1] = @ring(number)
  Layout { ..self, drift: @drift + @sway, discs }
}

// Keeps labels off something that sways along with a shrimp.
fn Layout.keep_off_swaying(edit self, disc: Disc) { @discs.push(disc.widened(@sway)) }

// Returns false if one of them has no room.
fn Layout.label_groups(edit self, level: Level, range: Range) -> Bool {
  // The last group goes first, since it may have a marker that the others have to keep off.
  for patch in reverse @still.place_groups(@swarm, level) {
    label = usual_labels.for_group(patch, @shrimp, @still)
    var own = copy @discs[patch.group.first - 1..patch.group.last]
    if label.marker() is some(marker) {
      own = [Disc { at: marker.at, radius: marker_radius + max(pointer_length, @sway) }]
      @discs.extend(own)
    }

    at = @find_room(label, own, range) else return false
    @placed.push(Label { ..label, at })
  }

  true
}

// The blue is in the thick of the others, so its label points in from the nearest open water.
fn Layout.label_blue(edit self, blue: Int, range: Range) {
  usual = usual_labels.for_blue(Survey(@swarm.last, blue, @still), @still) else return
  aim = @shrimp[0].at
  wanted = Label { ..usual, at: aim, target: Target { at: aim, first: 1 } }
  at = @find_room(wanted, @discs[..@shrimp.size], range) else return
  @placed.push(Label { ..wanted, at })
}

fn Layout.label_shrimp_with_room(edit self) {
  for i, patch in @shrimp {
    label = usual_labels.for_group(patch, @shrimp, @still)
    at = @find_room(label, [@discs[i]], :screen) else continue
    @placed.push(Label { ..label, at })
  }
}

fn Layout.find_room_near_ring(self, label: Label, ring: Disc) -> Point {
  for range in [Range.screen, Range.anywhere] {
    if @find_room(label, [ring], range) is some(at) { return at }

    // Right below another shrimp, it would be taken for that one's number.
    if @find_room(label, @discs, range, allowed: sides[1..]) is some(at) { return at }
  }

  panic("there's room above the highest shrimp")
}

// The clear place beside one of these discs that's nearest to where the label is.
fn Layout.find_room(
  self,
  label: Label,
  beside: [Disc],
  range: Range,
  allowed: [Point] = sides,
) -> Point? {
  half = label.half_spine()

  // A shrimp's number would be taken for its neighbor's if it weren't right below it.
  ways = if label.kind == :shrimp { sides[..1] } else { allowed }
  var places = beside.flat_map(disc => ways.map(way => {
    end = disc.at.plus(way.times(disc.radius + pill_height / 2.0 + 0.01))
    end.plus(Point { x: half * way.x.sign() })
  }))

  places.sort_by(at => at.distance_to(label.at).ordered_bits())
  places.first_where(at => @is_clear(at, half, range))
}

// `half` is half of the length of the pill's spine.
fn Layout.is_clear(self, at: Point, half: F64, range: Range) -> Bool {
  Square { center, side } = @still.screen.porthole
  swept = rectangle_at(at, 2.0 * (half + @drift) + pill_height, 2.0 * @drift + pill_height)
  is_in_range = match range {
    :porthole => rectangle_at(center, side, side).encloses(swept) and @still.screen.shows(swept)
    :screen => @still.screen.shows(swept)
    :anywhere => true
  }

  is_in_range
    and @discs.all(disc => {
      (x, y) = (max((disc.at.x - at.x).abs() - half, 0.0), disc.at.y - at.y)
      reach = disc.radius + pill_height / 2.0
      x * x + y * y >= reach * reach
    })
    and @placed.all(other => {
      apart = other.at.minus(at)
      apart.y.abs() > pill_height + 1.0
        or apart.x.abs() > half + other.half_spine() + pill_height + 1.0
    })
}

// A label moves with the whole swarm, and what it points at moves with the shrimp that's there.
fn Layout.as_it_sways(self, label: Label, lens: Lens) -> Label {
  swaying = lens.place_swarm(@swarm)
  at = label.at.plus(swaying.at.minus(@still.place_swarm(@swarm).at))
  target = label.target.map(it => {
    drift = lens.descend(swaying, it.first, 0).at.minus(@shrimp[it.first - 1].at)
    Target { ..it, at: it.at.plus(drift) }
  })

  Label { ..label, at, target }
}
