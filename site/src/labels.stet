// Chooses the words that go on the picture.
import ./clearings
import ./counts { Count, Level, capacity, top_level }
import ./geometry { Point }
import ./groups
import ./lens { Lens, Patch }
import ./survey { Survey }
import ./wording { briefly }

pub type Kind = full | partial | lit | shrimp | visited

// The place that a label points at, and the first of the shrimp that are there.
pub data Target { at: Point, first: Count }

pub data Label { text: Text, at: Point, kind: Kind, target: Target? = none }

// A label is a pill around its words. These are in pixels.
pub const height = 18.0
pub const padding = 4.0
pub const pointer_length = 7.0
pub const marker_radius = 12.0
pub const ring_gap = 5.0

// A partial group gets a marker if it's fewer pixels across than this.
const smallest_unmarked = 12.0

// A group is labeled only if it's at least this share of the porthole across.
const least_share = 0.16

// The room that words get. A wider font is squeezed to fit, so the layout is the same in any font.
pub fn text_width(text: Str) -> F64 {
  narrow = text.bytes.count(letter => letter is ' ' | ',' | '.' | 'i' | 'l' | 't')
  3.0 * F64(narrow) + 6.5 * F64(text.size - narrow)
}

pub fn Label.width(self) -> F64 { text_width(@text) + 2.0 * padding }

// A partial group that's too small to see or to tap has a marker on its place.
pub fn Label.marker(self) -> Target? {
  if @kind == :partial { @target } else { none }
}

// A pill's spine runs between the centers of its round ends.
pub fn Label.half_spine(self) -> F64 { max(@width() - height, 0.0) / 2.0 }

// The nearest point of its spine.
pub fn Label.nearest_to(self, point: Point) -> Point {
  half = @half_spine()
  Point { x: point.x.clamp(@at.x - half, @at.x + half), y: @at.y }
}

// From the edge of the pill. It's negative inside.
pub fn Label.distance_to(self, point: Point) -> F64 {
  @nearest_to(point).distance_to(point) - height / 2.0
}

// Two pills may share their padding.
fn Label.covers(self, other: Label) -> Bool {
  apart = @at.minus(other.at)
  apart.y.abs() < height and apart.x.abs() < (@width() + other.width()) / 2.0 - padding
}

spec fn are_apart(all: [Label]) -> Bool {
  every later in 0..all.size {
    every i in 0..later { not all[later].covers(all[i]) }
  }
}

// Whether they differ in nothing but how high they are.
spec fn is_like(a: Label, b: Label) -> Bool {
  a.text == b.text
    and a.kind == b.kind
    and identical(a.at.x, b.at.x)
    and identical(a.target, b.target)
}

// All of a frame's labels. `visited` is the shrimp that has the ring, and `is_at_blue` says that
// the camera was sent to the lit swarm.
pub fn for_frame(
  survey: Survey,
  lens: Lens,
  visited: Patch? = none,
  is_at_blue: Bool = false,
) -> List<Label> {
  // None that was chosen is left out, and none covers another.
  claim every label in choose(survey, lens, visited, is_at_blue) {
    result.any(it => is_like(it, label))
  }

  claim are_apart(result)

  // Apart from close-ups and swarms that can be counted, the groups and the lit swarm are chosen.
  spec is_near = visited is some(shrimp) and is_close_up(shrimp, lens)
  spec is_counting_blue = is_at_blue and clearings.for_countable_blue(survey, lens) is not none
  claim if not is_near and not is_counting_blue and not clearings.is_countable(survey, lens) {
    every label in for_groups(survey, lens) { result.any(it => is_like(it, label)) }
      and if for_lit_swarm(survey, lens, is_at_blue) is some(label) {
        result.any(it => is_like(it, label))
      }
  }

  // A close-up has the visited shrimp's number, and no count that could be taken for it.
  claim if visited is some(shrimp) and is_close_up(shrimp, lens) {
    result[0].kind == :visited
      and result[0].text == "No. {shrimp.group.first.with_commas()}"
      and every i in 1..result.size { result[i].kind == :shrimp }
  }

  chosen = choose(survey, lens, visited, is_at_blue)
  var marks = chosen.filter_map(label => label.marker()?.at)

  // A ring can be smaller than a label. In a swarm that can be counted, no label is on a shrimp.
  if visited is some(shrimp) and not clearings.is_countable(survey, lens) { marks.push(shrimp.at) }
  spread(chosen, marks, ceiling(lens))
}

// A label that's any higher is out of the porthole.
fn ceiling(lens: Lens) -> F64 {
  lens.screen.porthole.center.y - lens.screen.porthole.side / 2.0 + height / 2.0
}

// They're in the order in which they get their choice of place.
fn choose(survey: Survey, lens: Lens, visited: Patch?, is_at_blue: Bool) -> List<Label> {
  if visited is some(shrimp) and is_close_up(shrimp, lens) {
    return for_close_up(shrimp, survey, lens)
  }

  if is_at_blue and clearings.for_countable_blue(survey, lens) is some(label) { return [label] }
  if clearings.is_countable(survey, lens) { return clearings.for_countable_swarm(survey, lens) }
  for_swarm(survey, lens, is_at_blue)
}

fn is_close_up(shrimp: Patch, lens: Lens) -> Bool {
  lens.can_see(shrimp) and lens.tiers[0].side >= least_share * lens.screen.porthole.side
}

// The visited shrimp's number goes just below its ring. The others have theirs if there's room.
fn for_close_up(shrimp: Patch, survey: Survey, lens: Lens) -> List<Label> {
  at = shrimp.at.plus(Point { y: ring_radius(lens) + ring_gap + height / 2.0 })
  usual = Label { text: full_text(0, shrimp.group.first), at, kind: :visited }
  is_countable = clearings.is_countable(survey, lens)
  own = if is_countable { clearings.beside_ring(usual, shrimp, survey, lens) } else { usual }
  others = if is_countable {
    clearings.for_neighbors(own, shrimp, survey, lens)
  } else {
    for_groups(survey, lens)
  }

  [own] + others.filter(it => it.kind == :shrimp and it.text != own.text)
}

pub fn ring_radius(lens: Lens) -> F64 { 0.58 * lens.size(0) }

// The lit swarm's label points at it, and a partial group is easily hidden, so those come first.
fn for_swarm(survey: Survey, lens: Lens, is_at_blue: Bool) -> List<Label> {
  var wanted = for_groups(survey, lens).sorted_by(label => label.kind != :partial)
  if for_lit_swarm(survey, lens, is_at_blue) is some(label) { wanted.insert(0, label) }
  wanted
}

// Moves each label up or down, whichever is nearer, until it's clear of the marks and of the labels
// before it.
fn spread(wanted: [Label], marks: [Point], highest: F64) -> List<Label> {
  claim result.size == wanted.size
  claim every i, label in result { is_like(label, wanted[i]) }
  claim are_apart(result)

  var placed = List<Label>()
  for label in wanted {
    raised = moved_clear(label, placed, marks, -1.0)
    lowered = moved_clear(label, placed, marks, 1.0)

    // The lit swarm is just below its label, unless that would put the label out of sight.
    is_raised = if label.kind == :lit {
      raised.at.y >= highest
    } else {
      label.at.y - raised.at.y <= lowered.at.y - label.at.y
    }

    placed.push(if is_raised { raised } else { lowered })
  }

  placed
}

// `direction` is 1 for down, and -1 for up.
fn moved_clear(take label: Label, placed: [Label], marks: [Point], direction: F64) -> Label {
  loop {
    if placed.first_where(other => label.covers(other)) is some(other) {
      gap = if other.kind == :lit and direction > 0.0 { height } else { 1.0 }
      label.at.y = other.at.y + direction * (height + gap)
    } else {
      mark = marks.first_where(it => label.distance_to(it) < marker_radius) else return label
      label.at.y = mark.y + direction * (marker_radius + height / 2.0 + 1.0)
    }
  }
}

// The smallest level whose groups are wider than their labels. `last` is the last shrimp in view.
pub fn level_with_room(last: Count, lens: Lens) -> Level {
  room = max(70.0, least_share * lens.screen.porthole.side)
  for level in 0..top_level {
    // Neighbors huddle and sway to within about three quarters of their side.
    needed = 1.3 * (text_width(full_text(level, last)) + padding)
    if lens.tiers[level].side >= max(room, needed) { return level }
  }

  top_level
}

fn full_text(level: Level, number: Count) -> Text {
  if level == 0 { "No. {number.with_commas()}" } else { briefly(capacity(level)) }
}

// Labels each group of one level.
pub fn for_groups(survey: Survey, lens: Lens) -> List<Label> {
  tiles = survey.in_view()
  last = tiles.last()?.group.last else return []
  level = level_with_room(last, lens)
  (survey.divided + tiles)
    .filter(patch => patch.group.level == level)
    .map(patch => for_group(patch, tiles, lens))
}

pub fn for_group(patch: Patch, tiles: [Patch], lens: Lens) -> Label {
  if patch.group.is_full() { on_edge(patch, lens) } else { below(patch, tiles, lens) }
}

// A full group has its label on its lower edge, where it hides the fewest shrimp.
fn on_edge(patch: Patch, lens: Lens) -> Label {
  group = patch.group
  drop = if group.level % 2 == 0 { 0.58 } else { 0.46 }
  at = patch.at.plus(Point { y: drop * lens.size(group.level) })
  kind: Kind = if group.level == 0 { :shrimp } else { :full }
  Label { text: full_text(group.level, group.first), at, kind }
}

// A partial group may be small enough for a label to cover, so its label goes below all of it.
fn below(patch: Patch, tiles: [Patch], lens: Lens) -> Label {
  target = marker_for(patch, lens)
  var at = patch.at
  if target?.at is some(place) {
    // It goes above a marker that's at the bottom of the porthole.
    drop = marker_radius + pointer_length + height / 2.0
    floor = lens.screen.porthole.center.y + lens.screen.porthole.side / 2.0
    at = place.plus(Point { y: if place.y + drop + height / 2.0 < floor { drop } else { -drop } })
  } else {
    for tile in tiles {
      if patch.group.holds(tile.group.first) {
        at.y = max(at.y, tile.at.y + 0.5 * lens.size(tile.group.level))
      }
    }

    at.y += 10.0
  }

  // It may be much wider than its group, so it's held on the screen for as long as that is.
  text = briefly(patch.group.count())
  at.x = held_on_screen(at.x, text, lens)
  Label { text, at, kind: :partial, target }
}

fn held_on_screen(x: F64, text: Str, lens: Lens) -> F64 {
  half = text_width(text) / 2.0 + padding
  min(max(x, half), lens.screen.width - half).clamp(x - half, x + half)
}

// Marks the middle of a partial group, if it's tiny.
fn marker_for(patch: Patch, lens: Lens) -> Target? {
  (first, count) = (patch.group.first, patch.group.count())

  // All of its shrimp are in its first group of this level.
  level = groups.swarm(count).level
  if lens.tiers[level].scale * F64(count).sqrt() >= smallest_unmarked { return none }
  snug = lens.descend(patch, first, level)
  if level == 0 { return Target { at: snug.at, first } }

  var sum = Point {}
  for part in snug.group.parts() {
    sum = sum.plus(lens.place_part(snug, part).at.times(F64(part.count())))
  }

  Target { at: sum.times(1.0 / F64(count)), first }
}

// Points out the lit swarm, if it's small enough to miss or the camera was sent to it.
pub fn for_lit_swarm(survey: Survey, lens: Lens, is_at_blue: Bool = false) -> Label? {
  claim if result is some(label) { label.kind == :lit and label.text == briefly(survey.lit) }

  size = lens.tiers[0].side * F64(survey.lit).sqrt()
  if size > 60.0 and not is_at_blue { return none }
  lit = survey.in_view().filter(patch => patch.group.last <= survey.lit)

  // This goes by their seats, or the label would hop from one to another as they sway.
  top = try lit.min_by(patch => geometry.center(patch.group).y.ordered_bits())
  edge = top.at.minus(Point { y: 0.5 * lens.size(top.group.level) + 2.0 })
  text = briefly(survey.lit)
  var at = edge.minus(Point { y: pointer_length + height / 2.0 })
  if is_at_blue {
    // The lit swarm fills the porthole, which may leave too little room above it.
    at.x = held_on_screen(at.x, text, lens)
    at.y = ceiling(lens).clamp(at.y, at.y + height + pointer_length)
  }

  Label { text, at, kind: :lit, target: Target { at: edge, first: 1 } }
}
