// What each label says, and where it goes if nothing is in its way.
import ./counts { Count, Level, capacity, top_level }
import ./geometry { Point }
import ./groups
import ./label_shapes {
  Kind, Label, Target, ceiling, marker_radius, padding, pill_height, pointer_length, ring_gap,
  ring_radius, text_width,
}
import ./lens { Lens, Patch }
import ./survey { Survey }
import ./wording { briefly }

// A partial group gets a marker if it's fewer pixels across than this.
const smallest_unmarked = 12.0

// A blue that's more pixels across than this is easy to see, so no label points it out.
const widest_pointed_out = 60.0

// A group is labeled only if it's at least this share of the porthole across.
const least_share = 0.16

// Whether this shrimp is in view, and large enough for a label of its own.
pub fn is_close_up(shrimp: Patch, lens: Lens) -> Bool {
  lens.can_see(shrimp) and lens.tiers[0].side >= least_share * lens.screen.porthole.side
}

// The smallest level whose groups are wider than their labels. `last` is the last shrimp in view.
pub fn level_with_room(last: Count, lens: Lens) -> Level {
  room = max(70.0, least_share * lens.screen.porthole.side)
  for level in 0..top_level {
    // Neighbors huddle and sway to within about three quarters of their side.
    needed = 1.3 * (text_width(full_text(level, last)) + padding)
    if lens.tiers[level].side >= max(room, needed) { return level }
  }

  top_level
}

fn full_text(level: Level, number: Count) -> Text {
  if level == 0 { "No. {number.with_commas()}" } else { briefly(capacity(level)) }
}

// The visited shrimp's number goes just below its ring.
pub fn for_visited(shrimp: Patch, lens: Lens) -> Label {
  at = shrimp.at.plus(Point { y: ring_radius(lens) + ring_gap + pill_height / 2.0 })
  Label { text: full_text(0, shrimp.group.first), at, kind: :visited }
}

// Labels each group of one level.
pub fn for_groups(survey: Survey, lens: Lens) -> List<Label> {
  tiles = survey.in_view()
  last = tiles.last()?.group.last else return []
  level = level_with_room(last, lens)
  (survey.divided + tiles)
    .filter(patch => patch.group.level == level)
    .map(patch => for_group(patch, tiles, lens))
}

pub fn for_group(patch: Patch, tiles: [Patch], lens: Lens) -> Label {
  if patch.group.is_full() { on_edge(patch, lens) } else { below(patch, tiles, lens) }
}

// A full group has its label on its lower edge, where it hides the fewest shrimp.
fn on_edge(patch: Patch, lens: Lens) -> Label {
  group = patch.group
  drop = if group.level % 2 == 0 { 0.58 } else { 0.46 }
  at = patch.at.plus(Point { y: drop * lens.size(group.level) })
  kind: Kind = if group.level == 0 { :shrimp } else { :full }
  Label { text: full_text(group.level, group.first), at, kind }
}

// A partial group may be small enough for a label to cover, so its label goes below all of it.
fn below(patch: Patch, tiles: [Patch], lens: Lens) -> Label {
  target = marker_for(patch, lens)
  var at = patch.at
  if target?.at is some(place) {
    // It goes above a marker that's at the bottom of the porthole.
    drop = marker_radius + pointer_length + pill_height / 2.0
    floor = lens.screen.porthole.center.y + lens.screen.porthole.side / 2.0
    at = place.plus(Point {
      y: if place.y + drop + pill_height / 2.0 < floor { drop } else { -drop },
    })
  } else {
    for tile in tiles {
      if patch.group.holds(tile.group.first) {
        at.y = max(at.y, tile.at.y + 0.5 * lens.size(tile.group.level))
      }
    }

    at.y += 10.0
  }

  // It may be much wider than its group, so it's held on the screen for as long as that is.
  text = briefly(patch.group.count())
  at.x = held_on_screen(at.x, text, lens)
  Label { text, at, kind: :partial, target }
}

fn held_on_screen(x: F64, text: Str, lens: Lens) -> F64 {
  half = text_width(text) / 2.0 + padding
  min(max(x, half), lens.screen.width - half).clamp(x - half, x + half)
}

// Marks the middle of a partial group, if it's tiny.
fn marker_for(patch: Patch, lens: Lens) -> Target? {
  (first, count) = (patch.group.first, patch.group.count())

  // All of its shrimp are in its first group of this level.
  level = groups.swarm(count).level
  if lens.tiers[level].scale * F64(count).sqrt() >= smallest_unmarked { return none }
  snug = lens.descend(patch, first, level)
  if level == 0 { return Target { at: snug.at, first } }

  var sum = Point {}
  for part in snug.group.parts() {
    sum = sum.plus(lens.place_part(snug, part).at.times(F64(part.count())))
  }

  Target { at: sum.times(1.0 / F64(count)), first }
}

// Points out the blue, if it's small enough to miss or the camera was sent to it.
pub fn for_blue(survey: Survey, lens: Lens, is_at_blue: Bool = false) -> Label? {
  claim if result is some(label) { label.kind == :blue and label.text == briefly(survey.blue) }

  if lens.side_of_swarm(survey.blue) > widest_pointed_out and not is_at_blue { return none }
  glowing = survey.in_view().filter(patch => patch.group.last <= survey.blue)

  // This goes by their seats, or the label would hop from one to another as they sway.
  top = try glowing.min_by(patch => geometry.center(patch.group).y.ordered_bits())
  edge = top.at.minus(Point { y: 0.5 * lens.size(top.group.level) + 2.0 })
  text = briefly(survey.blue)
  var at = edge.minus(Point { y: pointer_length + pill_height / 2.0 })
  if is_at_blue {
    // The blue fills the porthole, which may leave too little room above it.
    at.x = held_on_screen(at.x, text, lens)
    at.y = ceiling(lens).clamp(at.y, at.y + pill_height + pointer_length)
  }

  Label { text, at, kind: :blue, target: Target { at: edge, first: 1 } }
}
