// Chooses the words that go on the picture.
import ./counts { top_level }
import ./geometry { Point }
import ./lens { Lens, Patch }
import ./survey { Survey }
import ./wording { briefly }

pub type Kind = full | partial | lit | shrimp
pub data Label { text: Text, at: Point, kind: Kind }

// A label is a pill around its words. These are in pixels.
pub const height = 18.0
pub const padding = 4.0

// The room that words get. A wider font is squeezed to fit, so the layout is the same in any font.
pub fn text_width(text: Str) -> F64 {
  narrow = text.bytes.count(letter => letter is ' ' | ',' | '.' | 'i' | 'l' | 't')
  3.0 * F64(narrow) + 6.5 * F64(text.size - narrow)
}

pub fn Label.width(self) -> F64 { text_width(@text) + 2.0 * padding }

// Labels each group of the smallest level that has room for words.
pub fn for_groups(survey: Survey, lens: Lens) -> List<Label> {
  room = max(70.0, 0.16 * lens.screen.porthole.side)
  level = lens.tiers.find_where(tier => tier.side >= room) else top_level
  tiles = survey.in_view()
  (survey.divided + tiles)
    .filter(patch => patch.group.level == level)
    .map(patch => if patch.group.is_full() {
      on_edge(patch, lens)
    } else {
      below(patch, tiles, lens)
    })
}

// A full group has its label on its lower edge, where it hides the fewest shrimp.
fn on_edge(patch: Patch, lens: Lens) -> Label {
  group = patch.group
  drop = if group.level % 2 == 0 { 0.58 } else { 0.46 }
  at = patch.at.plus(Point { y: drop * lens.size(group.level) })
  if group.level > 0 {
    return Label { text: briefly(group.count()), at, kind: :full }
  }

  Label { text: "No. {group.first.with_commas()}", at, kind: :shrimp }
}

// A partial group may be small enough for a label to cover, so its label goes below all of it.
fn below(patch: Patch, tiles: [Patch], lens: Lens) -> Label {
  var bottom = patch.at.y
  for tile in tiles {
    if patch.group.holds(tile.group.first) {
      bottom = max(bottom, tile.at.y + 0.5 * lens.size(tile.group.level))
    }
  }

  Label {
    text: briefly(patch.group.count()),
    at: Point { x: patch.at.x, y: bottom + 10.0 },
    kind: :partial,
  }
}

// Points out the lit swarm, if it's small enough to miss.
pub fn for_lit_swarm(survey: Survey, lens: Lens) -> Label? {
  size = lens.tiers[0].side * F64(survey.lit).sqrt()
  if size > 60.0 { return none }
  lit = survey.in_view().filter(patch => patch.group.last <= survey.lit)
  top = try lit.min_by(patch => patch.at.y.ordered_bits())
  at = top.at.minus(Point { y: 0.5 * lens.size(top.group.level) + 18.0 })
  Label { text: briefly(survey.lit), at, kind: :lit }
}
