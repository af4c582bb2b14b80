// Chooses the words that go on the picture.
import ./counts { top_level }
import ./geometry { Point }
import ./lens { Lens, Patch }
import ./survey { Survey }
import ./wording { briefly }

pub type Kind = full | partial | lit | shrimp
pub data Label { text: Text, at: Point, kind: Kind }

// Labels each group of the smallest level that has room for words.
pub fn for_groups(survey: Survey, lens: Lens) -> List<Label> {
  room = max(70.0, 0.16 * lens.screen.porthole.side)
  level = lens.tiers.find_where(tier => tier.side >= room) else top_level
  (survey.divided + survey.in_view())
    .filter(patch => patch.group.level == level)
    .map(patch => label_for(patch, lens))
}

fn label_for(patch: Patch, lens: Lens) -> Label {
  group = patch.group
  size = lens.tiers[group.level].scale * F64(group.count()).sqrt()
  at = patch.at.plus(Point { y: 0.46 * size + 10.0 })
  if group.level == 0 {
    return Label { text: "No. {group.first.with_commas()}", at, kind: :shrimp }
  }

  text = briefly(group.count())
  if not group.is_full() { return Label { text, at, kind: :partial } }
  Label { text, at: patch.at.plus(Point { y: 0.2 * size }), kind: :full }
}

// Points out the lit swarm, if it's small enough to miss.
pub fn for_lit_swarm(survey: Survey, lens: Lens) -> Label? {
  size = lens.tiers[0].side * F64(survey.lit).sqrt()
  if size > 60.0 { return none }
  lit = survey.in_view().filter(patch => patch.group.last <= survey.lit)
  top = try lit.min_by(patch => patch.at.y.ordered_bits())
  at = top.at.minus(Point { y: 0.5 * lens.size(top.group.level) + 18.0 })
  Label { text: briefly(survey.lit), at, kind: :lit }
}
