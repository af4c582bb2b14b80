// Chooses a frame's labels, and how they're placed.
//
// Each starts where usual_labels.stet puts it. If the shrimp can be counted, clearings.stet moves
// it to open water. Last, spreading.stet parts any that cover each other.
import ./clearings
import ./label_shapes { Label, ceiling }
import ./lens { Lens, Patch }
import ./spreading { are_apart, is_like, spread }
import ./survey { Survey }
import ./usual_labels { for_groups, for_lit_swarm, is_close_up }

// All of a frame's labels. `visited` is the shrimp that has the ring, and `is_at_blue` says that
// the camera was sent to the lit swarm.
pub fn for_frame(
  survey: Survey,
  lens: Lens,
  visited: Patch? = none,
  is_at_blue: Bool = false,
) -> List<Label> {
  // None that was chosen is left out, and none covers another.
  claim every label in choose(survey, lens, visited, is_at_blue) {
    result.any(it => is_like(it, label))
  }

  claim are_apart(result)

  // Apart from close-ups and swarms that can be counted, the groups and the lit swarm are chosen.
  spec is_near = visited is some(shrimp) and is_close_up(shrimp, lens)
  spec is_counting_blue = is_at_blue and clearings.for_countable_blue(survey, lens) is not none
  claim if not is_near and not is_counting_blue and not clearings.is_countable(survey, lens) {
    every label in for_groups(survey, lens) { result.any(it => is_like(it, label)) }
      and if for_lit_swarm(survey, lens, is_at_blue) is some(label) {
        result.any(it => is_like(it, label))
      }
  }

  // A close-up has the visited shrimp's number, and no count that could be taken for it.
  claim if visited is some(shrimp) and is_close_up(shrimp, lens) {
    result[0].kind == :visited
      and result[0].text == "No. {shrimp.group.first.with_commas()}"
      and every i in 1..result.size { result[i].kind == :shrimp }
  }

  chosen = choose(survey, lens, visited, is_at_blue)
  var marks = chosen.filter_map(label => label.marker()?.at)

  // A ring can be smaller than a label. In a swarm that can be counted, no label is on a shrimp.
  if visited is some(shrimp) and not clearings.is_countable(survey, lens) { marks.push(shrimp.at) }
  spread(chosen, marks, ceiling(lens))
}

// They're in the order in which they get their choice of place.
fn choose(survey: Survey, lens: Lens, visited: Patch?, is_at_blue: Bool) -> List<Label> {
  if visited is some(shrimp) and is_close_up(shrimp, lens) {
    return for_close_up(shrimp, survey, lens)
  }

  if is_at_blue and clearings.for_countable_blue(survey, lens) is some(label) { return [label] }
  if clearings.is_countable(survey, lens) { return clearings.for_countable_swarm(survey, lens) }
  for_swarm(survey, lens, is_at_blue)
}

// The visited shrimp has its number, and the others have theirs if there's room.
fn for_close_up(shrimp: Patch, survey: Survey, lens: Lens) -> List<Label> {
  usual = usual_labels.for_visited(shrimp, lens)
  is_countable = clearings.is_countable(survey, lens)
  own = if is_countable { clearings.beside_ring(usual, shrimp, survey, lens) } else { usual }
  others = if is_countable {
    clearings.for_neighbors(own, shrimp, survey, lens)
  } else {
    for_groups(survey, lens)
  }

  [own] + others.filter(it => it.kind == :shrimp and it.text != own.text)
}

// The lit swarm's label points at it, and a partial group is easily hidden, so those come first.
fn for_swarm(survey: Survey, lens: Lens, is_at_blue: Bool) -> List<Label> {
  var wanted = for_groups(survey, lens).sorted_by(label => label.kind != :partial)
  if for_lit_swarm(survey, lens, is_at_blue) is some(label) { wanted.insert(0, label) }
  wanted
}
