// Chooses a frame's labels, and how they're placed.
//
// Each starts where usual_labels.stet puts it. If the shrimp can be counted, clearings.stet moves
// it to open water. Last, spreading.stet parts any that cover each other.
import ./clearings
import ./countable { Countable, as_countable }
import ./label_shapes { Label, ceiling }
import ./lens { Lens, Patch }
import ./spreading { are_apart, is_like, spread }
import ./survey { Survey }
import ./usual_labels { for_blue, for_groups, is_close_up }
import ./wording { briefly }

// The side of a framed swarm's area is at least this share of the porthole's.
const least_framed_share = 0.4

// All of a frame's labels. `visited` is the shrimp that has the ring, and `is_at_blue` says that
// the camera was sent to the blue.
pub fn for_frame(
  survey: Survey,
  lens: Lens,
  visited: Patch? = none,
  is_at_blue: Bool = false,
) -> List<Label> {
  spec counted = as_countable(survey.covered, lens)

  // None that was chosen is left out, and none covers another.
  claim every label in choose(survey, counted, lens, visited, is_at_blue) {
    result.any(it => is_like(it, label))
  }

  claim are_apart(result)

  // Apart from close-ups and swarms that can be counted, the groups and the blue are chosen.
  spec is_near = visited is some(shrimp) and is_close_up(shrimp, lens)
  spec is_counting_blue = is_at_blue and for_framed_blue(survey, counted, lens) is not none
  claim if not is_near and not is_counting_blue and counted is none {
    every label in for_groups(survey, lens) { result.any(it => is_like(it, label)) }
      and if for_blue(survey, lens, is_at_blue) is some(label) {
        result.any(it => is_like(it, label))
      }
  }

  // A close-up has the visited shrimp's number, and no count that could be taken for it.
  claim if visited is some(shrimp) and is_close_up(shrimp, lens) {
    result[0].kind == :visited
      and result[0].text == "No. {shrimp.group.first.with_commas()}"
      and every i in 1..result.size { result[i].kind == :shrimp }
  }

  whole = as_countable(survey.covered, lens)
  chosen = choose(survey, whole, lens, visited, is_at_blue)
  var marks = chosen.filter_map(label => label.marker()?.at)

  // A ring can be smaller than a label. In a swarm that can be counted, no label is on a shrimp.
  if visited is some(shrimp) and whole is none { marks.push(shrimp.at) }
  spread(chosen, marks, ceiling(lens))
}

// They're in the order in which they get their choice of place. `whole` is the surveyed swarm, if
// that can be counted.
fn choose(
  survey: Survey,
  whole: Countable?,
  lens: Lens,
  visited: Patch?,
  is_at_blue: Bool,
) -> List<Label> {
  if visited is some(shrimp) and is_close_up(shrimp, lens) {
    return for_close_up(shrimp, survey, whole, lens)
  }

  if is_at_blue and for_framed_blue(survey, whole, lens) is some(label) { return [label] }
  match whole {
    some(swarm) => clearings.for_countable_swarm(swarm, survey.blue, lens)
    none => for_swarm(survey, lens, is_at_blue)
  }
}

// The visited shrimp has its number, and the others have theirs if there's room.
fn for_close_up(shrimp: Patch, survey: Survey, whole: Countable?, lens: Lens) -> List<Label> {
  usual = usual_labels.for_visited(shrimp, lens)
  (own, others) = match whole {
    some(swarm) => {
      moved = clearings.beside_ring(usual, shrimp, swarm, lens)
      (moved, clearings.for_neighbors(moved, shrimp, swarm, lens))
    }
    none => (usual, for_groups(survey, lens))
  }

  [own] + others.filter(it => it.kind == :shrimp and it.text != own.text)
}

// The only label for a blue that's framed and can be counted. Those of the groups that it's part of
// would hide some of it, and be taken for its count.
fn for_framed_blue(survey: Survey, whole: Countable?, lens: Lens) -> Label? {
  claim if result is some(label) { label.kind == :blue and label.text == briefly(survey.blue) }

  if lens.side_of_swarm(survey.blue) < least_framed_share * lens.screen.porthole.side {
    return none
  }

  clearings.for_countable_blue(try as_countable(survey.blue, lens), whole, lens)
}

// The blue's label points at it, and a partial group is easily hidden, so those come first.
fn for_swarm(survey: Survey, lens: Lens, is_at_blue: Bool) -> List<Label> {
  var wanted = for_groups(survey, lens).sorted_by(label => label.kind != :partial)
  if for_blue(survey, lens, is_at_blue) is some(label) { wanted.insert(0, label) }
  wanted
}
