// Moves labels up or down until none covers another. They may still lie on shrimp.
import ./geometry { Point }
import ./label_shapes { Label, marker_radius, pill_height }

pub spec fn are_apart(all: [Label]) -> Bool {
  every later in 0..all.size {
    every i in 0..later { not all[later].covers(all[i]) }
  }
}

// Whether they differ in nothing but how high they are.
pub spec fn is_like(a: Label, b: Label) -> Bool {
  a.text == b.text
    and a.kind == b.kind
    and identical(a.at.x, b.at.x)
    and identical(a.target, b.target)
}

// Moves each label up or down, whichever is nearer, until it's clear of the marks and of the labels
// before it.
pub fn spread(wanted: [Label], marks: [Point], highest: F64) -> List<Label> {
  claim result.size == wanted.size
  claim every i, label in result { is_like(label, wanted[i]) }
  claim are_apart(result)

  var placed = List<Label>()
  for label in wanted {
    raised = moved_clear(label, placed, marks, -1.0)
    lowered = moved_clear(label, placed, marks, 1.0)

    // The blue is just below its label, unless that would put the label out of sight.
    is_raised = if label.kind == :blue {
      raised.at.y >= highest
    } else {
      label.at.y - raised.at.y <= lowered.at.y - label.at.y
    }

    placed.push(if is_raised { raised } else { lowered })
  }

  placed
}

// `direction` is 1 for down, and -1 for up.
fn moved_clear(take label: Label, placed: [Label], marks: [Point], direction: F64) -> Label {
  loop {
    if placed.first_where(other => label.covers(other)) is some(other) {
      gap = if other.kind == :blue and direction > 0.0 { pill_height } else { 1.0 }
      label.at.y = other.at.y + direction * (pill_height + gap)
    } else {
      mark = marks.first_where(it => label.distance_to(it) < marker_radius) else return label
      label.at.y = mark.y + direction * (marker_radius + pill_height / 2.0 + 1.0)
    }
  }
}
