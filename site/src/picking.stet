// Finds the shrimp at a point of the screen, however small it's drawn.
import ./counts { Count }
import ./geometry { Point }
import ./label_shapes { Label, marker_radius }
import ./lens { Lens, Patch }
import ./survey { Survey }

// How many pixels a finger may miss a marker or a label by.
const slack = 6.0

// The first shrimp of the group whose marker, or whose marker's label, is at this point.
pub fn marked_shrimp_at(point: Point, shown: [Label]) -> Count? {
  for label in shown {
    marker = label.marker() else continue
    if miss(point, label) <= slack { return marker.first }
  }

  none
}

// Whether the blue label is at this point, and no other label or marker is nearer.
pub fn is_on_blue_label(point: Point, shown: [Label]) -> Bool {
  label = shown.min_by(it => miss(point, it).ordered_bits()) else return false
  label.kind == :blue and miss(point, label) <= slack
}

// How far a point is from a label, or from its marker if that's nearer.
fn miss(point: Point, label: Label) -> F64 {
  marker = label.marker() else return label.distance_to(point)
  min(marker.at.distance_to(point) - marker_radius, label.distance_to(point))
}

// It's none in open water.
pub fn shrimp_at(point: Point, count: Count, lens: Lens) -> Count? {
  touched = Survey(count, 0, lens).in_view().filter(patch => {
    patch.at.distance_to(point) < 0.6 * lens.tiers[patch.group.level].side
  })

  var found = try nearest(touched, point)
  while found.group.level > 0 {
    found = try nearest(found.group.parts().map(part => lens.place_part(found, part)), point)
  }

  found.group.first
}

fn nearest(patches: [Patch], point: Point) -> Patch? {
  patches.min_by(patch => patch.at.distance_to(point).ordered_bits())
}
