// Finds the shrimp at a point of the screen, however small it's drawn.
import ./counts { Count }
import ./geometry { Point }
import ./lens { Lens, Patch }
import ./survey { Survey }

// It's none in open water.
pub fn shrimp_at(point: Point, count: Count, lens: Lens) -> Count? {
  touched = Survey(count, 0, lens).in_view().filter(patch => {
    patch.at.distance_to(point) < 0.6 * lens.tiers[patch.group.level].side
  })

  var found = try nearest(touched, point)
  while found.group.level > 0 {
    found = try nearest(found.group.parts().map(part => lens.place_part(found, part)), point)
  }

  found.group.first
}

fn nearest(patches: [Patch], point: Point) -> Patch? {
  patches.min_by(patch => patch.at.distance_to(point).ordered_bits())
}
