import ./camera
import ./geometry { Point, Square }
import ./lens { Screen }

const middle = Point { x: 800.0, y: 300.0 }

const screen = Screen {
  width: 1280.0,
  height: 800.0,
  porthole: Square { center: middle, side: 600.0 },
}

// A tile is drawn as a full group, so this goes by its level alone.
fn shrimp_drawn(patches: [Patch]) -> Int {
  patches.sum(patch => Int(counts.capacity(patch.group.level)))
}

test "a framed swarm is drawn in the porthole, to its last shrimp" (a: Count, b: Count) {
  (blue, count) = (min(a, b), max(a, b))
  patches = Survey(count, blue, Lens(camera.framing(count), screen)).in_view()
  expect shrimp_drawn(patches) == count
  expect shrimp_drawn(patches.filter(patch => patch.group.last <= blue)) == blue
  expect patches.all(patch => 500.0 < patch.at.x < 1100.0 and 0.0 < patch.at.y < 600.0)
}

test "a close-up has its shrimp in the middle, whatever the swarm" (a: Count, b: Count) {
  number = min(a, b)
  lens = Lens(camera.close_up(number), screen)
  found = [number, max(a, b), counts.max_count].map(count => {
    Survey(count, 0, lens).in_view().filter(patch => patch.at.distance_to(middle) < 40.0)
  })

  expect found[0].map(patch => (patch.group.first, patch.group.last)) == [(number, number)]
  expect found[1] == found[0] and found[2] == found[0]
}

test "a frame has a few thousand tiles at most, at any zoom" {
  view = Square { center: Point {}, side: 1.3.powi(each(0..72)) }
  expect Survey(counts.max_count - 1, 999_999, Lens(view, screen)).tiles.size < 5000
}

// `can_see` goes by a group's center, so this looks at where its shrimp really are.
test "no shrimp on the screen is in a tile that's left out of view" (
  number: Count,
  zoom: u8,
  time: u8,
) {
  view = Square { ..camera.close_up(number), side: 1.3.powi(zoom % 72) }
  lens = Lens(view, screen, time: F64(time))
  for tile in Survey(counts.max_count, 0, lens).tiles {
    if tile.is_in_view { continue }
    at = nearest_the_screen(tile.patch, lens).at
    expect distance_outside(at) > 0.0
  }
}

fn distance_outside(at: Point) -> F64 {
  max(max(-at.x, at.x - screen.width), max(-at.y, at.y - screen.height))
}

fn nearest_the_screen(patch: Patch, lens: Lens) -> Patch {
  if patch.group.level == 0 { return patch }
  parts = patch.group.parts().map(part => lens.place_part(patch, part))
  nearest_the_screen(parts.sorted_by(part => distance_outside(part.at).ordered_bits())[0], lens)
}
