import test_tabs { BrowserTab, css }
import ./camera
import ./counts { Level, capacity }
import ./driving { arrive, go_to, open_sea }
import ./geometry { Point, Square }
import ./wording

with test_tabs

fn show(count: Count, lit: Count) -> BrowserTab {
  tab = open_sea()
  tab.store(
    :local,
    "quantities",
    "[\{\"count\":{lit},\"what\":\"\"},\{\"count\":{count},\"what\":\"\"}]",
  )
  arrive(tab)
  go_to(tab, wording.briefly(count))
  tab
}

fn framing(tab: BrowserTab, count: Count) -> Lens {
  box = tab.bounding_box(css("#porthole"))
  center = Point { x: box.x + box.width / 2.0, y: box.y + box.height / 2.0 }
  screen = Screen { width: 1280.0, height: 800.0, porthole: Square { center, side: box.height } }
  Lens(camera.framing(count), screen)
}

// Where the group of this level that has this shrimp is, or would be in a large enough swarm.
fn place(lens: Lens, number: Count, level: Level) -> Point {
  lens.descend(lens.place_swarm(groups.swarm(counts.max_count)), number, level).at
}

// Looks at the canvas where each of 20 groups of a level would be. It gives "b" for one that's
// blue, "o" for one in a shrimp's own colors, and "." for open water.
fn read_back(tab: BrowserTab, count: Count, level: Level, from: Count = 1) -> Text {
  lens = framing(tab, count)
  var seen = ""
  for rank in 0..20 {
    at = place(lens, from + rank * capacity(level), level)
    step = 0.05 * lens.size(level)
    colors = List.filled_by(6, i => tab.color_at(css("#sea"), at.x, at.y - step * F64(i)))
    is_blue = colors.any(color => color.g > 100 and color.g > color.r + 50)
    seen.add(if is_blue { "b" } else if colors.any(color => color.r > 120) { "o" } else { "." })
  }

  seen
}

test "thirteen is drawn as ten shrimp and three, with the first four lit" {
  set_time_limit(120s)
  expect read_back(show(13, 4), 13, 0) == "bbbbooooooooo......."
}

test "1.7 billion is drawn as seventeen hundred millions, with the first two lit" {
  set_time_limit(120s)
  count = 1_700_000_000
  expect read_back(show(count, 200_000_000), count, 8) == "bbooooooooooooooo..."
}

test "when the previous stop is removed, the one before that is lit in its place" {
  set_time_limit(120s)
  tab = show(13, 4)
  tab.click("Remove 4")
  arrive(tab)
  expect read_back(tab, 13, 0) == "boooooooooooo......."
}

// With a thousand lit, the first tile is a ten, and the last three are single shrimp.
test "3,013 ends in a picture of ten shrimp, and three on their own" {
  set_time_limit(120s)
  expect read_back(show(3013, 1000), 3013, 0, from: 3001) == "ooooooooooooo......."
}
