import math
import test_tabs { BrowserTab, TestColor, css }
import ./camera
import ./counts { Level, capacity }
import ./driving { arrive, go_to, headline, open_sea, press, save_list }
import ./geometry { Point, Square }
import ./journey
import ./quantities
import ./usual_labels
import ./wording

with test_tabs

fn show(count: Count, blue: Count) -> BrowserTab {
  tab = open_sea()
  save_list(tab, [(blue, ""), (count, "")])
  arrive(tab)
  go_to(tab, wording.briefly(count))
  tab
}

fn looking_at(tab: BrowserTab, view: Square) -> Lens {
  box = tab.bounding_box(css("#porthole"))
  center = Point { x: box.x + box.width / 2.0, y: box.y + box.height / 2.0 }
  screen = Screen { width: 1280.0, height: 800.0, porthole: Square { center, side: box.height } }
  Lens(view, screen)
}

// Where the group of this level that has this shrimp is, or would be in a large enough swarm.
fn place(lens: Lens, number: Count, level: Level) -> Point {
  lens.descend(lens.place_swarm(groups.swarm(counts.max_count)), number, level).at
}

// Looks at the canvas where each of 20 groups of a level would be. It gives "b" for one that's
// blue, "o" for one in a shrimp's own colors, and "." for open water.
fn read_back(tab: BrowserTab, count: Count, level: Level, from: Count = 1) -> Text {
  lens = looking_at(tab, camera.framing(count))
  var seen = ""
  for rank in 0..20 {
    at = place(lens, from + rank * capacity(level), level)
    step = 0.05 * lens.size(level)
    colors = List.filled_by(6, i => tab.color_at(css("#sea"), at.x, at.y - step * F64(i)))
    is_blue = colors.any(color => color.g > 100 and color.g > color.r + 50)
    seen.add(if is_blue { "b" } else if colors.any(color => color.r > 120) { "o" } else { "." })
  }

  seen
}

test "thirteen is drawn as ten shrimp and three, with the first four blue" {
  set_time_limit(120s)
  expect read_back(show(13, 4), 13, 0) == "bbbbooooooooo......."
}

test "1.7 billion is drawn as seventeen hundred millions, with the first two blue" {
  set_time_limit(120s)
  count = 1_700_000_000
  expect read_back(show(count, 200_000_000), count, 8) == "bbooooooooooooooo..."
}

test "when the previous stop is removed, the one before that is blue in its place" {
  set_time_limit(120s)
  tab = show(13, 4)
  press(tab, "Remove 4")
  expect read_back(tab, 13, 0) == "boooooooooooo......."
}

// With a thousand blue, the first tile is a ten, and the last three are single shrimp.
test "3,013 ends in a picture of ten shrimp, and three on their own" {
  set_time_limit(120s)
  expect read_back(show(3013, 1000), 3013, 0, from: 3001) == "ooooooooooooo......."
}

const cream = TestColor { r: 255, g: 243, b: 234, a: 255 }

fn is_ringed(tab: BrowserTab, lens: Lens, number: Count) -> Bool {
  at = place(lens, number, 0)
  out = 0.58 * lens.size(0) / 2.0.sqrt()
  corners = [(out, out), (out, -out), (-out, out), (-out, -out)]
  corners.all(((x, y)) => tab.color_at(css("#sea"), at.x + x, at.y + y) == cream)
}

test "a dive ends with a ring around its shrimp, even the first or last of a swarm" {
  set_time_limit(120s)
  number: Count = each(1, 365, 123_456_789)
  tab = open_sea(address: "/?shrimp={number}")

  // At twice the density, the middle of the ring's line isn't blended with the water.
  tab.resize(1280, 800, pixel_ratio: 2.0)
  arrive(tab)
  expect is_ringed(tab, looking_at(tab, camera.close_up(number)), number)
}

// Looks for the ring all the way around a speck, in eight directions.
fn is_speck_ringed(tab: BrowserTab, at: Point) -> Bool {
  List.filled_by(8, i => F64(i) * math.tau / 8.0).all(angle => {
    (x, y) = (at.x + 7.0 * angle.cos(), at.y + 7.0 * angle.sin())
    tab.color_at(css("#sea"), x, y) == cream
  })
}

test "backing out to trillions leaves a ring 14 pixels across around the visited speck" {
  set_time_limit(180s)
  tab = open_sea(address: "/?shrimp=123456789")
  var same_trip = journey.Journey(quantities.starters)
  same_trip.dive_to(123_456_789, quantities.starters)
  for _ in 0..12 {
    press(tab, "Zoom out")
    same_trip.zoom(0.25)
    same_trip.advance(1.0, true)
  }

  expect tab.attribute(css("#sea"), "aria-label") == "3,000,000,000,000 shrimp in dark water"
  expect headline(tab) == "No. 123,456,789"
  tab.resize(1280, 800, pixel_ratio: 2.0)
  arrive(tab)
  expect is_speck_ringed(tab, place(looking_at(tab, same_trip.voyage.view), 123_456_789, 0))
}

// How many pixels it is from the first white ink to the last, along a line through a label.
fn ink_width(tab: BrowserTab, at: Point) -> Int {
  line = List.filled_by(60, i => tab.color_at(css("#sea"), at.x - 30.0 + F64(i), at.y))
  first = line.find_where(color => color.r > 150) else return 0
  (line.find_last_where(color => color.r > 150) else first) - first + 1
}

test "the label of a partial group is written on the canvas" {
  set_time_limit(120s)
  (count, digits): (Count, Int) = each((3008, 1), (3888, 3))
  tab = show(count, 1000)
  lens = looking_at(tab, camera.framing(count))
  label = usual_labels.for_groups(Survey(count, 1000, lens), lens)[3]

  // A digit is from 5 to 8 pixels wide, depending on the system's font.
  expect 5 * digits - 2 <= ink_width(tab, label.at) <= 8 * digits
}

// Whether a line through a label's words has the other brightness from its pill just above them.
fn has_ink(tab: BrowserTab, label: Label) -> Bool {
  is_pill_bright = label.kind == :blue
  xs = List.filled_by(16, i => label.at.x - 8.0 + F64(i))
  xs.all(x => is_bright(tab, x, label.at.y - 7.0) == is_pill_bright)
    and xs.any(x => is_bright(tab, x, label.at.y) != is_pill_bright)
}

fn is_bright(tab: BrowserTab, x: F64, y: F64) -> Bool { tab.color_at(css("#sea"), x, y).g > 128 }

test "the labels of full groups and of the blue are written on the canvas" {
  set_time_limit(120s)
  tab = show(300_000, 888)
  lens = looking_at(tab, camera.framing(300_000))
  survey = Survey(300_000, 888, lens)
  expect usual_labels.for_groups(survey, lens).map(label => has_ink(tab, label))
    == [true, true, true]
  expect usual_labels.for_blue(survey, lens) is some(label) and has_ink(tab, label)
}
