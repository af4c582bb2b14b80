import ./camera
import ./character
import ./counts { Count, capacity }
import ./geometry { Point, Rectangle, Square }
import ./groups
import ./label_shapes { Target, marker_radius, pill_height, text_width }
import ./lens { Screen }
import ./noise { noise }
import ./picking
import ./reading

fn looking_at(view: Square) -> Lens {
  porthole = Square { center: Point { x: 300.0, y: 300.0 }, side: 600.0 }
  Lens(view, Screen { width: 600.0, height: 600.0, porthole })
}

test "a year's labels are its three full hundreds and the 65 left over" {
  lens = looking_at(camera.framing(365))
  found = for_groups(Survey(365, 10, lens), lens)
  expect found.map(label => "{label.text} {label.kind.name}")
    == ["100 full", "100 full", "100 full", "65 partial"]
}

test "a framed swarm's labels add up to its count" (count: counts.Count) {
  lens = looking_at(camera.framing(count))
  var total = 0
  for label in for_groups(Survey(count, 0, lens), lens) {
    total += if label.kind == :shrimp { 1 } else { reading.read_count(label.text) }
  }

  expect total == count
}

test "close up, each shrimp wears its number" {
  lens = looking_at(camera.close_up(1002))
  expect for_groups(Survey(1002, 0, lens), lens).map(label => label.text)
    == ["No. 1,001", "No. 1,002"]
}

test "the lit swarm is pointed out only while it's small" {
  lens = looking_at(camera.framing(1_000_000_000))
  expect for_lit_swarm(Survey(1_000_000_000, 1_000_000, lens), lens)?.text == "1 million"
  expect for_lit_swarm(Survey(1_000_000_000, 500_000_000, lens), lens) is none
  expect for_lit_swarm(Survey(1_000_000_000, 0, lens), lens) is none
}

// The canvas and the porthole of two phones, a short wide window and a large monitor.
const screens: List<Screen> = [
  screen_of(320.0, 396.0, Point { x: 160.0, y: 218.0 }, 284.0),
  screen_of(360.0, 432.0, Point { x: 180.0, y: 240.0 }, 320.0),
  screen_of(3440.0, 700.0, Point { x: 1888.0, y: 260.0 }, 520.0),
  screen_of(3840.0, 2160.0, Point { x: 2088.0, y: 990.0 }, 1980.0),
]

const sideways_phone = screen_of(568.0, 272.0, Point { x: 284.0, y: 158.0 }, 160.0)

fn edges(left: F64, top: F64, right: F64, bottom: F64) -> Rectangle {
  Rectangle { left, top, right, bottom }
}

// The title and the caption cover what's above the porthole and below it.
fn screen_of(width: F64, height: F64, center: Point, side: F64) -> Screen {
  (top, bottom) = (center.y - side / 2.0, center.y + side / 2.0)
  covers: List<Rectangle> = [edges(0, 0, width, top), edges(0, bottom, width, height)]
  Screen { width, height, porthole: Square { center, side }, covers }
}

test "on any screen, a framed swarm's labels are on the canvas, and add up" {
  // Which level is labeled depends on how large the groups look, so this goes up in small steps.
  count = 1.03.powi(each(0..1170)).to_int_clamped(low: 1, high: counts.max_count)
  for screen in screens {
    lens = Lens(camera.framing(count), screen)
    var total = 0
    for label in for_groups(Survey(count, 0, lens), lens) {
      expect 0.0 < label.at.x < screen.width and 0.0 < label.at.y < screen.height
      total += if label.kind == :shrimp { 1 } else { reading.read_count(label.text) }
    }

    expect total == count
  }
}

// The labels that have another's pill over some of their words.
fn covered(all: [Label]) -> List<Label> {
  all.filter(
    label => all.count(other => {
      apart = label.at.minus(other.at)
      2.0 * apart.x.abs() < text_width(label.text) + other.width() and apart.y.abs() < 15.0
    }) > 1
  )
}

test "a framed swarm's labels are whole and apart, however it sways" (
  digits: u32,
  places: u8,
  leap: u16,
  time: u8,
) {
  set_time_limit(120s)
  size = 10.0.pow(F64(places % 15) + noise(digits, 0))
  count = size.to_int_clamped(low: 2, high: counts.max_count)
  lit = (size / 1000.0.pow(noise(leap, 1))).to_int_clamped(low: 1, high: count - 1)
  for screen in screens {
    lens = Lens(camera.framing(count), screen, time: F64(time))
    survey = Survey(count, lit, lens)
    all = for_frame(survey, lens)
    expect covered(all) == []

    // A labeled group is at least 70 pixels across, so this keeps each label by its own. In a
    // smaller swarm, labels go where there's room, and a test below looks at each of those.
    for label in for_groups(survey, lens) {
      expect count <= 500
        or all.any(it => it.text == label.text and it.at.distance_to(label.at) < 50.0)
    }

    for label in all {
      expect label.width() / 2.0 <= label.at.x <= screen.width - label.width() / 2.0
      expect pill_height / 2.0 <= label.at.y <= screen.height - pill_height / 2.0
    }
  }
}

test "labels are apart all the way down to any shrimp" (number: counts.Count, zoom: u8, time: u8) {
  set_time_limit(120s)
  for side in [1.9 + F64(zoom) / 50.0, 1.07.powi(zoom)] {
    lens = Lens(Square { ..camera.close_up(number), side }, screens[1], time: F64(time))
    expect covered(for_frame(Survey(number, number / 900, lens), lens)) == []
  }
}

fn find(number: Count, lens: Lens) -> Patch {
  lens.descend(lens.place_swarm(groups.swarm(number)), number, 0)
}

test "however it sways, a close-up has its number below the ring and inside the porthole" (
  number: Count,
  time: u8,
) {
  set_time_limit(120s)
  for screen in screens + [sideways_phone] {
    lens = Lens(camera.close_up(number), screen, time: F64(time))
    shrimp = find(number, lens)
    all = for_frame(Survey(counts.max_count, number, lens), lens, shrimp)
    expect covered(all) == [] and all.count(label => label.text == all[0].text) == 1
    expect all[0].at.y - pill_height / 2.0 > shrimp.at.y + 0.58 * lens.size(0) + 2.0
    expect all[0].at.y + pill_height / 2.0 < screen.porthole.center.y + screen.porthole.side / 2.0
  }
}

// How far the tiles of a group reach, across or down.
fn extent(tiles: [Patch], lens: Lens) -> F64 {
  var widest = 0.0
  for a in tiles {
    for b in tiles {
      apart = a.at.minus(b.at)
      sides = lens.size(a.group.level) + lens.size(b.group.level)
      widest = max(widest, max(apart.x, apart.y) + sides / 2.0)
    }
  }

  widest
}

test "a last group under 12 pixels across has a marker on its place, which no label hides" (
  digits: u32,
  places: u8,
  lit_places: u8,
  time: u8,
) {
  set_time_limit(120s)
  whole = capacity(2 + places % 13) * (1 + digits % 9)
  rest = F64(whole).pow(noise(digits, 0)).to_int_clamped(low: 1, high: counts.max_count - whole)
  count: Count = whole + rest
  for screen in screens + [sideways_phone] {
    lens = Lens(camera.framing(count), screen, time: F64(time))
    survey = Survey(count, whole / capacity(lit_places % 4), lens)
    all = for_frame(survey, lens)
    last = all.first_where(label => label.kind == :partial) else continue
    first_of_last = count - reading.read_count(last.text) + 1
    tiles = survey.in_view().filter(tile => tile.group.first >= first_of_last)
    if last.marker() is some(Target { at, first }) {
      expect first == first_of_last and extent(tiles, lens) < 2.0 * marker_radius + 4.0
      expect tiles.any(tile => tile.at.distance_to(at) < 6.0)
      expect all.all(label => label.distance_to(at) >= marker_radius)
      expect picking.marked_shrimp_at(at, all) == first
      expect picking.marked_shrimp_at(last.at, all) == first
      expect not picking.is_on_blue_label(at, all) and not picking.is_on_blue_label(last.at, all)
      expect picking.marked_shrimp_at(at.plus(Point { x: 100.0 }), all) is none
    } else {
      expect extent(tiles, lens) >= 12.0
    }
  }
}

// Visits a shrimp under each label in turn, and looks for a label on its ring of 7 pixels.
fn hides_a_ring(count: Count, lit: Int, lens: Lens) -> Bool {
  survey = Survey(count, lit, lens)
  for_frame(survey, lens).any(label => {
    number = picking.shrimp_at(label.at, count, lens) else return false
    shrimp = find(number, lens)
    for_frame(survey, lens, shrimp).any(other => other.distance_to(shrimp.at) < 8.0)
  })
}

test "no label hides the ring around a speck in a billion" {
  billion = 1_000_000_000
  expect not hides_a_ring(billion, 1_000_000, looking_at(camera.framing(billion)))
}

test "nor in any other large swarm" (digits: u32, places: u8, time: u8) {
  set_time_limit(120s)
  size = 10.0.pow(F64(3 + places % 12) + noise(digits, 0))
  count = size.to_int_clamped(low: 1, high: counts.max_count)
  lens = Lens(camera.framing(count), screens[1], time: F64(time))
  expect not hides_a_ring(count, count / 500, lens)
}

// Points on the outline of a shrimp's body, from shrimp_art.stet: the tip of its nose, the back of
// its head, its back and the blades of its tail.
const outline = [
  (0.385, -0.27), (0.03, -0.27), (-0.15, -0.22), (-0.31, -0.03), (-0.32, 0.1), (-0.2, 0.29),
  (-0.05, 0.41), (0.0, 0.37), (0.025, 0.3), (0.025, 0.24), (0.3, -0.13),
]

// The tip of a leg, and points on the antenna that curls in front of its legs.
const limbs = [(0.2, 0.05), (0.37, 0.2), (0.2, 0.34)]

fn drawn_at(points: [(F64, F64)], shrimp: Patch, lens: Lens) -> List<Point> {
  look = character.look(shrimp.group.first)
  (cos, sin) = (look.tilt.cos(), look.tilt.sin())
  [shrimp.at] + points.map(((x, y)) => {
    turned = Point {
      x: (x * cos + y * sin) * if look.faces_left { -1.0 } else { 1.0 },
      y: y * cos - x * sin,
    }

    shrimp.at.plus(turned.times(1.15 * lens.size(0)))
  })
}

fn hides_body(label: Label, shrimp: Patch, lens: Lens) -> Bool {
  label.distance_to(shrimp.at) <= lens.size(0)
    and drawn_at(outline, shrimp, lens).any(point => label.distance_to(point) < 0.0)
}

const laptop = screen_of(1280.0, 800.0, Point { x: 808.0, y: 308.0 }, 616.0)
const tall_phone = screen_of(390.0, 560.0, Point { x: 195.0, y: 278.0 }, 390.0)

test "in every framed swarm of up to 500, however it sways, labels add up and hide no shrimp" {
  set_time_limit(300s)
  count: Count = each(2..=500)
  for i, screen in screens + [sideways_phone, laptop, tall_phone] {
    lens = Lens(camera.framing(count), screen, time: 100.0 * noise(count, i))
    lit = min([1, 10, 88][(count + i) % 3], count - 1)
    all = for_frame(Survey(count, lit, lens), lens)
    for number in 1..=count {
      shrimp = find(number, lens)
      expect not all.any(label => hides_body(label, shrimp, lens))
    }

    var total = 0
    for label in all {
      expect label.width() / 2.0 <= label.at.x <= screen.width - label.width() / 2.0
      expect (label.at.y - screen.porthole.center.y).abs() < screen.porthole.side / 2.0
      if label.kind == :lit { continue }
      total += if label.kind == :shrimp { 1 } else { reading.read_count(label.text) }
    }

    expect total == count and covered(all) == []
  }
}

test "each of those labels is beside its own group, and keeps its place as the swarm sways" {
  set_time_limit(300s)
  count: Count = each(2..=500)
  for i, screen in [sideways_phone, laptop, tall_phone, screens[3]] {
    lens = Lens(camera.framing(count), screen, time: 100.0 * noise(count, i))
    all = for_frame(Survey(count, 0, lens), lens)

    // They're listed from the last group to the first.
    var last: Int = count
    for label in all {
      size = if label.kind == :shrimp { 1 } else { reading.read_count(label.text) }
      own = List.filled_by(size, back => find(last - back, lens))
      expect own.any(shrimp => label.distance_to(shrimp.at) < 1.8 * lens.size(0) + 20.0)
      if label.kind == :shrimp {
        expect label.text == "No. {last}" and label.at.y > own[0].at.y
      }

      last -= size
    }

    later = Lens(camera.framing(count), screen, time: lens.time + 1.0)
    drift =
      later.place_swarm(groups.swarm(count)).at.minus(lens.place_swarm(groups.swarm(count)).at)
    for at, label in for_frame(Survey(count, 0, later), later) {
      expect label.text == all[at].text and label.at.distance_to(all[at].at.plus(drift)) < 0.001
    }
  }
}

fn framed_texts(count: Count, lit: Int, screen: Screen) -> List<Text> {
  lens = Lens(camera.framing(count), screen)
  for_frame(Survey(count, lit, lens), lens).map(label => label.text)
}

test "fewer groups are labeled only where there's no room" {
  expect framed_texts(10, 1, laptop).size == 10
  expect framed_texts(47, 10, tall_phone) == ["7", "10", "10", "10", "10"]
  expect framed_texts(88, 10, tall_phone) == ["88"]
  expect framed_texts(365, 10, laptop) == ["65", "100", "100", "100"]
  expect framed_texts(365, 10, tall_phone) == ["65", "100", "100", "100", "10"]
}

const all_screens: List<Screen> = screens + [sideways_phone, laptop, tall_phone]

fn blue_label(all: [Label]) -> Label {
  expect all.count(label => label.kind == :lit) == 1
  all.first_where(label => label.kind == :lit) else panic("there's one")
}

fn flown_to_blue(count: Count, lit: Count, lens: Lens) -> List<Label> {
  for_frame(Survey(count, lit, lens), lens, is_at_blue: true)
}

fn is_in_sight(label: Label, screen: Screen) -> Bool {
  Square { center, side } = screen.porthole
  label.width() / 2.0 <= label.at.x <= screen.width - label.width() / 2.0
    and (label.at.y - center.y).abs() + pill_height / 2.0 <= side / 2.0 + 0.001
}

test "flown in to a blue of up to 500, its count is the only label, and hides none of it" {
  set_time_limit(300s)
  lit: Count = each(1..=500)
  for i, screen in all_screens {
    lens = Lens(camera.framing(lit), screen, time: 100.0 * noise(lit, i))
    count: Count = lit + [1, 12, 1000][(lit + i) % 3]
    all = flown_to_blue(count, lit, lens)
    label = blue_label(all)
    expect all.size == 1 and label.text == "{lit}" and is_in_sight(label, screen)

    last = if as_countable(count, lens) is not none { count } else { lit }
    for number in 1..=last { expect not hides_body(label, find(number, lens), lens) }
    expect label.target is some(Target { at, first })
      and first <= lit
      and find(first, lens).at.distance_to(at) < lens.size(0) / 2.0
  }
}

test "flown in to any blue, its count is in sight, and keeps to one place as it sways" (
  digits: u32,
  places: u8,
  leap: u16,
  time: u8,
) {
  set_time_limit(300s)
  size = 10.0.pow(F64(places % 15) + noise(digits, 0))
  lit = size.to_int_clamped(low: 1, high: counts.max_count - 1)
  more = 1e15.pow(noise(leap, 1)).to_int_clamped(low: 1, high: counts.max_count - lit)
  for screen in all_screens {
    lens = Lens(camera.framing(lit), screen, time: F64(time))
    all = flown_to_blue(lit + more, lit, lens)
    label = blue_label(all)
    expect reading.read_count(label.text) == lit and is_in_sight(label, screen)
    expect covered(all) == []

    // A marker has the first claim on its place, and the label steps aside when they meet.
    if all.any(it => it.marker() is not none) { continue }
    later = Lens(camera.framing(lit), screen, time: lens.time + 2.0)
    moved = blue_label(flown_to_blue(lit + more, lit, later)).at.distance_to(label.at)
    expect moved < 0.06 * screen.porthole.side
  }
}

test "a marker at the top doesn't push the blue label out of sight" {
  all = flown_to_blue(2017, 2016, Lens(camera.framing(2016), sideways_phone))
  expect is_in_sight(blue_label(all), sideways_phone) and all[1].marker() is not none
}

test "nor does a larger swarm that's only just out of view" {
  all = flown_to_blue(201, 30, Lens(camera.framing(30), sideways_phone))
  expect is_in_sight(blue_label(all), sideways_phone)
}

test "a blue that's too small to see has a label that points at its place, and can be tapped" (
  digits: u32,
  places: u8,
  leap: u16,
  time: u8,
) {
  set_time_limit(120s)
  size = 10.0.pow(F64(4 + places % 11) + noise(digits, 0))
  count = size.to_int_clamped(low: 1, high: counts.max_count)
  lit = (size / 1e4).pow(noise(leap, 1)).to_int_clamped(low: 1, high: count)
  for screen in screens[..3] + [sideways_phone, laptop, tall_phone] {
    lens = Lens(camera.framing(count), screen, time: F64(time))
    all = for_frame(Survey(count, lit, lens), lens)
    label = blue_label(all)
    expect reading.read_count(label.text) == lit and is_in_sight(label, screen)
    expect picking.is_on_blue_label(label.at, all)
    expect not picking.is_on_blue_label(label.at.minus(Point { y: pill_height }), all)
    expect label.target is some(aim) and aim.at.distance_to(find(1, lens).at) < 10.0
  }
}

test "so has one blue shrimp in a swarm of up to 500, unless it's over 20 pixels long" {
  set_time_limit(300s)
  count: Count = each(2..=500)
  for screen in all_screens {
    lens = Lens(camera.framing(count), screen)
    if lens.size(0) > 20.0 { continue }
    expect blue_label(for_frame(Survey(count, 1, lens), lens)).target?.at == find(1, lens).at
  }
}

// The page in four windows, with the list or the title, the caption, the hint and the buttons.
const layouts: List<Screen> = [
  Screen {
    ..laptop,
    covers: [
      edges(0, 0, 336, 800), edges(336, 616, 1280, 800), edges(348, 12, 532, 61),
      edges(1168, 576, 1272, 608),
    ],
  },
  Screen {
    ..tall_phone,
    covers: [
      edges(0, 0, 390, 78), edges(0, 526, 390, 749), edges(12, 482, 196, 521),
      edges(278, 486, 382, 518),
    ],
  },
  Screen {
    ..sideways_phone,
    covers: [
      edges(0, 0, 568, 78), edges(0, 238, 568, 441), edges(12, 90, 196, 139),
      edges(456, 198, 560, 230),
    ],
  },
  Screen {
    ..screen_of(844.0, 390.0, Point { x: 665.0, y: 171.0 }, 342.0),
    covers: [
      edges(0, 0, 486, 58), edges(0, 58, 486, 390), edges(498, 346, 682, 386),
      edges(732, 350, 836, 382),
    ],
  },
]

fn shows(at: Point, screen: Screen) -> Bool {
  0.0 <= at.x <= screen.width
    and 0.0 <= at.y <= screen.height
    and not screen.covers.any(it => it.left < at.x < it.right and it.top < at.y < it.bottom)
}

fn shows_whole(label: Label, screen: Screen) -> Bool {
  (across, down) = (label.width() / 2.0, pill_height / 2.0)
  [(across, 0.0), (-across, 0.0), (0.0, down), (0.0, -down)].all(((x, y)) => {
    shows(label.at.plus(Point { x, y }), screen)
  })
}

// Zooms a framed swarm, and drags it one way for as long as all its shrimp are whole and in view.
// Returns the lenses at the start, the middle and the end of that.
fn dragged(count: Count, zoom: F64, seed: u32, screen: Screen) -> List<Lens> {
  frame = camera.framing(count)
  angle = 6.3 * noise(seed, 2)
  step = Point { x: angle.cos(), y: angle.sin() }.times(0.02 * frame.side)
  var all = List<Lens>()
  for steps in 0..=35 {
    view = Square { center: frame.center.plus(step.times(F64(steps))), side: frame.side / zoom }
    lens = Lens(view, screen, time: 100.0 * noise(seed, 3))
    is_in_view = shrimp_up_to(count, lens).all(shrimp => {
      (drawn_at(outline, shrimp, lens) + drawn_at(limbs, shrimp, lens)).all(it => shows(it, screen))
    })

    if is_in_view { all.push(lens) } else if not all.is_empty() { break }
  }

  if all.size <= 3 { all } else { [all[0], all[all.size / 2], all[all.size - 1]] }
}

fn shrimp_up_to(count: Count, lens: Lens) -> List<Patch> {
  var all: List<Patch> = [lens.place_swarm(groups.swarm(count))]
  while all[0].group.level > 0 {
    all = all.flat_map(whole => whole.group.parts().map(part => lens.place_part(whole, part)))
  }

  all
}

// Small swarms are drawn as often as large ones.
fn up_to_500(seed: u32) -> Count { 501.0.pow(noise(seed, 0)).to_int_clamped(low: 1, high: 500) }

test "wherever a swarm of up to 500 is all in view, its labels are too, add up and hide no shrimp" (
  seed: u32,
) {
  set_time_limit(300s)

  // A lone shrimp is labeled only during a visit, which the next test has.
  count = max(2, up_to_500(seed))
  screen = layouts[seed % 4]
  for lens in dragged(count, 0.625 + 0.8 * noise(seed, 1), seed, screen) {
    shrimp = shrimp_up_to(count, lens)
    all = for_frame(Survey(count, min(10, count - 1), lens), lens)
    var total = 0
    for label in all {
      expect not shrimp.any(it => hides_body(label, it, lens))
      expect shows_whole(label, screen)
      if label.kind == :lit { continue }
      total += if label.kind == :shrimp { 1 } else { reading.read_count(label.text) }
    }

    expect total == count
  }
}

fn check_visit(seed: u32) {
  (count, zoom, screen) = (up_to_500(seed), 0.625 + 0.8 * noise(seed, 1), layouts[seed % 4])
  for lens in dragged(count, zoom, seed, screen) {
    shrimp = shrimp_up_to(count, lens)
    visited = shrimp[seed / 4 % count]
    all = for_frame(Survey(count, 0, lens), lens, visited)
    for label in all { expect not shrimp.any(it => hides_body(label, it, lens)) }
    if not is_close_up(visited, lens) { continue }
    expect all[0].text == "No. {visited.group.first}"
    expect all.all(label => label.distance_to(visited.at) > 0.58 * lens.size(0) + 1.0)

    // Zoomed in past its frame, a swarm may leave no open water on the screen.
    expect shows_whole(all[0], screen) or zoom > 1.0
  }
}

test "nor do they hide one during a visit, when a close-up still has the visited shrimp's number" (
  seed: u32,
) {
  set_time_limit(300s)
  check_visit(seed)
}

test "nor when one shrimp or nine fill a phone, or a neighbor's number only just fits" {
  check_visit(each(381, 141_471, 1755))
}

test "wherever a blue of up to 500 is all in view, its count is the only label, and hides none" (
  seed: u32,
) {
  set_time_limit(300s)
  lit = up_to_500(seed)
  screen = layouts[seed % 4]
  for lens in dragged(lit, 1.0 + 0.4 * noise(seed, 1).powi(3), seed, screen) {
    all = flown_to_blue(lit + [1, 12, 1000][seed / 4 % 3], lit, lens)
    label = blue_label(all)
    expect all.size == 1 and label.text == "{lit}" and shows_whole(label, screen)
    expect not shrimp_up_to(lit, lens).any(shrimp => hides_body(label, shrimp, lens))
  }
}
