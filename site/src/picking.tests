import ./camera
import ./crowd { Swarm }
import ./geometry { Square }
import ./groups
import ./label_shapes { Target, pill_height }
import ./labels
import ./measuring { blue_label }
import ./screens { all_screens, bare_square }
import ./swarms { with_a_remainder, with_a_tiny_blue }

const middle = bare_square.porthole.center

test "a tap in a close-up finds the shrimp that was dived to" (number: Count) {
  expect shrimp_at(middle, counts.max_count, Lens(camera.close_up(number), bare_square)) == number
}

test "a tap on a billion finds the one speck that's there, and none in open water" {
  billion = 1_000_000_000
  lens = Lens(camera.framing(billion), bare_square)
  speck = lens.descend(lens.place_swarm(groups.swarm(billion)), 730_000_001, 0)
  expect shrimp_at(speck.at, billion, lens) == 730_000_001
  expect shrimp_at(Point { x: 5.0, y: 5.0 }, billion, lens) is none
}

test "a tap never finds a shrimp beyond the swarm, even where the next would be" (count: Count) {
  next = Count.of(count + 1) else return
  for view in [camera.framing(count), camera.close_up(next)] {
    lens = Lens(view, bare_square)
    seat = lens.descend(lens.place_swarm(groups.swarm(next)), next, 0)
    if shrimp_at(seat.at, count, lens) is some(number) { expect number <= count }
  }
}

// Near the end of a swarm, single shrimp are next to those in pictures of ten.
test "a tap on any shrimp that can be made out finds that one" (count: Count, zoom: u8, time: u8) {
  set_time_limit(120s)
  view = Square { ..camera.close_up(count), side: 2.0 + F64(zoom) / 2.0 }
  lens = Lens(view, bare_square, time: F64(time))
  for number in [count, max(count - zoom % 10, 1), max(count - time % 30, 1)] {
    at = lens.descend(lens.place_swarm(groups.swarm(count)), number, 0).at
    if at.distance_to(middle) < 300.0 { expect shrimp_at(at, count, lens) == number }
  }
}

test "a tap on a marker or its label finds the first shrimp of its group, and isn't on the blue" (
  digits: u32,
  places: u8,
  blue_places: u8,
  time: u8,
) {
  set_time_limit(120s)
  Swarm { count, blue } = with_a_remainder(digits, places, blue_places)
  for screen in all_screens {
    lens = Lens(camera.framing(count), screen, time: F64(time))
    all = labels.for_frame(Survey(count, blue, lens), lens)
    last = all.first_where(label => label.kind == :partial) else continue
    Target { at, first } = last.marker() else continue
    expect marked_shrimp_at(at, all) == first and marked_shrimp_at(last.at, all) == first
    expect not is_on_blue_label(at, all) and not is_on_blue_label(last.at, all)
    expect marked_shrimp_at(at.plus(Point { x: 100.0 }), all) is none
  }
}

test "a tap reaches the label of a blue that's too small to see, and one above it doesn't" (
  digits: u32,
  places: u8,
  leap: u16,
  time: u8,
) {
  set_time_limit(120s)
  Swarm { count, blue } = with_a_tiny_blue(digits, places, leap)
  for screen in all_screens {
    lens = Lens(camera.framing(count), screen, time: F64(time))
    all = labels.for_frame(Survey(count, blue, lens), lens)
    at = blue_label(all).at
    expect is_on_blue_label(at, all)
    expect not is_on_blue_label(at.minus(Point { y: pill_height }), all)
  }
}
