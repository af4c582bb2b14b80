import ./camera
import ./geometry { Square }
import ./groups
import ./lens { Screen }

const middle = Point { x: 300.0, y: 300.0 }

const screen = Screen {
  width: 600.0,
  height: 600.0,
  porthole: Square { center: middle, side: 600.0 },
}

test "a tap in a close-up finds the shrimp that was dived to" (number: Count) {
  expect shrimp_at(middle, counts.max_count, Lens(camera.close_up(number), screen)) == number
}

test "a tap on a billion finds the one speck that's there, and none in open water" {
  billion = 1_000_000_000
  lens = Lens(camera.framing(billion), screen)
  speck = lens.descend(lens.place_swarm(groups.swarm(billion)), 730_000_001, 0)
  expect shrimp_at(speck.at, billion, lens) == 730_000_001
  expect shrimp_at(Point { x: 5.0, y: 5.0 }, billion, lens) is none
}

test "a tap never finds a shrimp beyond the swarm, even where the next would be" (count: Count) {
  next = Count.of(count + 1) else return
  for view in [camera.framing(count), camera.close_up(next)] {
    lens = Lens(view, screen)
    seat = lens.descend(lens.place_swarm(groups.swarm(next)), next, 0)
    if shrimp_at(seat.at, count, lens) is some(number) { expect number <= count }
  }
}

// Near the end of a swarm, single shrimp are next to those in pictures of ten.
test "a tap on any shrimp that can be made out finds that one" (count: Count, zoom: u8, time: u8) {
  set_time_limit(120s)
  view = Square { ..camera.close_up(count), side: 2.0 + F64(zoom) / 2.0 }
  lens = Lens(view, screen, time: F64(time))
  for number in [count, max(count - zoom % 10, 1), max(count - time % 30, 1)] {
    at = lens.descend(lens.place_swarm(groups.swarm(count)), number, 0).at
    if at.distance_to(middle) < 300.0 { expect shrimp_at(at, count, lens) == number }
  }
}
