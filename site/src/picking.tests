import ./camera
import ./geometry { Square }
import ./groups
import ./lens { Screen }

const middle = Point { x: 300.0, y: 300.0 }

const screen = Screen {
  width: 600.0,
  height: 600.0,
  porthole: Square { center: middle, side: 600.0 },
}

test "a tap in a close-up finds the shrimp that was dived to" (number: Count) {
  expect shrimp_at(middle, counts.max_count, Lens(camera.close_up(number), screen)) == number
}

test "a tap on a billion finds the one speck that's there, and none in open water" {
  billion = 1_000_000_000
  lens = Lens(camera.framing(billion), screen)
  speck = lens.descend(lens.place_swarm(groups.swarm(billion)), 730_000_001, 0)
  expect shrimp_at(speck.at, billion, lens) == 730_000_001
  expect shrimp_at(Point { x: 5.0, y: 5.0 }, billion, lens) is none
}

test "a tap never finds a shrimp beyond the swarm, even where the next would be" (count: Count) {
  next = Count.of(count + 1) else return
  for view in [camera.framing(count), camera.close_up(next)] {
    lens = Lens(view, screen)
    seat = lens.descend(lens.place_swarm(groups.swarm(next)), next, 0)
    if shrimp_at(seat.at, count, lens) is some(number) { expect number <= count }
  }
}
