fn at_swarm(count: Count) -> Voyage {
  var voyage = Voyage()
  seconds = voyage.fly_to(camera.framing(count))
  voyage.gather(count, 0, seconds)
  voyage.advance(seconds)
  voyage
}

fn under(voyage: Voyage, pointer: Point) -> Point {
  voyage.view.center.plus(pointer.times(voyage.view.side))
}

expect at_swarm(365).has_arrived() and at_swarm(365).view == camera.framing(365)

test "what's under a pinch stays under it" {
  var voyage = at_swarm(1_000_000)
  held = under(voyage, Point { x: 0.1, y: 0.3 })
  voyage.steer(Point { x: 0.2, y: 0.1 }, Point { x: 0.1, y: -0.2 }, 4.0)
  expect under(voyage, Point { x: 0.2, y: 0.1 }).distance_to(held) < 0.000001
  expect voyage.view.side == camera.framing(1_000_000).side / 4.0
}

test "the swarm can't be lost by zooming or dragging" {
  var voyage = at_swarm(1000)
  voyage.steer(Point {}, Point {}, 1e9)
  expect voyage.view.side == 1.0 and not voyage.is_zoomed_out()
  voyage.steer(Point {}, Point { x: 1e6 }, 0.0)
  expect voyage.is_zoomed_out()
  expect voyage.view.center.distance_to(camera.framing(1000).center) < voyage.view.side / 2.0
}

fn leaving(from: Count, to: Count) -> Voyage {
  var voyage = at_swarm(from)
  seconds = voyage.fly_to(camera.framing(to))
  voyage.gather(to, 1, seconds)
  voyage
}

test "grabbing a flight in reach of its swarm stops the camera there, and the crowd carries on" {
  var voyage = leaving(10, 1_000_000_000)
  voyage.advance(1.0)
  grabbed = voyage.view
  voyage.steer(Point {}, Point {}, 1.0)
  voyage.advance(20.0)
  expect voyage.view.side == grabbed.side and voyage.view.center.distance_to(grabbed.center) < 0.001
  expect voyage.crowd.count == 1_000_000_000
}

test "further out, a flight goes on as if untouched, however long the drag is" {
  var voyage = leaving(1_000_000_000, 10), untouched = leaving(1_000_000_000, 10)
  for _ in 0..180 {
    voyage.steer(Point {}, Point { x: 0.01 }, 1.0)
    voyage.advance(1.0 / 60.0)
    untouched.advance(1.0 / 60.0)
    expect voyage.view == untouched.view
  }

  voyage.advance(20.0)
  expect voyage.view == camera.framing(10) and voyage.crowd.count == 10
}

type Move =
  | frame(Count)
  | dive(Count)
  | pinch(x: i8, y: i8, doublings: i8)
  | press_zoom(is_inward: Bool)
  | wait(tenths: u8)

fn make_move(edit voyage: Voyage, move: Move) {
  match move {
    :frame(count) => {
      seconds = voyage.fly_to(camera.framing(count))
      voyage.gather(count, count / 2, seconds)
    }
    :dive(number) => _ = voyage.fly_to(camera.close_up(number))
    :pinch(x, y, doublings) => {
      at = Point { x: F64(x), y: F64(y) }.times(0.01)
      voyage.steer(at, at.times(-0.5), 2.0.powi(doublings))
    }
    :press_zoom(is_inward) => voyage.glide(if is_inward { 4.0 } else { 0.25 })
    :wait(tenths) => voyage.advance(F64(tenths % 80) / 10.0)
  }
}

fn distance_off(voyage: Voyage) -> F64 { voyage.view.center.distance_to(voyage.frame.center) }

test "however flights are interrupted, steering keeps its leash and the camera can fly home" (
  moves: List<Move>,
) {
  set_time_limit(120s)
  var voyage = Voyage()
  for move in moves {
    leash = max(distance_off(voyage), 0.7 * voyage.frame.side)
    make_move(edit voyage, move)
    expect voyage.view.side > 0.99
    if move is :pinch(_, _, _) { expect distance_off(voyage) < leash + 0.001 }
    expect Flight(voyage.view, voyage.frame).seconds() < 13.0
  }
}
