fn is_a_small_step(from: Square, to: Square) -> Bool {
  from.center.distance_to(to.center) < 0.1 * from.side and 0.9 < to.side / from.side < 1.1
}

fn is_smooth(from: Square, to: Square) -> Bool {
  flight = Flight(from, to)
  var seen = from
  for frame in 0..13 * 60 {
    next = flight.view_after(F64(frame) / 60.0)
    if not is_a_small_step(seen, next) { return false }
    seen = next
  }

  seen == to
}

test "a flight never jumps, and arrives within 13 seconds" (a: Count, b: Count) {
  expect is_smooth(framing(a), framing(b))
  expect is_smooth(framing(a), close_up(b))
  expect is_smooth(close_up(a), close_up(b))
}

expect is_smooth(close_up(7), close_up(7))
expect is_smooth(close_up(1), framing(1))
expect is_smooth(close_up(counts.max_count), close_up(1))
expect is_smooth(close_up(counts.max_count), close_up(counts.max_count - 1))
