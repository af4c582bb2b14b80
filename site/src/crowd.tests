test "a crowd ends on its exact count, even if it's interrupted" (a: Count, b: Count, tenths: u8) {
  var crowd = Crowd()
  crowd.gather(a, 1, 3.0)
  crowd.advance(F64(tenths % 40) / 10.0)
  before = crowd.count
  crowd.gather(b, b - 1, 3.0)
  expect crowd.count == before
  crowd.advance(3.0)
  expect (crowd.count, crowd.blue, crowd.presence(b)) == (b, b - 1, 1.0)
}

test "newcomers fade in by turns, and those already there stay" {
  var crowd = Crowd()
  crowd.gather(10, 1, 2.0)
  crowd.advance(1.0)
  expect crowd.presence(1) == 1.0 and crowd.presence(10) == 0.0
  expect 0.0 < crowd.presence(5) < crowd.presence(4) < 1.0
}

// The last newcomers have appeared by then, though they haven't settled.
fn nearly_gathered(from: Count, to: Count) -> (Int, Int) {
  var crowd = Crowd()
  crowd.gather(from, 1, 1.0)
  crowd.advance(1.0)
  crowd.gather(to, from, 1.0)
  crowd.advance(0.9)
  (crowd.count, crowd.blue)
}

// Rounding once made this 89.
expect nearly_gathered(10, 88) == (88, 10)

test "a growing crowd has its exact count and blue while it settles" (a: Count, b: Count) {
  (smaller, larger) = (min(a, b), max(a, b))
  expect nearly_gathered(smaller, larger) == (larger, smaller)
}
