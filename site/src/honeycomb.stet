// Gives every shrimp a home of its own, in a honeycomb of equal cells.
//
// Ten shrimp sit in rows of three, four and three. Those clusters fit together with no gaps, and
// make a larger copy of the same honeycomb, so ten tens can sit in the same way, and so on up. A
// number's digits are then its seats, and a swarm's area is in proportion to its count.
//
//      4 3 2
//     5 0 1 9
//      6 7 8

// Each row begins half a cell to the right of the one below it.
pub data Cell { column: Int, row: Int }

pub type Seat = Int where 0 <= it <= 9

table offset(seat: Seat) -> (Int, Int) {
  0 => (0, 0)
  1 => (1, 0)
  2 => (1, 1)
  3 => (0, 1)
  4 => (-1, 1)
  5 => (-1, 0)
  6 => (0, -1)
  7 => (1, -1)
  8 => (2, -1)
  9 => (2, 0)
}

// One of the ten cells that this one divides into, in the next finer honeycomb.
pub fn Cell.inner(self, seat: Seat) -> Cell {
  (across, up) = offset(seat)
  Cell { column: 3 * @row - @column + across, row: 3 * @column + @row + up }
}

// The column and row of the shrimp that has `rank` others before it. It serves for groups too, each
// in the honeycomb of its own level.
pub spec fn home(rank: Int) -> (Int, Int) {
  if rank <= 0 { return (0, 0) }
  (column, row) = home(rank / 10)
  (across, up) = offset(rank % 10)
  (3 * row - column + across, 3 * column + row + up)
}

pub proof fn no_home_is_shared(a: Size, b: Size) {
  claim if home(a) == home(b) { a == b }
  decreases a + b

  if a > 0 or b > 0 { no_home_is_shared(a / 10, b / 10) }
}
