expect home(0) == Cell { column: 0, row: 0 }
expect home(8) == Cell { column: 2, row: -1 }
expect home(10) == Cell { column: -1, row: 3 }
expect home(364) == Cell { column: -4, row: 10 }

test "a hundred times the rank is ten times as far out" (rank: u32) {
  near = home(rank)
  expect home(Int(rank) * 100) == Cell { column: near.column * 10, row: near.row * 10 }
}

test "no cell near the first shrimp is left empty" {
  homes = Set.of(List.filled_by(10_000, rank => home(rank)))
  for column in -12..=12 {
    for row in -12..=12 { expect homes.has(Cell { column, row }) }
  }
}
