fn cell_at(rank: Int) -> Cell {
  if rank == 0 { Cell { column: 0, row: 0 } } else { cell_at(rank / 10).inner(rank % 10) }
}

expect cell_at(0) == Cell { column: 0, row: 0 }
expect cell_at(8) == Cell { column: 2, row: -1 }
expect cell_at(10) == Cell { column: -1, row: 3 }
expect cell_at(364) == Cell { column: -4, row: 10 }

test "a hundred times the rank is ten times as far out" (rank: u32) {
  near = cell_at(rank)
  expect cell_at(Int(rank) * 100) == Cell { column: near.column * 10, row: near.row * 10 }
}

test "no cell near the first shrimp is left empty" {
  homes = Set.of(List.filled_by(10_000, rank => cell_at(rank)))
  for column in -12..=12 {
    for row in -12..=12 { expect homes.has(Cell { column, row }) }
  }
}

// `home` shares these offsets with the code, so no claim would notice two seats changing places.
test "the ten seats are where they have always been" {
  var rows: List<List<Text>> = List.filled(3, List.filled(4, "."))
  for seat in 0..=9 {
    Cell { column, row } = cell_at(seat)
    rows[1 - row][column + 1] = "{seat}"
  }

  expect rows.map(row => row.join("")) == ["432.", "5019", ".678"]
}
