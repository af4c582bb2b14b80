expect plan([]) == [1]
expect plan([365, 10, 365, 1]) == [1, 10, 365]

test "exactly a thousandfold needs no stop between, and one more does" {
  expect plan([10, 10_000]) == [1, 10, 10_000]
  expect plan([10, 10_001]) == [1, 10, 1_000, 10_001]
}

test "a long gap gets a stop at each landmark until the end is in reach" {
  expect plan([10, 1_000_000_000]) == [1, 10, 1_000, 1_000_000, 1_000_000_000]
  expect plan([counts.max_count])
    == [1, 1_000, 1_000_000, 1_000_000_000, 1_000_000_000_000, counts.max_count]
}
