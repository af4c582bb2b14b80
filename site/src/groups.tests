fn counts_in(group: Group) -> List<Int> { group.parts().map(part => Int(part.count())) }

expect [1, 2, 10, 11, 1000, 1001].map(count => Int(swarm(count).level)) == [0, 1, 1, 2, 3, 4]
expect counts_in(swarm(counts.max_count)) == List.filled(10, 100_000_000_000_000)
expect counts_in(swarm(1_000_000_001)) == [1_000_000_000, 1]

test "a year is three full hundreds, and a partial one of six tens and five" {
  year = swarm(365)
  expect counts_in(year) == [100, 100, 100, 65]
  rest = year.parts()[3]
  expect (rest.first, rest.last, rest.is_full()) == (301, 365, false)
  expect counts_in(rest) == [10, 10, 10, 10, 10, 10, 5]
  expect counts_in(rest.parts()[6]) == [1, 1, 1, 1, 1]
}

expect terms(1) == [Term { groups: 1, size: 1 }]
expect terms(80_400) == [Term { groups: 8, size: 10_000 }, Term { groups: 4, size: 100 }]

expect individual(365).cell == Cell { column: -4, row: 10 }
