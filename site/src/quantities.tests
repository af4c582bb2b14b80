expect stops([], none) == [Stop { count: 1, previous: none, reason: :start, what: "" }]

test "each stop says why it's there, and equal quantities share one" {
  chosen = [
    Quantity { count: 50_000, what: "seats" },
    Quantity { count: 12, what: "eggs" },
    Quantity { count: 12, what: "" },
    Quantity { count: 12, what: "months" },
  ]
  all = stops(chosen, 70_007)
  expect all == [
    Stop { count: 1, previous: none, reason: :start, what: "" },
    Stop { count: 12, previous: 1, reason: :chosen, what: "eggs · months" },
    Stop { count: 1000, previous: 12, reason: :inserted, what: "" },
    Stop { count: 50_000, previous: 1000, reason: :chosen, what: "seats" },
    Stop { count: 70_007, previous: 50_000, reason: :dive, what: "" },
  ]
  expect [1, 12, 13, 99_999].map(number => position_of(all, number)) == [0, 1, 2, 4]
}

expect ideas(starters) == others
expect ideas(others).map(idea => Int(idea.count))[..2] == [10, 365]
