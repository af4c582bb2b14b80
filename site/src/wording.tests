test "numbers are spelled out" {
  expect in_words(1) == "one"
  expect in_words(40) == "forty"
  expect in_words(365) == "three hundred sixty-five"
  expect in_words(86_400) == "eighty-six thousand, four hundred"
  expect in_words(3_000_012_000_001) == "three trillion, twelve million, one"
  expect in_words(counts.max_count) == "one quadrillion"
}

test "a number is shortened only if nothing is lost" {
  expect briefly(999) == "999"
  expect briefly(100_000) == "100,000"
  expect briefly(1_000_000) == "1 million"
  expect briefly(8_200_000_000) == "8.2 billion"
  expect briefly(8_200_000_001) == "8,200,000,001"
}

test "a comparison says when it's rounded" {
  expect comparison(1_000_000_000, 1_000_000) == "1,000 times as many as"
  expect comparison(365, 10) == "36.5 times as many as"
  expect comparison(1_000_000, 86_400) == "about 11.6 times as many as"
  expect comparison(86_400, 365) == "about 237 times as many as"
  expect comparison(1000, 999) == "1 more than"
}

test "counting takes a second for each shrimp" {
  expect counting_time(1) == "1 second"
  expect counting_time(365) == "about 6 minutes"
  expect counting_time(86_400) == "24 hours"
  expect counting_time(1_000_000) == "about 12 days"
  expect counting_time(1_000_000_000) == "about 32 years"
  expect counting_time(1_000_000_000_000) == "about 31,688 years"
}
