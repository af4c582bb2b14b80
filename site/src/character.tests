test "shrimp that people have met stay as they were" {
  expect name(1) == "Cleo Whelkwhisker"
  expect description(1) == "A striped cherry shrimp who has never lost at hide-and-seek."
  expect name(123_456_789) == "Milo Tideworth"
  expect name(counts.max_count) == "Mabel Reefdart"
  expect description(counts.max_count) == "A spotted coral shrimp who knows one very long joke."
}

test "a few hundred shrimp have every shell in every pattern" {
  looks = List.filled_by(300, i => look(i + 1))
  expect Set.of(looks.map(it => (it.shell, it.markings))).size == 18
}
