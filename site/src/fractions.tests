import ./counts { max_count }
import ./reading { Misreading, read_count }
import ./wording

test "a fraction is of everything after the \"of\"" {
  expect read_count("a quarter of a million") == 250_000
  expect read_count("One-Quarter of 1,000,000") == 250_000
  expect read_count("three-quarters of a billion") == 750_000_000
  expect read_count("Two thirds of 86,400") == 57_600
  expect read_count("a third of 3 trillion") == 1_000_000_000_000
  expect read_count("half of 8.2 billion") == 4_100_000_000
  expect read_count("a third of a dozen") == 4
  expect read_count("half of a million and two") == 500_001
  expect read_count(" A HALF  OF  1 000 000 ") == 500_000
  expect read_count("one half of 40k") == 20_000
  expect read_count("half of million") == 500_000
  expect read_count("three quarters of a quadrillion") == 750_000_000_000_000
  expect read_count("two thirds of 999,999,999,999,999") == 666_666_666_666_666
}

test "a fraction of any count, however it's written, is exact or else refused" (count: Count) {
  (name, above, below) = each(
    ("half", 1, 2),
    ("a third", 1, 3),
    ("two thirds", 2, 3),
    ("a quarter", 1, 4),
    ("three quarters", 3, 4),
  )
  figures = count.with_commas()
  for number in [
    figures,
    figures.replace(",", " "),
    wording.in_words(count),
    wording.briefly(count),
  ] {
    if count % below == 0 {
      expect read_count("{name} of {number}") == count / below * above
    } else {
      expect read_count("{name} of {number}") fails Misreading.not_whole
    }
  }
}

test "a fraction is never rounded" {
  text = each("half of 1", "a third of a million", "two thirds of {max_count}", "half of 365")
  expect read_count(text) fails Misreading.not_whole
}

test "a fraction can only be of a number that the field takes by itself" {
  text = each(
    "Half of",
    "half of half a million",
    "half of half of 8",
    "half of a million and a half",
    "half of shrimp",
    "half of of 8",
    "half of 0",
    "half of -4",
    "two thirds of 1.5",
    "half of 5.000",
    "half of 1  000",
    "half of 2 quadrillion",
  )
  expect read_count(text) fails Misreading.not_a_number
}

test "any other text with a fraction in it doesn't look like a number" {
  text = each(
    "half",
    "1/2",
    "1/2 million",
    "1/2 of 8",
    "quarter of 8",
    "two quarters of 8",
    "2 thirds of 9",
    "two third of 9",
    "two - thirds of 9",
    "a fifth of 10",
    "half of8",
    "halfof 8",
    "-half of 8",
    "one and a half of 8",
    "a googol and a half",
  )
  expect read_count(text) fails Misreading.not_a_number
}
