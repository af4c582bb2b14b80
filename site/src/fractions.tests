import ./reading { read_count }
import ./wording

test "a fraction is of everything after the \"of\"" {
  expect read_count("a quarter of a million") == 250_000
  expect read_count("One-Quarter of 1,000,000") == 250_000
  expect read_count("three-quarters of a billion") == 750_000_000
  expect read_count("Two thirds of 86,400") == 57_600
  expect read_count("a third of 3 trillion") == 1_000_000_000_000
  expect read_count("half of 8.2 billion") == 4_100_000_000
  expect read_count("a third of a dozen") == 4
  expect read_count("half of a million and two") == 500_001
  expect read_count(" A HALF  OF  1 000 000 ") == 500_000
  expect read_count("half of \u{2003}8") == 4  // Any kind of space is trimmed off the number.
  expect read_count("one half of 40k") == 20_000
  expect read_count("half of million") == 500_000
  expect read_count("three quarters of a quadrillion") == 750_000_000_000_000
  expect read_count("two thirds of 999,999,999,999,999") == 666_666_666_666_666
}

test "a fraction of any count, however it's written, is exact or else refused" (count: Count) {
  (name, above, below) = each(
    ("half", 1, 2),
    ("a third", 1, 3),
    ("two thirds", 2, 3),
    ("a quarter", 1, 4),
    ("three quarters", 3, 4),
  )
  figures = count.with_commas()
  for number in [
    figures,
    figures.replace(",", " "),
    wording.in_words(count),
    wording.briefly(count),
  ] {
    if count % below == 0 {
      expect read_count("{name} of {number}") == count / below * above
    } else {
      expect read_count("{name} of {number}") fails Misreading.not_whole
    }
  }
}

test "a fraction can come before a size" {
  expect read_count("half a million") == 500_000
  expect read_count("a quarter million") == 250_000
  expect read_count("Half a dozen") == 6
  expect read_count("half one hundred") == 50
  expect read_count("a half a thousand") == 500
  expect read_count("two-thirds dozen") == 8
  expect read_count("Half a quadrillion") == 500_000_000_000_000
}

test "so can a number from 1 to 99 and a fraction" {
  expect read_count("Two and a half billion") == 2_500_000_000
  expect read_count("1 and three quarters million") == 1_750_000
  expect read_count("twenty-one and a half thousand") == 21_500
  expect read_count("twenty one and one-half thousand") == 21_500
  expect read_count("one and a third dozen") == 16
  expect read_count("99 and half trillion") == 99_500_000_000_000
}

test "a size and a half is half as many again" {
  expect read_count("a million and a half") == 1_500_000
  expect read_count("a dozen and a half") == 18
  expect read_count("One Hundred and One-Half") == 150
  expect read_count("A million and one") == 1_000_001
}

test "a fraction is never rounded" {
  text = each(
    "half of 1",
    "half of 365",
    "a third of a million",
    "two thirds of {max_count}",
    "a third million",
    "two and two thirds hundred",
  )
  expect read_count(text) fails Misreading.not_whole
}

test "the sea holds no more for a fraction" {
  text =
    each("One and a half quadrillion", "a quadrillion and a half", "99 and two thirds quadrillion")
  expect read_count(text) fails Misreading.too_large
}

test "a fraction can only be of a number that the field takes by itself" {
  text = each(
    "Half of",
    "half of half a million",
    "half of half of 8",
    "half of a million and a half",
    "half of shrimp",
    "half of of 8",
    "half of 0",
    "half of -4",
    "two thirds of 1.5",
    "half of 5.000",
    "half of 1  000",
    "half of 2 quadrillion",
  )
  expect read_count(text) fails Misreading.not_a_number
}

test "any other text with a fraction in it doesn't look like a number" {
  text = each(
    "half",
    "1/2",
    "1/2 million",
    "1/2 of 8",
    "quarter of 8",
    "two quarters of 8",
    "2 thirds of 9",
    "two third of 9",
    "two - thirds of 9",
    "a fifth of 10",
    "half of8",
    "halfof 8",
    "-half of 8",
    "one and a half of 8",
    "a googol and a half",
    "half a million and two",
    "half a hundred thousand",
    "half 2 million",
    "half a k",
    "half-a-million",
    "a quarter-million",
    "quarter million",
    "two and a half",
    "two and a half a million",
    "zero and a half million",
    "100 and a half million",
    "1.5 and a half million",
    "0.05k and a half million",
    "five twenty and a half million",
    "a dozen and a half million",
    "a million and half",
    "a million and a quarter",
    "two million and a half",
    "1 million and a half",
  )
  expect read_count(text) fails Misreading.not_a_number
}
