test "numbers are spelled out" {
  expect in_words(1) == "one"
  expect in_words(40) == "forty"
  expect in_words(365) == "three hundred sixty-five"
  expect in_words(86_400) == "eighty-six thousand, four hundred"
  expect in_words(3_000_012_000_001) == "three trillion, twelve million, one"
  expect in_words(counts.max_count) == "one quadrillion"
}

test "a number is shortened only if nothing is lost" {
  expect briefly(999) == "999"
  expect briefly(100_000) == "100,000"
  expect briefly(1_000_000) == "1 million"
  expect briefly(8_200_000_000) == "8.2 billion"
  expect briefly(8_200_000_001) == "8,200,000,001"
}

test "a comparison says when it's rounded" {
  expect comparison(1_000_000_000, 1_000_000) == "1,000 times as many as"
  expect comparison(365, 10) == "36.5 times as many as"
  expect comparison(1_000_000, 86_400) == "about 11.6 times as many as"
  expect comparison(86_400, 365) == "about 237 times as many as"
  expect comparison(1000, 999) == "1 more than"
}

test "counting takes a second for each shrimp" {
  expect counting_time(1) == "1 second"
  expect counting_time(365) == "about 6 minutes"
  expect counting_time(86_400) == "24 hours"
  expect counting_time(1_000_000) == "about 12 days"
  expect counting_time(1_000_000_000) == "about 32 years"
  expect counting_time(1_000_000_000_000) == "about 31,688 years"
}

// The reader shares these lists, so reading a count back wouldn't notice a word out of place.
test "each number word has its own value" {
  expect List.filled_by(10, i => in_words(i + 1)).join(" ")
    == "one two three four five six seven eight nine ten"
  expect List.filled_by(9, i => in_words(i + 11)).join(" ")
    == "eleven twelve thirteen fourteen fifteen sixteen seventeen eighteen nineteen"
  expect List.filled_by(8, i => in_words(10 * i + 20)).join(" ")
    == "twenty thirty forty fifty sixty seventy eighty ninety"
  expect in_words(4_003_002_001_000) == "four trillion, three billion, two million, one thousand"
}

// Reads a figure such as "36.5", "1,200" or "8.2 billion", in tenths.
fn tenths_in(figure: Str) -> i128 {
  (numeral, scale) = figure.cut(' ')
  (whole, tenth) = numeral.cut('.')
  tenths = (whole.replace(",", "") + (tenth else "0")).to_int() else panic("not a figure")
  i128(tenths) * (Scale.from_name(scale else "")?.size else 1)
}

fn is_honest(larger: Count, smaller: Count) -> Bool {
  said = comparison(larger, smaller)
  if said.strip_suffix(" more than") is some(figure) {
    return tenths_in(figure) == 10 * (larger - smaller)
  }

  figure = said.strip_suffix(" times as many as") else return false
  rough = figure.strip_prefix("about ") else return tenths_in(figure) * smaller == 10 * larger

  // It's the nearest tenth, or past a hundredfold the nearest whole number.
  step = if larger > 100 * smaller { 10 } else { 1 }
  0 < 2 * (tenths_in(rough) * smaller - 10 * larger).abs() <= step * smaller
}

test "a comparison is exact, or else says about and is the nearest figure" (a: Count, b: Count) {
  if a != b { expect is_honest(max(a, b), min(a, b)) }
}

test "so is every comparison with a small swarm, up to a thousandfold" {
  smaller = each(1, 3, 7, 20)
  for larger in smaller + 1..=1000 * smaller { expect is_honest(larger, smaller) }
}
