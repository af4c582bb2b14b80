import ./counts { max_count }
import ./wording

test "digits, words and mixtures of them are read exactly" {
  expect read_count(" 365 ") == 365
  expect read_count("1 000 000") == 1_000_000
  expect read_count("A Billion") == 1_000_000_000
  expect read_count("billion") == 1_000_000_000
  expect read_count("8.2 billion") == 8_200_000_000
  expect read_count(".5 million") == 500_000
  expect read_count("1.000000000001 trillion") == 1_000_000_000_001
  expect read_count("40k") == 40_000
  expect read_count("two dozen") == 24
  expect read_count("a million and one") == 1_000_001
  expect read_count("two hundred and five thousand") == 205_000
  expect read_count("a million million") == 1_000_000_000_000
  expect read_count("1,000 trillion") == max_count
}

test "a field takes one number, and a point is a decimal point" {
  expect read_count("1 billion, 365") == 1_000_000_365
  expect read_count("100 200") == 100_200
  expect read_count("2.500 million") == 2_500_000
  expect read_count("2m 500k") fails Misreading.not_a_number
}

test "a number is never guessed at" {
  text = each(
    "shrimp",
    "3 billon",
    "2,5",
    "0,500",
    "0 500",
    "5.000",
    "1,0000",
    "10-20",
    "1 2",
    "1.2.3",
    ".",
    "and",
    "1e9",
    "five twenty",
    "1 thousand 2 thousand",
    "٣",
  )
  expect read_count(text) fails Misreading.not_a_number
}

test "a number that the sea can't hold is refused with its reason" {
  expect read_count("  ") fails Misreading.blank
  expect read_count("0") fails Misreading.too_small
  expect read_count("-4") fails Misreading.too_small
  expect read_count("2.5") fails Misreading.not_whole
  expect read_count("1.2345 thousand") fails Misreading.not_whole
  expect read_count("1,000,000,000,000,001") fails Misreading.too_large
  expect read_count("a quadrillion and one") fails Misreading.too_large
  expect read_count("9".repeat(60)) fails Misreading.too_large
  expect read_count("a trillion trillion trillion") fails Misreading.too_large
  expect read_count("a googol") fails Misreading.too_large
}

test "every way that the page writes a count reads back as that count" (count: Count) {
  expect read_count(count.with_commas()) == count
  expect read_count(wording.in_words(count)) == count
  expect read_count(wording.briefly(count)) == count
}

test "no text makes the reader panic" (text: Text) {
  _ = read_count(text) catch _ { return }
}

// Writes the whole part of a numeral back, and accepts only what could have come from that.
fn numeral_value(text: Str) -> Int? {
  (whole, decimals) = text.cut('.')
  value = try whole.replace(",", "").replace(" ", "").to_int()
  grouped = value.with_commas()
  if value == 0 { return none }
  if text == grouped.replace(",", " ") { return value }
  if decimals is some(zeros) and (zeros != "0".repeat(zeros.size) or zeros.size == 3) {
    return none
  }

  if whole == grouped or whole == value.zero_pad(whole.size) { value } else { none }
}

fn reading(text: Str) -> Int? {
  read_count(text) catch _ { return none }
}

test "any seven digits, commas, points and spaces are a proper numeral, or else refused" {
  set_time_limit(120s)
  var texts: List<Text> = [""]
  for _ in 0..7 {
    texts = texts.flat_map(text => ["0", "5", ",", ".", " "].map(it => text + it))
  }

  for text in texts {
    expect (text, reading(text)) == (text, numeral_value(text.trim()))
  }
}

test "a list, a range or a stray word isn't taken for one number" {
  text = each(
    "a thousand and a million",
    "one thousand, one million",
    "a hundred and a thousand",
    "twenty and one hundred",
    "a dozen and one hundred",
    "a hundred and two dozen",
    "a million hundred thousand",
    "1.5 million 600 thousand",
    "five hundred-one thousand",
    "one hundred, one thousand",
    "5k-10m",
    "5 k m",
    "twenty a",
    "twenty zero",
    "5 and",
    "a",
    "m",
  )
  expect read_count(text) fails Misreading.not_a_number
}

test read_count {
  "3m"                         => 3_000_000
  "3b"                         => 3_000_000_000
  "3 bn"                       => 3_000_000_000
  "twenty-five hundred"        => 2_500
  "two-hundred"                => 200
  "a million and a thousand"   => 1_001_000
  "a hundred and one thousand" => 101_000
  "two million, three hundred and four thousand, and five" => 2_304_005
}

test "two counts side by side are their sum, or else refused" (a: Count, b: Count) {
  first = wording.in_words(a)
  for joint in [" and ", ", ", " "] {
    // Without a comma, "twenty" or "one hundred" can begin "twenty one thousand".
    if a % 1000 != 0 and joint != ", " { continue }
    if reading("{first}{joint}{wording.in_words(b)}") is some(count) { expect count == a + b }
  }
}

test "\"m\" is a million directly after a figure, and the other abbreviations can stand apart" {
  expect read_count("8.2m") == 8_200_000 and read_count("8.2M") == 8_200_000
  expect read_count("8849m") == 8_849_000_000 and read_count("half of 2m") == 1_000_000
  expect read_count("40 k") == 40_000 and read_count("2 bn") == 2_000_000_000
}

// The count, or the reason for refusing it.
fn outcome(text: Str) -> Text {
  "{read_count(text)}" catch misreading { Text(misreading.name) }
}

// Every text of up to three of these words, which include some that are refused for other reasons.
fn short_texts() -> List<Text> {
  words = [
    "0", "2", "8.2", "8,849", "400", "-5", "1.0000000000000001", "9999999999999999", "two", "a",
    "and", "hundred", "thousand", "googol", "k", "half", "of", "thirds",
  ]

  var all: List<Text> = [""]
  for _ in 0..3 {
    all = all.flat_map(text => [text] + words.map(word => "{text} {word}".trim()))
  }

  Set.of(all).keys()
}

test "\"m\" reads as \"million\" directly after a figure, and anywhere else isn't a number" {
  set_time_limit(120s)
  for before in short_texts() {
    for m in ["m", "M"] {
      if before.bytes.last() is some('0'..='9') {
        expect (before, outcome(before + m)) == (before, outcome("{before} million"))
      }

      for gap in [" ", "\t", "-", ", ", "."] {
        for after in ["", " and two"] {
          text = "{before}{gap}{m}{after}"
          expect (text, outcome(text)) == (text, "not_a_number")
        }
      }
    }
  }
}

// A no-break space, a narrow one and a thin space.
const special_spaces: List<Text> = ["\u{a0}", "\u{202f}", "\u{2009}"]

test "a number can be written with a web page's spaces" {
  for space in special_spaces {
    for (text, wanted) in [
      ("8.2 billion", "8200000000"),
      ("384 400", "384400"),
      ("half a million", "500000"),
      ("two thirds of 86 400", "57600"),
      ("8,849 m", "not_a_number"),
      ("12 34", "not_a_number"),
    ] {
      expect outcome(text.replace(" ", space)) == wanted
    }
  }
}

test "those spaces act just as an ordinary one does, wherever they are and however they're mixed" {
  set_time_limit(120s)
  for short in short_texts() {
    for text in [short, " {short}  ", "half of {short}", "{short} million", "{short} m"] {
      wanted = outcome(text)
      (first, rest) = text.cut(' ')
      for space in special_spaces {
        expect (text, outcome(text.replace(" ", space))) == (text, wanted)
        if rest is some(others) {
          expect (text, outcome("{first}{space}{others}")) == (text, wanted)
        }
      }
    }
  }
}
