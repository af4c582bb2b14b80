// Compares the reader with a list of every way to say a fraction, written out from the four forms.
import ./amounts { Misreading }
import ./counts { max_count }
import ./reading { read_count }
import ./wording { in_words }

// Amounts are in twelfths, in which halves, thirds and quarters are all exact.
type Twelfths = Map<Text, Int>

const sizes: List<(Text, Int)> = [
  ("dozen", 12),
  ("hundred", 100),
  ("thousand", 1_000),
  ("million", 1_000_000),
  ("billion", 1_000_000_000),
  ("trillion", 1_000_000_000_000),
  ("quadrillion", 1_000_000_000_000_000),
]

fn every_fraction() -> Twelfths {
  var found = Twelfths()
  found["half"] = 6
  for joint in [" ", "-"] {
    found["two{joint}thirds"] = 8
    found["three{joint}quarters"] = 9
    for a in ["a", "one"] {
      found["{a}{joint}half"] = 6
      found["{a}{joint}third"] = 4
      found["{a}{joint}quarter"] = 3
    }
  }

  found
}

// Every text in the three forms that have a size.
fn every_sized_text() -> Twelfths {
  var found = Twelfths()
  for (word, size) in sizes {
    for fraction, twelfths in every_fraction() {
      for between in [" ", " a ", " one "] { found["{fraction}{between}{word}"] = twelfths * size }
      for wholes in 1..=99 {
        for number in ["{wholes}", in_words(wholes), in_words(wholes).replace("-", " ")] {
          found["{number} and {fraction} {word}"] = (12 * wholes + twelfths) * size
        }
      }
    }

    for a in ["a", "one"] {
      for half in ["a half", "a-half", "one half", "one-half"] {
        found["{a} {word} and {half}"] = 18 * size
      }
    }
  }

  found
}

fn has_a_fraction(text: Str) -> Bool {
  text.contains("half") or text.contains("third") or text.contains("quarter")
}

// What follows "of" is left to the reader, which grammar.tests checks on texts with no fraction.
fn twelfths_meant(text: Str, fractions: Twelfths, sized: Twelfths) -> Int? {
  (fraction, some(number)) = text.cut_text(" of ") else return sized.get(text)
  if has_a_fraction(number) { return none }
  count = read_count(number) catch _ { return none }
  (try fractions.get(fraction)) * count
}

fn expect_reading(text: Str, twelfths: Int?) {
  wanted = match twelfths {
    none => Misreading.not_a_number.name
    some(amount) if amount > 12 * max_count => Misreading.too_large.name
    some(amount) if amount % 12 != 0 => Misreading.not_whole.name
    some(amount) => "{amount / 12}"
  }

  answer = "{read_count(text)}" catch misreading { Text(misreading.name) }
  expect (text, answer) == (text, wanted)
}

test "every text with a fraction and a size is read exactly, or refused with its reason" {
  for text, twelfths in every_sized_text() {
    expect_reading(text, twelfths)
    expect_reading(text.upper_ascii(), twelfths)
  }
}

test "every fraction is read before \"of\"" {
  for fraction, twelfths in every_fraction() {
    expect_reading("{fraction} of 86,400", twelfths * 86_400)
  }
}

// The texts that have one word more, one fewer, or one changed.
fn neighbors(text: Str) -> List<Text> {
  vocabulary = [
    "a", "one", "two", "twenty", "0", "7", "100", "1.5", "and", "of", ",", "half", "third",
    "thirds", "quarters", "dozen", "million", "k",
  ]

  words = text.words().list()
  var found = List<Text>()
  for at in 0..=words.size {
    before = words[..at].join(" ")
    for rest in [words[at..].join(" "), words[min(at + 1, words.size)..].join(" ")] {
      found.push("{before} {rest}".trim())
      for word in vocabulary { found.push("{before} {word} {rest}".trim()) }
    }
  }

  found
}

test "two slips from a proper form, a text is in one of the forms or else isn't a number" {
  (fractions, sized) = (every_fraction(), every_sized_text())
  for proper in [
    "two thirds of a dozen",
    "half a million",
    "twenty one and a half million",
    "a million and a half",
  ] {
    for text in Set.of(neighbors(proper).flat_map(near => neighbors(near))) {
      if has_a_fraction(text) { expect_reading(text, twelfths_meant(text, fractions, sized)) }
    }
  }
}
