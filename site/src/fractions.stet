// Reads the everyday ways to say a number with a fraction. The text is trimmed and in lower case.
import ./counts { Count }
import ./reading { plain_count }

pub table Fraction | numerator: Int | denominator: Int {
  half             | 1              | 2
  third            | 1              | 3
  two_thirds       | 2              | 3
  quarter          | 1              | 4
  three_quarters   | 3              | 4
}

// "Half of a million" is half of a base of a million.
pub data Portion { fraction: Fraction, base: Count }

pub fn is_mentioned_in(text: Str) -> Bool {
  ["half", "third", "quarter"].any(name => text.contains(name))
}

pub fn read_portion(text: Str) -> Portion? {
  words = text.words().list()

  // "Two thirds of 86,400". The number keeps its own spacing, which matters in "1 000 000".
  at = try words.find("of")
  fraction = try read_fraction(words[..at])
  Portion { fraction, base: try plain_count(try text.cut_text("of").1) }
}

fn read_fraction(words: [Str]) -> Fraction? {
  match words.join("-") {
    "half" | "a-half" | "one-half" => :half
    "a-third" | "one-third" => :third
    "two-thirds" => :two_thirds
    "a-quarter" | "one-quarter" => :quarter
    "three-quarters" => :three_quarters
    else => none
  }
}
