// Reads the everyday ways to say a number with a fraction. The text is trimmed and in lower case.
import unicode
import ./amounts { Misreading, one, to_count }
import ./counts { Count, max_count }
import ./plain_numbers { read_size }
import ./wording { small_words, tens_words }

table Fraction   | numerator: Int | denominator: Int {
  half           | 1              | 2
  third          | 1              | 3
  two_thirds     | 2              | 3
  quarter        | 1              | 4
  three_quarters | 3              | 4
}

const max_wholes = 99

type Wholes = Int where 0 <= it <= max_wholes

// "Two and a half billion" is two wholes and a half, of a base of a billion.
data Portion { wholes: Wholes = 0, fraction: Fraction, base: Count }

pub fn is_mentioned_in(text: Str) -> Bool {
  ["half", "third", "quarter"].any(name => text.contains(name))
}

pub fn read(text: Str) -> Count fails Misreading {
  portion_to_count(read_portion(text) else fail Misreading.not_a_number)
}

fn portion_to_count(portion: Portion) -> Count fails Misreading {
  // Every portion that's whole and fits the sea is taken, and none is rounded.
  spec below = portion.fraction.denominator
  spec above = (portion.wholes * below + portion.fraction.numerator) * portion.base
  claim succeeds == (above % below == 0 and above <= max_count * below)
  claim if succeeds { result * below == above }

  // Whatever the fraction, "two and a bit million" is more than two million and less than three.
  claim if succeeds {
    portion.wholes * portion.base < result < (portion.wholes + 1) * portion.base
  }

  Portion { wholes, fraction, base } = portion
  amount = one * base

  // A third that's cut short at the last decimal place still isn't whole.
  to_count(amount * wholes + amount * fraction.numerator / fraction.denominator)
}

fn read_portion(text: Str) -> Portion? {
  words = text.words().list()

  // "Two thirds of 86,400". The number keeps its own spacing, which matters in "1 000 000".
  if words.find("of") is some(at) {
    fraction = try read_fraction(words[..at])
    base = plain_numbers.read(unicode.trim(try text.cut_text("of").1)) catch _ { return none }
    return Portion { fraction, base }
  }

  // "A million and a half"
  if words is ["a" | "one", size, "and", ..] {
    if read_two_word_fraction(words[3..]) != :half { return none }
    return Portion { wholes: 1, fraction: :half, base: try read_size(size) }
  }

  base = try read_size(try words.last())
  var before = words[..words.size - 1]

  // "Two and a half billion"
  if before.find("and") is some(at) {
    wholes = try read_wholes(before[..at])
    return Portion { wholes, fraction: try read_fraction(before[at + 1..]), base }
  }

  // "Half a million" or "a quarter million"
  if before is [.., "a" | "one"] { before = before[..before.size - 1] }
  Portion { fraction: try read_fraction(before), base }
}

fn read_wholes(words: [Str]) -> Wholes? {
  text = words.join(" ")

  // Nothing fancier will do, since "a dozen and a half million" might be 12.5 or 18 million.
  is_spelled =
    text.replace("-", " ").words().list().all(word => small_words.has(word) or tens_words.has(word))
  if not (is_spelled or text.bytes.all(byte => byte.is_digit())) { return none }
  Wholes.of(plain_numbers.read(text) catch _ { return none })
}

// Only "half" can do without a word before it.
fn read_fraction(words: [Str]) -> Fraction? {
  if words is ["half"] { :half } else { read_two_word_fraction(words) }
}

// A hyphen may already join the two.
fn read_two_word_fraction(words: [Str]) -> Fraction? {
  match words.join("-") {
    "a-half" | "one-half" => :half
    "a-third" | "one-third" => :third
    "two-thirds" => :two_thirds
    "a-quarter" | "one-quarter" => :quarter
    "three-quarters" => :three_quarters
    else => none
  }
}
