// Says numbers in English. Whatever isn't exact says "about".
import ./counts { Count }

// The short scale, from the largest down.
pub table Scale | size: Int {
  quadrillion   | 1_000_000_000_000_000
  trillion      | 1_000_000_000_000
  billion       | 1_000_000_000
  million       | 1_000_000
  thousand      | 1_000
}

pub const small_words: List<Text> = [
  "zero", "one", "two", "three", "four", "five", "six", "seven", "eight", "nine", "ten", "eleven",
  "twelve", "thirteen", "fourteen", "fifteen", "sixteen", "seventeen", "eighteen", "nineteen",
]

pub const tens_words: List<Text> = [
  "zero", "ten", "twenty", "thirty", "forty", "fifty", "sixty", "seventy", "eighty", "ninety",
]

pub fn in_words(count: Count) -> Text {
  var phrases = List<Text>(), rest: Int = count
  for scale in Scale.all {
    if rest >= scale.size {
      phrases.push("{below_thousand(rest / scale.size)} {scale.name}")
    }

    rest = rest % scale.size
  }

  if rest > 0 { phrases.push(below_thousand(rest)) }
  phrases.join(", ")
}

fn below_thousand(number: Int) -> Text {
  if number < 20 { return small_words[number] }
  if number < 100 {
    tens = tens_words[number / 10]
    return if number % 10 == 0 { tens } else { "{tens}-{small_words[number % 10]}" }
  }

  hundreds = "{small_words[number / 100]} hundred"
  if number % 100 == 0 { hundreds } else { "{hundreds} {below_thousand(number % 100)}" }
}

// Gives "8.2 billion" where that's exact, and otherwise every digit.
pub fn briefly(count: Int) -> Text {
  scale = Scale.all.first_where(it => it.size <= count) else return "{count}"
  tenth = scale.size / 10
  if scale == :thousand or count % tenth != 0 { return count.with_commas() }
  "{in_tenths(count / tenth)} {scale.name}"
}

fn in_tenths(tenths: Int) -> Text {
  if tenths % 10 == 0 { "{tenths / 10}" } else { "{tenths / 10}.{tenths % 10}" }
}

// Compares a count with a smaller one, as in "about 237 times as many as".
pub fn comparison(larger: Count, smaller: Count) -> Text {
  require larger > smaller

  if larger < 2 * smaller { return "{briefly(larger - smaller)} more than" }
  if larger % smaller == 0 { return "{briefly(larger / smaller)} times as many as" }
  if larger > 100 * smaller {
    return "about {briefly(nearest(larger, smaller))} times as many as"
  }

  tenths = larger * 10
  "{hedge(tenths, smaller)}{in_tenths(nearest(tenths, smaller))} times as many as"
}

// A year is 365¼ days.
table Period | seconds: Int {
  year       | 31_557_600
  day        | 86_400
  hour       | 3_600
  minute     | 60
  second     | 1
}

// How long it takes to count this many, at one a second.
pub fn counting_time(count: Count) -> Text {
  period = Period.all.first_where(it => 2 * it.seconds <= count) else Period.second
  amount = nearest(count, period.seconds)
  "{hedge(count, period.seconds)}{amount.with_noun(period.name, "{period.name}s")}"
}

fn nearest(dividend: Int, divisor: Int) -> Int { (dividend + divisor / 2) / divisor }

fn hedge(dividend: Int, divisor: Int) -> Text {
  if dividend % divisor == 0 { "" } else { "about " }
}
