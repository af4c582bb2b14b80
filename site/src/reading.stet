// Reads a count as people type it: "1,250", "8.2 billion", "40k" or "a thousand million".
import unicode
import ./counts { Count, max_count }
import ./wording { Scale, small_words, tens_words }

pub table Misreading | advice: Str {
  blank              | "Type a number first, such as 365 or 2 million."
  not_a_number       | "That doesn't look like a number. Try 1,250 or 2.5 million."
  not_whole          | "Shrimp only come whole, so use a whole number."
  too_small          | "The sea starts at 1."
  too_large          | "The sea holds up to 1 quadrillion, which is 1,000 trillion."
}

// Amounts are kept to 15 decimal places in an integer, so that "8.2 billion" is never rounded.
const places = 15
const one: i128 = 1_000_000_000_000_000
const most: i128 = one * max_count

// A piece of a number, such as "two hundred". Whatever follows has to be less than its `room`.
data Phrase { amount: i128, room: Int = 0 }

pub fn read_count(text: Str) -> Count fails Misreading {
  plain = unicode.trim(text).lower_ascii()
  if plain.is_empty() { fail Misreading.blank }
  if plain.starts_with("-") { fail Misreading.too_small }

  var phrases = List<Phrase>()
  for word in words_of(plain) {
    phrase = if multiplier(word) is some(size) {
      multiply(edit phrases, size)
    } else {
      read_word(word)
    }

    if phrases.last() is some(last) and phrase.amount >= one * last.room {
      fail Misreading.not_a_number
    }

    phrases.push(phrase)
  }

  if phrases.is_empty() { fail Misreading.not_a_number }
  to_count(phrases.sum(phrase => phrase.amount))
}

fn to_count(amount: i128) -> Count fails Misreading {
  // Every whole amount that the sea can hold is taken, and none is rounded.
  claim succeeds == (amount % one == 0 and one <= amount <= most)
  claim if succeeds { result * one == amount }

  if amount > most { fail Misreading.too_large }
  if amount % one != 0 { fail Misreading.not_whole }
  Count.of(Int(amount / one)) else fail Misreading.too_small
}

fn words_of(text: Str) -> List<Text> {
  // Spaces can separate thousands, as in "1 000 000".
  if text.bytes.all(byte => byte.is_digit() or byte == ' ') { return [text.replace(" ", ",")] }

  var spaced = "", previous: Char = ' '
  for letter in text.chars {
    if previous.is_digit() and letter is 'a'..='z' { spaced.push(' ') }
    spaced.push_char(if previous is 'a'..='z' and letter is ',' | '-' { ' ' } else { letter })
    previous = letter
  }

  var words = List<Text>()
  for word in spaced.words() {
    if word != "and" { words.push(word) }
  }

  words
}

fn multiplier(word: Str) -> Int? {
  match word {
    "dozen" => 12
    "hundred" => 100
    "k" => Scale.thousand.size
    "m" => Scale.million.size
    "b" | "bn" => Scale.billion.size
    else => Scale.from_name(word)?.size
  }
}

// Takes the phrases that a word such as "million" applies to, and gives their product with it.
fn multiply(edit phrases: List<Phrase>, size: Int) -> Phrase fails Misreading {
  var amount = phrases.pop()?.amount else one
  while phrases.last() is some(last) and last.room < size {
    amount += last.amount
    _ = phrases.pop()
  }

  if amount > most / size { fail Misreading.too_large }
  Phrase { amount: amount * size, room: size }
}

fn read_word(word: Str) -> Phrase fails Misreading {
  if small_words.find(word) is some(number) { return Phrase { amount: one * number } }
  if tens_words.find(word) is some(tens) { return Phrase { amount: one * tens * 10, room: 10 } }
  match word {
    "a" => Phrase { amount: one }
    "quintillion" | "sextillion" | "googol" | "googolplex" | "infinity" => fail Misreading.too_large
    else => Phrase { amount: read_numeral(word) }
  }
}

fn read_numeral(word: Str) -> i128 fails Misreading {
  (whole, after_point) = word.cut('.')
  fraction = after_point else ""
  if word == "." or not has_proper_commas(whole) { fail Misreading.not_a_number }

  // In much of the world, "5.000" is five thousand.
  if fraction == "000" { fail Misreading.not_a_number }
  digits = whole.replace(",", "") + fraction.pad_end(places, fill: '0')
  if not digits.bytes.all(byte => byte.is_digit()) { fail Misreading.not_a_number }
  if fraction.size > places { fail Misreading.not_whole }

  var amount: i128 = 0
  for digit in digits.bytes {
    amount = amount * 10 + (digit - '0')
    if amount > most { fail Misreading.too_large }
  }

  amount
}

// Someone who types "2,5" or "0,500" doesn't mean 25 or 500, so commas only separate thousands.
fn has_proper_commas(whole: Str) -> Bool {
  runs = whole.split(',').list()
  if runs.size <= 1 { return true }
  1 <= runs[0].size <= 3 and not whole.starts_with("0") and runs[1..].all(run => run.size == 3)
}
