// Reads a number that has no fraction in it, such as "1,250", "8.2 billion" or "40k". The text is
// trimmed and in lower case.
import ./amounts { Misreading, most, one, places, to_count }
import ./counts { Count }
import ./wording { Scale, small_words, tens_words }

// A piece of a number, such as "two hundred". Whatever follows has to be less than its `room`.
data Phrase { amount: i128, room: Int = 0, ends_in_comma: Bool = false }

type Word =
  | edge  // Where the text starts or ends.
  | numeral(amount: i128)
  | spelled(number: Int)
  | article
  | multiplier(size: Int)
  | abbreviation(size: Int)
  | conjunction
  | comma
  | hyphen

const dozen = 12
const letters = ascii_set_where(letter => letter is 'a'..='z')

// An abbreviation has to come last. One that can't stand apart has to be directly after a figure
// too, since "8,849 m" may be meters.
table Abbreviation | scale: Scale | can_stand_apart: Bool {
  k                | :thousand    | true
  m                | :million     | false
  b                | :billion     | true
  bn               | :billion     | true
}

// Splits at spaces, between a figure and letters, and around a comma or a hyphen after letters.
// Only here can "8m" be told from "8 m", so this refuses an abbreviation that can't stand apart.
fn words_of(text: Str) -> List<Text> fails Misreading {
  // Spaces can separate thousands, as in "1 000 000".
  if text.bytes.all(byte => byte.is_digit() or byte == ' ') { return [text.replace(" ", ",")] }

  var spaced = "", rest = text
  while rest.bytes.find_in(letters) is some(start) {
    end = rest.bytes.skip(start, letters)
    (before, name) = (rest[..start], rest[start..end])
    spaced.add(before)
    if before.bytes.last() is some('0'..='9') {
      spaced.push(' ')
    } else if Abbreviation.from_name(name) is some(short) and not short.can_stand_apart {
      fail Misreading.not_a_number
    }

    spaced.add(name)
    rest = rest[end..]
    if rest.bytes.first() is some(',' | '-') {
      spaced.add(" {rest[..1]} ")
      rest = rest[1..]
    }
  }

  spaced.add(rest)
  spaced.words().list().map(word => Text(word))
}

// Whatever else is typed may be a range, a list or a slip, so it isn't guessed at.
fn can_follow(previous: Word, next: Word) -> Bool {
  starts_a_phrase = next is :numeral(_) | :spelled(_) | :article
  match previous {
    :edge => starts_a_phrase or next is :multiplier(_)
    :numeral(_) => next is :multiplier(_) | :abbreviation(_) | :edge
    :spelled(_) => next is :spelled(_) | :hyphen | :multiplier(_) | :abbreviation(_) | :edge
    :article => next is :multiplier(_)

    // "A million hundred" might be a sum or a product.
    :multiplier(size) => match next {
      :multiplier(further) | :abbreviation(further) => further >= size or further == dozen
      else => next is not :hyphen
    }
    :abbreviation(_) => next is :edge
    :conjunction => starts_a_phrase
    :comma => starts_a_phrase or next is :conjunction
    :hyphen => next is :spelled(_) | :multiplier(_)
  }
}

pub fn read(text: Str) -> Count fails Misreading {
  if text.is_empty() { fail Misreading.blank }

  // This comes before the sign is looked at, so "-5 m" doesn't look like a number either.
  spellings = words_of(text)
  if text.starts_with("-") { fail Misreading.too_small }

  var phrases = List<Phrase>(), previous = Word.edge
  for spelling in spellings {
    word = read_word(spelling)
    if not can_follow(previous, word) { fail Misreading.not_a_number }
    match word {
      :numeral(amount) => append(edit phrases, Phrase { amount })
      :spelled(number) => {
        room = if number < 20 { 0 } else { 10 }
        append(edit phrases, Phrase { amount: one * number, room })
      }
      :multiplier(size) if previous is :edge | :article => {
        append(edit phrases, Phrase { amount: one * size, room: size })
      }
      :multiplier(size) | :abbreviation(size) => multiply(edit phrases, size)
      :comma => phrases[phrases.size - 1].ends_in_comma = true
      else => {}
    }

    previous = word
  }

  if not can_follow(previous, :edge) { fail Misreading.not_a_number }
  to_count(phrases.sum(phrase => phrase.amount))
}

fn append(edit phrases: List<Phrase>, phrase: Phrase) fails Misreading {
  if phrases.last() is some(last) and not (0 < phrase.amount < one * last.room) {
    fail Misreading.not_a_number
  }

  phrases.push(phrase)
}

// Replaces the phrases that a word such as "million" applies to with their product.
fn multiply(edit phrases: List<Phrase>, size: Int) fails Misreading {
  var amount = phrases.pop()?.amount else panic("a number comes before its multiplier")
  while phrases.last() is some(last) and last.room < size {
    // "A hundred and one million" is one number, but "a thousand and one million" may be two.
    if last.room is not (10 | 100) or last.ends_in_comma { fail Misreading.not_a_number }
    amount += last.amount
    _ = phrases.pop()
  }

  // "A hundred and two dozen" might be 124 or 1,224.
  if size == dozen and not phrases.is_empty() { fail Misreading.not_a_number }
  if amount > most / size { fail Misreading.too_large }

  // The decimals in "1.5 million" have already filled the lower places.
  room = if amount > 0 and amount % one == 0 { size } else { 0 }
  append(edit phrases, Phrase { amount: amount * size, room })
}

// The size that a word such as "dozen" or "million" names. An abbreviation isn't one.
pub fn read_size(word: Str) -> Count? {
  match word {
    "dozen" => dozen
    "hundred" => 100
    else => (try Scale.from_name(word)).size
  }
}

fn read_word(word: Str) -> Word fails Misreading {
  if small_words.find(word) is some(number) { return :spelled(number) }
  if tens_words.find(word) is some(tens) { return :spelled(tens * 10) }
  if read_size(word) is some(size) { return :multiplier(size) }
  if Abbreviation.from_name(word) is some(short) { return :abbreviation(short.scale.size) }
  match word {
    "a" => :article
    "and" => :conjunction
    "," => :comma
    "-" => :hyphen
    "quintillion" | "sextillion" | "googol" | "googolplex" | "infinity" => fail Misreading.too_large
    else => :numeral(read_numeral(word))
  }
}

fn read_numeral(word: Str) -> i128 fails Misreading {
  (whole, after_point) = word.cut('.')
  decimals = after_point else ""
  if word == "." or not has_proper_commas(whole) { fail Misreading.not_a_number }

  // In much of the world, "5.000" is five thousand.
  if decimals == "000" { fail Misreading.not_a_number }
  digits = whole.replace(",", "") + decimals.pad_end(places, fill: '0')
  if not digits.bytes.all(byte => byte.is_digit()) { fail Misreading.not_a_number }
  if decimals.size > places { fail Misreading.not_whole }

  var amount: i128 = 0
  for digit in digits.bytes {
    amount = amount * 10 + (digit - '0')
    if amount > most { fail Misreading.too_large }
  }

  amount
}

// Someone who types "2,5" or "0,500" doesn't mean 25 or 500, so commas only separate thousands.
fn has_proper_commas(whole: Str) -> Bool {
  runs = whole.split(',').list()
  if runs.size <= 1 { return true }
  1 <= runs[0].size <= 3 and not whole.starts_with("0") and runs[1..].all(run => run.size == 3)
}
