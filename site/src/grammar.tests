// Compares the reader with a slow, plain grammar, which tries every way to divide a text.
import ./counts { max_count }
import ./reading { read_count }

// Amounts are in tenths. Whatever is added to a term has to be less than its `unit`.
data Term { tenths: i128, unit: Int }

const far_too_many: i128 = 1000 * max_count

fn size_of(word: Str) -> Int? {
  match word {
    "dozen" => 12
    "hundred" => 100
    "thousand" | "k" => 1000
    "million" => 1_000_000
    else => none
  }
}

fn simple(words: [Str]) -> i128? {
  match words {
    ["0"] => 0
    ["1.5"] => 15
    ["70"] => 700
    ["2500"] => 25_000
    ["five"] => 50
    ["twenty"] => 200
    ["twenty", "five"] => 250
    else => none
  }
}

// A simple number, or some number of dozens, hundreds, thousands or millions.
fn terms(words: [Str]) -> List<Term> {
  if simple(words) is some(tenths) { return [Term { tenths, unit: 0 }] }
  last = words.last() else return []
  size = size_of(last) else return []
  before = words[..words.size - 1]
  if before is [] | ["a"] {
    return if last == "k" { [] } else { [Term { tenths: 10 * size, unit: size }] }
  }

  inner = size_of(before[before.size - 1]) else 0
  if inner > size and last != "dozen" { return [] }

  // Thousands and millions can be counted by a sum, as in "five hundred and twenty million".
  var amounts = terms(before).map(term => term.tenths)
  if size >= 1000 and not before.has(",") { amounts.append(sums(before, led_by: 100)) }
  amounts.map(tenths => Term {
    tenths: min(tenths * size, far_too_many),
    unit: if tenths > 0 and tenths % 10 == 0 { size } else { 0 },
  })
}

// A term, and then something less than its unit. With `led_by`, only a term with that unit will do.
fn sums(words: [Str], led_by: Int? = none) -> List<i128> {
  var found = List<i128>()
  for cut in 1..words.size {
    var rest = words[cut..]
    if rest is [",", ..] { rest = rest[1..] }
    if rest is ["and", ..] { rest = rest[1..] }
    if size_of(rest.first() else "") is not none { continue }

    // Dozens can't be counted here, since the count might include the first term.
    if rest.join(" ").replace("a dozen", "").contains("dozen") { continue }
    for first in terms(words[..cut]) {
      if led_by is some(unit) and first.unit != unit { continue }
      for tenths in meanings(rest, led_by: led_by) {
        if 0 < tenths < 10 * first.unit { found.push(first.tenths + tenths) }
      }
    }
  }

  found
}

fn meanings(words: [Str], led_by: Int? = none) -> List<i128> {
  terms(words).map(term => term.tenths) + sums(words, led_by: led_by)
}

// A text is a count only if it has just one meaning.
fn count_meant(words: [Str]) -> Int? {
  if words[..words.size - 1].has("k") { return none }
  [tenths] = meanings(words) else return none
  if tenths % 10 == 0 and 1 <= tenths / 10 <= max_count { Int(tenths / 10) } else { none }
}

fn compare_all(vocabulary: [Str], length: Int) {
  for index in 0..vocabulary.size.pow(length) {
    words =
      List.filled_by(length, i => vocabulary[index / vocabulary.size.pow(i) % vocabulary.size])
    text = words.join(" ")
    count: Int? = read_count(text) catch _ { none }
    expect (text, count) == (text, count_meant(words))
  }
}

test "any five words are read as the grammar says, or refused if it gives them no one meaning" {
  set_time_limit(120s)
  vocabulary = [
    "0", "1.5", "70", "2500", "five", "twenty", "a", "and", ",", "dozen", "hundred", "thousand",
    "million", "k",
  ]
  compare_all(vocabulary, each(1..=5))
}

test "so are any seven of the commonest words" {
  set_time_limit(120s)
  compare_all(["five", "a", "and", "hundred", "thousand", "million"], each(6, 7))
}
