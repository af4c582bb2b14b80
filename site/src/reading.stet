// Reads a count as people type it: "1,250", "8.2 billion", "40k" or "half a million".
import unicode
import ./amounts { Misreading }
import ./counts { Count }
import ./fractions
import ./plain_numbers

pub fn read_count(typed: Str) -> Count fails Misreading {
  // Fractions never change the meaning of a text that's a number without them.
  claim if plain_numbers.read(tidied(typed)) returns count { succeeds and result == count }

  text = tidied(typed)
  plain_numbers.read(text) catch misreading {
    if not fractions.is_mentioned_in(text) { fail misreading }
    fractions.read(text)
  }
}

// Web pages often write numbers with a no-break space, a narrow one or a thin space.
fn tidied(text: Str) -> Text {
  spaced = text.replace("\u{a0}", " ").replace("\u{202f}", " ").replace("\u{2009}", " ")
  unicode.trim(spaced).lower_ascii()
}
