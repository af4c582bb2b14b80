// The page's tests of what its two fields read, and what they refuse.
import test_tabs { role }
import ./driving { add, comparison, go_to, headline, open_sea, press, rows, stop_counts }

with test_tabs

test "a mistake is explained, and nothing that was typed is lost" {
  tab = open_sea()
  tab.click("Add to the tour")
  expect tab.texts(role(:alert)) == ["Type a number first, such as 365 or 2 million."]
  tab.type("Of what?", "cakes")
  tab.type("How many?", "2.5")
  expect tab.count(role(:alert)) == 0
  tab.click("Add to the tour")
  expect tab.texts(role(:alert)) == ["Shrimp only come whole, so use a whole number."]
  expect tab.value("How many?") == "2.5" and tab.value("Of what?") == "cakes"
  expect stop_counts(tab).size == 8
}

test "half a million is said back in words, and listed like any other number" {
  tab = open_sea()
  tab.type("How many?", "half a million")
  expect tab.is_visible("five hundred thousand")
  tab.type("Of what?", "bees")
  press(tab, "Add to the tour")
  expect rows(tab)[3..6]
    == ["86,400 seconds in a day", "500,000 bees", "1 million a stop on the way"]
  expect headline(tab) == "500,000 shrimp"
  expect comparison(tab)
    == "That's about 5.8 times as many as the 86,400 glowing blue (seconds in a day)."
}

test "a number has one stop, whether it's typed with a fraction or in figures" {
  tab = open_sea()
  before = stop_counts(tab)
  for text in ["a quarter million", "a quarter of a million", "One-Quarter of 1,000,000", "250k"] {
    add(tab, text)
    expect stop_counts(tab) == before[..4] + ["250,000"] + before[4..]
    expect headline(tab) == "250,000 shrimp" and tab.value("How many?") == ""
  }
}

test "a refused fraction stays in the field, and leaves the list alone" {
  not_a_number = "That doesn't look like a number. Try 1,250 or 2.5 million."
  tab = open_sea()
  before = stop_counts(tab)
  for (text, advice) in [
    ("One and a half quadrillion", "The sea holds up to 1 quadrillion, which is 1,000 trillion."),
    ("a third of a million", "Shrimp only come whole, so use a whole number."),
    ("Half of", not_a_number),
    ("half of half a million", not_a_number),
    ("half a million and two", not_a_number),
    ("1/2 million", not_a_number),
  ] {
    add(tab, text)
    expect tab.texts(role(:alert)) == [advice] and tab.value("How many?") == text
    expect stop_counts(tab) == before
  }
}

test "meters aren't taken for millions, in either field" {
  set_time_limit(120s)
  (field, button) = each(("How many?", "Add to the tour"), ("Visit shrimp number", "Dive"))
  tab = open_sea()
  before = stop_counts(tab)
  for text in ["8,849 m", "330 m", "8.2 M", "two m", "half of 2 m"] {
    tab.type(field, text)
    tab.click(button)
    expect tab.texts(role(:alert)) == ["That doesn't look like a number. Try 1,250 or 2.5 million."]
    expect stop_counts(tab) == before and headline(tab) == "1 shrimp"
  }
}

test "a number that's pasted with a web page's spaces is read, in either field" {
  set_time_limit(120s)
  (field, button, caption) = each(
    ("How many?", "Add to the tour", "8,200,000,000 shrimp"),
    ("Visit shrimp number", "Dive", "No. 8,200,000,000"),
  )
  tab = open_sea()
  for space in ["\u{a0}", "\u{202f}", "\u{2009}"] {
    go_to(tab, "1")
    tab.paste(field, "8.2{space}billion")
    press(tab, button)
    expect headline(tab) == caption
  }
}
