import test_tabs { BrowserTab, css, role }
import ./driving {
  add, arrive, comparison, current_stop, dive, go_to, headline, offer, open_sea, press, row, rows,
  save_list, saved_text, stop_counts,
}

with test_tabs

test "a typed quantity joins the tour in order, is flown to, and is kept" {
  tab = open_sea()
  tab.type("How many?", "2.5 million")
  expect tab.is_visible("two million, five hundred thousand")
  tab.type("Of what?", " ants ")
  tab.press("enter")
  arrive(tab)
  expect headline(tab) == "2,500,000 shrimp"
  expect tab.value("How many?") == "" and tab.value("Of what?") == ""

  // It also does away with the stop at a million, which is no longer needed.
  tab.reload()
  expect rows(tab)[3..6] == ["86,400 seconds in a day", "2.5 million ants", "1 billion shrimp"]
}

test "a mistake is explained, and nothing that was typed is lost" {
  tab = open_sea()
  tab.click("Add to the tour")
  expect tab.texts(role(:alert)) == ["Type a number first, such as 365 or 2 million."]
  tab.type("Of what?", "cakes")
  tab.type("How many?", "2.5")
  expect tab.count(role(:alert)) == 0
  tab.click("Add to the tour")
  expect tab.texts(role(:alert)) == ["Shrimp only come whole, so use a whole number."]
  expect tab.value("How many?") == "2.5" and tab.value("Of what?") == "cakes"
  expect stop_counts(tab).size == 8
}

test "an idea is added with one press, and adding it again changes nothing" {
  tab = open_sea()
  tab.click("88 keys on a piano")
  expect tab.count(css(".ideas button"), showing: "piano") == 0
  add(tab, "88", "keys on a piano")
  expect rows(tab)[2..4] == ["88 keys on a piano", "365 days in a year"]
}

test "removing stops bridges the gap, and the swarm follows" {
  tab = open_sea()
  go_to(tab, "365")
  press(tab, "Remove 365")
  expect stop_counts(tab)[..4] == ["1", "10", "1,000", "86,400"]
  expect tab.texts(css(".inserted b")) == ["1,000", "1 million"]
  expect headline(tab) == "1,000 shrimp"

  for count in ["10", "86,400", "1 billion", "8.2 billion", "3 trillion"] {
    tab.click("Remove {count}")
  }

  arrive(tab)
  expect stop_counts(tab) == ["1"] and headline(tab) == "1 shrimp"
  expect tab.is_disabled("Play the tour")
  expect tab.is_visible("One shrimp rises through dark water. Add a number to give it company.")
}

test "the swarm follows when another tab removes its stop" {
  tab = open_sea()
  go_to(tab, "3 trillion")
  save_list(tab, [(40, "thieves")])
  arrive(tab)
  expect stop_counts(tab) == ["1", "40"] and headline(tab) == "40 shrimp"
}

test "adding a quantity keeps one that another tab saved unheard" {
  tab = open_sea()
  save_list(tab, [(40, "thieves")], is_heard: false)
  press(tab, "88 keys on a piano")
  expect stop_counts(tab) == ["1", "40", "88"] and tab.is_visible("40 glowing blue")
}

test "a quantity that can't be saved still gets its swarm" {
  tab = open_sea()
  tab.set_storage_full(true)
  press(tab, "88 keys on a piano")
  expect headline(tab) == "88 shrimp"
}

test "a saved count that the sea can't hold never becomes a stop" {
  tab = open_sea()
  starters = stop_counts(tab)
  for count in ["0", "2.5", "1000000000000001"] {
    tab.store(:local, "quantities", `[{"what":"","count":` + count + "}]")
    expect stop_counts(tab) == starters
  }
}

const larger_stops: List<Text> = ["86,400", "1 million", "1 billion", "8.2 billion", "3 trillion"]

test "Undo brings back every name, saves them, goes to their stop and focuses its row" {
  tab = open_sea()
  add(tab, "365", "marbles in a jar")
  tab.click("Remove 365")
  expect stop_counts(tab) == ["1", "10", "1,000"] + larger_stops
  expect offer(tab) == ["Removed 365.", "Undo"]

  press(tab, "Undo")
  expect offer(tab) == [] and stop_counts(tab) == ["1", "10", "365"] + larger_stops
  expect headline(tab) == "365 shrimp"
  expect tab.is_focused("365 days in a year · marbles in a jar")
  tab.reload()
  expect row(tab, 365) == ["365 days in a year · marbles in a jar"]
}

test "only the latest removal can be undone, until something is added or the page is reloaded" {
  tab = open_sea()
  for button in ["Remove 10", "Remove 365", "Undo"] { tab.click(button) }
  expect stop_counts(tab) == ["1", "365"] + larger_stops and offer(tab) == []

  tab.click("Remove 8.2 billion")
  expect offer(tab) == ["Removed 8.2 billion.", "Undo"]
  add(tab, "88")
  expect offer(tab) == []

  tab.click("Remove 88")
  expect offer(tab) == ["Removed 88.", "Undo"]
  tab.reload()
  expect offer(tab) == []
}

test "Undo keeps what another tab has added, and doubles nothing" {
  tab = open_sea()
  tab.click("Remove 365")
  other = open_sea()
  add(other, "88")
  other.click("365 days in a year")
  arrive(tab)
  expect offer(tab) == ["Removed 365.", "Undo"] and offer(other) == []
  tab.click("Undo")
  expect stop_counts(tab) == ["1", "10", "88", "365"] + larger_stops
  expect row(tab, 365) == ["365 days in a year"]
}

test "a removal and its Undo go by the saved list, even if this tab hasn't heard of it" {
  tab = open_sea()
  save_list(tab, [(365, "marbles")], is_heard: false)
  tab.click("Remove 365")
  save_list(tab, [(40, "thieves")], is_heard: false)
  tab.click("Undo")
  tab.reload()
  expect rows(tab) == ["1 shrimp, all alone", "40 thieves", "365 marbles"]
}

test "the offer outlasts what leaves the list alone, and a dive's own stop gets none" {
  tab = open_sea()
  tab.click("Remove 365")
  add(tab, "2.5")
  add(tab, "10", "fingers on two hands")
  dive(tab, "5 trillion")
  expect offer(tab) == ["Removed 365.", "Undo"]
  tab.click("Remove 5 trillion")
  expect offer(tab) == []
}

test "adding a listed number with no name only flies to it, and keeps the offer" {
  tab = open_sea()
  add(tab, "412", "marbles")
  tab.click("Remove 412")
  saved = saved_text(tab)
  add(tab, "365")
  expect headline(tab) == "365 shrimp" and offer(tab) == ["Removed 412.", "Undo"]
  expect saved_text(tab) == saved
  tab.click("Undo")
  expect row(tab, 412) == ["412 marbles"]

  // A million is only a stop on the way.
  tab.click("Remove 412")
  add(tab, "1 million")
  expect row(tab, 1_000_000) == ["1 million shrimp"] and offer(tab) == []
}

test "nor does it save a starting list that has never been saved" {
  tab = open_sea()
  add(tab, each("365", "1 billion"))
  expect saved_text(tab) is none
}

test "whether a number is listed goes by the saved list, even if this tab hasn't heard of it" {
  tab = open_sea()
  save_list(tab, [(40, "thieves")], is_heard: false)
  saved = saved_text(tab)
  add(tab, "40")
  expect headline(tab) == "40 shrimp" and saved_text(tab) == saved
  save_list(tab, [], is_heard: false)
  add(tab, "40")
  expect rows(tab) == ["1 shrimp, all alone", "40 shrimp"]
}

test "adding a listed number keeps a list that couldn't be saved" {
  tab = open_sea()
  tab.click("Remove 10")
  tab.set_storage_full(true)
  tab.click("88 keys on a piano")
  add(tab, "88")
  expect headline(tab) == "88 shrimp" and row(tab, 88) == ["88 keys on a piano"]
}

test "whatever is added, the list is saved and the offer ends just if a row changes" {
  set_time_limit(180s)
  tab = open_sea(address: "/?shrimp=5000000000000")
  starting = quantities.starters.map(it => (Int(it.count), it.what[..]))

  // The start, a quantity with a name and one without, a stop on the way, a dive's, and a new one.
  for count in ["1", "365", "1 billion", "1 million", "5 trillion", "77"] {
    for what in ["", " ", "days in a year", "bees"] {
      save_list(tab, starting)
      tab.click("Remove 10")
      (before, saved) = (rows(tab), saved_text(tab))
      add(tab, count, what)
      is_unchanged = rows(tab) == before
      expect (count, what, offer(tab) != []) == (count, what, is_unchanged)
      expect (saved_text(tab) == saved) == is_unchanged
      expect current_stop(tab) == [count]
    }
  }
}

test "a removal that couldn't be saved can still be undone" {
  tab = open_sea()
  tab.set_storage_full(true)
  for button in ["Remove 365", "Undo"] { tab.click(button) }
  expect row(tab, 365) == ["365 days in a year"]
}

test "in a short window the offer is in view, and Undo goes to the sea as adding does" {
  tab = open_sea()
  tab.resize(each(390, 1280), 400)
  tab.click("Remove 10")
  button = tab.bounding_box("Undo")
  expect 0.0 <= button.y <= 400.0 - button.height
  tab.press_in("Undo", "enter")
  arrive(tab)
  expect tab.is_focused("10 fingers on two hands") and tab.bounding_box(css("#sea")).y == 0.0
}

test "half a million is said back in words, and listed like any other number" {
  tab = open_sea()
  tab.type("How many?", "half a million")
  expect tab.is_visible("five hundred thousand")
  tab.type("Of what?", "bees")
  press(tab, "Add to the tour")
  expect rows(tab)[3..6]
    == ["86,400 seconds in a day", "500,000 bees", "1 million a stop on the way"]
  expect headline(tab) == "500,000 shrimp"
  expect comparison(tab)
    == "That's about 5.8 times as many as the 86,400 glowing blue (seconds in a day)."
}

test "a number has one stop, whether it's typed with a fraction or in figures" {
  tab = open_sea()
  before = stop_counts(tab)
  for text in ["a quarter million", "a quarter of a million", "One-Quarter of 1,000,000", "250k"] {
    add(tab, text)
    expect stop_counts(tab) == before[..4] + ["250,000"] + before[4..]
    expect headline(tab) == "250,000 shrimp" and tab.value("How many?") == ""
  }
}

test "a refused fraction stays in the field, and leaves the list alone" {
  not_a_number = "That doesn't look like a number. Try 1,250 or 2.5 million."
  tab = open_sea()
  before = stop_counts(tab)
  for (text, advice) in [
    ("One and a half quadrillion", "The sea holds up to 1 quadrillion, which is 1,000 trillion."),
    ("a third of a million", "Shrimp only come whole, so use a whole number."),
    ("Half of", not_a_number),
    ("half of half a million", not_a_number),
    ("half a million and two", not_a_number),
    ("1/2 million", not_a_number),
  ] {
    add(tab, text)
    expect tab.texts(role(:alert)) == [advice] and tab.value("How many?") == text
    expect stop_counts(tab) == before
  }
}

test "meters aren't taken for millions, in either field" {
  set_time_limit(120s)
  (field, button) = each(("How many?", "Add to the tour"), ("Visit shrimp number", "Dive"))
  tab = open_sea()
  before = stop_counts(tab)
  for text in ["8,849 m", "330 m", "8.2 M", "two m", "half of 2 m"] {
    tab.type(field, text)
    tab.click(button)
    expect tab.texts(role(:alert)) == ["That doesn't look like a number. Try 1,250 or 2.5 million."]
    expect stop_counts(tab) == before and headline(tab) == "1 shrimp"
  }
}

test "a number that's pasted with a web page's spaces is read, in either field" {
  set_time_limit(120s)
  (field, button, caption) = each(
    ("How many?", "Add to the tour", "8,200,000,000 shrimp"),
    ("Visit shrimp number", "Dive", "No. 8,200,000,000"),
  )
  tab = open_sea()
  for space in ["\u{a0}", "\u{202f}", "\u{2009}"] {
    go_to(tab, "1")
    tab.paste(field, "8.2{space}billion")
    press(tab, button)
    expect headline(tab) == caption
  }
}

test "a saved list that can't be read is set aside at the next save, and not before" {
  tab = open_sea()
  starting = rows(tab)
  unreadable = `[{"count":0,"what":"ghosts"}]`
  tab.store(:local, "quantities", unreadable)
  tab.reload()
  expect rows(tab) == starting and tab.stored(:local, "quantities.unread") is none

  tab.click("88 keys on a piano")
  expect rows(tab) == starting[..2] + ["88 keys on a piano"] + starting[2..]
  expect tab.stored(:local, "quantities.unread") == unreadable
}

test "a quantity of 1 names the first stop, and removing it takes only the name away" {
  tab = open_sea()
  add(tab, "1", "moon")
  expect stop_counts(tab).size == 8 and rows(tab)[0] == "1 moon"
  go_to(tab, "10")
  expect comparison(tab) == "That's 10 times as many as the 1 glowing blue (moon)."

  press(tab, "Remove 1")
  expect rows(tab)[0] == "1 shrimp, all alone"
  expect offer(tab) == ["Removed 1.", "Undo"] and headline(tab) == "10 shrimp"
  expect comparison(tab) == "That's 10 times as many as the 1 glowing blue."
}
