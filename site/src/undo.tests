// The page's tests of undoing a removal.
import test_tabs { css }
import ./driving {
  add, arrive, current_stop, dive, headline, offer, open_sea, press, row, rows, save_list,
  saved_text, stop_counts,
}
import ./quantities

with test_tabs

const larger_stops: List<Text> = ["86,400", "1 million", "1 billion", "8.2 billion", "3 trillion"]

test "Undo brings back every name, saves them, goes to their stop and focuses its row" {
  tab = open_sea()
  add(tab, "365", "marbles in a jar")
  tab.click("Remove 365")
  expect stop_counts(tab) == ["1", "10", "1,000"] + larger_stops
  expect offer(tab) == ["Removed 365.", "Undo"]

  press(tab, "Undo")
  expect offer(tab) == [] and stop_counts(tab) == ["1", "10", "365"] + larger_stops
  expect headline(tab) == "365 shrimp"
  expect tab.is_focused("365 days in a year · marbles in a jar")
  tab.reload()
  expect row(tab, 365) == ["365 days in a year · marbles in a jar"]
}

test "only the latest removal can be undone, until something is added or the page is reloaded" {
  tab = open_sea()
  for button in ["Remove 10", "Remove 365", "Undo"] { tab.click(button) }
  expect stop_counts(tab) == ["1", "365"] + larger_stops and offer(tab) == []

  tab.click("Remove 8.2 billion")
  expect offer(tab) == ["Removed 8.2 billion.", "Undo"]
  add(tab, "88")
  expect offer(tab) == []

  tab.click("Remove 88")
  expect offer(tab) == ["Removed 88.", "Undo"]
  tab.reload()
  expect offer(tab) == []
}

test "Undo keeps what another tab has added, and doubles nothing" {
  tab = open_sea()
  tab.click("Remove 365")
  other = open_sea()
  add(other, "88")
  other.click("365 days in a year")
  arrive(tab)
  expect offer(tab) == ["Removed 365.", "Undo"] and offer(other) == []
  tab.click("Undo")
  expect stop_counts(tab) == ["1", "10", "88", "365"] + larger_stops
  expect row(tab, 365) == ["365 days in a year"]
}

test "a removal and its Undo go by the saved list, even if this tab hasn't heard of it" {
  tab = open_sea()
  save_list(tab, [(365, "marbles")], is_heard: false)
  tab.click("Remove 365")
  save_list(tab, [(40, "thieves")], is_heard: false)
  tab.click("Undo")
  tab.reload()
  expect rows(tab) == ["1 shrimp, all alone", "40 thieves", "365 marbles"]
}

test "a removal that couldn't be saved can still be undone" {
  tab = open_sea()
  tab.set_storage_full(true)
  for button in ["Remove 365", "Undo"] { tab.click(button) }
  expect row(tab, 365) == ["365 days in a year"]
}

test "the offer outlasts what leaves the list alone, and a dive's own stop gets none" {
  tab = open_sea()
  tab.click("Remove 365")
  add(tab, "2.5")
  add(tab, "10", "fingers on two hands")
  dive(tab, "5 trillion")
  expect offer(tab) == ["Removed 365.", "Undo"]
  tab.click("Remove 5 trillion")
  expect offer(tab) == []
}

test "adding a listed number with no name only flies to it, and keeps the offer" {
  tab = open_sea()
  add(tab, "412", "marbles")
  tab.click("Remove 412")
  saved = saved_text(tab)
  add(tab, "365")
  expect headline(tab) == "365 shrimp" and offer(tab) == ["Removed 412.", "Undo"]
  expect saved_text(tab) == saved
  tab.click("Undo")
  expect row(tab, 412) == ["412 marbles"]

  // A million is only a stop on the way.
  tab.click("Remove 412")
  add(tab, "1 million")
  expect row(tab, 1_000_000) == ["1 million shrimp"] and offer(tab) == []
}

test "whatever is added, the list is saved and the offer ends just if a row changes" {
  set_time_limit(180s)
  tab = open_sea(address: "/?shrimp=5000000000000")
  starting = quantities.starters.map(it => (Int(it.count), it.what[..]))

  // The start, a quantity with a name and one without, a stop on the way, a dive's, and a new one.
  for count in ["1", "365", "1 billion", "1 million", "5 trillion", "77"] {
    for what in ["", " ", "days in a year", "bees"] {
      save_list(tab, starting)
      tab.click("Remove 10")
      (before, saved) = (rows(tab), saved_text(tab))
      add(tab, count, what)
      is_unchanged = rows(tab) == before
      expect (count, what, offer(tab) != []) == (count, what, is_unchanged)
      expect (saved_text(tab) == saved) == is_unchanged
      expect current_stop(tab) == [count]
    }
  }
}

test "in a short window the offer is in view, and Undo goes to the sea as adding does" {
  tab = open_sea()
  tab.resize(each(390, 1280), 400)
  tab.click("Remove 10")
  button = tab.bounding_box("Undo")
  expect 0.0 <= button.y <= 400.0 - button.height
  tab.press_in("Undo", "enter")
  arrive(tab)
  expect tab.is_focused("10 fingers on two hands") and tab.bounding_box(css("#sea")).y == 0.0
}
