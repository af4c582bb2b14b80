// The page's tests of the list, and of how it's saved.
import test_tabs { css }
import ./driving {
  add, arrive, comparison, go_to, headline, offer, open_sea, press, row, rows, save_list,
  saved_text, stop_counts,
}

with test_tabs

test "a typed quantity joins the tour in order, is flown to, and is kept" {
  tab = open_sea()
  tab.type("How many?", "2.5 million")
  expect tab.is_visible("two million, five hundred thousand")
  tab.type("Of what?", " ants ")
  tab.press("enter")
  arrive(tab)
  expect headline(tab) == "2,500,000 shrimp"
  expect tab.value("How many?") == "" and tab.value("Of what?") == ""

  // It also does away with the stop at a million, which is no longer needed.
  tab.reload()
  expect rows(tab)[3..6] == ["86,400 seconds in a day", "2.5 million ants", "1 billion shrimp"]
}

test "an idea is added with one press, and adding it again changes nothing" {
  tab = open_sea()
  tab.click("88 keys on a piano")
  expect tab.count(css(".ideas button"), showing: "piano") == 0
  add(tab, "88", "keys on a piano")
  expect rows(tab)[2..4] == ["88 keys on a piano", "365 days in a year"]
}

test "a quantity of 1 names the first stop, and removing it takes only the name away" {
  tab = open_sea()
  add(tab, "1", "moon")
  expect stop_counts(tab).size == 8 and rows(tab)[0] == "1 moon"
  go_to(tab, "10")
  expect comparison(tab) == "That's 10 times as many as the 1 glowing blue (moon)."

  press(tab, "Remove 1")
  expect rows(tab)[0] == "1 shrimp, all alone"
  expect offer(tab) == ["Removed 1.", "Undo"] and headline(tab) == "10 shrimp"
  expect comparison(tab) == "That's 10 times as many as the 1 glowing blue."
}

test "removing stops bridges the gap, and the swarm follows" {
  tab = open_sea()
  go_to(tab, "365")
  press(tab, "Remove 365")
  expect stop_counts(tab)[..4] == ["1", "10", "1,000", "86,400"]
  expect tab.texts(css(".inserted b")) == ["1,000", "1 million"]
  expect headline(tab) == "1,000 shrimp"

  for count in ["10", "86,400", "1 billion", "8.2 billion", "3 trillion"] {
    tab.click("Remove {count}")
  }

  arrive(tab)
  expect stop_counts(tab) == ["1"] and headline(tab) == "1 shrimp"
  expect tab.is_disabled("Play the tour")
  expect tab.is_visible("One shrimp rises through dark water. Add a number to give it company.")
}

test "the swarm follows when another tab removes its stop" {
  tab = open_sea()
  go_to(tab, "3 trillion")
  save_list(tab, [(40, "thieves")])
  arrive(tab)
  expect stop_counts(tab) == ["1", "40"] and headline(tab) == "40 shrimp"
}

test "adding a quantity keeps one that another tab saved unheard" {
  tab = open_sea()
  save_list(tab, [(40, "thieves")], is_heard: false)
  press(tab, "88 keys on a piano")
  expect stop_counts(tab) == ["1", "40", "88"] and tab.is_visible("40 glowing blue")
}

test "whether a number is listed goes by the saved list, even if this tab hasn't heard of it" {
  tab = open_sea()
  save_list(tab, [(40, "thieves")], is_heard: false)
  saved = saved_text(tab)
  add(tab, "40")
  expect headline(tab) == "40 shrimp" and saved_text(tab) == saved
  save_list(tab, [], is_heard: false)
  add(tab, "40")
  expect rows(tab) == ["1 shrimp, all alone", "40 shrimp"]
}

test "adding a listed number doesn't save a starting list that has never been saved" {
  tab = open_sea()
  add(tab, each("365", "1 billion"))
  expect saved_text(tab) is none
}

test "a quantity that can't be saved still gets its swarm" {
  tab = open_sea()
  tab.set_storage_full(true)
  press(tab, "88 keys on a piano")
  expect headline(tab) == "88 shrimp"
}

test "adding a listed number keeps a list that couldn't be saved" {
  tab = open_sea()
  tab.click("Remove 10")
  tab.set_storage_full(true)
  tab.click("88 keys on a piano")
  add(tab, "88")
  expect headline(tab) == "88 shrimp" and row(tab, 88) == ["88 keys on a piano"]
}

test "a saved count that the sea can't hold never becomes a stop" {
  tab = open_sea()
  starters = stop_counts(tab)
  for count in ["0", "2.5", "1000000000000001"] {
    tab.store(:local, "quantities", `[{"what":"","count":` + count + "}]")
    expect stop_counts(tab) == starters
  }
}

test "a saved list that can't be read is set aside at the next save, and not before" {
  tab = open_sea()
  starting = rows(tab)
  unreadable = `[{"count":0,"what":"ghosts"}]`
  tab.store(:local, "quantities", unreadable)
  tab.reload()
  expect rows(tab) == starting and tab.stored(:local, "quantities.unread") is none

  tab.click("88 keys on a piano")
  expect rows(tab) == starting[..2] + ["88 keys on a piano"] + starting[2..]
  expect tab.stored(:local, "quantities.unread") == unreadable
}
