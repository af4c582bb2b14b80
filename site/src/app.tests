import test_tabs { becomes_true, css, open_blank_tab, wait }
import ./driving {
  arrive, comparison, current_stop, dive, go_to, headline, open_sea, press, rows, save_list,
}

with test_tabs

test "the page opens on one shrimp in dark water, beside the tour" {
  tab = open_sea()
  expect headline(tab) == "1 shrimp" and tab.is_disabled("Previous stop")
  expect tab.color_at(css("#sea"), 790.0, 250.0).r > 200
  expect tab.color_at(css("#sea"), 400.0, 600.0).r < 40
  expect rows(tab) == [
    "1 shrimp, all alone",
    "10 fingers on two hands",
    "365 days in a year",
    "86,400 seconds in a day",
    "1 million a stop on the way",
    "1 billion shrimp",
    "8.2 billion people on Earth, roughly",
    "3 trillion trees on Earth, roughly",
  ]
}

test "README.md's example runs as shown" {
  tab = open_sea()
  tab.type("How many?", "2 million")
  tab.type("Of what?", "bees")
  tab.press("enter")
  arrive(tab)
  expect headline(tab) == "2,000,000 shrimp"

  press(tab, "Compare with 365")
  expect tab.texts(css(".facts, .measure")) == [
    "That's about 5,479 times as many as the 365 glowing blue (days in a year). Counting one a second would take about 23 days.",
    "5,479 × 365 + 165 left over",
  ]

  dive(tab, "1,234,567")
  expect headline(tab) == "No. 1,234,567" and tab.address() == "/?shrimp=1234567"
  expect tab.texts(css(".story p")) == [
    "Ada Pebblesnap. A striped golden shrimp who naps under jellyfish.",
    "One in a swarm of 2 million. Counting one a second, you'd get to this shrimp in about 14 days.",
  ]
}

test "a stop's caption spells it, compares it and lists its groups" {
  tab = open_sea()
  go_to(tab, "86,400")
  expect headline(tab) == "86,400 shrimp"
  expect tab.texts(css(".story p")) == [
    "Eighty-six thousand, four hundred seconds in a day",
    "That's about 237 times as many as the 365 glowing blue (days in a year). Counting one a second would take 24 hours.",
  ]
  expect tab.texts(css(".terms li")) == ["8 × 10,000", "6 × 1,000", "4 × 100"]
  expect current_stop(tab) == ["86,400"]
}

test "the blue quantity is named as its row is, and has no brackets if it has no name" {
  tab = open_sea()
  go_to(tab, "1 billion")
  expect comparison(tab) == "That's 1,000 times as many as the 1 million glowing blue."
  go_to(tab, "10")
  expect comparison(tab) == "That's 10 times as many as the 1 glowing blue."
  save_list(tab, [(5, "toes"), (5, "senses"), (10, "")])
  expect comparison(tab) == "That's 2 times as many as the 5 glowing blue (toes · senses)."
}

test "the tour plays every stop in order, ends, and can be played again" {
  set_time_limit(120s)
  tab = open_sea()
  tab.resize(400, 500)
  tab.click("Play the tour")
  for figure in [
    "10", "365", "86,400", "1,000,000", "1,000,000,000", "8,200,000,000", "3,000,000,000,000",
  ] {
    expect becomes_true(5s, () => headline(tab) == "{figure} shrimp")
  }

  expect tab.is_disabled("Next stop")
  press(tab, "Play again")
  expect headline(tab) == "1 shrimp"
  tab.click("Pause")
  wait(5s)
  expect headline(tab) == "1 shrimp"
}

test "pausing and playing again in flight doesn't skip the stop that's ahead" {
  set_time_limit(120s)
  tab = open_sea(flies: true)
  tab.resize(400, 500)
  for button in ["Play the tour", "Pause", "Play the tour"] {
    tab.click(button)
    wait(600ms)
  }

  wait(4s)
  expect headline(tab) == "10 shrimp"
}

test "a change of mind in flight ends at the stop that was asked for last" {
  set_time_limit(120s)
  tab = open_sea(flies: true)
  for _ in 0..3 { tab.click("Next stop") }
  wait(2s)
  expect headline(tab) != "1 shrimp" and headline(tab) != "86,400 shrimp"
  press(tab, "Previous stop")
  expect headline(tab) == "365 shrimp"
}

test "the longest caption fits a phone, a tablet and a laptop, and leaves the swarm clear" {
  set_time_limit(120s)
  tab = open_sea()
  tab.type("How many?", "777,777,777,777,777")
  tab.press("enter")
  for width in [360, 1000, 1280] {
    tab.resize(width, 720)
    arrive(tab)
    expect not tab.overflows_horizontally(css("html"))
    expect not tab.bounding_box(css(".story")).overlaps(tab.bounding_box(css("#porthole")))
  }
}

test "a long headline keeps its digits on one line" {
  tab = open_sea()
  tab.resize(970, 720)
  one_line = tab.bounding_box(css(".figure")).height
  tab.type("How many?", "912,345,678,901,234")
  tab.press("enter")
  arrive(tab)
  expect tab.bounding_box(css(".figure")).height == one_line
}

test "on a phone, choosing a stop scrolls up to the sea, but the tour leaves someone typing alone" {
  tab = open_sea()
  tab.resize(390, 600)
  go_to(tab, "10")
  expect tab.bounding_box(css("#sea")).y == 0.0
  tab.click("Play the tour")
  tab.click("How many?")
  wait(5s)
  expect headline(tab) == "86,400 shrimp" and tab.bounding_box(css("#sea")).y < 0.0
}

test "on a phone, How many? is all on the opening screen, before the dive's field" {
  tab = open_blank_tab()
  if each(false, true) { tab.add_touch_screen() }
  tab.resize(390, 800)
  tab.visit("/")
  field = tab.bounding_box("How many?")
  expect field.y > tab.bounding_box(css(".caption")).y and field.y + field.height <= 800.0
  expect field.y + field.height < tab.bounding_box("Visit shrimp number").y
}

test "pressing things at random breaks nothing" {
  set_time_limit(180s)
  tab = open_sea()
  tab.resize(1000, 600)
  tab.run_random_steps(40)
}
