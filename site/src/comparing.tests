// The page's tests of comparing with a yardstick.
import test_tabs { BrowserTab, becomes_true, css, wait }
import ./driving {
  add, arrive, comparison, dive, go_to, headline, open_sea, press, saved_text, stop_counts,
}

with test_tabs

const hint = "Scroll or pinch to zoom. Tap any shrimp to meet it."

fn sum(tab: BrowserTab) -> Text { tab.texts(css(".terms li, .measure")).join(" + ") }

// The rows that are marked as the yardstick's. Each says so, and has its button pressed.
fn marked(tab: BrowserTab) -> List<Text> {
  counts = tab.texts(css("li:has(.compare[aria-pressed=true]) .stop b"))
  expect tab.count(css(".stop"), showing: "Your yardstick") == counts.size
  expect tab.texts(css(".stop:has(small) b")) == counts
  counts
}

test "comparing with a smaller stop stays here, and changes neither the list nor what's saved" {
  tab = open_sea()
  tab.click("88 keys on a piano")
  go_to(tab, "1 billion")
  (stops, saved) = (stop_counts(tab), saved_text(tab))
  expect marked(tab) == [] and saved is not none
  for count in stops[..7] {
    press(tab, "Compare with {count}")
    expect marked(tab) == [count] and headline(tab) == "1,000,000,000 shrimp"
    expect stop_counts(tab) == stops and saved_text(tab) == saved
  }

  // The last of those was this stop itself, which keeps its usual blue and has no sum.
  expect comparison(tab) == "That's 1,000 times as many as the 1 million glowing blue."
  expect sum(tab) == ""
}

test "a billion days are 2,739,726 years, with 10 days left over" {
  tab = open_sea()
  go_to(tab, "1 billion")
  press(tab, "Compare with 365")
  expect comparison(tab)
    == "That's about 2,739,726 times as many as the 365 glowing blue (days in a year)."
  expect sum(tab) == "2,739,726 × 365 + 10 left over" and stop_counts(tab).size == 8
}

test "half a billion goes into a billion twice" {
  tab = open_sea()
  add(tab, "half a billion")
  press(tab, "Compare with 1 billion")
  expect marked(tab) == ["500 million"] and sum(tab) == "2 × 500 million"
}

test "the largest counts are measured exactly" {
  tab = open_sea()
  tab.resize(320, 568)
  add(tab, "999,999,999,999,999")
  press(tab, "Compare with 365")
  expect sum(tab) == "2,739,726,027,397 × 365 + 94 left over"
  add(tab, "1 quadrillion")
  press(tab, "Compare with 1")
  expect comparison(tab) == "That's 1 quadrillion times as many as the 1 glowing blue."
  expect sum(tab) == "1 quadrillion × 1"
  press(tab, "Compare with 999,999,999,999,999")
  expect sum(tab) == "1 × 999,999,999,999,999 + 1 left over"
}

test "comparing with a larger stop flies there, and the yardstick's own button ends it" {
  tab = open_sea()
  go_to(tab, "8.2 billion")
  press(tab, "Compare with 3 trillion")
  expect headline(tab) == "3,000,000,000,000 shrimp" and marked(tab) == ["8.2 billion"]
  expect comparison(tab)
    == "That's about 366 times as many as the 8.2 billion glowing blue (people on Earth, roughly)."
  expect sum(tab) == "365 × 8.2 billion + 7 billion left over"

  press(tab, "Compare with 8.2 billion")
  expect headline(tab) == "3,000,000,000,000 shrimp" and marked(tab) == []
  expect sum(tab) == "3 × 1 trillion"
}

test "a press pauses the tour, ends a visit and its link, and keeps the focus" {
  tab = open_sea(address: "/?shrimp=300")
  tab.press_in("Compare with 10", "enter")
  arrive(tab)
  expect headline(tab) == "365 shrimp" and tab.address() == "/"
  expect tab.is_focused("Compare with 10")

  press(tab, "Play the tour")
  press(tab, "Compare with 10")
  wait(5s)
  expect headline(tab) == "86,400 shrimp" and tab.is_visible("Play the tour")
}

test "a playing tour visits every stop, and only the larger ones go by the yardstick" {
  set_time_limit(120s)
  tab = open_sea()
  tab.resize(400, 500)
  go_to(tab, "365")
  press(tab, "Compare with 365")
  go_to(tab, "1")
  expect tab.count(css(".blue")) == 0
  tab.click("Play the tour")
  for (figure, blue, terms) in [
    ("10", "1", ""),
    ("365", "10", "3 × 100 + 6 × 10 + 5 × 1"),
    ("86,400", "365", "236 × 365 + 260 left over"),
    ("1,000,000", "365", "2,739 × 365 + 265 left over"),
    ("1,000,000,000", "365", "2,739,726 × 365 + 10 left over"),
    ("8,200,000,000", "365", "22,465,753 × 365 + 155 left over"),
    ("3,000,000,000,000", "365", "8,219,178,082 × 365 + 70 left over"),
  ] {
    expect becomes_true(5s, () => headline(tab) == "{figure} shrimp")
    expect tab.texts(css(".blue")) == ["{blue} glowing blue"] and sum(tab) == terms
  }
}

test "the yardstick ends when its stop leaves the list, and Undo doesn't bring it back" {
  tab = open_sea()
  go_to(tab, "1 billion")
  press(tab, "Compare with 1 million")
  expect sum(tab) == "1,000 × 1 million"
  add(tab, "2 million")
  expect marked(tab) == [] and tab.is_visible("86,400 glowing blue")

  press(tab, "Compare with 365")
  expect sum(tab) == "5,479 × 365 + 165 left over"
  press(tab, "Remove 10")
  expect marked(tab) == ["365"] and tab.is_visible("365 glowing blue")
  press(tab, "Remove 365")
  expect tab.is_visible("86,400 glowing blue")
  press(tab, "Undo")
  expect headline(tab) == "365 shrimp" and marked(tab) == []
}

test "another tab doesn't share the yardstick, but ends it by removing its stop" {
  tab = open_sea()
  go_to(tab, "1 billion")
  press(tab, "Compare with 365")
  other = open_sea()
  expect marked(other) == [] and marked(tab) == ["365"]
  other.click("Remove 365")
  arrive(tab)
  expect marked(tab) == [] and tab.is_visible("1 million glowing blue")
  other.click("Undo")
  arrive(tab)
  expect stop_counts(tab).has("365") and marked(tab) == []
}

test "the yardstick lasts through a dive, which has no hint, and a reload ends it" {
  tab = open_sea()
  go_to(tab, "1 billion")
  press(tab, "Compare with 365")
  dive(tab, "365")
  expect not tab.is_visible(hint)
  press(tab, "Next shrimp")
  expect not tab.is_visible(hint)

  press(tab, "See its swarm")
  expect tab.is_visible(hint)
  expect marked(tab) == ["365"] and tab.is_visible("365 glowing blue")
  expect sum(tab) == "2,739,726 × 365 + 10 left over"
  tab.reload()
  go_to(tab, "1 billion")
  expect marked(tab) == [] and tab.is_visible("1 million glowing blue")
}

test "flying in to the blue pauses the tour, and hides the hint until the swarm is back in view" {
  set_time_limit(120s)
  tab = open_sea()
  go_to(tab, "365")
  press(tab, "Play the tour")
  press(tab, "365 glowing blue")
  wait(5s)
  expect headline(tab) == "86,400 shrimp" and tab.is_visible("Play the tour")
  expect not tab.is_visible(hint) and tab.is_focused("365 glowing blue")
  press(tab, "Show all")
  expect tab.is_visible(hint)

  // The swarm is some 15 times as wide as the blue, and each press is fourfold.
  for button in ["365 glowing blue", "Zoom in", "Zoom out", "Zoom out"] {
    press(tab, button)
    expect not tab.is_visible(hint)
  }

  press(tab, "Zoom out")
  expect tab.is_visible(hint)
}

// test/blue.py checks that every shrimp keeps its place and size, and that all of them glow.
test "removing the blue that was flown in to leaves the camera there, and the hint hidden" {
  set_time_limit(120s)
  tab = open_sea()
  go_to(tab, "1 billion")
  for button in ["Compare with 365", "365 glowing blue", "Remove 365"] { press(tab, button) }
  expect headline(tab) == "1,000,000,000 shrimp" and not tab.is_visible(hint)
  expect comparison(tab) == "That's 1,000 times as many as the 1 million glowing blue."
}
