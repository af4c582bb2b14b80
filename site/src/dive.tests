import test_tabs { BrowserTab, TestColor, css, role, wait }
import ./driving {
  arrive, current_stop, dive, go_to, headline, open_sea, press, save_list, stop_counts,
}

with test_tabs

// The pixels of the shrimp's body, along a line down the middle of the porthole.
fn portrait(tab: BrowserTab) -> List<TestColor> {
  List
    .filled_by(20, i => tab.color_at(css("#sea"), 808.0, 200.0 + 5.0 * F64(i)))
    .filter(color => color.r > 240)
}

test "a number dives to its shrimp, in the first swarm that has it" {
  set_time_limit(120s)
  tab = open_sea(flies: true)
  dive(tab, "123456789")
  expect headline(tab) == "No. 123,456,789"
  expect tab.texts(css(".story p")) == [
    "Milo Tideworth. A plain cherry shrimp who always loses count at eleven.",
    "One in a swarm of 1 billion. Counting one a second, you'd get to this shrimp in about 4 years.",
  ]

  // It's cherry red, as the caption says. The shrimp before it and after it are both golden.
  expect portrait(tab).count(color => color.g < 130 and color.b < 130) > 8
}

test "a number leads to the same shrimp from any swarm, and from its link" {
  set_time_limit(120s)
  tab = open_sea()
  dive(tab, "365")
  first_seen = portrait(tab)
  go_to(tab, "3 trillion")
  expect tab.address() == "/"
  dive(tab, "three hundred and sixty-five")
  expect portrait(tab) == first_seen and tab.is_visible("Gus Bubbleskip.")
  expect current_stop(tab) == ["3 trillion"]

  expect tab.address() == "/?shrimp=365"
  tab.reload()
  arrive(tab)
  expect portrait(tab) == first_seen and tab.is_visible("Gus Bubbleskip.")
  press(tab, "Next shrimp")
  expect headline(tab) == "No. 366" and portrait(tab) != first_seen
}

test "half a billion leads to the same shrimp as 500,000,000" {
  tab = open_sea()
  dive(tab, "half a billion")
  expect headline(tab) == "No. 500,000,000" and tab.address() == "/?shrimp=500000000"
  (story, first_seen) = (tab.texts(css(".story p")), portrait(tab))
  go_to(tab, "1")
  dive(tab, "500,000,000")
  expect tab.texts(css(".story p")) == story and portrait(tab) == first_seen
}

test "a shrimp beyond the tour gets a swarm, which can be removed" {
  tab = open_sea()
  dive(tab, "1 quadrillion")
  expect tab.is_visible("Mabel Reefdart.") and tab.is_disabled("Next shrimp")
  expect portrait(tab).size > 8
  expect stop_counts(tab)[7..] == ["3 trillion", "1 quadrillion"]
  press(tab, "Remove 1 quadrillion")
  expect headline(tab) == "3,000,000,000,000 shrimp"
}

test "there's no shrimp zero, in the field or in a link" {
  tab = open_sea(address: "/?shrimp=0")
  dive(tab, "0")
  expect tab.texts(role(:alert)) == ["The sea starts at 1."] and headline(tab) == "1 shrimp"
}

test "a dive stops the tour" {
  tab = open_sea()
  tab.click("Play the tour")
  dive(tab, "7")
  wait(5s)
  expect headline(tab) == "No. 7"
  tab.click("See its swarm")
  expect headline(tab) == "10 shrimp" and tab.is_visible("Play the tour")
}

test "a visit lasts while another tab keeps its swarm, and ends with its link when that goes" {
  tab = open_sea()
  dive(tab, "300")
  save_list(tab, [(365, ""), (40, "")])
  arrive(tab)
  expect headline(tab) == "No. 300" and tab.address() == "/?shrimp=300"
  save_list(tab, [(40, "")])
  arrive(tab)
  expect headline(tab) == "40 shrimp" and tab.address() == "/"
}

test "a link is read as a field is, so it can have a fraction but not meters" {
  tab = open_sea(address: "/?shrimp=half%20a%20million")
  expect headline(tab) == "No. 500,000" and tab.is_visible("Hana Foambright.")
  expect tab.has_text(css(".facts"), "One in a swarm of 1 million.")
  expect tab.address() == "/?shrimp=500000"

  tab.visit("/?shrimp=8849%20m")
  arrive(tab)
  expect headline(tab) == "1 shrimp"
}

test "stepping past a swarm's last shrimp and back stays in the larger swarm" {
  tab = open_sea(address: "/?shrimp=365")
  expect tab.has_text(css(".facts"), "One in a swarm of 365.")
  for button in ["Next shrimp", "Previous shrimp"] { press(tab, button) }
  expect headline(tab) == "No. 365" and tab.is_visible("Gus Bubbleskip.")
  expect tab.has_text(css(".facts"), "One in a swarm of 86,400.")
  expect tab.address() == "/?shrimp=365"
}
