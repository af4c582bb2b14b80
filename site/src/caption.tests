import test_tabs
import ./driving { arrive, go_to, headline, open_sea }

with test_tabs

test "after See its swarm, Play the tour has the focus" {
  tab = open_sea(address: "/?shrimp=123")
  tab.press_in("See its swarm", "enter")
  arrive(tab)
  expect headline(tab) == "365 shrimp" and tab.is_focused("Play the tour")
}

test "when Next stop reaches the last stop, Play again has the focus" {
  tab = open_sea()
  go_to(tab, "8.2 billion")
  tab.press_in("Next stop", "enter")
  arrive(tab)
  expect tab.is_focused("Play again")
}
