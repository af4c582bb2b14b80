import test_tabs { BrowserTab, css, wait }
import ./driving { arrive, go_to, headline, open_sea, press, save_list }

with test_tabs

test "after See its swarm, Play the tour has the focus" {
  tab = open_sea(address: "/?shrimp=123")
  tab.press_in("See its swarm", "enter")
  arrive(tab)
  expect headline(tab) == "365 shrimp" and tab.is_focused("Play the tour")
}

test "when Next stop reaches the last stop, Play again has the focus" {
  tab = open_sea()
  go_to(tab, "8.2 billion")
  tab.press_in("Next stop", "enter")
  arrive(tab)
  expect tab.is_focused("Play again")
}

// The things that can change the caption's buttons, without moving the focus themselves.
type Change = press | tour_plays | list_is_emptied | list_ends_at_ten

fn button_at(place: Int) -> Text { css(".tour-buttons button:nth-child({place})") }

fn is_visiting(tab: BrowserTab) -> Bool { headline(tab).starts_with("No.") }

fn expect_focus_is_kept(tab: BrowserTab, place: Int, change: Change) {
  was_visiting = is_visiting(tab)
  tab.focus(button_at(place))
  match change {
    :press => tab.press("enter")
    :tour_plays => wait(5s)
    :list_is_emptied => save_list(tab, [])
    :list_ends_at_ten => save_list(tab, [(10, "")])
  }

  if is_visiting(tab) == was_visiting and not tab.is_disabled(button_at(place)) {
    expect tab.is_focused(button_at(place))
  } else {
    expect tab.is_focused(if tab.is_disabled(button_at(2)) { css("#sea") } else { button_at(2) })
  }
}

test "a button keeps the focus while it can, and then the middle one or the sea gets it" {
  set_time_limit(300s)
  change = each(Change.all)
  tab = open_sea()
  tab.resize(400, 300)
  for place in 1..=3 {
    // A dive would pause the tour.
    for shrimp in ["", "2", "300", "999999999999999"] {
      if change == :tour_plays and shrimp != "" { continue }
      save_list(tab, [(10, ""), (365, "")])
      tab.visit("/?shrimp={shrimp}")
      if shrimp == "" {
        tab.click(if change == :tour_plays { "Play the tour" } else { "Next stop" })
      }

      arrive(tab)
      expect_focus_is_kept(tab, place, change)
    }
  }
}

test "the sea gets the focus from See its swarm, if there's no tour to play" {
  tab = open_sea(address: "/?shrimp=1")
  save_list(tab, [])
  tab.press_in("See its swarm", "enter")
  expect tab.is_focused(css("#sea"))
}

test "the blue button keeps the focus from stop to stop, and hands it on when it goes" {
  tab = open_sea()
  go_to(tab, "10")
  press(tab, "Play the tour")
  tab.focus("10 glowing blue")
  wait(4s)
  expect tab.is_focused("365 glowing blue")
  save_list(tab, [])
  expect tab.is_focused(css("#sea"))
}

test "the caption takes no focus that it didn't have" {
  tab = open_sea()
  go_to(tab, "8.2 billion")
  tab.focus("Next stop")
  tab.focus("Zoom in")
  save_list(tab, [])
  expect tab.is_disabled("Next stop") and tab.is_focused("Zoom in")
}
