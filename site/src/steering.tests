// Steering by hand while the camera is in flight.
import test_tabs { BrowserTab, TestColor, css, wait }
import ./driving { choose, go_to, headline, open_sea, picture }

with test_tabs

fn drag_30_pixels(tab: BrowserTab) {
  tab.point_at(css("#sea"), 800.0, 300.0)
  tab.pointer_down()
  for x in [810.0, 820.0, 830.0] { tab.point_at(css("#sea"), x, 300.0) }
  tab.pointer_up()
}

fn ends_as_after_show_all(tab: BrowserTab) -> Bool {
  at_rest = picture(tab)
  tab.click("Show all")
  at_rest == picture(tab)
}

test "a scroll or a drag on the way from 3 trillion to 1 ends with the shrimp in view" {
  set_time_limit(180s)
  (is_touring, is_scrolled) = each((false, true), (false, false), (true, true))
  tab = open_sea()
  go_to(tab, "3 trillion")
  tab.set_reduced_motion(false)
  if is_touring { tab.click("Play again") } else { choose(tab, "1") }
  wait(1s)
  if is_scrolled { tab.scroll_by(css("#sea"), 0.0, -100.0) } else { drag_30_pixels(tab) }
  expect tab.is_visible("Play the tour")
  expect ends_as_after_show_all(tab) and headline(tab) == "1 shrimp"
}

test "an arrow key on the way from a billion to 365 ends with all 365 in view" {
  set_time_limit(120s)
  tab = open_sea()
  go_to(tab, "1 billion")
  tab.set_reduced_motion(false)
  choose(tab, "365")
  wait(1s)
  tab.press_in(css("#sea"), "left")
  expect ends_as_after_show_all(tab) and headline(tab) == "365 shrimp"
}

test "a drag on the way up from a distant dive ends with all 365 in view" {
  set_time_limit(120s)
  tab = open_sea(address: "/?shrimp=3000000000000")
  tab.set_reduced_motion(false)
  choose(tab, "365")
  wait(333ms)
  drag_30_pixels(tab)
  expect ends_as_after_show_all(tab) and headline(tab) == "365 shrimp"
}

test "a drag on the way from 365 to a billion stops the camera inside the swarm" {
  set_time_limit(120s)
  tab = open_sea()
  go_to(tab, "1 billion")
  framed = picture(tab)
  go_to(tab, "365")
  tab.set_reduced_motion(false)
  choose(tab, "1 billion")
  wait(1s)
  drag_30_pixels(tab)
  stopped = picture(tab)
  expect headline(tab) == "1,000,000,000 shrimp"
  expect stopped != framed and stopped.any(color => color.r > 120 or color.g > 120)
  tab.click("Show all")
  expect picture(tab) == framed
}

test "one notch out on the way from 3 trillion to 1 ends with the shrimp in view, but smaller" {
  set_time_limit(120s)
  tab = open_sea(flies: true)
  go_to(tab, "3 trillion")
  choose(tab, "1")
  wait(1s)
  tab.scroll_by(css("#sea"), 0.0, 100.0)
  on_shell = picture(tab).count(color => color.r > 200)
  expect headline(tab) == "1 shrimp"
  tab.click("Show all")
  expect 0 < on_shell < picture(tab).count(color => color.r > 200)
}
