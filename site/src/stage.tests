import test_tabs { BrowserTab, css }
import ./driving { arrive, current_stop, go_to, headline, open_sea, picture, press, save_list }

with test_tabs

// Ten shrimp are drawn in rows of three, four and three, around the middle of the porthole.
const middle_row = 312.0
const seat_of_sixth = 610.0
const seat_of_tenth = 1005.0

fn tap(tab: BrowserTab, x: F64, y: F64) {
  tab.point_at(css("#sea"), x, y)
  tab.pointer_down()
  tab.pointer_up()
  arrive(tab)
}

test "a tap on a shrimp visits it, and one on open water does nothing" {
  tab = open_sea()
  go_to(tab, "10")
  tap(tab, 400.0, 500.0)
  expect headline(tab) == "10 shrimp"
  tap(tab, seat_of_tenth, middle_row)
  expect headline(tab) == "No. 10"
}

test "a drag carries the sea along, and isn't a tap" {
  tab = open_sea()
  go_to(tab, "10")
  tab.point_at(css("#sea"), seat_of_sixth, middle_row)
  tab.pointer_down()
  tab.point_at(css("#sea"), seat_of_tenth, middle_row)
  tab.pointer_up()
  expect headline(tab) == "10 shrimp"
  tap(tab, seat_of_tenth, middle_row)
  expect headline(tab) == "No. 6"
}

test "an interrupted touch visits nobody, and the next tap still works" {
  tab = open_sea()
  go_to(tab, "10")
  tab.finger_down(css("#sea"), seat_of_tenth, middle_row)
  tab.cancel_touch()
  expect headline(tab) == "10 shrimp"
  tap(tab, seat_of_sixth, middle_row)
  expect headline(tab) == "No. 6"
}

test "the wheel alone goes from one shrimp to trillions" {
  set_time_limit(120s)
  tab = open_sea()
  tab.resize(400, 500)
  for _ in 0..90 { tab.scroll_by(css("#sea"), 0.0, 600.0) }
  arrive(tab)
  expect headline(tab) == "3,000,000,000,000 shrimp"
}

test "zooming out by button or by key gathers the next swarm too" {
  tab = open_sea()
  for _ in 0..2 { tab.click("Zoom out") }
  arrive(tab)
  expect headline(tab) == "10 shrimp"

  // Ten are less than four times as wide as one, so the second press has backed out of them too.
  tab.press_in(css("#sea"), "-")
  arrive(tab)
  expect headline(tab) == "365 shrimp"
}

test "spreading two fingers zooms in, and visits nobody" {
  tab = open_sea()
  go_to(tab, "10")
  tab.finger_down(css("#sea"), 778.0, middle_row)
  tab.finger_down(css("#sea"), 838.0, middle_row, finger: 2)
  tab.finger_move(css("#sea"), 718.0, middle_row)
  tab.finger_move(css("#sea"), 898.0, middle_row, finger: 2)
  tab.finger_up()
  tab.finger_up(finger: 2)
  arrive(tab)
  expect headline(tab) == "10 shrimp"

  // At three times the size, the second shrimp is where the tenth was.
  tap(tab, seat_of_tenth, middle_row)
  expect headline(tab) == "No. 2"
}

test "Show all frames the last swarm again, after zooming out as far as it goes" {
  tab = open_sea()
  save_list(tab, [(10, "")])
  go_to(tab, "10")
  for _ in 0..2 { tab.press_in("Zoom out", "enter") }
  arrive(tab)
  expect tab.is_disabled("Zoom out") and tab.is_focused("Zoom out")
  tap(tab, seat_of_tenth, middle_row)
  expect headline(tab) == "10 shrimp"

  expect not tab.is_disabled("Show all")
  press(tab, "Show all")
  expect not tab.is_disabled("Zoom out")
  tap(tab, seat_of_tenth, middle_row)
  expect headline(tab) == "No. 10"
}

test "Show all works at both limits of the zoom" {
  tab = open_sea()
  (button, count) = each(("Zoom out", "3 trillion"), ("Zoom in", "1"))
  go_to(tab, count)
  tab.click(button)
  expect tab.is_disabled(button) and not tab.is_disabled("Show all")
  tab.click("Show all")
  expect not tab.is_disabled(button)
}

test "a tap where a shrimp has yet to arrive visits nobody, and later visits that shrimp" {
  set_time_limit(120s)
  tab = open_sea(flies: true)
  go_to(tab, "10")
  press(tab, "Zoom out")
  tab.scroll_by(css("#sea"), 0.0, 100.0)
  expect headline(tab) == "10 shrimp" and current_stop(tab) == ["365"]

  // A shrimp of the second hundred will be here.
  (x, y) = (1170.0, 388.0)
  tap(tab, x, y)
  expect headline(tab) == "365 shrimp" and tab.address() == "/"
  tap(tab, x, y)
  expect headline(tab).strip_prefix("No. ")?.to_int() is some(101..=200)
}

test "the keys 0 and + do as Show all and Zoom in do" {
  set_time_limit(120s)
  tab = open_sea()
  go_to(tab, "365")
  framed = picture(tab)
  tab.click("Zoom in")
  zoomed_in = picture(tab)
  expect zoomed_in != framed

  tab.visit("/?shrimp=300")
  arrive(tab)
  expect headline(tab) == "No. 300"
  tab.press_in(css("#sea"), "0")
  expect picture(tab) == framed and headline(tab) == "365 shrimp" and tab.address() == "/"
  tab.press_in(css("#sea"), "+")
  expect picture(tab) == zoomed_in
}
