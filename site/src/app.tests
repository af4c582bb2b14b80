import test_tabs { css, open_tab, wait }

with test_tabs

test "the page opens on one shrimp in dark water" {
  tab = open_tab("/")
  wait(100ms)
  expect tab.color_at(css("#sea"), 640.0, 330.0).r > 200
  expect tab.color_at(css("#sea"), 100.0, 700.0).r < 40
}

test "ten shrimp gather round the first, which glows blue" {
  tab = open_tab("/")
  tab.click("10")
  wait(100ms)
  expect tab.color_at(css("#sea"), 575.0, 415.0).g > 100
  expect tab.color_at(css("#sea"), 725.0, 415.0).g < 100
}
