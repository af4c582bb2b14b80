// Steps and questions that the page tests share.
import test_tabs { BrowserTab, becomes_true, css, open_blank_tab, wait }

// Unless it `flies`, the camera cuts straight to each view, and nothing sways.
pub fn open_sea(address: Str = "/", flies: Bool = false) -> BrowserTab {
  tab = open_blank_tab()
  tab.set_reduced_motion(not flies)
  tab.visit(address)
  tab.set_frame_rate(4)
  arrive(tab)
  tab
}

pub fn arrive(tab: BrowserTab) {
  wait(300ms)
  expect becomes_true(15s, () => tab.attribute(css(".caption"), "aria-busy") != "true")
}

pub fn go_to(tab: BrowserTab, count: Str) {
  tab.click(css(".stop b", text: count))
  arrive(tab)
}

pub fn headline(tab: BrowserTab) -> Text { tab.texts(css(".story h2")).join("") }

// The caption's sentence about the blue shrimp.
pub fn comparison(tab: BrowserTab) -> Text {
  tab.texts(css(".facts")).join("").cut_text(" Counting one").0
}

pub fn stop_counts(tab: BrowserTab) -> List<Text> { tab.texts(css(".stop b")) }
