// Steps and questions that the page tests share.
import test_tabs { BrowserTab, TestColor, becomes_true, css, open_blank_tab, wait }

// Unless it `flies`, the camera cuts straight to each view, and nothing sways.
pub fn open_sea(address: Str = "/", flies: Bool = false) -> BrowserTab {
  tab = open_blank_tab()
  tab.set_reduced_motion(not flies)
  tab.visit(address)
  tab.set_frame_rate(4)
  arrive(tab)
  tab
}

pub fn arrive(tab: BrowserTab) {
  wait(300ms)
  expect becomes_true(15s, () => tab.attribute(css(".caption"), "aria-busy") != "true")
}

// Doesn't wait for the camera, so that a test can interrupt the flight. The other steps do wait.
pub fn choose(tab: BrowserTab, count: Str) { tab.click(css(".stop b", text: count)) }

pub fn go_to(tab: BrowserTab, count: Str) {
  choose(tab, count)
  arrive(tab)
}

pub fn press(tab: BrowserTab, button: Str) {
  tab.click(button)
  arrive(tab)
}

pub fn add(tab: BrowserTab, count: Str, what: Str = "") {
  tab.type("How many?", count)
  tab.type("Of what?", what)
  press(tab, "Add to the tour")
}

pub fn dive(tab: BrowserTab, number: Str) {
  tab.type("Visit shrimp number", number)
  press(tab, "Dive")
}

pub fn headline(tab: BrowserTab) -> Text { tab.texts(css(".story h2")).join("") }

// The caption's sentence about the blue shrimp.
pub fn comparison(tab: BrowserTab) -> Text {
  tab.texts(css(".facts")).join("").cut_text(" Counting one").0
}

pub fn stop_counts(tab: BrowserTab) -> List<Text> { tab.texts(css(".stop b")) }

pub fn current_stop(tab: BrowserTab) -> List<Text> { tab.texts(css("[aria-current] b")) }

pub fn rows(tab: BrowserTab) -> List<Text> { tab.texts(css(".stop")) }

pub fn row(tab: BrowserTab, count: Int) -> List<Text> { tab.texts(css("#stop-{count}")) }

pub fn offer(tab: BrowserTab) -> List<Text> { tab.texts(css(".undo > *")) }

// Samples the porthole once the camera is at rest, with the swaying stopped.
pub fn picture(tab: BrowserTab) -> List<TestColor> {
  arrive(tab)
  tab.set_reduced_motion(true)
  arrive(tab)
  List.filled_by(49, i => {
    tab.color_at(css("#sea"), 598.0 + 70.0 * F64(i % 7), 98.0 + 70.0 * F64(i / 7))
  })
}

// Saves these counts and names as another tab would. The text is written out here, and not by the
// page's own encoder, so the tests notice if lists that people have saved stop opening.
pub fn save_list(tab: BrowserTab, quantities: [(Int, Str)], is_heard: Bool = true) {
  entries = quantities.map(((count, what)) => "\{\"count\":{count},\"what\":\"{what}\"}")
  tab.store(:local, "quantities", "[{entries.join(",")}]", is_heard: is_heard)
}

pub fn saved_text(tab: BrowserTab) -> Text? { tab.stored(:local, "quantities") }
