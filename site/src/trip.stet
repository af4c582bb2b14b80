// The page's state: a journey, tied to the saved list, the address and the window.
import router
import storage
import ./counts { Count }
import ./geometry { Point }
import ./journey { Journey }
import ./quantities { AlreadyListed, Quantity }
import ./reading { read_count }

live saved = storage.slot("quantities", quantities.starters, on.outside_change: follow_the_list())

pub var journey = Journey(@saved.value)

tested claim @journey.stops == quantities.stops(@saved.value, @journey.furthest_dive)

// What this tab's latest removal took out, for as long as that can be undone.
var removed: List<Quantity> = []

pub live removed_count = @removed.first()?.count
pub live ideas = quantities.ideas(@saved.value)
pub live stops = @journey.stops
pub live position = @journey.position
pub live stop = @journey.stop()
pub live blue = @journey.blue()
pub live yardstick = @journey.yardstick
pub live visited = @journey.visited
pub live is_playing = @journey.is_playing
pub live is_at_blue = @journey.is_at_blue
pub live is_at_end = @journey.is_at_end()
pub live shrimp_in_sea = @journey.voyage.crowd.count
pub live has_arrived = @journey.voyage.has_arrived()
pub live can_zoom_in = not @journey.voyage.is_zoomed_in()
pub live can_zoom_out = not (@journey.voyage.is_zoomed_out() and @is_at_end)

task follow_link {
  text = router.query("shrimp") else return
  number = read_count(text) catch _ { return }
  dive_to(number)
}

pub fn go_to(count: Count) {
  @journey.go_to(count)
  show_the_sea()
}

pub fn show_whole_swarm() { go_to(@stop.count) }

pub fn compare_with(count: Count) {
  claim never uses Storage.set

  @journey.compare_with(count)
  show_the_sea()
}

pub fn fly_to_blue() {
  @journey.fly_to_blue()
  show_the_sea()
}

pub fn dive_to(number: Count) {
  @journey.dive_to(number, @saved.value)
  show_the_sea()
}

// Goes to the next stop or shrimp for 1, and to the previous for -1.
pub fn step(direction: Int) {
  if @visited is some(number) {
    if Count.of(number + direction) is some(neighbor) { dive_to(neighbor) }
  } else if @stops.get(@position + direction) is some(neighbor) {
    go_to(neighbor.count)
  }
}

pub fn play_or_pause() { @journey.play_or_pause() }

pub fn steer(pivot: Point, shift: Point, scale: F64) { @journey.steer(pivot, shift, scale) }

pub fn zoom(scale: F64) { @journey.zoom(scale) }

pub fn advance(seconds: F64, is_calm: Bool) { @journey.advance(seconds, is_calm) }

pub fn add(quantity: Quantity) {
  if save_unless_listed(quantity) { @removed = [] }
  follow_the_list()
  go_to(quantity.count)
}

// Returns whether the list changed. `change` looks at the newest saved list, and the only way to
// keep it from saving is to fail.
fn save_unless_listed(quantity: Quantity) -> Bool {
  @saved.change(chosen => quantities.add(edit chosen, quantity)) catch AlreadyListed(_) {
    // It may have been another tab that listed it.
    @saved.read_again()
    return false
  }

  true
}

pub fn remove(count: Count) {
  @removed = @saved.change(chosen => quantities.remove(edit chosen, count))
  @journey.forget_dive(count)
  follow_the_list()
}

pub fn undo_removal() {
  count = @removed_count else return
  wanted = replace(edit @removed, [])
  @saved.change(chosen => quantities.restore(edit chosen, wanted))
  follow_the_list()
  go_to(count)
}

fn follow_the_list() {
  if not @journey.follow(@saved.value) { show_the_sea() }
}

// Someone has chosen where to go, so the window and its address follow.
fn show_the_sea() {
  // On a phone, they may have scrolled away from the sea to choose.
  Window.scroll_into_view("sea")
  if @visited is some(number) {
    router.replace("/?shrimp={number}")
  } else if router.query("shrimp") is not none {
    router.replace("/")
  }
}
