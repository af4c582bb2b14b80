// The page's state: the tour, where we are on it, and the ways to move along it.
import router
import storage
import ./camera
import ./counts { Count }
import ./geometry { Point, Square }
import ./quantities { Quantity }
import ./reading { read_count }
import ./voyage { Voyage }

// How long the tour waits at each stop, for its caption to be read.
const seconds_at_a_stop = 4.0

// We keep a count and not a position, so that we stay where we are when stops come and go.
var heading: Count = 1
var seconds_waited = 0.0
var furthest_dive: Count? = none

pub var voyage = Voyage()
pub var is_playing = false
pub var visited: Count? = none

live saved = storage.slot("quantities", quantities.starters, on.outside_change: follow_the_list())

pub live ideas = quantities.ideas(@saved.value)
pub live stops = quantities.stops(@saved.value, @furthest_dive)
pub live position = quantities.position_of(@stops, @heading)
pub live stop = @stops[@position]
pub live is_at_end = @position == @stops.size - 1
pub live shrimp_in_sea = @voyage.crowd.count
pub live has_arrived = @voyage.has_arrived()
pub live can_zoom_in = not @voyage.is_zoomed_in()
pub live can_zoom_out = not (@voyage.is_zoomed_out() and @is_at_end)

task follow_link {
  text = router.query("shrimp") else return
  number = read_count(text) catch _ { return }
  dive_to(number)
}

pub fn go_to(count: Count) {
  leave_the_tour()
  fly_to(count)
}

pub fn show_whole_swarm() { go_to(@stop.count) }

// Stays in this swarm if it has the shrimp, and otherwise grows it to the first one that does.
pub fn dive_to(number: Count) {
  if @stops.all(stop => stop.count < number) { @furthest_dive = number }
  if number > @stop.count {
    @heading = @stops[quantities.position_of(@stops, number)].count
  }

  leave_the_tour()
  set_visited(number)

  // The swarm has to be there by the time that the camera turns to go down into it.
  gather(0.5 * @voyage.fly_to(camera.close_up(number)))
}

// Goes to the next stop or shrimp for 1, and to the previous for -1.
pub fn step(direction: Int) {
  if @visited is some(number) {
    if Count.of(number + direction) is some(neighbor) { dive_to(neighbor) }
  } else if @stops.get(@position + direction) is some(neighbor) {
    go_to(neighbor.count)
  }
}

pub fn play_or_pause() {
  @is_playing = not @is_playing
  if not @is_playing { return }
  if @is_at_end { fly_to(1) } else { @seconds_waited = seconds_at_a_stop }
}

pub fn steer(pivot: Point, shift: Point, scale: F64) {
  take_the_helm(scale)
  @voyage.steer(pivot, shift, scale)
}

pub fn zoom(scale: F64) {
  take_the_helm(scale)
  @voyage.glide(scale)
}

// Steering by hand stops the tour, and backing out of one swarm gathers the next.
fn take_the_helm(scale: F64) {
  @is_playing = false
  if scale < 1.0 and @voyage.is_zoomed_out() and not @is_at_end {
    @heading = @stops[@position + 1].count
    gather(1.5)
  }
}

pub fn add(quantity: Quantity) {
  @saved.change(chosen => if not chosen.has(quantity) { chosen.push(quantity) })
  go_to(quantity.count)
}

pub fn remove(count: Count) {
  @saved.change(chosen => chosen.retain(quantity => quantity.count != count))
  if @furthest_dive == count { @furthest_dive = none }
  follow_the_list()
}

// Our own stop may have gone, or the one before it, whose swarm is lit.
fn follow_the_list() {
  if @stop.count == @heading { gather(1.0) } else { go_to(@stop.count) }
}

// With `is_calm`, the camera cuts from view to view, and doesn't fly.
pub fn advance(seconds: F64, is_calm: Bool) {
  @voyage.advance(if is_calm { F64.infinity() } else { seconds })
  if not @is_playing or not @has_arrived { return }
  @seconds_waited += seconds
  if @is_at_end {
    @is_playing = false
  } else if @seconds_waited >= seconds_at_a_stop {
    fly_to(@stops[@position + 1].count)
  }
}

fn fly_to(count: Count) {
  @heading = count
  @seconds_waited = 0.0
  set_visited(none)
  gather(@voyage.fly_to(camera.framing(@stop.count)))
}

// Someone has chosen where to go. On a phone, they may have scrolled away from the sea to do so.
fn leave_the_tour() {
  @is_playing = false
  Window.scroll_into_view("sea")
}

fn set_visited(shrimp: Count?) {
  if shrimp == @visited { return }
  @visited = shrimp
  if shrimp is some(number) { router.replace("/?shrimp={number}") } else { router.replace("/") }
}

fn gather(seconds: F64) { @voyage.gather(@stop.count, @stop.previous else 0, seconds) }
