// The tour, where we are on it, and the ways to move along it.
import ./camera
import ./counts { Count }
import ./crowd { Swarm }
import ./geometry { Point }
import ./quantities { Quantity, Stop, position_of }
import ./voyage { Voyage }

// How long the tour waits at each stop, for its caption to be read.
const seconds_at_a_stop = 4.0

pub type Journey {
  pub readonly stops: List<Stop>,
  pub readonly position: Int = 0,
  pub readonly visited: Count? = none,
  pub readonly furthest_dive: Count? = none,
  // The count of the stop that the larger ones are measured by.
  pub readonly yardstick: Count? = none,
  pub readonly voyage: Voyage,
  pub readonly is_playing: Bool = false,
  // From when the camera leaves for the blue shrimp, until it goes elsewhere or has backed out.
  pub readonly is_at_blue: Bool = false,
  seconds_waited: F64 = 0.0,
}
  claim 0 <= @position < @stops.size
  claim every i in 1..@stops.size {
    @stops[i - 1].count < @stops[i].count <= 1000 * @stops[i - 1].count
  }
  claim @stops[0].count == 1 and @stops[0].previous is none
  claim every i in 1..@stops.size { @stops[i].previous == @stops[i - 1].count }
  claim if @yardstick is some(count) { @stops.any(stop => stop.count == count) }
  // The sea has this stop's swarm, or is gathering it. The yardstick's glows blue inside it if
  // that's smaller, and otherwise the previous stop's.
  claim @voyage.crowd.goal == swarm_at(@stops[@position], @yardstick)
  // A shrimp that's being visited is in that swarm.
  claim if @visited is some(number) { number <= @stops[@position].count }
  // A playing tour's wait at a stop doesn't begin until it's there.
  claim if @is_playing and not @voyage.has_arrived() { @seconds_waited == 0.0 }

spec fn swarm_at(stop: Stop, yardstick: Count?) -> Swarm {
  match yardstick {
    some(blue) if stop.count > blue => Swarm { count: stop.count, blue }
    else => Swarm { count: stop.count, blue: stop.previous else 0 }
  }
}

// The yardstick, for as long as its stop is among these.
spec fn kept(yardstick: Count?, stops: [Stop]) -> Count? {
  if any stop in stops { stop.count == yardstick } { yardstick } else { none }
}

pub fn Journey.new(chosen: [Quantity]) -> Journey {
  claim result.stops == quantities.stops(chosen, none)
  claim result.stop().count == 1 and result.visited is none and result.yardstick is none

  Journey { stops: quantities.stops(chosen, none), voyage: Voyage() }
}

pub fn Journey.stop(self) -> Stop { @stops[@position] }

// The stop whose shrimp glow blue in this one's swarm, and that the caption compares it with.
pub fn Journey.blue(self) -> Stop? {
  claim (result is none) == (@position == 0)
  claim if result is some(blue) { @stops.has(blue) and blue.count < @stop().count }
  claim result?.count == match @yardstick {
    some(count) if count < @stop().count => @yardstick
    else => @stop().previous
  }

  // Once the swarm has gathered, just that many glow.
  claim if @voyage.crowd.is_at_rest {
    @voyage.crowd.count == @stop().count and @voyage.crowd.blue == (result?.count else 0)
  }

  @stops.first_where(stop => stop.count == @voyage.crowd.goal.blue)
}

pub fn Journey.is_at_end(self) -> Bool { @position == @stops.size - 1 }

pub fn Journey.go_to(edit self, count: Count) {
  claim @stops == old @stops and @position == position_of(@stops, count)
  claim @visited is none and not @is_playing and @yardstick == old @yardstick

  @is_playing = false
  @fly_to(position_of(@stops, count), @yardstick)
}

// Of this stop and the one with that count, the smaller becomes the yardstick for the larger. If
// that one is the yardstick already, the comparison ends.
pub fn Journey.compare_with(edit self, count: Count) {
  claim @stops == old @stops and @furthest_dive == old @furthest_dive
  claim @visited is none and not @is_playing

  spec here = old @stop().count
  spec there = old @stops[position_of(@stops, count)].count
  claim if there == old @yardstick {
    @yardstick is none and @stop().count == here
  } else if there <= here {
    @yardstick == there and @stop().count == here
  } else {
    @yardstick == here and @stop().count == there
  }

  @is_playing = false
  other = position_of(@stops, count)
  if @stops[other].count == @yardstick {
    @fly_to(@position, none)
  } else {
    @fly_to(max(@position, other), @stops[min(@position, other)].count)
  }
}

// Frames the blue shrimp as their own stop does, and leaves the larger swarm around them.
pub fn Journey.fly_to_blue(edit self) {
  claim @stops == old @stops and @position == old @position and @yardstick == old @yardstick
  claim identical(@voyage.crowd, old @voyage.crowd)
  claim if @position > 0 { @is_at_blue and @visited is none and not @is_playing }

  blue = @blue() else return
  @is_playing = false
  @visited = none
  @is_at_blue = true
  _ = @voyage.fly_to(camera.framing(blue.count))
}

pub fn Journey.dive_to(edit self, number: Count, chosen: [Quantity]) {
  claim @visited == number and not @is_playing and @yardstick == kept(old @yardstick, @stops)

  // It stays in this swarm if that has the shrimp, and otherwise grows it to the first that does.
  claim if number <= old @stop().count {
    @stop() == old @stop()
  } else {
    every i in 0..@position { @stops[i].count < number }
  }

  claim if old @stops.any(stop => stop.count >= number) {
    @stops == old @stops
  } else {
    @stops == quantities.stops(chosen, number)
  }

  @is_playing = false
  @is_at_blue = false

  // The swarm has to be there by the time that the camera turns to go down into it.
  seconds = 0.5 * @voyage.fly_to(camera.close_up(number))
  if @stops.all(stop => stop.count < number) {
    @furthest_dive = number
    @plan(chosen, number, seconds)
  } else {
    position = if number <= @stop().count { @position } else { position_of(@stops, number) }
    @gather(position, @yardstick, seconds)
  }

  @visited = number
}

// The stop for a dive isn't among the chosen quantities, so it's removed here, before `follow`.
pub fn Journey.forget_dive(edit self, count: Count) {
  if @furthest_dive == count { @furthest_dive = none }
}

// Takes in a changed list. If our own stop has gone, it leaves for the next and returns false.
pub fn Journey.follow(edit self, chosen: [Quantity]) -> Bool {
  claim @stops == quantities.stops(chosen, old @furthest_dive)
  claim @yardstick == kept(old @yardstick, @stops)
  claim result == @stops.any(stop => stop.count == old @stop().count)
  claim if result {
    @stop().count == old @stop().count and @visited == old @visited
  }

  (count, visited) = (@stop().count, @visited)
  @plan(chosen, count, 1.0)
  has_stayed = @stop().count == count
  if has_stayed { @visited = visited } else { @go_to(count) }
  has_stayed
}

pub fn Journey.play_or_pause(edit self) {
  // It goes on from this stop, or starts again if this is the last.
  claim @is_playing != old @is_playing and @stops == old @stops and @yardstick == old @yardstick
  claim @position == if @is_playing and old @is_at_end() { 0 } else { old @position }

  if not @is_playing and @is_at_end() { @fly_to(0, @yardstick) }

  // Someone who's already at a stop has had their look at it.
  @seconds_waited = if @voyage.has_arrived() { seconds_at_a_stop } else { 0.0 }
  @is_playing = not @is_playing
}

pub fn Journey.steer(edit self, pivot: Point, shift: Point, scale: F64) {
  claim @yardstick == old @yardstick

  @take_the_helm(scale)
  if @voyage.steer(pivot, shift, scale) == :flew_on { @is_at_blue = false }
  @notice_backing_out(scale)
}

pub fn Journey.zoom(edit self, scale: F64) {
  claim @yardstick == old @yardstick

  @take_the_helm(scale)
  @voyage.glide(scale)
  @notice_backing_out(scale)
}

fn Journey.notice_backing_out(edit self, scale: F64) {
  if scale < 1.0 and @voyage.is_as_wide_as_the_swarm() { @is_at_blue = false }
}

// Steering by hand stops the tour, and backing out of one swarm gathers the next.
fn Journey.take_the_helm(edit self, scale: F64) {
  claim not @is_playing and @visited == old @visited

  @is_playing = false
  if scale < 1.0 and @voyage.is_zoomed_out() and not @is_at_end() {
    @gather(@position + 1, @yardstick, 1.5)
  }
}

pub fn Journey.advance(edit self, seconds: F64, is_calm: Bool) {
  // A playing tour skips no stop, and leaves none until its whole swarm has gathered.
  claim @stops == old @stops and @yardstick == old @yardstick
  claim if @position != old @position {
    old @is_playing and @position == old @position + 1 and @voyage.crowd.count == old @stop().count
  }

  claim if @position != old @position { old @seconds_waited + seconds >= 4.0 }

  // With `is_calm`, the camera cuts from view to view, and doesn't fly.
  @voyage.advance(if is_calm { F64.infinity() } else { seconds })
  if not @is_playing or not @voyage.has_arrived() { return }
  @seconds_waited += seconds
  if @is_at_end() {
    @is_playing = false
  } else if @seconds_waited >= seconds_at_a_stop {
    @fly_to(@position + 1, @yardstick)
  }
}

fn Journey.fly_to(edit self, position: Int, yardstick: Count?) {
  proved require yardstick == kept(yardstick, @stops)

  @seconds_waited = 0.0
  @visited = none
  @is_at_blue = false
  seconds = @voyage.fly_to(camera.framing(@stops[position].count))
  @gather(position, yardstick, seconds)
}

fn Journey.gather(edit self, position: Int, yardstick: Count?, seconds: F64) {
  proved require 0 <= position < @stops.size
  proved require if @visited is some(number) { number <= @stops[position].count }
  proved require yardstick == kept(yardstick, @stops)

  @seconds_waited = 0.0
  @position = position
  @yardstick = yardstick
  gather_at(edit @voyage, @stops[position], yardstick, seconds)
}

// Plans the tour afresh, and moves to the first stop that has this many shrimp.
fn Journey.plan(edit self, chosen: [Quantity], count: Count, seconds: F64) {
  @seconds_waited = 0.0
  @visited = none
  @stops = quantities.stops(chosen, @furthest_dive)
  @position = position_of(@stops, count)
  if not @stops.any(stop => stop.count == @yardstick) { @yardstick = none }
  gather_at(edit @voyage, @stops[@position], @yardstick, seconds)
}

fn gather_at(edit voyage: Voyage, stop: Stop, yardstick: Count?, seconds: F64) {
  blue = if yardstick is some(count) and count < stop.count { count } else { stop.previous else 0 }
  voyage.gather(stop.count, blue, seconds)
}
