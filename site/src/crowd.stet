// How one swarm turns into another. Shrimp arrive in the order of their numbers, and leave in
// reverse.
import ./counts { Count }
import ./easing { ramp }

// The shrimp up to `settled` are all there, and those from there to `front` are coming or going.
data Tide { settled: F64, front: F64, blue: F64 }

// `blue` is how many of its shrimp glow blue. They're the first ones.
pub data Swarm { count: Count, blue: Int }

pub type Crowd {
  // How many shrimp there are to draw now, and how many of those are blue.
  pub readonly count: Count,
  pub readonly blue: Int,
  pub readonly goal: Swarm,
  pub readonly is_at_rest: Bool = true,
  from: Tide,
  now: Tide,
  seconds: F64 = 0.0,
  elapsed: F64 = 0.0,
}
  claim if @is_at_rest { @count == @goal.count and @blue == @goal.blue }

fn at_rest(swarm: Swarm) -> Tide {
  Tide { settled: F64(swarm.count), front: F64(swarm.count), blue: F64(swarm.blue) }
}

pub fn Crowd.new() -> Crowd {
  alone = Swarm { count: 1, blue: 0 }
  Crowd { count: 1, blue: 0, goal: alone, from: at_rest(alone), now: at_rest(alone) }
}

// Starts from the crowd as it is, even if that's partway through another change.
pub fn Crowd.gather(edit self, count: Count, blue: Int, seconds: F64) {
  claim @goal == Swarm { count, blue }
  claim @count == old @count and @blue == old @blue

  goal = Swarm { count, blue }
  @is_at_rest = @count == count and @blue == blue and @now == at_rest(goal)
  @goal = goal
  @from = @now
  @seconds = seconds
  @elapsed = 0.0
}

spec fn is_between(value: Int, one_end: Int, other_end: Int) -> Bool {
  one_end <= value <= other_end or other_end <= value <= one_end
}

pub fn Crowd.advance(edit self, seconds: F64) {
  claim @goal == old @goal
  claim if old @elapsed + seconds >= old @seconds { @is_at_rest }

  // No shrimp that doesn't belong ever arrives, and none that belongs ever leaves.
  claim is_between(@count, old @count, @goal.count) and is_between(@blue, old @blue, @goal.blue)

  to = at_rest(@goal)
  @elapsed += seconds
  if @is_at_rest or @elapsed >= @seconds {
    self = Crowd { ..self, count: @goal.count, blue: @goal.blue, now: to, is_at_rest: true }
    return
  }

  share = @elapsed / @seconds
  (early, late) = (ramp(share, 0.0, 0.85), ramp(share, 0.1, 1.0))
  is_growing = to.front > @from.front
  front = between(@from.front, to.front, if is_growing { early } else { late })
  settled = between(@from.settled, to.settled, if is_growing { late } else { early })
  blue = between(@from.blue, to.blue, ramp(share, 0.0, 0.3))
  @now = Tide { settled: min(settled, front), front, blue }
  @count = on_the_way(front.ceil(), @count, @goal.count)
  @blue = on_the_way(blue, @blue, @goal.blue)
}

// Takes as long over each tenfold as over the last, as the camera does.
fn between(from: F64, to: F64, share: F64) -> F64 {
  if share >= 1.0 { return to }
  (from + 1.0) * ((to + 1.0) / (from + 1.0)).pow(share) - 1.0
}

// Rounding can put a tide a hair past its goal, which mustn't count as one more shrimp.
fn on_the_way(tide: F64, from: Int, to: Int) -> Int {
  tide.to_int_clamped(low: min(from, to), high: max(from, to))
}

// From 0 for a shrimp that hasn't appeared, to 1 for one that's in its place.
pub fn Crowd.presence(self, number: Count) -> F64 {
  ramp(F64(number), @now.front + 1.0, @now.settled)
}
