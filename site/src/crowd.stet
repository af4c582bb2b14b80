// How one swarm turns into another. Shrimp arrive in the order of their numbers, and leave in
// reverse.
import ./counts { Count, max_count }
import ./easing { ramp }

// The shrimp up to `settled` are all there, and those from there to `front` are coming or going.
data Tide { settled: F64, front: F64, lit: F64 }

pub type Crowd { from: Tide, to: Tide, now: Tide, seconds: F64 = 0.0, elapsed: F64 = 0.0 }

fn at_rest(count: Count, lit: Int) -> Tide {
  Tide { settled: F64(count), front: F64(count), lit: F64(lit) }
}

pub fn Crowd.new() -> Crowd {
  alone = at_rest(1, 0)
  Crowd { from: alone, to: alone, now: alone }
}

// Starts from the crowd as it is, even if that's partway through another change.
pub fn Crowd.gather(edit self, count: Count, lit: Int, seconds: F64) {
  self = Crowd { from: @now, to: at_rest(count, lit), now: @now, seconds }
}

pub fn Crowd.advance(edit self, seconds: F64) {
  @elapsed += seconds
  if @is_at_rest() {
    @now = @to
    return
  }

  share = @elapsed / @seconds
  (early, late) = (ramp(share, 0.0, 0.85), ramp(share, 0.1, 1.0))
  is_growing = @to.front > @from.front
  front = between(@from.front, @to.front, if is_growing { early } else { late })
  settled = between(@from.settled, @to.settled, if is_growing { late } else { early })
  lit = between(@from.lit, @to.lit, ramp(share, 0.0, 0.3))
  @now = Tide { settled: min(settled, front), front, lit }
}

// Takes as long over each tenfold as over the last, as the camera does.
fn between(from: F64, to: F64, share: F64) -> F64 {
  (from + 1.0) * ((to + 1.0) / (from + 1.0)).pow(share) - 1.0
}

pub fn Crowd.is_at_rest(self) -> Bool { @elapsed >= @seconds or @from == @to }

// How many shrimp there are to draw.
pub fn Crowd.count(self) -> Count { @now.front.ceil().to_int_clamped(low: 1, high: max_count) }

pub fn Crowd.lit(self) -> Int { @now.lit.to_int_clamped() }

// From 0 for a shrimp that hasn't appeared, to 1 for one that's in its place.
pub fn Crowd.presence(self, number: Count) -> F64 {
  ramp(F64(number), @now.front + 1.0, @now.settled)
}
