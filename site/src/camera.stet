// The camera looks at a square of the sea, and flies from one square to another.
import ./counts { Count }
import ./easing { ramp }
import ./geometry { Square }
import ./groups

pub fn framing(count: Count) -> Square {
  bounds = geometry.bounds(count)
  Square { ..bounds, side: bounds.side * 1.02 - 0.25 }
}

pub fn close_up(number: Count) -> Square {
  Square { center: geometry.center(groups.individual(number)), side: 1.9 }
}

// The path of van Wijk and Nuij, from "Smooth and efficient zooming and panning" (2003). It pulls
// back until it can see where it's going, and has one apparent speed all the way.
pub type Flight {
  from: Square,
  pub readonly to: Square,
  distance: F64,
  // The paper's r0 and r1, which say where the ends are on a curve that's highest at 0.
  start: F64,
  end: F64,
}

pub fn Flight.new(from: Square, to: Square) -> Flight {
  // The formulas divide by the distance, so a plain zoom is given one that's too small to see.
  distance = max(from.center.distance_to(to.center), 0.000001)
  widening = to.side * to.side - from.side * from.side
  crossing = 4.0 * distance * distance
  start = -((widening + crossing) / (4.0 * from.side * distance)).asinh()
  end = -((widening - crossing) / (4.0 * to.side * distance)).asinh()
  Flight { from, to, distance, start, end }
}

pub fn Flight.seconds(self) -> F64 { 0.4 + 1.9 * (@end - @start).abs().sqrt() }

// What the camera sees after this long.
pub fn Flight.view_after(self, seconds: F64) -> Square {
  if seconds >= @seconds() { return @to }
  flown = (@end - @start) * ramp(seconds, 0.0, @seconds())
  height = (@start + flown).cosh()
  share = @from.side * flown.sinh() / (2.0 * @distance * height)
  Square {
    center: @from.center.toward(@to.center, share),
    side: @from.side * @start.cosh() / height,
  }
}
