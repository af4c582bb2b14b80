// All that moves: the camera, which flies or is steered by hand, and the crowd in front of it.
import ./camera { Flight }
import ./counts { Count }
import ./crowd { Crowd }
import ./geometry { Point, Square }

const closest_side = 1.0

// How many times as wide as the swarm's own frame the view can be made.
const furthest_zoom = 1.6

// How far the view can be dragged from the middle of that frame, as a share of its side.
const furthest_drag = 0.7

pub type Voyage {
  pub readonly view: Square,
  pub readonly crowd: Crowd,
  frame: Square,  // Around the swarm that the crowd is turning into.
  flight: Flight? = none,
  flown: F64 = 0.0,
}

pub fn Voyage.new() -> Voyage {
  frame = camera.framing(1)
  Voyage { view: frame, crowd: Crowd(), frame }
}

// Returns how many seconds it will take.
pub fn Voyage.fly_to(edit self, view: Square) -> F64 {
  flight = Flight(@view, view)
  @flight = flight
  @flown = 0.0
  flight.seconds()
}

pub fn Voyage.gather(edit self, count: Count, blue: Int, seconds: F64) {
  @frame = camera.framing(count)
  @crowd.gather(count, blue, seconds)
}

pub fn Voyage.advance(edit self, seconds: F64) {
  @crowd.advance(seconds)
  flight = @flight else return
  @flown += seconds
  @view = flight.view_after(@flown)
  if @flown >= flight.seconds() { @flight = none }
}

pub fn Voyage.has_arrived(self) -> Bool { @flight is none and @crowd.is_at_rest }

pub fn Voyage.is_zoomed_out(self) -> Bool { @destination().side >= furthest_zoom * @frame.side }

pub fn Voyage.is_as_wide_as_the_swarm(self) -> Bool { @destination().side >= @frame.side }

pub fn Voyage.is_zoomed_in(self) -> Bool { @destination().side <= closest_side }

fn Voyage.destination(self) -> Square { @flight?.to else @view }

// Zooms by a flight. It goes on from where any other was headed, so that quick presses add up.
pub fn Voyage.glide(edit self, scale: F64) {
  view = @steered(@destination(), Point {}, Point {}, scale)
  if @would_strand(view) { @fly_on(scale) } else { _ = @fly_to(view) }
}

pub type Steering = took_over | flew_on

// The sea moves by `shift`, and then grows by `scale` about `pivot`. Both are in shares of the
// view's side, and `pivot` is from its center. This takes over from any flight, unless that would
// strand the camera. Then it flies on to the whole swarm.
pub fn Voyage.steer(edit self, pivot: Point, shift: Point, scale: F64) -> ignorable Steering {
  view = @steered(@view, pivot, shift, scale)
  if @would_strand(view) {
    @fly_on(scale)
    return :flew_on
  }

  @flight = none
  @view = view
  :took_over
}

// Whether ending a flight at this view would leave the camera where it can't be steered to.
fn Voyage.would_strand(self, view: Square) -> Bool {
  // A view that's right at a limit may have been rounded a hair past it.
  side = (1.0 + 1e-9) * @frame.side
  is_too_wide = view.side > furthest_zoom * side
  is_too_far = view.center.distance_to(@frame.center) > furthest_drag * side
  @flight is not none and (is_too_wide or is_too_far)
}

// Heads for the whole swarm. Backing out widens that view, so it still leads to the next swarm.
fn Voyage.fly_on(edit self, scale: F64) {
  side = (@destination().side / scale).clamp(@frame.side, furthest_zoom * @frame.side)
  whole = Square { ..@frame, side }

  // A flight starts slowly, so a long drag would stall one that began afresh at each move.
  if @destination() != whole { _ = @fly_to(whole) }
}

fn Voyage.steered(self, view: Square, pivot: Point, shift: Point, scale: F64) -> Square {
  // A flight may have left the view beyond the limits. It then can't go further, but doesn't jump.
  side = (view.side / scale).clamp(closest_side, max(furthest_zoom * @frame.side, view.side))
  leash = max(furthest_drag * @frame.side, view.center.distance_to(@frame.center))

  wanted = view.center.plus(pivot.minus(shift).times(view.side)).minus(pivot.times(side))
  overshoot = max(wanted.distance_to(@frame.center) / leash, 1.0)
  Square { center: @frame.center.toward(wanted, 1.0 / overshoot), side }
}
