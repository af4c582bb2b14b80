import ./geometry { Square }

// With so few numbers, random steps often name the same one. Some are a thousandfold apart.
table Number | count: Count {
  one        | 1
  few        | 7
  year       | 365
  thousand   | 1_000
  just_over  | 1_001
  billions   | 8_200_000_000
  most       | 1_000_000_000_000_000
}

type Step =
  | add(Number)
  | remove(Number)
  | replace_list(List<Number>)  // As another tab can.
  | go_to(Number)
  | dive_to(Number)
  | compare_with(row: u8)
  | fly_to_blue
  | back_out
  | wait_a_second

// What the journey should be, by README.md's rules.
data Model {
  chosen: List<Quantity> = [],
  furthest_dive: Count? = none,
  swarm: Count = 1,
  visited: Count? = none,
  yardstick: Count? = none,
  blue_flown_to: Count? = none,
  is_steered: Bool = false,
}

fn Model.counts(self) -> List<Count> {
  quantities.stops(@chosen, @furthest_dive).map(stop => stop.count)
}

fn Model.first_with(self, number: Int) -> Count? { @counts().first_where(it => it >= number) }

fn Model.go_to(edit self, count: Count) {
  @swarm = @first_with(count) else @counts().max() else panic("a tour has a stop")
  @visited = none
  @blue_flown_to = none
  @is_steered = false
}

fn Model.compare_with(edit self, count: Count) {
  if @yardstick == count {
    @yardstick = none
  } else if count <= @swarm {
    @yardstick = count
  } else {
    @yardstick = @swarm
    @swarm = count
  }

  @go_to(@swarm)
}

fn Model.blue(self) -> Count? {
  smaller = @counts().filter(it => it < @swarm)
  if smaller.any(it => it == @yardstick) { @yardstick } else { smaller.last() }
}

fn unnamed(number: Number) -> Quantity { Quantity { count: number.count, what: "" } }

fn change_list(edit journey: Journey, edit model: Model, take chosen: List<Quantity>) {
  _ = journey.follow(chosen)
  model.chosen = chosen
  if not model.counts().has(model.swarm) { model.go_to(model.swarm) }
}

fn take_step(edit journey: Journey, edit model: Model, step: Step) {
  match step {
    :add(number) => change_list(edit journey, edit model, model.chosen + [unnamed(number)])
    :remove(number) => {
      journey.forget_dive(number.count)
      if model.furthest_dive == number.count { model.furthest_dive = none }
      change_list(edit journey, edit model, model.chosen.filter(it => it.count != number.count))
    }
    :replace_list(numbers) => change_list(edit journey, edit model, numbers.map(unnamed))
    :go_to(number) => {
      journey.go_to(number.count)
      model.go_to(number.count)
    }
    :dive_to(number) => {
      journey.dive_to(number.count, model.chosen)
      if model.first_with(number.count) is none { model.furthest_dive = number.count }
      model.go_to(max(model.swarm, number.count))
      model.visited = number.count
    }
    :compare_with(row) => {
      count = model.counts()[row % model.counts().size]
      journey.compare_with(count)
      model.compare_with(count)
    }
    :fly_to_blue => {
      journey.fly_to_blue()
      if model.blue() is some(blue) {
        model.go_to(model.swarm)
        model.blue_flown_to = blue
      }
    }
    :back_out => {
      // From close up, it takes one pull to reach the edge of this swarm, and another to leave it.
      journey.steer(Point {}, Point {}, 1e12)
      for _ in 0..2 { journey.steer(Point {}, Point {}, 0.0) }
      model.swarm = model.first_with(model.swarm + 1) else model.swarm
      model.blue_flown_to = none
      model.is_steered = true
    }
    :wait_a_second => journey.advance(1.0, false)
  }

  if not model.counts().any(it => it == model.yardstick) { model.yardstick = none }
}

test "whatever is added, removed, compared or steered, a journey ends up where a plain model does" (
  steps: List<Step>,
) {
  set_time_limit(120s)
  var journey = Journey([]), model = Model {}
  for step in steps {
    take_step(edit journey, edit model, step)
    expect journey.stops.map(stop => stop.count) == model.counts()
    expect (journey.stop().count, journey.visited) == (model.swarm, model.visited)
    expect (journey.yardstick, journey.blue()?.count) == (model.yardstick, model.blue())
    expect journey.is_at_blue == (model.blue_flown_to is not none)
  }

  journey.advance(13.0, false)
  blue: Int = model.blue() else 0
  expect (journey.voyage.crowd.count, journey.voyage.crowd.blue) == (model.swarm, blue)

  if model.is_steered { return }
  expect journey.voyage.view == match model.visited {
    some(number) => camera.close_up(number)
    none => camera.framing(model.blue_flown_to else model.swarm)
  }
}

test "a playing tour rests at each stop in turn, with its swarm framed, and then ends" (
  numbers: List<Number>,
) {
  var journey = Journey(numbers.map(unnamed)), rests: List<Count> = [1]
  journey.play_or_pause()
  for _ in 0..20 * journey.stops.size {
    journey.advance(1.0, false)
    count = journey.voyage.crowd.count
    if journey.voyage.has_arrived() and rests.last() != count {
      expect journey.voyage.view == camera.framing(count)
      rests.push(count)
    }
  }

  expect rests == journey.stops.map(stop => stop.count) and not journey.is_playing
}

test "whenever Play is pressed on the way to a stop, the tour rests there for four seconds" {
  var journey = Journey(quantities.starters)
  journey.go_to(365)
  journey.advance(each(0.0, 1.0, 3.0), false)
  journey.play_or_pause()

  var quarters_at_rest = 0
  while journey.stop().count == 365 {
    journey.advance(0.25, false)
    if journey.voyage.has_arrived() { quarters_at_rest += 1 }
  }

  // It leaves in the sixteenth.
  expect quarters_at_rest == 15
}

test "a dive's own stop is a yardstick until a further dive replaces it" {
  var journey = Journey([])
  journey.dive_to(500, [])
  journey.compare_with(500)
  journey.dive_to(400, [])
  expect journey.yardstick == 500
  journey.dive_to(600, [])
  expect journey.yardstick is none and journey.blue()?.count == 1
}

test "a removed thousand that stays as a stop on the way stays the yardstick" {
  var journey = Journey([unnamed(:thousand), unnamed(:billions)])
  journey.go_to(8_200_000_000)
  journey.compare_with(1_000)
  _ = journey.follow([unnamed(:billions)])
  expect journey.yardstick == 1_000 and journey.blue()?.reason == :inserted
}

type Gesture = drag(x: i8, y: i8) | scroll(x: i8, y: i8, is_inward: Bool) | press(is_inward: Bool)

// Something is chosen, and a moment later there's a gesture.
data Interruption { step: Step, plays: Bool, tenths: u8, gestures: List<Gesture> }

fn make(edit journey: Journey, gesture: Gesture) {
  match gesture {
    :drag(x, y) => journey.steer(Point {}, Point { x: F64(x), y: F64(y) }.times(0.002), 1.0)
    :scroll(x, y, is_inward) => {
      pivot = Point { x: F64(x), y: F64(y) }.times(0.005)
      journey.steer(pivot, Point {}, if is_inward { 1.25 } else { 0.8 })
    }
    :press(is_inward) => journey.zoom(if is_inward { 4.0 } else { 0.25 })
  }
}

// Whether the views differ by less than this share of their side.
fn are_within(share: F64, a: Square, b: Square) -> Bool {
  a.center.distance_to(b.center) < share * a.side and (b.side - a.side).abs() < share * a.side
}

// Leaves the camera alone until it's at rest, and watches it all the way.
fn resting_place(take voyage: Voyage) -> Square {
  for _ in 0..13 * 30 {
    before = voyage.view
    voyage.advance(1.0 / 30.0)
    expect are_within(0.25, before, voyage.view)
  }

  expect voyage.has_arrived()
  voyage.view
}

// Presses "Show all", and then tries to pinch and drag the camera to this view.
fn can_steer_to(view: Square, take journey: Journey) -> Bool {
  journey.go_to(journey.stop().count)
  journey.advance(0.0, true)
  var voyage = copy journey.voyage
  shift = voyage.view.center.minus(view.center).times(1.0 / voyage.view.side)
  voyage.steer(Point {}, shift, voyage.view.side / view.side)
  are_within(1e-6, view, voyage.view)
}

test "however a flight is interrupted, the camera glides to rest where it could be steered to" (
  interruptions: List<Interruption>,
) {
  set_time_limit(120s)
  var model = Model { chosen: Number.all.map(unnamed) }
  var journey = Journey(model.chosen)
  for Interruption { step, plays, tenths, gestures } in interruptions {
    take_step(edit journey, edit model, step)
    if plays { journey.play_or_pause() }
    for gesture in gestures {
      journey.advance(F64(tenths % 50) / 10.0, false)
      (grabbed, count) = (journey.voyage.view, journey.stop().count)
      was_flying = resting_place(journey.voyage) != grabbed
      make(edit journey, gesture)
      expect not journey.is_playing and are_within(0.4, grabbed, journey.voyage.view)

      rest = resting_place(journey.voyage)
      if was_flying { expect can_steer_to(rest, journey) }

      // A drag or a scroll stops the camera, or else it ends up showing the whole swarm.
      if gesture is :press(_) or rest == journey.voyage.view { continue }
      frame = camera.framing(journey.stop().count)
      expect rest.center == frame.center and rest.side >= frame.side and not journey.is_at_blue
      expect journey.stop().count != count or not can_steer_to(grabbed, journey)
    }
  }
}
