// The words under the swarm, and the buttons that move the tour.
import icons { Icon }
import ./counts { Count }
import ./dive { ShrimpButtons, ShrimpStory }
import ./groups { Measure }
import ./quantities { Stop }
import ./trip
import ./wording { briefly }

pub view Caption() {
  // A button that goes away or is disabled would drop the focus, so this hands it on. It starts
  // before the buttons are redrawn, while the old one still has the focus.
  task keep_the_focus {
    restart on trip.visited, trip.position, trip.stops

    if not has_focus(".caption button") { return }
    await next_draw()
    if has_focus(".caption button:enabled") { return }
    middle = ".caption .primary:enabled"
    Window.focus_match(if Window.find(middle, "").is_empty() { "#sea" } else { middle }, 0)
  }

  <section class="caption" aria-label="What you're looking at" aria-busy={not trip.has_arrived}>
    if trip.visited is some(number) {
      <ShrimpStory number={number}/>
      <ShrimpButtons number={number}/>
    } else {
      <SwarmStory stop={trip.stop} blue={trip.blue}/>
      <TourButtons/>
    }
  </section>
}

fn has_focus(selector: Str) -> Bool { Window.find(selector, "").any(found => found.1) }

view SwarmStory(stop: Stop, blue: Stop?) {
  <div class="story">
    <h2><span class="figure">{trip.shrimp_in_sea.with_commas()}</span> " shrimp"</h2>
    <div aria-live="polite" class.waiting={trip.shrimp_in_sea != stop.count}>
      <p class="spoken">
        {wording.in_words(stop.count)}
        if not stop.what.is_empty() { <b>" {stop.what}"</b> }
      </p>
      if blue is some(smaller) {
        <p class="facts">
          "That's {wording.comparison(stop.count, smaller.count)} the "
          <BlueShrimp stop={smaller}/>
          " Counting one a second would take {wording.counting_time(stop.count)}."
        </p>
        if smaller.count == trip.yardstick {
          <Yardsticks count={stop.count} yardstick={smaller.count}/>
        } else {
          <Terms count={stop.count}/>
        }
      } else {
        <p class="facts">
          "One shrimp rises through dark water. "
          if trip.is_at_end {
            "Add a number to give it company."
          } else {
            "Play the tour to see who joins it."
          }
        </p>
      }
    </div>
  </div>
}

// This ends a sentence. A line can break after any button, so the period is tied to it.
view BlueShrimp(stop: Stop) {
  <span class="unbroken">
    <button class="blue plain" on.click={trip.fly_to_blue()}>
      <Icon name={icons.zoom_in}/>
      "{briefly(stop.count)} glowing blue"
    </button>
    if stop.what.is_empty() { "." }
  </span>
  if not stop.what.is_empty() { " ({stop.what})." }
}

view Terms(count: Count) {
  terms = groups.terms(count)

  if terms[0].size == count { return }
  <ul class="terms" aria-label="Its groups">
    for term in terms key term.size { <li>"{term.groups} × {briefly(term.size)}"</li> }
  </ul>
}

view Yardsticks(count: Count, yardstick: Count) {
  Measure { yardsticks, left_over } = groups.measure(count, yardstick)

  <p class="measure">
    <span>"{briefly(yardsticks)} × {briefly(yardstick)}"</span>
    if left_over > 0 {
      " "
      <span><b>"+"</b> " {briefly(left_over)} left over"</span>
    }
  </p>
}

view TourButtons() {
  <div class="tour-buttons">
    <button
      class="icon"
      aria-label="Previous stop"
      disabled={trip.position == 0}
      on.click={trip.step(-1)}
    >
      <Icon name={icons.chevron_left}/>
    </button>
    <button class="primary" disabled={trip.stops.size == 1} on.click={trip.play_or_pause()}>
      if trip.is_playing {
        <Icon name={icons.pause}/>
        "Pause"
      } else if trip.is_at_end and trip.position > 0 {
        <Icon name={icons.rotate_ccw}/>
        "Play again"
      } else {
        <Icon name={icons.play}/>
        "Play the tour"
      }
    </button>
    <button class="icon" aria-label="Next stop" disabled={trip.is_at_end} on.click={trip.step(1)}>
      <Icon name={icons.chevron_right}/>
    </button>
  </div>
}
