// The panel that lists the tour's stops.
import ./quantities { Stop }
import ./trip
import ./wording { briefly }

pub view Planner() {
  <section class="planner" aria-label="The tour">
    <ol class="stops" tabindex="-1">
      for stop in trip.stops { <StopRow stop={stop}/> }
    </ol>
  </section>
}

view StopRow(stop: Stop) {
  <li class.inserted={stop.reason == :inserted}>
    <button
      class="plain stop"
      aria-current={if stop.count == trip.stop.count { "step" }}
      on.click={trip.go_to(stop.count)}
    >
      <b>{briefly(stop.count)}</b>
      " "
      <span>{note(stop)}</span>
    </button>
  </li>
}

fn note(stop: Stop) -> Text {
  match stop.reason {
    :start => "shrimp, all alone"
    :chosen => if stop.what.is_empty() { "shrimp" } else { stop.what }
    :inserted => "a stop on the way"
    :dive => "enough for your dive"
  }
}
