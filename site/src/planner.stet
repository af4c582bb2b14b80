// The panel that lists the tour's stops, and takes new ones.
import icons { Icon }
import unicode
import ./count_field { CountField, Entry }
import ./counts { Count }
import ./quantities { Quantity, Stop }
import ./trip
import ./wording { briefly }

pub view Planner() {
  <section class="planner" aria-label="The tour">
    <QuantityForm/>
    <div>
      <ol class="stops" tabindex="-1">
        for stop in trip.stops { <StopRow stop={stop}/> }
      </ol>
      <UndoOffer/>
    </div>
    if not trip.ideas.is_empty() { <Ideas/> }
  </section>
}

view QuantityForm() {
  var entry = Entry {}
  var what = ""

  fn add() {
    count = @entry.submit() else return
    trip.add(Quantity { count, what: unicode.trim(@what) })
    @what = ""
  }

  <form on.submit={add()}>
    <CountField label="How many?" example="2 million" entry={edit @entry}>
      <label>
        "Of what?"
        <input value={edit @what} placeholder="(optional)" maxlength="60" autocomplete="off"/>
      </label>
      <button class="icon" aria-label="Add to the tour"><Icon name={icons.plus}/></button>
    </CountField>
  </form>
}

// A screen reader announces a status only if its element was already there.
view UndoOffer() {
  fn undo(count: Count) {
    // The focus moves first, so that a phone ends up at the sea, as it does after adding.
    Window.focus("stop-{count}")
    trip.undo_removal()
  }

  <div class="undo" role="status">
    if trip.removed_count is some(count) {
      <span>"Removed {briefly(count)}."</span>
      <button class="small" on.click={undo(count)}>"Undo"</button>
    }
  </div>
}

view Ideas() {
  <div class="ideas" tabindex="-1">
    <h2>"Add something familiar"</h2>
    for idea in trip.ideas key idea.what {
      <button class="plain" on.click={trip.add(idea)}>
        <b>{briefly(idea.count)}</b> " {idea.what}"
      </button>
    }
  </div>
}

view StopRow(stop: Stop) {
  live is_yardstick = stop.count == trip.yardstick

  <li class.inserted={stop.reason == :inserted} class.yardstick={@is_yardstick}>
    <button
      id="stop-{stop.count}"
      class="plain stop"
      aria-current={if stop.count == trip.stop.count { "step" }}
      on.click={trip.go_to(stop.count)}
    >
      <b>{briefly(stop.count)}</b>
      " "
      <span>{note(stop)}</span>
      if @is_yardstick {
        " "
        <small>"Your yardstick"</small>
      }
    </button>
    <button
      class="compare small"
      aria-label="Compare with {briefly(stop.count)}"
      aria-pressed={@is_yardstick}
      on.click={trip.compare_with(stop.count)}
    >
      "Compare"
    </button>
    if stop.reason is :chosen | :dive {
      <button
        class="icon ghost small"
        aria-label="Remove {briefly(stop.count)}"
        on.click={trip.remove(stop.count)}
      >
        <Icon name={icons.x}/>
      </button>
    }
  </li>
}

fn note(stop: Stop) -> Text {
  match stop.reason {
    :start => "shrimp, all alone"
    :chosen => if stop.what.is_empty() { "shrimp" } else { stop.what }
    :inserted => "a stop on the way"
    :dive => "enough for your dive"
  }
}
