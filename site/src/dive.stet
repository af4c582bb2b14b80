// The views for diving to one shrimp, and for meeting it.
import icons { Icon }
import ./character
import ./count_field { CountField, Entry }
import ./counts { Count, max_count }
import ./trip
import ./wording

pub view DiveForm() {
  var entry = Entry {}

  <form class="dive" on.submit={if @entry.submit() is some(number) { trip.dive_to(number) }}>
    <CountField label="Visit shrimp number" example="123,456,789" entry={edit @entry}>
      <button>"Dive"</button>
    </CountField>
  </form>
}

pub view ShrimpStory(number: Count) {
  <div class="story" aria-live="polite">
    <h2>"No. " <span class="figure">{number.with_commas()}</span></h2>
    <p class="spoken"><b>"{character.name(number)}."</b> " {character.description(number)}"</p>
    <p class="facts">
      if trip.stop.count > 1 { "One in a swarm of {wording.briefly(trip.stop.count)}. " }
      "Counting one a second, you'd get to this shrimp in {wording.counting_time(number)}."
    </p>
  </div>
}

pub view ShrimpButtons(number: Count) {
  <div class="tour-buttons">
    <button
      class="icon"
      aria-label="Previous shrimp"
      disabled={number == 1}
      on.click={trip.step(-1)}
    >
      <Icon name={icons.chevron_left}/>
    </button>
    <button class="primary" on.click={trip.show_whole_swarm()}>"See its swarm"</button>
    <button
      class="icon"
      aria-label="Next shrimp"
      disabled={number == max_count}
      on.click={trip.step(1)}
    >
      <Icon name={icons.chevron_right}/>
    </button>
  </div>
}
