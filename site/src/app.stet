import ./stage { Stage }
import ./tour
import ./wording

const stops = tour.plan([10, 365, 86_400, 1_000_000_000, 8_200_000_000])

var position = 0

view Page() {
  <main class="dark">
    <Stage count={stops[@position]} lit={if @position == 0 { 0 } else { stops[@position - 1] }}/>
    <nav style.position="fixed">
      for i, count in stops key count {
        <button on.click={@position = i}>{wording.briefly(count)}</button>
      }
    </nav>
  </main>
}
