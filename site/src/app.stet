import ./caption { Caption }
import ./dive { DiveForm }
import ./planner { Planner }
import ./stage { Stage }

view Page() {
  <main class="dark">
    <div class="sidebar">
      <header>
        <h1>"A Billion " <em>"Shrimp"</em> " Rising"</h1>
        <p>"How big is a number? Count it in shrimp."</p>
      </header>
      <Planner/>
      <DiveForm/>
    </div>
    <div class="scene">
      <Stage/>
      <Caption/>
    </div>
  </main>
}
