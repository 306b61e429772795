import ./play
import ./underwater { Underwater }

view Page() {
  <main class="dark">
    <Underwater/>
    if play.run.place == :at_sea {
      <button class="primary" on.click={play.start()}>"Swim in from the sea"</button>
    }
  </main>
}
