import ./play
import ./swimming { Swimming }
import ./underwater { Underwater }

view Page() {
  <main class="dark">
    <Underwater/>
    if play.place == :at_sea {
      <button class="primary" on.click={play.start()}>"Swim in from the sea"</button>
    } else {
      <Swimming/>
    }
  </main>
}
