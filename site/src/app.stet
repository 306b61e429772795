import ./controls
import ./ending { Ending }
import ./play
import ./swimming { Swimming }
import ./underwater { Underwater }

view Page() {
  <main class="dark" on.keydown={controls.press_key(event)} on.keyup={controls.release_key(event)}>
    if play.is_over {
      <Ending/>
    } else {
      <Underwater/>
      if play.place == :at_sea {
        <button class="primary" on.click={play.start()}>"Swim in from the sea"</button>
      } else {
        <Swimming/>
      }
    }
  </main>
}
