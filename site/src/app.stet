import ./controls
import ./ending { Ending }
import ./play
import ./swimming { Swimming }
import ./title { Title }
import ./underwater { Underwater }

view Page() {
  <main class="dark" on.keydown={controls.press_key(event)} on.keyup={controls.release_key(event)}>
    if play.is_over {
      <Ending/>
    } else {
      <Underwater key={play.restarts}/>
      if play.place == :at_sea { <Title/> } else { <Swimming/> }
    }
  </main>
}
