// How to play. The game is paused for as long as this is open.
import widgets/dialog { Dialog }
import widgets/shortcuts
import ./controls
import ./play

pub view Help() {
  <Dialog aria-label="How to play" class="help" on.close={play.resume()}>
    <div class="stack">
      <h2>"How to find home"</h2>
      <p>
        "At each fork, drift into both currents to taste them. Hold ← or →, drag across the water, "
        "or press Taste."
      </p>
      <p>
        "The outlines are what she remembers, and the bars are what she tastes. While she's on the "
        "way home, the current that fills more of the outlines, all four together, is the right one. "
        "What spills past an outline doesn't count."
      </p>
      <p>
        "A sample shows the water as she last tasted it. It follows the weather while she stays in "
        "that current, and stays as it was once she leaves. If it's from other weather, its card says "
        "so, and she can taste it again for no strength."
      </p>
      <p>
        "Rain can make the trace clearer or fainter, but never turns it the wrong way, so long as "
        "both samples are from the same weather. When they aren't, you're told which to taste again. "
        "If a fork is too close to call, wait for the weather to change, and taste both afresh."
      </p>
      <h2>"Her strength"</h2>
      <p>
        "She stopped eating when she left the sea, so her strength never comes back. Swimming up a "
        "branch costs 10 each time, and more while rain swells it. A hint costs 8, once for each "
        "fork. Tasting, waiting and dropping back are free."
      </p>
      <p>
        "She won't take a branch that costs more than she has, or a hint that would leave her less "
        "than 10. She looks more worn as her bar runs down. If she reaches any pool but home with "
        "less than 10, she's spent."
      </p>
      <p>
        "At home she lays 3,000 eggs, plus 50 for each point left, less 10 for each second, and never "
        "fewer than 500. So waiting out a flood has a price. This browser keeps each river's best."
      </p>
      <shortcuts.Sheet commands={controls.commands}/>
      <div class="row">
        <button class="primary" autofocus on.click={play.resume()}>"Swim on"</button>
        <button on.click={play.go_to_sea(play.world.number, play.world.level)}>
          "Start over at sea"
        </button>
      </div>
    </div>
  </Dialog>
}
