// The last screen, which looks back over her journey.
import ./play
import ./rules/logbook { Choice }

pub view Ending() {
  live quest = play.world.quest

  <div class="ending">
    <section class="story">
      <h1 tabindex="-1" autofocus>"Home is the {@quest.river.at(@quest.way_home).name}"</h1>
      <p class="summary">
        "One stream of {play.world.level.springs}, and {logbook.trace_at_sea(@quest)}% of the water "
        "that the {@quest.river.name} brings to the sea. Her young will remember its taste."
      </p>
      <Totals/>
      <ol>
        for i, choice in logbook.choices(play.journey, @quest) key i { <Entry choice={choice}/> }
      </ol>
    </section>
  </div>
}

view Totals() {
  seconds = play.run.seconds.to_int_clamped()

  <dl>
    <div>
      <dt>"Swum"</dt><dd>"{logbook.kilometers(play.journey, play.world.quest).to_fixed(1)} km"</dd>
    </div>
    <div>
      <dt>"Wrong turns"</dt><dd>"{logbook.wrong_turns(play.journey, play.world.quest)}"</dd>
    </div>
    <div><dt>"Hints"</dt><dd>"{play.journey.hints()}"</dd></div>
    <div><dt>"Time"</dt><dd>"{seconds / 60}:{(seconds % 60).zero_pad(2)}"</dd></div>
  </dl>
}

view Entry(choice: Choice) {
  <li>
    <div>
      <p>"Fork {choice.fork}: {choice.side.name}, up the {choice.name}"</p>
      <small>
        "{choice.taken}% like home, against {choice.passed}%."
        if choice.sky != :dry { " {choice.sky.label()}." }
      </small>
    </div>
    <span
      class="badge"
      class.success={choice.verdict == :homeward}
      class.danger={choice.verdict == :wrong}
    >
      {choice.verdict.label}
    </span>
  </li>
}
