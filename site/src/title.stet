// The first screen, where she waits at sea.
import icons { Icon }
import ./blends { Blend }
import ./play
import ./rules/watershed { Level }

table promise(level: Level) -> Str {
  :small => "The trace is strong, and she can put a number on it."
  :long  => "The trace is fainter, and you judge it by eye."
  :great => "Big tributaries all but drown the trace."
}

pub view Title() {
  live level = play.world.level

  <div class="title">
    <header>
      <h1>"The Taste of Home"</h1>
      <p>
        "After years at sea, a salmon remembers just one thing about the stream where she hatched."
      </p>
    </header>
    <div class="panel">
      <section class="memory">
        <h2>"It tasted like this"</h2>
        <Blend taste={play.world.quest.home.taste}/>
      </section>
      <section>
        // The panel grows upward, so up here this moves no button as it comes and goes.
        if play.best is some(best) {
          <p class="best">"Best on this river: {best.with_commas()} eggs"</p>
        }
        <div class="segmented" role="group" aria-label="Size of river">
          for choice in Level.all {
            <button
              aria-pressed={choice == @level}
              on.click={play.go_to_sea(play.world.number, choice)}
            >
              {choice.label}
            </button>
          }
        </div>
        <p class="about">
          "The {play.world.quest.river.name} has {@level.springs} streams. {promise(@level)}"
        </p>
        <footer>
          <button class="primary" autofocus on.click={play.start()}>"Swim in from the sea"</button>
          <button on.click={play.find_another_river(@level)}>
            <Icon name={icons.shuffle}/>"Another river"
          </button>
        </footer>
      </section>
    </div>
  </div>
}
