// The last screen, which looks back over her journey.
import browser
import extra/zoomable { Zoomable }
import ./brush { Brush }
import ./chart/chart
import ./chart/label { Label }
import ./chart/labeling
import ./chart/sheet { Sheet }
import ./narration
import ./play
import ./rules/eggs { Clutch }
import ./rules/logbook { Choice }
import ./rules/watershed { Level }

pub view Ending() {
  live quest = play.world.quest
  live end = if play.place == :spent { "where she stopped" } else { "home" }

  <div class="ending">
    <figure>
      <Zoomable label="Map of the watershed">
        <canvas
          class="chart"
          width={sheet.side}
          height={sheet.side}
          role="img"
          aria-label="The {@quest.river.name}, with her path from the sea to {@end}"
          on.mount={await unfold(element)}
        ></canvas>
      </Zoomable>
      <figcaption>
        "The blue dashes are her path, and the numbers her forks. Each stream is striped with its own taste."
        if play.place == :spent { " The cross is where she stopped." }
      </figcaption>
    </figure>
    <section class="story">
      if play.run.clutch() is some(clutch) {
        <Eggs clutch={clutch}/>
      } else {
        <header>
          <Heading>"Her strength gave out in the {play.journey.reach().name}"</Heading>
          <p>{narration.where_she_stood(play.journey)}</p>
        </header>
      }
      <Best/>
      <h2>"Home is the {@quest.home_stream().name}"</h2>
      <p class="summary">
        "One stream of {play.world.level.springs}, and {logbook.trace_at_sea(@quest)}% of the water "
        "that the {@quest.river.name} brings to the sea."
        if play.place == :at_home { " Her young will remember its taste." }
      </p>
      <Totals/>
      <Spending/>
      <WhatNext/>
      <ol>
        for i, choice in logbook.choices(play.journey) key i { <Entry choice={choice}/> }
      </ol>
    </section>
  </div>
}

fn unfold(canvas: HTMLCanvasElement) {
  brush = Brush { pen: canvas.get_context("2d") else return }
  var paper = Sheet(play.world.quest.river, play.world.level.radius)
  var names = List<Label>(), named_for: Int? = none
  began = await Window.next_frame()
  loop {
    elapsed = (await Window.next_frame() - began) / 1000.0
    is_done =
      elapsed >= chart.seconds_to_draw or Window.matches_media("(prefers-reduced-motion: reduce)")

    // Finding room for the names is too slow to do on every frame.
    if named_for != canvas.client_width {
      named_for = canvas.client_width
      paper.fit_lettering(F64(canvas.client_width))
      names = labeling.labels(paper, play.world.lands, play.journey)
    }

    seconds = if is_done { chart.seconds_to_draw } else { elapsed }
    chart.paint(brush, paper, play.world, play.journey, names, seconds)
    if is_done { await Window.wait_for(["resize"]) }
  }
}

// In a low window this is below the map, and autofocus would scroll the map out of sight.
view Heading(children: view()) {
  <h1 tabindex="-1" on.mount={element.focus(prevent_scroll: true)}>children()</h1>
}

view Eggs(clutch: Clutch) {
  sign = if clutch.sum < 0 { "−" } else { "" }

  <header>
    <Heading>"She laid {clutch.laid.with_commas()} eggs"</Heading>
    <p class="sum">
      "{eggs.usual.with_commas()} + {clutch.gained.with_commas()} − {clutch.lost.with_commas()} = "
      "{sign}{clutch.sum.abs().with_commas()}"
      if clutch.sum < clutch.laid { ", but she never lays fewer than {clutch.laid}" }
    </p>
    <small>
      "That's {eggs.for_each_point} more for each point of strength left, and "
      "{eggs.for_each_second} fewer for each second."
    </small>
  </header>
}

// A spent salmon's ending shows this too, so it doesn't say what the number counts.
view Best() {
  if play.is_new_best {
    <div>
      <p class="best">"A new best"</p>
      if play.is_best_unsaved { <small>"This browser couldn't save it."</small> }
    </div>
  } else if play.best is some(best) {
    <p class="best">"Best on this river: {best.with_commas()}"</p>
  }
}

view Totals() {
  <dl class="totals">
    <div>
      <dt>"Swum"</dt><dd>"{logbook.kilometers(play.journey).to_fixed(1)} km"</dd>
    </div>
    <div>
      <dt>"Wrong turns"</dt><dd>"{logbook.wrong_turns(play.journey)}"</dd>
    </div>
    <div><dt>"Hints"</dt><dd>"{play.journey.hint_count()}"</dd></div>
    <div><dt>"Time"</dt><dd>{narration.time(play.seconds_swum)}</dd></div>
  </dl>
}

view Spending() {
  ledger = logbook.ledger(play.journey)

  <section>
    <h3>"Her strength"</h3>
    <dl class="ledger">
      <div><dt>"Started with"</dt><dd>"{ledger.started_with}"</dd></div>
      <div><dt>"On swimming"</dt><dd>"{ledger.on_swimming}"</dd></div>
      <div><dt>"On hints"</dt><dd>"{ledger.on_hints}"</dd></div>
      <div><dt>"Left"</dt><dd>"{ledger.remaining}"</dd></div>
    </dl>
  </section>
}

table after(level: Level) -> Level {
  :small          => :long
  :long or :great => :great
}

view WhatNext() {
  level = play.world.level

  <div class="row">
    <button class="primary" on.click={play.find_another_river(after(level))}>
      if level == :great { "Try another river" } else { "Try a bigger river" }
    </button>
    <button on.click={play.go_to_sea(play.world.number, level)}>"Swim this one again"</button>
  </div>
}

view Entry(choice: Choice) {
  <li>
    <div>
      <p>"Fork {choice.fork}: {choice.side.name}, up the {choice.name}"</p>
      <small>
        "{choice.taken}% like home, against {choice.passed}%."
        if choice.sky != :dry { " {choice.sky.label()}." }
      </small>
    </div>
    <span class="paid">"Cost {choice.cost}"</span>
    <span
      class="badge"
      class.success={choice.verdict == :homeward}
      class.danger={choice.verdict == :wrong}
    >
      {choice.verdict.label}
    </span>
  </li>
}
