// What's laid over the water while she swims.
import icons { Icon }
import ./blends { Blend, Strip }
import ./controls
import ./fork { CurrentCard }
import ./help { Help }
import ./narration
import ./play
import ./strength_views { Priced, Strength }

pub view Swimming() {
  live reach = play.journey.reach()

  <div class="swimming">
    <section class="panel memory">
      <h2>"Home"</h2>
      <Blend taste={play.world.quest.home.taste}/>
    </section>
    <p class="prompt" role="status">
      if play.refusal is some(refusal) {
        {narration.reason(refusal, play.journey.strength)}
      } else {
        {narration.prompt(play.place, play.journey, play.sky)}
      }
    </p>
    <div class="gauges">
      <Sky/>
      <div class="vitals">
        <Strength remaining={play.journey.strength} started_with={play.journey.started_with}/>
        <Time/>
      </div>
    </div>
    if play.place == :at_fork and @reach.source is :fork(left, right) {
      <CurrentCard side={:left} branch={left}/>
      <CurrentCard side={:right} branch={right}/>
    }
    <section
      class="panel mingled"
      class.aside={play.place.is_final()}
      aria-label="The mingled water"
    >
      <header>
        <h2>{@reach.name}</h2>
        <span class="flow-rate">{narration.flow(@reach, play.sky)}</span>
      </header>
      <Strip taste={@reach.taste(play.sky)}/>
      <footer>
        <button
          class.primary={play.place == :at_wrong_spring}
          disabled={not play.run.can_drop_back()}
          on.click={play.drop_back()}
        >
          <Icon name={icons.arrow_down}/>"Drop back"
        </button>
        <button
          aria-label="Hint"
          aria-describedby="cost-hint"
          disabled={play.place != :at_fork or play.journey.has_hint_here()}
          on.click={play.take_hint()}
        >
          <Icon name={icons.sparkles}/>
          <Priced
            words="Hint"
            id="cost-hint"
            cost={play.journey.hint_cost()}
            is_too_much={play.journey.refusal(:hint, play.sky) is not none}
          />
        </button>
      </footer>
    </section>
  </div>
  if play.is_paused { <Help/> }
}

view Time() {
  <section class="panel time">
    <span id="time">"Time"</span>
    <strong role="timer" aria-labelledby="time">{narration.time(play.seconds_swum)}</strong>
  </section>
}

view Sky() {
  <section class="panel sky" aria-label="The weather">
    <Icon name={if play.sky == :dry { icons.sun } else { icons.cloud_rain }}/>
    <div>
      <p>{play.sky.label()}</p>
      if play.sky is :rain(_, land) { <small>"Streams rich in {land.name} run high."</small> }
    </div>
    <button class="icon" aria-label="Pause and help" on.click={controls.show_help()}>
      <Icon name={icons.circle_question_mark}/>
    </button>
  </section>
}
