// What she knows of the two currents at a fork.
import icons { Icon }
import ./blends { Comparison }
import ./narration
import ./play
import ./rules/river { Reach, Side }
import ./rules/strength
import ./rules/swimmer
import ./rules/taste { likeness }
import ./strength_views { Priced }

pub view CurrentCard(side: Side, branch: Reach) {
  live sample = play.journey.sample(side, play.sky)
  live other_sky = @sample?.other_sky
  live memory = play.world.quest.home.taste

  <section
    class="panel current {side.name}"
    class.here={play.current == side}
    aria-label="The {side.name} current"
  >
    <header>
      <h2>{branch.name}</h2>
      if play.journey.has_tried(side) { <span class="badge">"Tried"</span> }
      <span class="flow-rate">"{branch.water(play.sky).flow.with_commas()} L/s"</span>
    </header>
    if @other_sky is some(sky) { <p class="tasted">{narration.weather_note(sky)}</p> }
    <Comparison sample={@sample?.taste} memory={@memory}/>
    <footer>
      if play.world.level == :small and @sample is some(sample) {
        // On the larger rivers, judging this is the game.
        <p class="likeness">"{likeness(sample.taste, @memory)}% like home"</p>
      }
      if @sample is none or @other_sky is not none {
        <button aria-label="Taste {side.name}" on.click={play.steer(swimmer.into_current(side))}>
          <Icon name={icons.droplet}/>
          if play.current == side { "Tasting…" } else { "Taste" }
        </button>
      }
      <button
        class="end"
        class.primary={play.current == side}
        aria-label="Swim up {side.name}"
        aria-describedby="cost-{side.name}"
        on.click={play.ascend(side)}
      >
        <Icon name={icons.arrow_up}/>
        <Priced
          words="Swim up"
          id="cost-{side.name}"
          cost={strength.cost(branch, play.sky)}
          is_too_much={play.journey.refusal(:swim_up(side), play.sky) is not none}
        />
      </button>
    </footer>
  </section>
}
