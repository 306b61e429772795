// The ways in which her strength is shown.
import ./rules/strength { least_cost }

pub view Strength(remaining: Int, started_with: Int) {
  <section class="panel strength" class.low={remaining < 3 * least_cost}>
    <span id="strength">"Strength"</span>
    <div
      class="bar"
      role="meter"
      aria-labelledby="strength"
      aria-valuemin="0"
      aria-valuemax={started_with}
      aria-valuenow={remaining}
    >
      <div style.width="{100 * remaining / started_with}%"></div>
    </div>
    <strong>"{remaining}"</strong>
  </section>
}

// A button's words, with its cost under them.
pub view Priced(words: Str, cost: Int, is_too_much: Bool, ...small) {
  <span class="priced">
    "{words} " <small class="cost" class.too-much={is_too_much} ...>"costs {cost}"</small>
  </span>
}
