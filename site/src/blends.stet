// The ways in which a taste is shown.
import ./color
import ./rules/taste { Flavor, Taste }

// A drop of water in which the colors swirl, each with its share of the circle, beside their names.
pub view Blend(taste: Taste) {
  <div class="blend">
    <div class="drop">
      <svg viewBox="0 0 100 100" aria-hidden="true">
        for flavor in Flavor.all {
          tint = color.of_flavor(flavor)
          before = Flavor.all[..Int(flavor)].sum(earlier => Int(taste.percent(earlier)))
          <circle
            cx="50"
            cy="50"
            r="30"
            pathLength="100"
            stroke="rgb({tint.r} {tint.g} {tint.b})"
            stroke-dasharray="{taste.percent(flavor)} 100"
            stroke-dashoffset={-before}
          />
        }
      </svg>
    </div>
    <ul>
      for flavor in Flavor.all {
        tint = color.of_flavor(flavor)
        <li style.color="rgb({tint.r} {tint.g} {tint.b})">
          "{flavor.label} " <b>"{taste.percent(flavor)}%"</b>
        </li>
      }
    </ul>
  </div>
}

// A bar for each flavor of a sample, laid over the outline of how much of it she remembers.
// The part inside the outline is brighter, and those parts add up to the likeness.
pub view Comparison(sample: Taste?, memory: Taste) {
  // The bars are cut off a little past the longest outline, which leaves more room to compare them.
  longest = min(100, 12 + (Flavor.all.map(flavor => memory.percent(flavor)).max() else 0))

  <ul class="comparison">
    for flavor in Flavor.all {
      tint = color.of_flavor(flavor)
      percent = sample?.percent(flavor)
      <li style.color="rgb({tint.r} {tint.g} {tint.b})">
        "{flavor.label} "
        <span class="track">
          <span class="scale" style.width="{10_000 / longest}%">
            <span class="remembered" style.width="{memory.percent(flavor)}%"></span>
            <span class="sampled" style.width="{percent else 0}%"></span>
            <span
              class="shared"
              style.width="{min(percent else 0, memory.percent(flavor))}%"
            ></span>
          </span>
        </span>
        <b>
          if percent is some(known) { "{known}%" } else { "?" }
        </b>
      </li>
    }
  </ul>
}

// All four flavors, end to end in one strip.
pub view Strip(taste: Taste) {
  spoken = Flavor.all.map(flavor => "{flavor.label} {taste.percent(flavor)}%").join(", ")

  <div class="strip" role="img" aria-label={spoken}>
    for flavor in Flavor.all {
      tint = color.of_flavor(flavor)
      <span
        style.width="{taste.percent(flavor)}%"
        style.color="rgb({tint.r} {tint.g} {tint.b})"
      ></span>
    }
  </div>
}
