import test_tabs { BrowserTab, css, wait }
import ./steps {
  at_first_fork, prompt, shrink_for_speed, strength_shown, swim, swim_when_dry, wait_for,
  with_17_in_a_downpour,
}

with test_tabs

// Those of the left branch, the right branch and the hint.
fn costs(tab: BrowserTab) -> Text { tab.texts(css("button .cost")).join(", ") }

test "her strength falls by each cost that's shown, and starting over restores it" {
  set_time_limit(2m)
  tab = at_first_fork()
  expect strength_shown(tab) == "83" and costs(tab) == "costs 10, costs 10, costs 8"
  tab.click("Hint")
  expect strength_shown(tab) == "75"
  swim(tab, ["Swim up left"])
  expect strength_shown(tab) == "65"
  swim(tab, ["Drop back"])
  tab.press("h")
  expect strength_shown(tab) == "65" and costs(tab) == "costs 10, costs 10, costs 0"
  expect prompt(tab) == "Something older than memory pulls her to the left."
  tab.click("Swim up left")
  expect strength_shown(tab) == "55" and tab.attribute(css(".bar div"), "style") == "width: 66%;"
  tab.click("Pause and help")
  tab.click("Start over at sea")
  tab.click("Swim in from the sea")
  expect strength_shown(tab) == "83" and tab.attribute(css(".bar div"), "style") == "width: 100%;"
}

test "rain raises the costs of currents that she hasn't tasted" {
  set_time_limit(2m)
  tab = at_first_fork(level: "great", number: 2024)
  expect strength_shown(tab) == "133" and costs(tab) == "costs 10, costs 10, costs 8"
  wait_for(tab, "A downpour on the peat moors")
  expect costs(tab) == "costs 19, costs 14, costs 8"
  wait(12s)
  swim(tab, ["Swim up right"])
  expect strength_shown(tab) == "119" and tab.is_visible("Showers on the peat moors")
}

test "her strength's bar keeps its usual color at 30, and takes its low one at 29" {
  set_time_limit(8m)
  (sky, remaining, is_low) =
    each(("Rain on the chalk downs", "30", false), ("A downpour on the chalk downs", "29", true))
  tab = at_first_fork()
  shrink_for_speed(tab)
  for _ in 0..4 { swim_when_dry(tab, ["Swim up right", "Drop back"]) }
  expect strength_shown(tab) == "43"
  wait_for(tab, sky)
  tab.click("Swim up left")
  expect strength_shown(tab) == remaining and tab.is_visible(css(".low .bar")) == is_low
}

test "keys and buttons are refused alike, and the page says why for as long as it's so" {
  set_time_limit(5m)
  tab = with_17_in_a_downpour()
  too_strong = "The Tarn Water costs 19, and she has only 17. Wait out the rain."
  too_weak = "A hint would leave her 9, and she needs 10 to swim on."
  as_usual = "Which fills more of home's outlines? Swim up that one."
  expect tab.texts(css(".too-much")) == ["costs 19", "costs 8"]
  tab.click("Taste left")
  tab.click("Swim up left")
  expect prompt(tab) == too_strong
  tab.click("Hint")
  expect prompt(tab) == too_weak
  wait(12s)
  expect prompt(tab) == as_usual
  tab.press("h")
  expect prompt(tab) == too_weak
  tab.press("up")
  expect prompt(tab) == too_strong and strength_shown(tab) == "17"

  wait(3s)
  expect costs(tab) == "costs 16, costs 13, costs 8"
  expect prompt(tab) == "The weather has changed. Taste the right again."
  expect strength_shown(tab) == "17"
}
