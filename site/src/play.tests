import test_tabs { BrowserTab, css, wait }
import ./steps { at_first_fork, at_sea, prompt, shrink_for_speed, swim }

with test_tabs

const way_home = ["Swim up left", "Swim up right", "Swim up left"]

fn best_shown(tab: BrowserTab) -> Text { tab.texts(css(".best")).join("") }

fn finish(tab: BrowserTab, buttons: [Str]) {
  swim(tab, buttons)
  wait(5s)
}

fn set_out_again(tab: BrowserTab) {
  tab.click("Swim this one again")
  tab.click("Swim in from the sea")
  wait(8s)
}

test "the first swim home is a new best, which outlasts an equal swim, a worse one and a spent one" {
  set_time_limit(8m)
  tab = at_first_fork()
  shrink_for_speed(tab)
  finish(tab, way_home)
  expect tab.is_visible("0:27") and tab.is_visible("3,000 + 2,650 − 270 = 5,380")
  expect tab.is_visible("She laid 5,380 eggs") and best_shown(tab) == "A new best"

  set_out_again(tab)
  finish(tab, way_home)
  expect tab.is_visible("She laid 5,380 eggs") and best_shown(tab) == "Best on this river: 5,380"

  set_out_again(tab)
  tab.click("Hint")
  finish(tab, way_home)
  expect tab.is_visible("She laid 4,980 eggs") and best_shown(tab) == "Best on this river: 5,380"

  set_out_again(tab)
  swim(tab, ["Swim up left", "Swim up left"])
  for _ in 0..2 { swim(tab, ["Swim up left", "Drop back"]) }
  finish(tab, ["Swim up left"])
  expect tab.is_visible("Her strength gave out in the Flint Brook")
  expect best_shown(tab) == "Best on this river: 5,380" and not tab.screen().contains("egg")

  tab.reload()
  expect best_shown(tab) == "Best on this river: 5,380 eggs"
  button = tab.bounding_box("Long river")
  tab.click("Long river")
  expect best_shown(tab) == "" and tab.bounding_box("Long river").y == button.y
}

test "a best is kept from the moment that she's home, beside one that another tab saved" {
  set_time_limit(2m)
  tab = at_first_fork()
  tab.store(:local, "bests", `{"eggs":[["small",[[1,5370]]],["long",[[1,4000]]]]}`, is_heard: false)
  swim(tab, way_home)
  expect prompt(tab) == "This is the water. She is home."
  tab.reload()
  expect best_shown(tab) == "Best on this river: 5,380 eggs"
  tab.click("Long river")
  expect best_shown(tab) == "Best on this river: 4,000 eggs"
}

test "the game plays with a record that can't be read" {
  set_time_limit(2m)
  other = at_sea()
  other.store(:local, "bests", `{"eggs":[`)
  other.close()
  tab = at_first_fork()
  finish(tab, way_home)
  expect best_shown(tab) == "A new best"
  tab.reload()
  expect best_shown(tab) == "Best on this river: 5,380 eggs"
}

test "the game plays with a record that can't be written" {
  set_time_limit(2m)
  tab = at_first_fork()
  tab.set_storage_full(true)
  finish(tab, way_home)
  expect tab.is_visible("She laid 5,380 eggs") and best_shown(tab) == "A new best"
  expect tab.is_visible("This browser couldn't save it.")
  set_out_again(tab)
  expect tab.count(css(".current")) == 2
}
