import test_tabs { css, wait }
import ./steps { at_first_fork, prompt, strength_shown, swim, taste, time_shown, wait_for }

with test_tabs

test "the first game in README.md plays as it's shown" {
  set_time_limit(4m)
  forks = [
    ("River Brora, 64% like home, Forge Brook, 37% like home", "Swim up left"),
    ("Flint Brook, 48% like home, River Brora, 72% like home", "Swim up right"),
    ("Shadow Burn, 100% like home, River Brora, 48% like home", "Swim up left"),
  ]

  tab = at_first_fork()
  expect tab.texts(css(".memory b")) == ["4%", "6%", "5%", "85%"] and strength_shown(tab) == "83"
  for (cards, button) in forks {
    wait_for(tab, "Clear skies")
    taste(tab, "left")
    taste(tab, "right")
    expect tab.texts(css(".current h2, .likeness")).join(", ") == cards
    swim(tab, [button])
  }

  expect prompt(tab) == "This is the water. She is home." and strength_shown(tab) == "53"
  expect time_shown(tab) == "1:11"
  wait(5s)
  expect tab.texts(css("h1, h2")) == ["She laid 4,940 eggs", "Home is the Shadow Burn"]
}

test "nothing that's pressed at a fork breaks the page" {
  set_time_limit(3m)
  at_first_fork().run_random_steps(30)
}
