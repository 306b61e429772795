import test_tabs { BrowserTab, css, wait }
import ./steps { at_first_fork, at_sea, swim }

with test_tabs

test "she waits while the help is open, and forgets a key that was let go behind it" {
  set_time_limit(2m)
  tab = at_sea()
  tab.click("Swim in from the sea")
  tab.key_down("left")
  tab.press("?")
  tab.key_up("left")
  wait(8s)
  expect tab.is_visible("How to find home") and tab.count(css(".current")) == 0
  tab.press("escape")
  wait(8s)
  expect tab.count(css(".current")) == 2 and tab.count(css(".here")) == 0
}

test "starting over from the help gives a fresh game that isn't paused" {
  set_time_limit(2m)
  tab = at_first_fork()
  tab.click("Taste left")
  wait(2s)
  expect not tab.is_visible("Taste left")
  tab.click("Pause and help")
  tab.click("Start over at sea")
  tab.click("Swim in from the sea")
  wait(8s)
  expect tab.is_visible("Taste left")
}

test "the ? key holds back the ending while she's at home" {
  set_time_limit(2m)
  tab = at_first_fork()
  swim(tab, ["Swim up left", "Swim up right", "Swim up left"])
  tab.press("?")
  wait(6s)
  expect tab.is_visible("How to find home")
  tab.press("escape")
  wait(6s)
  expect tab.is_visible("Home is the Shadow Burn")
}

fn check_help_key(tab: BrowserTab) {
  has_button = tab.is_visible("Pause and help")
  tab.press("?")
  expect tab.is_visible("How to find home") == has_button
  tab.press("escape")
}

test "from the sea to the ending, the ? key works just where its button does" {
  set_time_limit(3m)
  tab = at_sea()
  buttons = [
    "Swim in from the sea", "Swim up right", "Swim up right", "Drop back", "Drop back",
    "Swim up left", "Swim up right", "Swim up left",
  ]

  check_help_key(tab)
  for button in buttons {
    tab.click(button)
    check_help_key(tab)
    wait(7s)
    check_help_key(tab)
  }

  wait(6s)
  expect tab.is_visible("Home is the Shadow Burn")
  check_help_key(tab)
}

test "the help explains samples and her strength, and opens at its top on a small phone" {
  set_time_limit(2m)
  tab = at_first_fork()
  tab.resize(320, 568)
  tab.press("?")
  wait(1s)
  for words in [
    "as she last tasted it",
    "from the same weather",
    "which to taste again",
    "costs 10",
    "A hint costs 8",
    "she's spent",
    "3,000 eggs",
  ] {
    expect tab.has_text(css(".help"), words)
  }

  button = tab.bounding_box("Swim on")
  expect tab.bounding_boxes(css(".help h2"))[0].y >= 0.0 and button.y + button.height <= 568.0
}
