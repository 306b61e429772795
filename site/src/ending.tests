import test_tabs { css }
import ./steps { at_ending_after_detour }

with test_tabs

test "the ending adds up her journey, and lists each choice" {
  set_time_limit(3m)
  tab = at_ending_after_detour()
  expect tab.texts(css("h1")) == ["Home is the Shadow Burn"]
  expect tab.has_text(css(".summary"), "One stream of 9, and 14% of the water")

  // That's 3.86 + 2 * (3.60 + 3.04) + 3.58 + 3.15 + 3.44 km.
  expect tab.texts(css("dd")) == ["27.3 km", "1", "1", "0:55"]
  expect tab.texts(css("li .badge")) == ["Wrong turn", "Astray", "Homeward", "Homeward", "Homeward"]
  (turns, reasons) = (tab.texts(css("li p")), tab.texts(css("li small")))
  expect turns[0] == "Fork 1: right, up the Forge Brook"
  expect reasons[0] == "37% like home, against 64%."
  expect turns[4] == "Fork 3: left, up the Shadow Burn"
  expect reasons[4] == "100% like home, against 48%. A downpour on the chalk downs."
}
