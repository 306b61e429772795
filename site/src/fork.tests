import test_tabs { css, role, wait }
import ./steps { at_first_fork, prompt, swim }

with test_tabs

test "a fork shows two flows that add up, and the taste that they mix to" {
  set_time_limit(2m)
  tab = at_first_fork()
  expect tab.texts(css(".memory li")) == ["Peat 4%", "Chalk 6%", "Iron 5%", "Pine 85%"]
  expect tab.texts(css(".current h2")) == ["River Brora", "Forge Brook"]
  expect tab.texts(css(".flow-rate")) == ["1,935 L/s", "2,262 L/s", "1,935 + 2,262 = 4,197 L/s"]
  expect tab.is_visible(role(:img, "Peat 25%, Chalk 16%, Iron 24%, Pine 35%"))
  expect tab.is_disabled("Drop back")
}

test "a current is unknown until she has drifted into it" {
  set_time_limit(2m)
  tab = at_first_fork()
  expect tab.texts(css(".current b")).all(text => text == "?")
  tab.click("Taste left")
  wait(2s)
  expect tab.texts(css(".current b")) == ["12%", "17%", "22%", "49%", "?", "?", "?", "?"]
  expect prompt(tab) == "Now drift across to the right."
  tab.click("Taste right")
  wait(3s)
  expect tab.texts(css(".right b")) == ["36%", "15%", "27%", "22%"]
  expect tab.texts(css(".likeness")) == ["64% like home", "37% like home"]
}

test "the bars are as long as the sample, the memory, and what those share" {
  set_time_limit(2m)
  tab = at_first_fork()
  tab.click("Taste left")
  wait(2s)
  widths = [".sampled", ".remembered", ".shared"].flat_map(bar => {
    ["first", "last"].map(row => tab.attribute(css(".left li:{row}-child {bar}"), "style") else "")
  })

  expect widths == [12, 49, 4, 85, 4, 49].map(percent => "width: {percent}%;")
}

test "she can drop back from a wrong spring, and the fork remembers it" {
  set_time_limit(2m)
  tab = at_first_fork()
  swim(tab, ["Swim up right", "Swim up right"])
  expect prompt(tab)
    == "The Kite Burn ends here, and it isn't home. She lost the trace 2 forks back."
  expect tab.count(css(".current")) == 0
  swim(tab, ["Drop back"])
  expect tab.has_text(css(".right"), "Tried") and not tab.has_text(css(".left"), "Tried")
}

test "rain changes the flows, and the sample of the current that she stays in" {
  set_time_limit(2m)
  tab = at_first_fork()
  tab.click("Taste left")
  expect tab.is_visible("Clear skies")
  wait(31s)
  expect tab.is_visible("A downpour on the chalk downs")
  expect tab.texts(css(".flow-rate")) == ["2,659 L/s", "3,030 L/s", "2,659 + 3,030 = 5,689 L/s"]
  expect tab.texts(css(".left b")) == ["11%", "24%", "20%", "45%"]
  expect tab.texts(css(".likeness")) == ["60% like home"]
  expect tab.name_of(css(".strip")) == "Peat 23%, Chalk 21%, Iron 24%, Pine 32%"
}

test "a hint points the way, or says that she has passed it" {
  set_time_limit(2m)
  tab = at_first_fork()
  tab.click("Hint")
  expect prompt(tab) == "Something older than memory pulls her to the left."
  swim(tab, ["Swim up right"])
  expect prompt(tab) == "Two waters meet. Drag, or hold ← and →, to drift across and taste each."
  tab.press("h")
  expect prompt(tab) == "She lost the trace at the last fork."
}
