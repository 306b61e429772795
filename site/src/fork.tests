import test_tabs { BrowserTab, css, role, wait }
import ./rules/watershed { Watershed }
import ./steps {
  at_first_fork, at_sea, drift_between, prompt, shrink_for_speed, strength_shown, swim, taste,
  wait_for,
}

with test_tabs

test "a fork shows two flows that add up, and the taste that they mix to" {
  set_time_limit(2m)
  tab = at_first_fork()
  expect tab.texts(css(".memory li")) == ["Peat 4%", "Chalk 6%", "Iron 5%", "Pine 85%"]
  expect tab.texts(css(".current h2")) == ["River Brora", "Forge Brook"]
  expect tab.texts(css(".flow-rate")) == ["1,935 L/s", "2,262 L/s", "1,935 + 2,262 = 4,197 L/s"]
  expect tab.is_visible(role(:img, "Peat 25%, Chalk 16%, Iron 24%, Pine 35%"))
  expect tab.is_disabled("Drop back")
}

test "a current is unknown until she has drifted into it" {
  set_time_limit(2m)
  tab = at_first_fork()
  expect tab.texts(css(".current b")).all(text => text == "?")
  tab.click("Taste left")
  wait(2s)
  expect tab.texts(css(".current b")) == ["12%", "17%", "22%", "49%", "?", "?", "?", "?"]
  expect prompt(tab) == "Now drift across to the right."
  tab.click("Taste right")
  wait(3s)
  expect tab.texts(css(".right b")) == ["36%", "15%", "27%", "22%"]
  expect tab.texts(css(".likeness")) == ["64% like home", "37% like home"]
}

test "the prompt names the river as she swims in, and then the current that she hasn't tasted" {
  set_time_limit(2m)
  tab = at_sea()
  tab.click("Swim in from the sea")
  expect prompt(tab) == "The salt thins. She has found the mouth of the River Brora."
  wait(8s)
  taste(tab, "right")
  expect prompt(tab) == "Now drift across to the left."
}

test "the bars are as long as the sample, the memory, and what those share" {
  set_time_limit(2m)
  tab = at_first_fork()
  tab.click("Taste left")
  wait(2s)
  widths = [".sampled", ".remembered", ".shared"].flat_map(bar => {
    ["first", "last"].map(row => tab.attribute(css(".left li:{row}-child {bar}"), "style") else "")
  })

  expect widths == [12, 49, 4, 85, 4, 49].map(percent => "width: {percent}%;")
}

test "she can drop back from a wrong spring, and the fork remembers it" {
  set_time_limit(2m)
  tab = at_first_fork()
  swim(tab, ["Swim up right", "Swim up right"])
  expect prompt(tab)
    == "The Kite Burn ends here, and it isn't home. She lost the trace 2 forks back."
  expect tab.count(css(".current")) == 0
  swim(tab, ["Drop back"])
  expect tab.has_text(css(".right"), "Tried") and not tab.has_text(css(".left"), "Tried")
}

test "rain changes the flows, and the sample of the current that she stays in" {
  set_time_limit(2m)
  tab = at_first_fork()
  tab.click("Taste left")
  expect tab.is_visible("Clear skies")
  wait(31s)
  expect tab.is_visible("A downpour on the chalk downs")
  expect tab.texts(css(".flow-rate")) == ["2,659 L/s", "3,030 L/s", "2,659 + 3,030 = 5,689 L/s"]
  expect tab.texts(css(".left b")) == ["11%", "24%", "20%", "45%"]
  expect tab.texts(css(".likeness")) == ["60% like home"]
  expect tab.name_of(css(".strip")) == "Peat 23%, Chalk 21%, Iron 24%, Pine 32%"
}

test "a hint points the way, or says that she has passed it" {
  set_time_limit(2m)
  tab = at_first_fork()
  tab.click("Hint")
  expect prompt(tab) == "Something older than memory pulls her to the left."
  swim(tab, ["Swim up right"])
  expect prompt(tab) == "Two waters meet. Drag, or hold ← and →, to drift across and taste each."
  tab.press("h")
  expect prompt(tab) == "She lost the trace at the last fork."
}

// All that a card says of its sample, and whether it offers Taste.
fn card(tab: BrowserTab, side: Str) -> Text {
  parts = ["b", ".likeness", ".tasted"].flat_map(part => tab.texts(css(".{side} {part}")))
  parts.join(", ") + if tab.is_visible("Taste {side}") { " [Taste]" } else { "" }
}

test "a sample stays as she tasted it once she leaves, until she tastes it afresh" {
  set_time_limit(3m)
  tab = at_first_fork()
  taste(tab, "left")
  taste(tab, "right")
  expect card(tab, "left") == "12%, 17%, 22%, 49%, 64% like home"
  expect card(tab, "right") == "36%, 15%, 27%, 22%, 37% like home"
  bars = tab.bounding_boxes(css(".track"))

  wait_for(tab, "A downpour on the chalk downs")
  expect card(tab, "left") == "12%, 17%, 22%, 49%, 64% like home, Tasted under clear skies [Taste]"
  expect tab.texts(css(".left :is(.flow-rate, .cost)")) == ["2,659 L/s", "costs 14"]
  expect card(tab, "right") == "33%, 19%, 27%, 21%, 36% like home"
  expect tab.attribute(css(".left li:last-child .sampled"), "style") == "width: 49%;"
  expect tab.bounding_boxes(css(".track")) == bars

  taste(tab, "left")
  expect card(tab, "left") == "11%, 24%, 20%, 45%, 60% like home"
  wait_for(tab, "Clear skies")
  expect card(tab, "left") == "12%, 17%, 22%, 49%, 64% like home"
  expect card(tab, "right")
    == "33%, 19%, 27%, 21%, 36% like home, Tasted in a downpour on the chalk downs [Taste]"
  expect strength_shown(tab) == "83"
}

test "samples are still there when she drops back, and starting over clears them" {
  set_time_limit(3m)
  tab = at_first_fork()
  taste(tab, "right")
  taste(tab, "left")
  swim(tab, ["Swim up left"])
  expect card(tab, "right") == "?, ?, ?, ? [Taste]"
  wait_for(tab, "A downpour on the chalk downs")
  swim(tab, ["Drop back"])
  expect tab.is_visible("A downpour on the chalk downs")
  expect card(tab, "left") == "12%, 17%, 22%, 49%, 64% like home, Tasted under clear skies [Taste]"
  expect card(tab, "right") == "36%, 15%, 27%, 22%, 37% like home, Tasted under clear skies [Taste]"
  tab.click("Pause and help")
  tab.click("Start over at sea")
  swim(tab, ["Swim in from the sea"])
  wait(1s)
  expect card(tab, "left") == "?, ?, ?, ? [Taste]" and card(tab, "right") == "?, ?, ?, ? [Taste]"
}

test "an old sample is named only in other weather, and the ending goes by the weather of her choice" {
  set_time_limit(5m)
  tab = at_first_fork(level: "great", number: 2024)
  shrink_for_speed(tab)
  taste(tab, "right")
  taste(tab, "left")
  wait_for(tab, "A downpour on the peat moors")
  expect card(tab, "right") == "16%, 33%, 18%, 33%, Tasted under clear skies [Taste]"
  wait_for(tab, "Clear skies")
  expect card(tab, "right") == "16%, 33%, 18%, 33%"
  wait_for(tab, "A downpour on the chalk downs")
  expect card(tab, "right") == "16%, 33%, 18%, 33%, Tasted under clear skies [Taste]"
  swim(tab, ["Swim up right"])
  expect strength_shown(tab) == "115"

  for side in Watershed(2024, :great).quest.way_home[1..] { swim(tab, ["Swim up {side.name}"]) }
  wait(5s)
  expect tab.texts(css(".paid"))[0] == "Cost 18"
  expect tab.texts(css("li small"))[0]
    == "66% like home, against 48%. A downpour on the chalk downs."
}

test "samples from two storms favor the wrong branch, so she's asked to taste again" {
  set_time_limit(5m)
  tab = at_first_fork(level: "great", number: 218)
  shrink_for_speed(tab)
  expect tab.texts(css(".memory b")) == ["34%", "22%", "3%", "41%"]
  wait_for(tab, "A downpour on the pine woods")
  taste(tab, "left")
  taste(tab, "right")
  wait_for(tab, "A downpour on the chalk downs")
  expect card(tab, "left") == "11%, 22%, 40%, 27%, Tasted in a downpour on the pine woods [Taste]"
  expect card(tab, "right") == "25%, 45%, 18%, 12%"
  expect prompt(tab) == "The weather has changed. Taste the left again."

  // Now the right is the fuller, by 62 to 58.
  taste(tab, "left")
  expect card(tab, "left") == "11%, 25%, 42%, 22%" and card(tab, "right") == "25%, 45%, 18%, 12%"
  expect prompt(tab) == "Which fills more of home's outlines? Swim up that one."
}

test "the prompt names each sample that isn't from the present weather, and she can still swim up" {
  set_time_limit(4m)
  tab = at_first_fork()
  shrink_for_speed(tab)
  taste(tab, "left")
  taste(tab, "right")
  wait_for(tab, "A downpour on the chalk downs")
  expect tab.texts(css(".likeness")) == ["64% like home", "36% like home"]
  expect prompt(tab) == "The weather has changed. Taste the left again."
  drift_between(tab)
  wait_for(tab, "Clear skies")
  expect prompt(tab) == "The weather has changed. Taste the right again."
  wait_for(tab, "A downpour on the iron hills")
  expect prompt(tab) == "The weather has changed. Taste both again."
  tab.click("Swim up left")
  expect prompt(tab) == "She swims on up the River Brora."
  expect strength_shown(tab) == "68"
}

test "two samples from the same past weather get the usual prompt" {
  set_time_limit(2m)
  tab = at_first_fork()
  shrink_for_speed(tab)
  taste(tab, "left")
  taste(tab, "right")
  drift_between(tab)
  wait_for(tab, "A downpour on the chalk downs")
  expect tab.texts(css(".tasted")) == ["Tasted under clear skies", "Tasted under clear skies"]
  expect prompt(tab) == "Which fills more of home's outlines? Swim up that one."
}

test "off the way home she's asked to taste again just the same, until she takes a hint" {
  set_time_limit(2m)
  tab = at_first_fork()
  shrink_for_speed(tab)
  swim(tab, ["Swim up right"])
  taste(tab, "right")
  taste(tab, "left")
  wait_for(tab, "A downpour on the chalk downs")
  expect prompt(tab) == "The weather has changed. Taste the right again."
  tab.click("Hint")
  expect prompt(tab) == "She lost the trace at the last fork."
}
