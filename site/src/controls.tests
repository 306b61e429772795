import test_tabs { BrowserTab, css, wait }
import ./steps { at_first_fork, at_sea, prompt, strength_shown, taste }

with test_tabs

// The name of the current that she's in.
fn current(tab: BrowserTab) -> Text { tab.texts(css(".here h2")).join("") }

test "the arrow keys drift, swim up and drop back" {
  set_time_limit(2m)
  tab = at_first_fork()
  tab.press("up")
  expect tab.count(css(".current")) == 2 and current(tab) == ""
  tab.key_down("right")
  wait(1s)
  tab.key_up("right")
  tab.press("up")
  expect prompt(tab) == "She swims on up the Forge Brook."
  wait(7s)
  tab.press("down")
  expect prompt(tab) == "She lets the river carry her back."
}

test "of two held arrows the later wins, until it's let go" {
  set_time_limit(2m)
  tab = at_first_fork()
  tab.key_down("left")
  tab.key_down("right")
  wait(1s)
  expect current(tab) == "Forge Brook"
  tab.key_up("right")
  wait(2s)
  expect current(tab) == "River Brora"
}

test "a key does nothing while Ctrl or Alt is down" {
  set_time_limit(2m)
  tab = at_first_fork()
  for keys in ["ctrl+h", "alt+h"] { tab.press(keys) }
  expect prompt(tab).starts_with("Two waters meet.") and strength_shown(tab) == "83"
  taste(tab, "left")
  for keys in ["ctrl+up", "alt+up"] { tab.press(keys) }
  expect current(tab) == "River Brora" and strength_shown(tab) == "83"
  tab.press("up")
  expect prompt(tab) == "She swims on up the River Brora." and strength_shown(tab) == "73"
}

test "a held arrow is forgotten when the tab is hidden, and not otherwise" {
  set_time_limit(2m)
  tab = at_first_fork()
  is_hidden = each(true, false)
  tab.key_down("left")
  if is_hidden {
    tab.hide()
    tab.show()
  }

  wait(3s)
  expect tab.count(css(".current")) == 2
  expect current(tab) == if is_hidden { "" } else { "River Brora" }
}

test "she follows a drag across the water, but not a pointer that has been let go" {
  set_time_limit(2m)
  tab = at_first_fork()
  tab.point_at(css(".underwater"), 300.0, 400.0)
  tab.pointer_down()
  wait(1s)
  expect current(tab) == "River Brora"
  tab.point_at(css(".underwater"), 1000.0, 400.0)
  tab.pointer_up()
  tab.point_at(css(".underwater"), 300.0, 400.0)
  wait(3s)
  expect current(tab) == "Forge Brook"
}

test "a press on the water before the start doesn't steer her later" {
  set_time_limit(2m)
  tab = at_sea()
  tab.point_at(css(".underwater"), 1200.0, 400.0)
  tab.click(css(".underwater"))
  tab.click("Swim in from the sea")
  wait(8s)
  expect tab.count(css(".current")) == 2 and current(tab) == ""
}

test "an up arrow that has been down all along doesn't choose for her" {
  set_time_limit(2m)
  tab = at_first_fork()
  tab.key_down("up")
  tab.click("Taste left")
  wait(2s)
  tab.key_repeat("up")
  expect current(tab) == "River Brora"
}

test "on a phone, either way up, a finger steers her into a current" {
  set_time_limit(2m)
  tab = at_first_fork()
  (width, height) = each((360, 700), (740, 360))
  tab.resize(width, height)
  tab.finger_down(css(".underwater"), 100.0, 0.42 * F64(height))
  tab.finger_up()
  wait(3s)
  expect tab.is_visible("64% like home")
}

test "a second thumb goes on steering when the first is lifted" {
  set_time_limit(2m)
  tab = at_first_fork()
  tab.finger_down(css(".underwater"), 300.0, 400.0)
  tab.finger_down(css(".underwater"), 640.0, 400.0, finger: 2)
  tab.finger_up()
  tab.finger_move(css(".underwater"), 1000.0, 400.0, finger: 2)
  wait(2s)
  expect current(tab) == "Forge Brook"
}

type Interruption = tap | click | right_click | hover

test "she follows a finger that's down, whatever another pointer does" {
  set_time_limit(2m)
  tab = at_first_fork()
  water = css(".underwater")
  var lost_by = List<Interruption>()
  for interruption in Interruption.all {
    tab.finger_down(water, 300.0, 400.0)
    wait(2s)
    match interruption {
      :tap => {
        tab.finger_down(water, 200.0, 400.0, finger: 2)
        tab.finger_up(finger: 2)
      }
      :click => tab.click(water)
      :right_click => tab.right_click(water)
      :hover => {}
    }

    tab.finger_move(water, 1000.0, 400.0)
    tab.point_at(water, 200.0, 400.0)
    wait(2s)
    if current(tab) != "Forge Brook" { lost_by.push(interruption) }
    tab.finger_up()
  }

  expect lost_by == []
}
