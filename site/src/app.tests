import test_tabs { css, open_tab, wait }
import ./steps { at_first_fork, prompt, swim }

with test_tabs

test "the blue of the sea turns to the green of the river as she swims in" {
  tab = open_tab("/")
  tab.set_frame_rate(2)
  wait(2s)
  sea = tab.color_at(css(".underwater"), 560.0, 150.0)
  expect sea.b > sea.g + 20
  tab.click("Swim in from the sea")
  wait(10s)
  fresh = tab.color_at(css(".underwater"), 560.0, 50.0)
  expect fresh.g >= fresh.b and fresh.g > fresh.r
}

test "she's silver at sea" {
  tab = open_tab("/")
  tab.set_frame_rate(2)
  wait(2s)
  flank = tab.color_at(css(".underwater"), 650.0, 445.0)
  expect flank.r > 170 and flank.g > 190 and flank.b > 200
}

test "at home, her eggs glow in the gravel" {
  set_time_limit(2m)
  tab = at_first_fork()
  expect tab.color_at(css(".underwater"), 640.0, 575.0).r < 150
  swim(tab, ["Swim up left", "Swim up right", "Swim up left"])
  expect prompt(tab) == "This is the water. She is home."
  wait(2s)
  expect tab.color_at(css(".underwater"), 640.0, 575.0).r > 190
}

test "on a phone, each panel fits the screen, and a finger steers her" {
  set_time_limit(2m)
  tab = at_first_fork()
  (width, height) = each((360, 700), (740, 360))
  tab.resize(width, height)
  tab.finger_down(css(".underwater"), 100.0, 0.42 * F64(height))
  tab.finger_up()
  wait(3s)
  expect tab.is_visible("64% like home")
  for box in tab.bounding_boxes(css(".panel, button")) {
    expect box.x >= 0.0 and box.x + box.width <= F64(width) and box.y + box.height <= F64(height)
  }
}

test "in a small window on a laptop, the button to drop back is on the screen" {
  set_time_limit(2m)
  tab = at_first_fork()
  tab.resize(700, 550)
  button = tab.bounding_box("Drop back")
  expect button.y + button.height <= 550.0
}

test "on a narrow phone, the weather doesn't cover her memory" {
  set_time_limit(2m)
  tab = at_first_fork()
  tab.resize(320, 568)
  wait(31s)
  expect not tab.bounding_box(css(".sky")).overlaps(tab.bounding_box(css(".memory")))
}

test "nothing that's pressed at a fork breaks the page" {
  set_time_limit(3m)
  at_first_fork().run_random_steps(30)
}
