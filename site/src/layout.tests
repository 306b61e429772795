// Measures the swimming screen, in the layouts that swimming.css names.
import test_tabs { BoundingBox, BrowserTab, becomes_true, css, wait }
import ./color { rgb }
import ./scene/camera { Camera }
import ./steps {
  at_first_fork, drift_between, prompt, shrink_for_speed, swim, taste, wait_for,
  with_17_in_a_downpour,
}

with test_tabs

test "on a phone, each panel fits the screen, and a finger steers her" {
  set_time_limit(2m)
  tab = at_first_fork()
  (width, height) = each((360, 700), (740, 360))
  tab.resize(width, height)
  tab.finger_down(css(".underwater"), 100.0, 0.42 * F64(height))
  tab.finger_up()
  wait(3s)
  expect tab.is_visible("64% like home")
  for box in tab.bounding_boxes(css(".panel, button")) {
    expect box.x >= 0.0 and box.x + box.width <= F64(width) and box.y + box.height <= F64(height)
  }
}

test "in a small window on a laptop, the button to drop back is on the screen" {
  set_time_limit(2m)
  tab = at_first_fork()
  tab.resize(700, 550)
  button = tab.bounding_box("Drop back")
  expect button.y + button.height <= 550.0
}

test "on a narrow phone, the weather doesn't cover her memory" {
  set_time_limit(2m)
  tab = at_first_fork()
  tab.resize(320, 568)
  wait(31s)
  expect not tab.bounding_box(css(".sky")).overlaps(tab.bounding_box(css(".memory")))
}

fn has_overlap(parts: [BoundingBox]) -> Bool {
  for i, part in parts {
    if parts[..i].any(other => other.overlaps(part)) { return true }
  }

  false
}

// Whether everything is on the screen, no panel covers another or the middle of her body, and each
// one has room for what's on it.
fn fits(tab: BrowserTab, width: F64, height: F64) -> Bool {
  eye = Camera { x: 0.0, z: 0.0, width, height, haze: rgb(0, 0, 0), time: 0.0 }
  her = eye.see(0.0, 1.35, camera.behind_her)
  parts = tab.bounding_boxes(css(".panel, .prompt"))
    + [BoundingBox { x: her.x - 20.0, y: her.y - 5.0, width: 40.0, height: 10.0 }]
  if has_overlap(parts) { return false }
  if has_overlap(tab.bounding_boxes(css(":is(.current, .mingled) :is(header, p, ul, button)"))) {
    return false
  }

  if tab.overflows_horizontally(css(".current, .strength, .time")) { return false }

  tab.bounding_boxes(css(".panel, button")).all(box => {
    box.x >= 0.0 and box.y >= 0.0 and box.x + box.width <= width and box.y + box.height <= height
  })
}

// A small phone either way up, and the windows on each side of the style sheet's breakpoints.
const tightest_windows = [
  (320, 568), (360, 568), (559, 568), (320, 641), (385, 641), (640, 641), (568, 320), (560, 640),
  (641, 545), (992, 545), (992, 641), (992, 896), (641, 897), (992, 897), (993, 320), (993, 545),
  (448, 568), (449, 568), (448, 673), (992, 673), (704, 320), (705, 320), (705, 897),
]

fn misfits(tab: BrowserTab) -> List<(Int, Int)> {
  var found = List<(Int, Int)>()
  for (width, height) in tightest_windows {
    tab.resize(width, height)
    if not fits(tab, F64(width), F64(height)) { found.push((width, height)) }
  }

  found
}

test "the panels fit each layout's tightest windows, and leave her in sight" {
  set_time_limit(4m)
  tab = at_first_fork(level: each("small", "great"))

  // Rain and a badge make the panels as large as they get.
  swim(tab, ["Swim up left", "Drop back"])
  wait(17s)
  expect misfits(tab) == [] and tab.has_text(css(".sky"), "A downpour")
}

test "the panels fit those windows with the reason for a refusal too" {
  set_time_limit(8m)
  tab = with_17_in_a_downpour(by_touch: each(false, true))
  tab.click("Swim up left")
  expect misfits(tab) == [] and prompt(tab).starts_with("The Tarn Water costs 19")
}

test "the panels fit those windows with samples from other weather too" {
  set_time_limit(12m)
  tab = at_first_fork(level: each("small", "great"), by_touch: each(false, true))
  shrink_for_speed(tab)
  swim(tab, ["Swim up left", "Drop back", "Swim up right", "Drop back"])
  wait_for(tab, "A downpour on the chalk downs")
  taste(tab, "left")
  taste(tab, "right")

  // The next storm's name is as long as any, and so is the word on her button.
  wait_for(tab, "A downpour on the iron hills")
  tab.click("Taste left")
  expect becomes_true(3s, () => tab.is_visible("Tasting…"))
  expect misfits(tab) == [] and tab.is_visible("Tasted in a downpour on the chalk downs")
  expect tab.is_visible("Tasting…")
}

test "on a touch screen, the panels fit those windows when a card names its weather" {
  set_time_limit(4m)
  tab = at_first_fork(by_touch: true)
  taste(tab, "left")
  taste(tab, "right")
  wait_for(tab, "A downpour on the chalk downs")
  expect misfits(tab) == [] and tab.is_visible("Tasted under clear skies")
}

fn check_fit(tab: BrowserTab, said: Str) {
  expect prompt(tab).starts_with(said) and misfits(tab) == []
  shrink_for_speed(tab)
}

// These rivers have the longest names, and the great one's flows have the most digits.
const wordiest_rivers = [("small", 2080), ("great", 2364)]

fn check_fit_with_each_prompt(tab: BrowserTab) {
  shrink_for_speed(tab)
  expect tab.texts(css(".left h2")) == ["River Findhorn"]
  swim(tab, ["Swim up left", "Drop back", "Swim up right", "Drop back"])
  wait_for(tab, "A downpour on the peat moors")
  check_fit(tab, "Two waters meet.")
  taste(tab, "left")
  check_fit(tab, "Now drift across")
  taste(tab, "right")
  drift_between(tab)

  // No weather has a longer name, and here both cards name their own.
  wait_for(tab, "A downpour on the chalk downs")
  check_fit(tab, "Which fills more")
  taste(tab, "left")
  check_fit(tab, "The weather has changed. Taste the right again.")
  drift_between(tab)
  wait_for(tab, "A downpour on the iron hills")
  check_fit(tab, "The weather has changed. Taste both again.")
  tab.click("Hint")
  check_fit(tab, "Something older than memory")
}

test "with a mouse, the panels fit those windows whatever the prompt and the cards say" {
  set_time_limit(15m)
  (level, number) = each(wordiest_rivers)
  check_fit_with_each_prompt(at_first_fork(level, number))
}

test "by touch, the panels fit those windows whatever the prompt and the cards say" {
  set_time_limit(15m)
  (level, number) = each(wordiest_rivers)
  check_fit_with_each_prompt(at_first_fork(level, number, by_touch: true))
}

test "by mouse or by touch, the panels fit those windows at a wrong spring" {
  set_time_limit(4m)
  tab = at_first_fork(by_touch: each(false, true))
  swim(tab, ["Swim up right", "Swim up right"])
  wait_for(tab, "A downpour on the chalk downs")
  check_fit(tab, "The Kite Burn ends here")
}

test "on a touch screen, every button is big enough for a finger in each of those windows" {
  set_time_limit(2m)
  tab = at_first_fork(by_touch: true)
  for (width, height) in tightest_windows {
    tab.resize(width, height)
    buttons = tab.bounding_boxes(css("button"))
    expect buttons.size == 7 and buttons.all(box => box.width >= 41.0 and box.height >= 44.0)
  }
}

test "in a window that's too small for the panels, they scroll" {
  set_time_limit(2m)
  tab = at_first_fork()
  tab.resize(320, 256)
  tab.scroll_by(css(".memory"), 0.0, 500.0)
  button = tab.bounding_box("Drop back")
  expect button.y >= 0.0 and button.y + button.height <= 256.0
}
