// Measures the swimming screen, in the layouts that swimming.css names.
import test_tabs { BoundingBox, BrowserTab, becomes_true, css, wait }
import ./color { rgb }
import ./scene/camera { Camera }
import ./steps {
  at_first_fork, drift_between, prompt, shrink_for_speed, swim, taste, wait_for,
  with_17_in_a_downpour,
}

with test_tabs

// For each layout, a small phone or the windows that are just past a breakpoint.
const wide = [(993, 545)]
const tablet = [(641, 897), (705, 897), (992, 897)]
const phone = [(320, 641), (385, 641), (640, 641), (992, 641), (448, 673), (992, 673), (992, 896)]
const short = [(320, 568), (360, 568), (448, 568), (449, 568), (559, 568)]
const low = [(568, 320), (704, 320), (705, 320), (993, 320), (641, 545), (992, 545), (560, 640)]
const tightest_windows = wide[..] + tablet + phone + short + low

// A usual phone either way up, and a small window on a laptop.
const everyday_windows = [(360, 700), (740, 360), (700, 550)]

const swimming_sheet: Str = embed "swimming.css"
const fork_sheet: Str = embed "fork.css"
const blends_sheet: Str = embed "blends.css"

// In pixels, each size that a sheet's media queries compare the window's "width" or "height" with.
fn breakpoints(sheet: Str, dimension: Str) -> List<Int> {
  var found = List<Int>()
  for query in sheet.lines().filter(line => line.trim().starts_with("@media")) {
    for part in query.cut('{').0.split('(') {
      condition = part.cut(')').0
      if not condition.contains(dimension) { continue }
      for word in condition.words() {
        if not word[0].is_digit() { continue }
        rems = word.strip_suffix("rem")?.to_int() else panic("{word} isn't a whole number of rems")
        found.push(16 * rems)
      }
    }
  }

  found
}

test "breakpoints are read from each way of writing a query" {
  query = `@media (35rem <= width < 44rem) and (height > 9rem), (max-width: 24rem) {`
  expect breakpoints(query, "width") == [560, 704, 384] and breakpoints(query, "height") == [144]
}

test "each of the sheets' breakpoints has one of the tightest windows a pixel away" {
  sheet = each(swimming_sheet, fork_sheet, blends_sheet)
  (widths, heights) = (breakpoints(sheet, "width"), breakpoints(sheet, "height"))
  expect not widths.is_empty() and not heights.is_empty()
  for width in widths {
    expect tightest_windows.any(size => (size.0 - width).abs() == 1)
  }

  for height in heights {
    expect tightest_windows.any(size => (size.1 - height).abs() == 1)
  }
}

fn has_overlap(parts: [BoundingBox]) -> Bool {
  for i, part in parts {
    if parts[..i].any(other => other.overlaps(part)) { return true }
  }

  false
}

// Whether everything is on the screen, no panel covers another or the middle of her body, and each
// one has room for what's on it.
fn fits(tab: BrowserTab, width: F64, height: F64) -> Bool {
  eye = Camera { x: 0.0, z: 0.0, width, height, haze: rgb(0, 0, 0), time: 0.0 }
  her = eye.see(0.0, 1.35, camera.behind_her)
  parts = tab.bounding_boxes(css(".panel, .prompt"))
    + [BoundingBox { x: her.x - 20.0, y: her.y - 5.0, width: 40.0, height: 10.0 }]
  if has_overlap(parts) { return false }
  if has_overlap(tab.bounding_boxes(css(":is(.current, .mingled) :is(header, p, ul, button)"))) {
    return false
  }

  if tab.overflows_horizontally(css(".current, .strength, .time")) { return false }

  tab.bounding_boxes(css(".panel, button")).all(box => {
    box.x >= 0.0 and box.y >= 0.0 and box.x + box.width <= width and box.y + box.height <= height
  })
}

// Those of these windows that the panels don't fit. The tab ends at the size that it began.
fn misfits(tab: BrowserTab, windows: [(Int, Int)]) -> List<(Int, Int)> {
  before = tab.bounding_box(css(".underwater"))
  var found = List<(Int, Int)>()
  for (width, height) in windows {
    tab.resize(width, height)
    if not fits(tab, F64(width), F64(height)) { found.push((width, height)) }
  }

  tab.resize(before.width.to_int_clamped(), before.height.to_int_clamped())
  found
}

// `said` is how the prompt begins, which shows that the game is where the test means it to be.
fn check_fit(tab: BrowserTab, said: Str) {
  expect misfits(tab, tightest_windows) == [] and prompt(tab).starts_with(said)
}

test "the panels fit as she tastes her first fork, and when a card names its weather" {
  set_time_limit(6m)
  tab = at_first_fork(by_touch: each(false, true))
  shrink_for_speed(tab)
  expect misfits(tab, everyday_windows) == []
  taste(tab, "left")
  expect misfits(tab, everyday_windows) == [] and tab.is_visible("64% like home")
  taste(tab, "right")
  wait_for(tab, "A downpour on the chalk downs")
  check_fit(tab, "The weather has changed. Taste the left again.")
  expect tab.is_visible("Tasted under clear skies")
}

test "the panels fit in rain with both branches tried, and while she tastes one again" {
  set_time_limit(20m)

  // On the great river, dropping back leaves her in the left current, and so she tastes it.
  (level, said) = each(("small", "Two waters meet."), ("great", "Now drift across"))
  tab = at_first_fork(level, by_touch: each(false, true))
  shrink_for_speed(tab)
  swim(tab, ["Swim up left", "Drop back", "Swim up right", "Drop back"])
  wait_for(tab, "A downpour on the chalk downs")
  check_fit(tab, said)
  taste(tab, "left")
  check_fit(tab, "Now drift across")
  taste(tab, "right")

  // The next storm's name is as long as any, and so is the word on her button.
  wait_for(tab, "A downpour on the iron hills")
  tab.click("Taste left")
  expect becomes_true(3s, () => tab.is_visible("Tasting…"))
  check_fit(tab, "The weather has changed. Taste the left again.")
  expect tab.is_visible("Tasted in a downpour on the chalk downs") and tab.is_visible("Tasting…")
}

// These rivers have the longest names, and the great one's flows have the most digits.
const wordiest_rivers = [("small", 2080), ("great", 2364)]

test "the panels fit with the longest names, whatever the prompt and the cards say" {
  set_time_limit(30m)
  (level, number) = each(wordiest_rivers)
  tab = at_first_fork(level, number, by_touch: each(false, true))
  shrink_for_speed(tab)
  expect tab.texts(css(".left h2")) == ["River Findhorn"]
  swim(tab, ["Swim up left", "Drop back", "Swim up right", "Drop back"])
  wait_for(tab, "A downpour on the peat moors")
  check_fit(tab, "Two waters meet.")
  taste(tab, "left")
  check_fit(tab, "Now drift across")
  taste(tab, "right")
  drift_between(tab)

  // No weather has a longer name, and here both cards name their own.
  wait_for(tab, "A downpour on the chalk downs")
  check_fit(tab, "Which fills more")
  taste(tab, "left")
  check_fit(tab, "The weather has changed. Taste the right again.")
  drift_between(tab)
  wait_for(tab, "A downpour on the iron hills")
  check_fit(tab, "The weather has changed. Taste both again.")
  tab.click("Hint")
  check_fit(tab, "Something older than memory")
}

test "the panels fit with the reason for a refusal" {
  set_time_limit(8m)
  tab = with_17_in_a_downpour(by_touch: each(false, true))
  tab.click("Swim up left")
  check_fit(tab, "The Tarn Water costs 19")
}

test "the panels fit at a wrong spring" {
  set_time_limit(4m)
  tab = at_first_fork(by_touch: each(false, true))
  swim(tab, ["Swim up right", "Swim up right"])
  wait_for(tab, "A downpour on the chalk downs")
  check_fit(tab, "The Kite Burn ends here")
}

test "on a touch screen, every button is big enough for a finger in each of the tightest windows" {
  set_time_limit(2m)
  tab = at_first_fork(by_touch: true)
  for (width, height) in tightest_windows {
    tab.resize(width, height)
    buttons = tab.bounding_boxes(css("button"))
    expect buttons.size == 7 and buttons.all(box => box.width >= 41.0 and box.height >= 44.0)
  }
}

test "in a window that's too small for the panels, they scroll" {
  set_time_limit(2m)
  tab = at_first_fork()
  tab.resize(320, 256)
  tab.scroll_by(css(".memory"), 0.0, 500.0)
  button = tab.bounding_box("Drop back")
  expect button.y >= 0.0 and button.y + button.height <= 256.0
}
