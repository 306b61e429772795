import test_tabs { BrowserTab, becomes_true, css, wait }
import ./rules/point { Point }
import ./rules/river { Side }
import ./rules/watershed { Watershed }
import ./steps {
  at_ending_after_detour, at_first_fork, at_sea, prompt, river_in_address, shrink_for_speed, swim,
  swim_when_dry, time_shown, wait_for, with_17_in_a_downpour,
}

with test_tabs

test "the ending adds up her journey, and lists each choice" {
  set_time_limit(3m)
  tab = at_ending_after_detour()
  expect tab.texts(css("h1, h2")) == ["She laid 3,350 eggs", "Home is the Shadow Burn"]
  expect tab.texts(css(".sum")) == ["3,000 + 900 − 550 = 3,350"]
  expect tab.has_text(css(".summary"), "One stream of 9, and 14% of the water")

  // That's 3.86 + 2 * (3.60 + 3.04) + 3.58 + 3.15 + 3.44 km.
  expect tab.texts(css(".totals dd")) == ["27.3 km", "1", "1", "0:55"]

  // The last three were in rain, at 2,428 L/s against 1,935, 1,384 against 1,256 and 644
  // against 569.
  expect tab.texts(css(".paid")) == [10, 10, 13, 12, 12].map(cost => "Cost {cost}")
  expect tab.texts(css(".ledger dd")) == ["83", "57", "8", "18"]
  expect tab.texts(css("li .badge")) == ["Wrong turn", "Astray", "Homeward", "Homeward", "Homeward"]
  (turns, reasons) = (tab.texts(css("li p")), tab.texts(css("li small")))
  expect turns[0] == "Fork 1: right, up the Forge Brook"
  expect reasons[0] == "37% like home, against 64%."
  expect turns[4] == "Fork 3: left, up the Shadow Burn"
  expect reasons[4] == "100% like home, against 48%. A downpour on the chalk downs."

  // Nothing of that journey is left in the next.
  tab.click("Swim this one again")
  tab.click("Swim in from the sea")
  wait(8s)
  expect tab.is_visible("1,935 + 2,262 = 4,197 L/s") and tab.is_enabled("Hint")
  expect tab.count(css(".current .badge")) == 0
}

test "home with nothing left after 4:20, she lays 500 eggs" {
  set_time_limit(5m)
  tab = at_first_fork()
  shrink_for_speed(tab)
  wait_for(tab, "A downpour on the iron hills")
  swim(tab, ["Swim up left"])
  for _ in 0..4 { swim_when_dry(tab, ["Swim up right", "Drop back"]) }
  swim_when_dry(tab, ["Swim up right", "Hint"])
  wait(8s)
  swim(tab, ["Swim up left"])
  wait(5s)
  expect tab.is_visible("4:20") and tab.texts(css(".ledger dd")) == ["83", "75", "8", "0"]
  expect tab.texts(css("h1")) == ["She laid 500 eggs"]
  expect tab.texts(css(".sum")) == ["3,000 + 0 − 2,600 = 400, but she never lays fewer than 500"]
}

test "home after ten minutes, her sum is below zero, and she still lays 500 eggs" {
  set_time_limit(8m)
  tab = at_first_fork()
  shrink_for_speed(tab)
  swim_when_dry(tab, ["Swim up left", "Swim up right"])
  expect becomes_true(10m, () => time_shown(tab) == "10:00")
  swim(tab, ["Swim up left"])
  wait(5s)
  expect tab.texts(css(".totals dd")).last() == "10:05"
  expect tab.texts(css(".ledger dd")).last() == "53"
  expect tab.texts(css("h1")) == ["She laid 500 eggs"]
  expect tab.texts(css(".sum"))
    == ["3,000 + 2,650 − 6,050 = −400, but she never lays fewer than 500"]
  expect tab.texts(css(".summary"))[0].ends_with("Her young will remember its taste.")
}

test "a long river's ending offers a bigger river, and a great one's offers another" {
  set_time_limit(4m)
  (level, number, offer, way_home) = each(
    ("long", 417, "Try a bigger river", "right right right right right"),
    ("great", 2024, "Try another river", "right right right left right right"),
  )
  tab = at_first_fork(level, number)
  shrink_for_speed(tab)
  for side in way_home.words() { swim(tab, ["Swim up {side}"]) }
  expect prompt(tab) == "This is the water. She is home."
  wait(5s)
  expect tab.texts(css(".story button")) == [offer, "Swim this one again"]
  tab.click(offer)
  expect tab.is_visible("Swim in from the sea") and tab.has_text(css(".about"), "has 34 streams")
  next = river_in_address(tab, "great") else panic("the address is {tab.address()}")
  expect next != number
}

// Where a place is, in pixels from the map's corner. The place is in kilometers from the river's
// mouth, which is half way across and 93% of the way down, and the map is 2.24 of the basin's radii
// wide. That's written out again here, so that it checks sheet.stet.
fn on_map(tab: BrowserTab, radius: F64, place: Point) -> Point {
  across = 2.24 * radius
  Point { x: 0.5 + place.x / across, y: 0.93 - place.y / across }
    * tab.bounding_box(css(".chart")).width
}

// Of the basins, in kilometers.
const small_radius = 8.0
const great_radius = 16.0

const home_gold = (255, 226, 170)
const trail_blue = (96, 205, 255)

fn map_color(tab: BrowserTab, at: Point) -> (Int, Int, Int) {
  pixel = tab.color_at(css(".chart"), at.x, at.y)
  (pixel.r, pixel.g, pixel.b)
}

test "when she's spent, the ending says where, and has no word of eggs or young" {
  set_time_limit(5m)
  tab = with_17_in_a_downpour()
  swim(tab, ["Swim up right"])
  tab.press("down")
  expect prompt(tab) == "She is spent, and sinks to rest in the River Brora."
  expect tab.count(css(".current")) == 0
  stopped_at = time_shown(tab)
  wait(5s)
  expect tab.texts(css(".totals dd")).last() == stopped_at
  expect tab.texts(css("h1")) == ["Her strength gave out in the River Brora"]
  expect tab.is_visible("Home is the Kite Burn")
  expect tab.texts(css(".ledger dd")) == ["133", "114", "16", "3"]
  expect tab.texts(css(".paid")) == List<Text>.filled(10, "Cost 10") + ["Cost 14"]
  expect not ["egg", "young"].any(word => tab.screen().lower_ascii().contains(word))

  // The map has a light at home, and a dark cross on a blue disc at the second fork.
  tab.resize(1280, 800)
  wait(8s)
  quest = Watershed(2024, :great).quest
  stop = quest.river.at([:right]).head
  expect map_color(tab, on_map(tab, great_radius, quest.home_stream().head)) == home_gold
  expect map_color(tab, on_map(tab, great_radius, stop)) == (16, 34, 38)
  expect map_color(tab, on_map(tab, great_radius, stop - Point { x: 0.4 })) == trail_blue
}

// Whether her trail passes within about 300 meters of this place on a small river.
fn has_trail(tab: BrowserTab, east: F64, north: F64) -> Bool {
  middle = on_map(tab, small_radius, Point { x: east, y: north })
  for across in -12..=12 by 2 {
    for down in -12..=12 by 3 {
      near = middle + Point { x: F64(across), y: F64(down) }
      if map_color(tab, near) == trail_blue { return true }
    }
  }

  false
}

test "the map has her trail on the streams that she swam, and on no others" {
  set_time_limit(3m)
  tab = at_ending_after_detour()
  wait(8s)

  // These are on the lower Forge Brook, Kite Burn and Shadow Burn.
  expect has_trail(tab, 1.9, 4.8) and has_trail(tab, 4.9, 5.7) and has_trail(tab, -3.1, 10.5)

  // These are on Flint Brook, the upper Forge Brook and the upper Brora.
  expect not (has_trail(tab, -3.5, 7.1) or has_trail(tab, 3.3, 7.3) or has_trail(tab, -1.7, 11.4))

  expect map_color(tab, on_map(tab, small_radius, Point { x: -4.67, y: 12.42 })) == home_gold

  tab.click("Try a bigger river")
  expect tab.has_text(css(".about"), "has 20 streams")
}

fn check_opens_on_the_map(tab: BrowserTab, height: Int) {
  map = tab.bounding_box(css(".chart"))
  expect tab.bounding_box(css(".ending")).y == 0.0 and tab.is_focused(css("h1"))
  expect map.y >= 0.0 and map.y + 0.8 * map.height <= F64(height)
}

test "the ending opens on the map, even after the last one was scrolled to its buttons" {
  set_time_limit(5m)
  tab = at_sea()
  for (width, height) in [(667, 375), (568, 320), (760, 700)] {
    tab.resize(width, height)
    swim(tab, ["Swim in from the sea"])
    wait(1s)
    swim(tab, ["Swim up left", "Swim up right", "Swim up left"])
    wait(6s)
    check_opens_on_the_map(tab, height)
    tab.click("Swim this one again")
  }
}

// Under clear skies she goes up one branch and back, and then takes these turns, which spend her.
fn spend_her(tab: BrowserTab, wasted: Side, times: Int, turns: [Side]) {
  tab.resize(667, 375)
  for _ in 0..times { swim_when_dry(tab, ["Swim up {wasted.name}", "Drop back"]) }
  for side in turns { swim_when_dry(tab, ["Swim up {side.name}"]) }
  wait(6s)
}

fn under_heading(tab: BrowserTab) -> Text { tab.texts(css("h1 + *")).join("") }

test "spent in the stream that's called home, her ending opens on the map, and says how far it was" {
  set_time_limit(4m)
  tab = at_first_fork(number: 10)
  spend_her(tab, :right, 5, [:left, :left])
  check_opens_on_the_map(tab, 375)
  expect tab.texts(css("h1, h2"))
    == ["Her strength gave out in the Swan Brook", "Home is the Swan Brook"]
  expect tab.texts(css(".ledger dd")).last() == "4"
  expect under_heading(tab) == "She was on the way home, with 1 fork to go."
}

test "spent beside home's mark, but on another branch, she's told where she lost the trace" {
  set_time_limit(5m)
  tab = at_first_fork(level: "great", number: 9494)
  spend_her(tab, :left, 7, [:left, :right, :left, :left, :left])
  expect tab.texts(css(".ledger dd")).last() == "9"
  expect under_heading(tab) == "She lost the trace 4 forks back."
}

// The way home on small river 10 is left, left and left, and she has the strength for seven swims.
test "on the way home or off it, at a fork or a spring, a spent ending says where she stood" {
  set_time_limit(10m)
  turns: List<Side> =
    each([:left], [:right], [:right, :left, :left], [:left, :left, :right], [:right, :left, :right])
  tab = at_first_fork(number: 10)
  spend_her(tab, :right, 7 - turns.size, turns)
  expect under_heading(tab) == match turns.find(:right) {
    none => "She was on the way home, with {3 - turns.size} forks to go."
    some(wrong) if wrong == turns.size - 1 => "She lost the trace at the last fork."
    some(wrong) => "She lost the trace {turns.size - wrong} forks back."
  }
}
