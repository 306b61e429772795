// Reads the panels back wherever she stops, and compares them with the plain model of the water.
import test_tabs { BrowserTab, css, wait }
import ./rules/bucket { Bucket }
import ./rules/river { Reach, Side }
import ./rules/taste { Flavor }
import ./rules/watershed { Watershed }
import ./rules/weather { Rain, Weather }
import ./steps { at_first_fork, prompt, shrink_for_speed, swim, time_shown, wait_for }

with test_tabs

// The number in a text such as "Peat 25%" or "width: 25%;".
fn percent_in(text: Str) -> Int {
  text.cut('%').0.words().list().last()?.to_int() else panic("there's no percent in {text}")
}

fn percents(tab: BrowserTab, selector: Str) -> List<Int> {
  tab.texts(css(selector)).map(text => percent_in(text))
}

// The width of each flavor's bar. `rows` matches one element for each, and `bar` is inside it.
fn widths(tab: BrowserTab, rows: Str, bar: Str = "") -> List<Int> {
  [1, 2, 3, 4].map(nth => {
    percent_in(tab.attribute(css("{rows}:nth-child({nth}) {bar}"), "style") else "")
  })
}

fn sky_in(words: Str) -> Weather {
  storms = Rain.all.flat_map(rain => Flavor.all.map(land => Weather.rain(rain, land)))
  (storms + [Weather.dry]).first_where(
    sky => words.lower_ascii().ends_with(sky.label().lower_ascii())
  ) else panic("what's {words}?")
}

fn sky_shown(tab: BrowserTab) -> Weather { sky_in(tab.texts(css(".sky p")).join("")) }

fn sky_on_card(tab: BrowserTab, side: Side) -> Weather? {
  sky_in(try tab.texts(css(".{side.name} .tasted")).first())
}

// How much of home's outlines a current's bars fill, from nothing but what the player can see.
fn filled(tab: BrowserTab, side: Side) -> Int {
  (sample, memory) = (percents(tab, ".{side.name} b"), percents(tab, ".memory b"))
  [0, 1, 2, 3].sum(i => min(sample[i], memory[i]))
}

fn taste_both_currents(tab: BrowserTab) {
  for button in ["Taste left", "Taste right"] {
    if not tab.is_visible(button) { continue }
    tab.click(button)
    wait(3s)
  }
}

fn check_current(tab: BrowserTab, side: Side, branch: Reach, poured: Bucket) {
  card = ".{side.name}"
  (sample, memory) = (percents(tab, "{card} b"), percents(tab, ".memory b"))
  expect tab.texts(css("{card} h2")) == [branch.name]
  expect tab.texts(css("{card} .flow-rate")) == ["{poured.flow.with_commas()} L/s"]
  expect tab.texts(css("{card} .cost")) == ["costs {bucket.cost(branch, sky_shown(tab))}"]
  named = sky_on_card(tab, side)
  expect named != sky_shown(tab) and tab.is_visible("Taste {side.name}") == (named is not none)
  expect Bucket(branch, named else sky_shown(tab)).tastes_of(sample)
  expect widths(tab, "{card} li", bar: ".sampled") == sample
  expect widths(tab, "{card} li", bar: ".remembered") == memory
  expect widths(tab, "{card} li", bar: ".shared")
    == [0, 1, 2, 3].map(i => min(sample[i], memory[i]))
}

fn check_panels(tab: BrowserTab, reach: Reach) {
  sky = sky_shown(tab)
  mingled = Bucket(reach, sky)
  strip = tab.name_of(css(".strip")).split(',').list().map(text => percent_in(text))
  expect tab.texts(css(".mingled h2")) == [reach.name]
  expect mingled.tastes_of(strip) and widths(tab, ".strip span") == strip

  var sum = "{mingled.flow.with_commas()} L/s"
  if reach.source is :fork(left, right) {
    (from_left, from_right) = (Bucket(left, sky), Bucket(right, sky))
    check_current(tab, :left, left, from_left)
    check_current(tab, :right, right, from_right)
    sum = "{from_left.flow.with_commas()} + {from_right.flow.with_commas()} = {sum}"
  }

  expect tab.texts(css(".mingled .flow-rate")) == [sum]
}

test "the panels add up at each fork and spring of a detour, as storms come and go" {
  set_time_limit(4m)
  whole_river = Watershed(1, :small).quest.river
  stops: List<(Str, List<Side>)> = [
    ("Swim up right", [:right]),
    ("Swim up right", [:right, :right]),
    ("Drop back", [:right]),
    ("Drop back", []),
    ("Swim up left", [:left]),
    ("Swim up left", [:left, :left]),
    ("Swim up right", [:left, :left, :right]),
    ("Drop back", [:left, :left]),
    ("Swim up left", [:left, :left, :left]),
  ]

  tab = at_first_fork()
  var seen = Set<(Bool, Bool)>(), old_samples = 0
  for (button, turns) in stops {
    swim(tab, [button])
    taste_both_currents(tab)
    check_panels(tab, whole_river.at(turns))
    is_fork = whole_river.at(turns).source is :fork(_, _)
    if is_fork {
      expect tab.texts(css(".likeness")) == Side.all.map(side => "{filled(tab, side)}% like home")
    }

    seen.add((is_fork, sky_shown(tab) == :dry))
    old_samples += tab.count(css(".tasted"))
  }

  // She has been at forks and at springs, both when it was dry and in rain.
  expect seen.size == 4 and old_samples > 0
}

test "on a great river, a player who reads nothing but the panels gets home" {
  set_time_limit(4m)
  quest = Watershed(1, :great).quest
  tab = at_first_fork(level: "great")
  var turns = List<Side>()
  for _ in 0..6 {
    taste_both_currents(tab)
    check_panels(tab, quest.river.at(turns))

    // The lead is promised only between samples from the same weather.
    while tab.count(css(".tasted")) > 0 { taste_both_currents(tab) }
    check_panels(tab, quest.river.at(turns))
    lead = filled(tab, :left) - filled(tab, :right)
    expect lead.abs() >= 3 and tab.count(css(".likeness")) == 0
    side: Side = if lead > 0 { :left } else { :right }
    turns.push(side)
    swim(tab, ["Swim up {side.name}"])
  }

  check_panels(tab, quest.river.at(turns))
  expect prompt(tab) == "This is the water. She is home."
  expect widths(tab, ".strip span") == percents(tab, ".memory b")
}

test "the time runs as she swims, stands still for the help, and ends as the ending's" {
  set_time_limit(3m)
  tab = at_first_fork()
  shrink_for_speed(tab)

  // The frames' times add up to a hair under each whole second, so this reads it between seconds.
  wait(500ms)
  expect tab.texts(css(".time > *")) == ["Time", "0:08"]
  wait(57s)
  expect time_shown(tab) == "1:05"
  tab.press("?")
  wait(4s)
  expect time_shown(tab) == "1:05"
  tab.press("escape")
  swim(tab, ["Swim up left", "Swim up right", "Swim up left"])
  expect prompt(tab) == "This is the water. She is home." and time_shown(tab) == "1:24"
  wait(5s)
  expect tab.texts(css(".totals dd")).last() == "1:24"
}

test "in a wide window, the weather's panel says which streams run high, but only in rain" {
  set_time_limit(2m)
  tab = at_first_fork()
  expect tab.texts(css(".sky :is(p, small)")) == ["Clear skies"]
  wait_for(tab, "A downpour on the chalk downs")
  expect tab.texts(css(".sky :is(p, small)"))
    == ["A downpour on the chalk downs", "Streams rich in chalk run high."]
}
