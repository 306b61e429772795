// Reads the ending's map back from its pixels.
import test_tabs { BoundingBox, BrowserTab, css, wait }
import ../color { Color }
import ../rules/bucket { Bucket, reaches_of }
import ../rules/river { Side }
import ../rules/watershed { Level, RiverNumber }
import ../steps { at_ending_after_detour, at_first_fork, swim }

with test_tabs

// `zoom` is how many of the screen's pixels there are to one of the sheet's.
data DrawnMap { tab: BrowserTab, paper: Sheet, zoom: F64 }

fn DrawnMap.new(tab: BrowserTab, world: Watershed) -> DrawnMap {
  DrawnMap {
    tab,
    paper: Sheet(world.quest.river, world.level.radius),
    zoom: tab.bounding_box(css(".chart")).width / sheet.side,
  }
}

// The colors along the middle third of a reach, this many pixels to its right. That's clear of the
// streams that meet it.
fn DrawnMap.colors_along(self, reach: Reach, offset: F64, stride: Int) -> List<Color> {
  course = @paper.course(reach, offset)
  var found = List<Color>()
  for i in course.size / 3..2 * course.size / 3 by stride {
    pixel = @tab.color_at(css(".chart"), course[i].x * @zoom, course[i].y * @zoom)
    found.push(rgb(pixel.r, pixel.g, pixel.b))
  }

  found
}

fn distance(a: Color, b: Color) -> F64 { (a.r - b.r).abs() + (a.g - b.g).abs() + (a.b - b.b).abs() }

// The flavor that a pixel looks most like, or none if it looks more like bare land.
fn flavor_of(pixel: Color) -> Flavor? {
  nearest = try Flavor.all.min_by(flavor => distance(pixel, color.of_flavor(flavor)))
  if distance(pixel, sheet.night) < distance(pixel, color.of_flavor(nearest)) { return none }
  nearest
}

// Looks a pixel inside each edge of each stripe that's wide enough. Edges are smoothed, and a label
// may cross a stream, so it goes by what most of the stripe looks like.
fn DrawnMap.shows_stream(self, reach: Reach) -> Bool {
  // Each stripe is painted a little over the one before, so all the edges show further left.
  overlap = 0.3
  var edge = -width_of(reach) / 2.0 - overlap, stripes_seen = 0
  for i, percent in Bucket(reach, :dry).percents {
    (from, to) = (edge, edge + width_of(reach) * percent / 100.0)
    edge = to
    if to - from < 2.0 { continue }
    for offset in [from + 1.0, to - 1.0] {
      colors = @colors_along(reach, offset, 2)
      if 2 * colors.count(pixel => flavor_of(pixel) == Flavor.all[i]) <= colors.size {
        return false
      }
    }

    stripes_seen += 1
  }

  stripes_seen > 0
}

// Her first trail runs 14 pixels from the bank: up the right side, and back down the left.
fn DrawnMap.shows_trail(self, reach: Reach, bank: Side) -> Bool {
  gap = width_of(reach) / 2.0 + 14.0
  @colors_along(reach, if bank == :right { gap } else { -gap }, 1).has(rgb(96, 205, 255))
}

test "the map has every stream in its own taste, and a trail for each way that she swam it" {
  set_time_limit(4m)
  tab = at_ending_after_detour()
  wait(8s)
  map = DrawnMap(tab, Watershed(1, :small))
  whole_river = Watershed(1, :small).quest.river
  detour: List<List<Side>> = [[:right], [:right, :right]]
  homeward: List<List<Side>> = [[], [:left], [:left, :right], [:left, :right, :left]]
  expect reaches_of(whole_river).size == 17
  for reach in reaches_of(whole_river) {
    is_on_detour = detour.any(turns => whole_river.at(turns) == reach)
    is_homeward = homeward.any(turns => whole_river.at(turns) == reach)
    expect map.shows_stream(reach)
    expect map.shows_trail(reach, :right) == (is_on_detour or is_homeward)
    expect map.shows_trail(reach, :left) == is_on_detour

    // A number's dot is on each fork that she reached.
    head = map.paper.place(reach.head) * map.zoom
    pixel = tab.color_at(css(".chart"), head.x, head.y)
    is_numbered = reach.source is :fork(_, _) and (is_on_detour or is_homeward)
    expect ((pixel.r, pixel.g, pixel.b) == (200, 236, 255)) == is_numbered
  }
}

test "a great river's map has every stream too, and at once for someone who wants less motion" {
  set_time_limit(4m)
  quest = Watershed(1, :great).quest
  tab = at_first_fork(level: "great")
  tab.set_reduced_motion(true)
  for side in quest.way_home { swim(tab, ["Swim up {side.name}"]) }
  wait(5s)
  map = DrawnMap(tab, Watershed(1, :great))
  reaches = reaches_of(quest.river)
  expect reaches.size == 67
  expect reaches.filter(reach => not map.shows_stream(reach)).map(reach => reach.name) == []
}

test "her fifth swim up a stream is still drawn beside it" {
  whole_river = Watershed(1, :small).quest.river
  paper = Sheet(whole_river, 8.0)
  var legs = List<Leg>()
  for i in 0..10 { legs.push(Leg { turns: [:right], is_upstream: i % 2 == 0 }) }
  course = paper.course(whole_river.at([:right]), 0.0)
  expect trail(paper, whole_river, legs).all(at => course.any(near => (at - near).length() < 40.0))
}

// Each of `moves` is a branch to swim up, or none to drop back.
fn wander(world: Watershed, moves: [Side?]) -> Journey {
  var trip = Journey(world.quest)
  for move in moves {
    _ = if move is some(side) { trip.ascend(side, :dry) } else { trip.drop_back(:dry) }
  }

  trip
}

test "however she wanders, her trail is within 30 pixels of a stream that she swam" (
  number: RiverNumber,
  level: Level,
  moves: List<Side?>,
) {
  set_time_limit(2m)
  world = Watershed(number, level)
  paper = Sheet(world.quest.river, level.radius)
  legs = logbook.legs(wander(world, moves))
  var streams = List<(List<Point>, F64)>()
  for turns in Set.of(legs.map(leg => leg.turns)) {
    reach = world.quest.river.at(turns)
    streams.push((paper.course(reach, 0.0), width_of(reach) / 2.0))
  }

  for at in trail(paper, world.quest.river, legs) {
    expect streams.any(((course, bank)) => course.any(near => (at - near).length() < bank + 30.0))
  }
}

fn are_apart(one: Label, other: Label) -> Bool {
  (left, right) = if one.center.x < other.center.x { (one, other) } else { (other, one) }
  end_of_left = left.center.x + left.width / 2.0
  start_of_right = right.center.x - right.width / 2.0
  end_of_left <= start_of_right
    or (one.center.y - other.center.y).abs() >= (one.height + other.height) / 2.0
}

test "the spring next to home can be read on great river 27" {
  world = Watershed(27, :great)
  way = world.quest.way_home
  trip =
    wander(world, way[..5].map(side => some(side)) + [some(way[5].other()), none, some(way[5])])
  names = labels(Sheet(world.quest.river, 16.0), world.lands, trip)
  expect names.size == 14 and are_apart(names[6], names[13])
}

// Lettering is the same on any map that's wider than this.
type ShownWidth = Int where 0 <= it <= 600

fn sheet_for(world: Watershed, shown_width: Int) -> Sheet {
  var paper = Sheet(world.quest.river, world.level.radius)
  paper.fit_lettering(F64(shown_width))
  paper
}

test "whichever springs she tries, home is named, and no name covers another" (
  number: RiverNumber,
  level: Level,
  tries: List<u8>,
  shown_width: ShownWidth,
) {
  set_time_limit(2m)
  world = Watershed(number, level)
  names = labels(sheet_for(world, shown_width), world.lands, after_trying(world, tries))
  expect names.any(name => name.words == "{world.quest.home_stream().name} (home)")
  for i, name in names { expect names[..i].all(other => are_apart(name, other)) }
}

// Whether any of a label is within `margin` of this place.
fn is_over(name: Label, at: Point, margin: F64) -> Bool {
  (at.x - name.center.x).abs() < name.width / 2.0 + margin
    and (at.y - name.center.y).abs() < name.height / 2.0 + margin
}

// She tries these wrong springs in turn, and then makes for home, for as long as her strength
// lasts.
fn after_trying(world: Watershed, tries: [u8]) -> Journey {
  ways = world.quest.river.ways_to_springs().filter(way => way != world.quest.way_home)
  var trip = Journey(world.quest)
  for way in tries.map(nth => copy ways[Int(nth) % ways.size]) + [world.quest.way_home] {
    while trip.turns != way and trip.strength >= 10 {
      is_on_the_way = way.starts_with(trip.turns)
      _ = if is_on_the_way { trip.ascend(way[trip.turns.size], :dry) } else { trip.drop_back(:dry) }
    }
  }

  trip
}

fn places_of_choices(paper: Sheet, trip: Journey) -> List<Point> {
  ascents = trip.moves.filter(move => move.is_upstream)
  ascents.map(move => paper.place(trip.quest.river.at(move.turns).mouth))
}

fn is_home_named_in_the_clear(paper: Sheet, world: Watershed, trip: Journey) -> Bool {
  names = labels(paper, world.lands, trip)
  home = names.first_where(name => name.words.ends_with("(home)")) else return false
  path = trail(paper, world.quest.river, logbook.legs(trip))
  for i in 1..path.size {
    for part in [0.0, 0.25, 0.5, 0.75, 1.0] {
      if is_over(home, path[i - 1].toward(path[i], part), 4.0) { return false }
    }
  }

  not places_of_choices(paper, trip).any(at => is_over(home, at, 10.0))
}

test "on the narrowest phone, home's name finds room past a fork, or far across her trail" {
  (number, tries) = each((9920, List<u8>()), (8736, List.filled(1, u8(39))))
  world = Watershed(number, :great)
  expect is_home_named_in_the_clear(sheet_for(world, 280), world, after_trying(world, tries))
}

test "home's name is off her trail and her forks, whether she gets there or not" (
  number: RiverNumber,
  level: Level,
  tries: List<u8>,
  shown_width: ShownWidth,
) {
  set_time_limit(2m)
  world = Watershed(number, level)
  paper = sheet_for(world, shown_width)
  expect is_home_named_in_the_clear(paper, world, after_trying(world, []))
  expect is_home_named_in_the_clear(paper, world, after_trying(world, tries))
}

// Each number on the map, with the place that it points to.
fn numerals(names: [Label]) -> List<(Int, Point)> {
  names.filter_map(name => (try name.words.to_int(), try name.points_to))
}

test "great river 2024 has its forks numbered 1 to 6, and home's name clear of them" {
  world = Watershed(2024, :great)
  trip = wander(world, [:right, :right, :right, :left, :right, :right])
  paper = sheet_for(world, each(351, 728))
  expect numerals(labels(paper, world.lands, trip)).map(found => found.0) == [1, 2, 3, 4, 5, 6]
  expect is_home_named_in_the_clear(paper, world, trip)
}

test "each fork where she chose is numbered once, as the list numbers it" (
  number: RiverNumber,
  level: Level,
  tries: List<u8>,
  shown_width: ShownWidth,
) {
  set_time_limit(2m)
  world = Watershed(number, level)
  (paper, trip) = (sheet_for(world, shown_width), after_trying(world, tries))
  places = places_of_choices(paper, trip)
  var listed = List<(Int, Point)>()
  for i, choice in logbook.choices(trip) {
    if not listed.has((choice.fork, places[i])) { listed.push((choice.fork, places[i])) }
  }

  expect numerals(labels(paper, world.lands, trip)) == listed
}

// The part of the window in which the letters of "The sea" are, going by their pixels.
fn sea_letters(tab: BrowserTab) -> BoundingBox {
  map = tab.bounding_box(css(".chart"))
  var left = map.width, right = 0.0, top = map.height, bottom = 0.0
  for across in -30..=30 {
    for up in 2..=18 by 2 {
      (x, y) = (0.66 * map.width + F64(across), map.height - F64(up))
      if tab.color_at(css(".chart"), x, y).r < 120 { continue }
      (left, right, top, bottom) = (min(left, x), max(right, x), min(top, y), max(bottom, y))
    }
  }

  BoundingBox { x: map.x + left, y: map.y + top, width: right - left, height: bottom - top }
}

test "on a phone, the names grow, and the zoom buttons are off the sea's" {
  set_time_limit(4m)
  tab = at_first_fork(level: "great", number: 2024)
  tab.set_reduced_motion(true)
  for side in Watershed(2024, :great).quest.way_home { swim(tab, ["Swim up {side.name}"]) }
  wait(5s)
  for (width, height) in [(390, 800), (320, 568), (740, 360), (590, 900)] {
    tab.resize(width, height)
    wait(1s)

    // It's about 39 wide in letters of 14 pixels, and 33 in 12. Ungrown, it would be 24 at 390.
    letters = sea_letters(tab)
    buttons = tab.bounding_boxes(css("figure button"))
    expect letters.width > if width == 320 { 31.0 } else { 36.0 }
    expect buttons.size == 3 and not buttons.any(button => button.overlaps(letters))
    expect not tab.overflows_horizontally(css("html"))
  }
}
