import ../rules/fixtures { wander }
import ../rules/point { Point }
import ../rules/watershed { Level, RiverNumber, Watershed }

fn are_apart(one: Label, other: Label) -> Bool {
  (left, right) = if one.center.x < other.center.x { (one, other) } else { (other, one) }
  end_of_left = left.center.x + left.width / 2.0
  start_of_right = right.center.x - right.width / 2.0
  end_of_left <= start_of_right
    or (one.center.y - other.center.y).abs() >= (one.height + other.height) / 2.0
}

test "the spring next to home can be read on great river 27" {
  world = Watershed(27, :great)
  way = world.quest.way_home
  trip =
    wander(world, way[..5].map(side => some(side)) + [some(way[5].other()), none, some(way[5])])
  names = labels(Sheet(world.quest.river, 16.0), world.lands, trip)
  expect names.size == 14 and are_apart(names[6], names[13])
}

// Lettering is the same on any map that's wider than this.
type ShownWidth = Int where 0 <= it <= 600

fn sheet_for(world: Watershed, shown_width: Int) -> Sheet {
  var paper = Sheet(world.quest.river, world.level.radius)
  paper.fit_lettering(F64(shown_width))
  paper
}

test "whichever springs she tries, home is named, and no name covers another" (
  number: RiverNumber,
  level: Level,
  tries: List<u8>,
  shown_width: ShownWidth,
) {
  set_time_limit(2m)
  world = Watershed(number, level)
  names = labels(sheet_for(world, shown_width), world.lands, after_trying(world, tries))
  expect names.any(name => name.words == "{world.quest.home_stream().name} (home)")
  for i, name in names { expect names[..i].all(other => are_apart(name, other)) }
}

// Whether any of a label is within `margin` of this place.
fn is_over(name: Label, at: Point, margin: F64) -> Bool {
  (at.x - name.center.x).abs() < name.width / 2.0 + margin
    and (at.y - name.center.y).abs() < name.height / 2.0 + margin
}

// She tries these wrong springs in turn, and then makes for home, for as long as her strength
// lasts.
fn after_trying(world: Watershed, tries: [u8]) -> Journey {
  ways = world.quest.river.ways_to_springs().filter(way => way != world.quest.way_home)
  var trip = Journey(world.quest)
  for way in tries.map(nth => copy ways[Int(nth) % ways.size]) + [world.quest.way_home] {
    while trip.turns != way and trip.strength >= 10 {
      is_on_the_way = way.starts_with(trip.turns)
      _ = if is_on_the_way { trip.ascend(way[trip.turns.size], :dry) } else { trip.drop_back(:dry) }
    }
  }

  trip
}

fn places_of_choices(paper: Sheet, trip: Journey) -> List<Point> {
  ascents = trip.moves.filter(move => move.is_upstream)
  ascents.map(move => paper.place(trip.quest.river.at(move.turns).mouth))
}

fn is_home_named_in_the_clear(paper: Sheet, world: Watershed, trip: Journey) -> Bool {
  names = labels(paper, world.lands, trip)
  home = names.first_where(name => name.words.ends_with("(home)")) else return false
  path = marks.trail(paper, world.quest.river, logbook.legs(trip))
  for i in 1..path.size {
    for part in [0.0, 0.25, 0.5, 0.75, 1.0] {
      if is_over(home, path[i - 1].toward(path[i], part), 4.0) { return false }
    }
  }

  not places_of_choices(paper, trip).any(at => is_over(home, at, 10.0))
}

test "on the narrowest phone, home's name finds room past a fork, or far across her trail" {
  (number, tries) = each((9920, List<u8>()), (8736, List.filled(1, u8(39))))
  world = Watershed(number, :great)
  expect is_home_named_in_the_clear(sheet_for(world, 280), world, after_trying(world, tries))
}

test "home's name is off her trail and her forks, whether she gets there or not" (
  number: RiverNumber,
  level: Level,
  tries: List<u8>,
  shown_width: ShownWidth,
) {
  set_time_limit(2m)
  world = Watershed(number, level)
  paper = sheet_for(world, shown_width)
  expect is_home_named_in_the_clear(paper, world, after_trying(world, []))
  expect is_home_named_in_the_clear(paper, world, after_trying(world, tries))
}

// Each number on the map, with the place that it points to.
fn numerals(names: [Label]) -> List<(Int, Point)> {
  names.filter_map(name => (try name.words.to_int(), try name.points_to))
}

test "great river 2024 has its forks numbered 1 to 6, and home's name clear of them" {
  world = Watershed(2024, :great)
  trip = wander(world, [:right, :right, :right, :left, :right, :right])
  paper = sheet_for(world, each(351, 728))
  expect numerals(labels(paper, world.lands, trip)).map(found => found.0) == [1, 2, 3, 4, 5, 6]
  expect is_home_named_in_the_clear(paper, world, trip)
}

test "each fork where she chose is numbered once, as the list numbers it" (
  number: RiverNumber,
  level: Level,
  tries: List<u8>,
  shown_width: ShownWidth,
) {
  set_time_limit(2m)
  world = Watershed(number, level)
  (paper, trip) = (sheet_for(world, shown_width), after_trying(world, tries))
  places = places_of_choices(paper, trip)
  var listed = List<(Int, Point)>()
  for i, choice in logbook.choices(trip) {
    if not listed.has((choice.fork, places[i])) { listed.push((choice.fork, places[i])) }
  }

  expect numerals(labels(paper, world.lands, trip)) == listed
}
