import crc
import ./bucket { Bucket, reaches_of }
import ./fixtures { promised_lead }
import ./weather { Weather }

// These are written out again, so that a slip in Level's own table is noticed.
table springs_and_forks(level: Level) -> (Int, Int) {
  :small => (9, 3)
  :long  => (20, 5)
  :great => (34, 6)
}

test "a river has its level's springs and forks, and no name twice" (
  number: RiverNumber,
  level: Level,
) {
  quest = Watershed(number, level).quest
  streams = reaches_of(quest.river).filter(reach => reach.source is :spring(_))
  expect streams.size == level.springs and quest.way_home.size == level.forks
  expect (streams.size, quest.way_home.size) == springs_and_forks(level)
  expect Set.of(streams.map(stream => stream.name)).size == level.springs
}

test "a number always gives the same river, and another number gives another" {
  expect Watershed(7, :long) == Watershed(7, :long)
  expect Watershed(7, :long).quest != Watershed(8, :long).quest
}

test "the search passes over a home that has a twin" {
  (number, level) =
    each((1063, Level.long), (5295, Level.long), (4604, Level.great), (9897, Level.great))
  quest = Watershed(number, level).quest
  streams = reaches_of(quest.river).filter(reach => reach.source is :spring(_))
  expect streams.count(stream => stream.taste(:dry) == quest.home.taste) == 1
}

fn straddles(a: Reach, b: Reach) -> Bool {
  along = a.head - a.mouth
  along.cross(b.mouth - a.mouth) * along.cross(b.head - a.mouth) < -1e-9
}

test "on the map, branches go on upstream, on their own sides, and never cross" (
  number: RiverNumber,
  level: Level,
) {
  reaches = reaches_of(Watershed(number, level).quest.river)
  for reach in reaches {
    expect not reaches.any(other => straddles(reach, other) and straddles(other, reach))
    :fork(left, right) = reach.source else continue
    along = reach.head - reach.mouth
    expect left.mouth == reach.head and right.mouth == reach.head
    expect along.cross(left.head - left.mouth) > 0.0 > along.cross(right.head - right.mouth)
    expect along.dot(left.head - left.mouth) > 0.0 and along.dot(right.head - right.mouth) > 0.0
  }
}

test "every reach is the sum of its springs" (number: RiverNumber, level: Level, sky: Weather) {
  for reach in reaches_of(Watershed(number, level).quest.river) {
    poured = Bucket(reach, sky)
    expect reach.water(sky).flow == poured.flow
    expect poured.tastes_of(Flavor.all.map(flavor => Int(reach.taste(sky).percent(flavor))))
  }
}

fn in_meters(at: Point) -> Text {
  "{(1000.0 * at.x).round().to_int_clamped()},{(1000.0 * at.y).round().to_int_clamped()}"
}

// All that a player could notice about a watershed.
fn describe(world: Watershed) -> Text {
  var text = world.quest.way_home.map(side => side.name).join(" ")
  for land in world.lands { text.add(" {land.flavor.name} at {in_meters(land.center)}") }
  for reach in reaches_of(world.quest.river) {
    text.add("\n{reach.name} from {in_meters(reach.mouth)} to {in_meters(reach.head)}")
    :spring(spring) = reach.source else continue
    text.add(" gives {spring.dry_flow}")
    for flavor in Flavor.all { text.add(" {spring.taste.percent(flavor)}%") }
  }

  text
}

// Of the descriptions of all the rivers of one size. If one of these changes, then so has a river
// whose address people may have shared.
table checksum(level: Level) -> u32 {
  :small => 88967158
  :long  => 2396041111
  :great => 1977184786
}

// Nothing proves that the search for a fair river ends, so this tries every one that can be asked
// for. A quest is proved to keep its margin at every fork, in every weather.
test "every river number finds a home with the promised lead, on the river that it always gave" {
  set_time_limit(5m)
  level = each(Level.small, Level.long, Level.great)
  var sum: u32 = 0
  for number in 1..=river_count {
    world = Watershed(number, level)
    expect world.quest.way_home.size == level.forks
    expect world.quest.margin >= promised_lead(level)
    sum = crc.crc32(sum, describe(world))
  }

  expect sum == checksum(level)
}
