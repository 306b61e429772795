import ./bucket { Bucket, reaches_of }
import ./weather { Weather }

test "a river has its level's springs and forks, and no name twice" (
  number: RiverNumber,
  level: Level,
) {
  quest = Watershed(number, level).quest
  streams = reaches_of(quest.river).filter(reach => reach.source is :spring(_))
  expect streams.size == level.springs and quest.way_home.size == level.forks
  expect Set.of(streams.map(stream => stream.name)).size == level.springs
}

test "a number always gives the same river, and another number gives another" {
  expect Watershed(7, :long) == Watershed(7, :long)
  expect Watershed(7, :long).quest != Watershed(8, :long).quest
}

fn straddles(a: Reach, b: Reach) -> Bool {
  along = a.head - a.mouth
  along.cross(b.mouth - a.mouth) * along.cross(b.head - a.mouth) < -1e-9
}

test "on the map, branches go on upstream, on their own sides, and never cross" (
  number: RiverNumber,
) {
  reaches = reaches_of(Watershed(number, :long).quest.river)
  for reach in reaches {
    expect not reaches.any(other => straddles(reach, other) and straddles(other, reach))
    :fork(left, right) = reach.source else continue
    along = reach.head - reach.mouth
    expect left.mouth == reach.head and right.mouth == reach.head
    expect along.cross(left.head - left.mouth) > 0.0 > along.cross(right.head - right.mouth)
    expect along.dot(left.head - left.mouth) > 0.0 and along.dot(right.head - right.mouth) > 0.0
  }
}

test "every reach is the sum of its springs" (number: RiverNumber, level: Level, sky: Weather) {
  for reach in reaches_of(Watershed(number, level).quest.river) {
    poured = Bucket(reach, sky)
    expect reach.water(sky).flow == poured.flow
    expect poured.tastes_of(Flavor.all.map(flavor => Int(reach.taste(sky).percent(flavor))))
  }
}

// Nothing proves that the search for a fair river ends, so this tries every one that can be asked
// for.
test "every river number finds a home" {
  set_time_limit(5m)
  level = each(Level.small, Level.long, Level.great)
  for number in 1..=river_count {
    expect Watershed(number, level).quest.way_home.size == level.forks
  }
}
