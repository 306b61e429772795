import ./weather { Weather }

fn reaches_of(reach: Reach) -> List<Reach> {
  :fork(left, right) = reach.source else return [reach]
  [reach] + reaches_of(left) + reaches_of(right)
}

test "a river has its level's springs and forks, and no name twice" (
  number: RiverNumber,
  level: Level,
) {
  quest = Watershed(number, level).quest
  streams = reaches_of(quest.river).filter(reach => reach.source is :spring(_))
  expect streams.size == level.springs and quest.way_home.size == level.forks
  expect Set.of(streams.map(stream => stream.name)).size == level.springs
}

test "a number always gives the same river, and another number gives another" {
  expect Watershed(7, :long) == Watershed(7, :long)
  expect Watershed(7, :long).quest != Watershed(8, :long).quest
}

fn straddles(a: Reach, b: Reach) -> Bool {
  along = a.head - a.mouth
  along.cross(b.mouth - a.mouth) * along.cross(b.head - a.mouth) < -1e-9
}

test "on the map, branches go on upstream, on their own sides, and never cross" (
  number: RiverNumber,
) {
  reaches = reaches_of(Watershed(number, :long).quest.river)
  for reach in reaches {
    expect not reaches.any(other => straddles(reach, other) and straddles(other, reach))
    :fork(left, right) = reach.source else continue
    along = reach.head - reach.mouth
    expect left.mouth == reach.head and right.mouth == reach.head
    expect along.cross(left.head - left.mouth) > 0.0 > along.cross(right.head - right.mouth)
    expect along.dot(left.head - left.mouth) > 0.0 and along.dot(right.head - right.mouth) > 0.0
  }
}

// This pours all the springs into one bucket, in floats, and so shares no code with the game's
// mixing.
fn bucket(reach: Reach, sky: Weather, flavor: Flavor) -> (Int, F64) {
  var flow = 0, flavored = 0.0
  for part in reaches_of(reach) {
    :spring(spring) = part.source else continue
    liters = sky.swollen(spring.dry_flow, spring.taste)
    flow += liters
    flavored += F64(liters) * F64(spring.taste.percent(flavor))
  }

  (flow, flavored / F64(flow))
}

test "every reach is the sum of its springs" (number: RiverNumber, sky: Weather, flavor: Flavor) {
  for reach in reaches_of(Watershed(number, :small).quest.river) {
    (flow, percent) = bucket(reach, sky, flavor)
    expect reach.water(sky).flow == flow
    expect (F64(reach.taste(sky).percent(flavor)) - percent).abs() < 1.0
  }
}

// Nothing proves that the search for a fair river ends, so this tries every one that can be asked
// for.
test "every river number finds a home" {
  set_time_limit(5m)
  level = each(Level.small, Level.long, Level.great)
  for number in 1..=river_count {
    expect Watershed(number, level).quest.way_home.size == level.forks
  }
}
