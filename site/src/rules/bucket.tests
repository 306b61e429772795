// A plain model of the water. It pours all of a reach's springs into one bucket, in floats, and has
// its own figures for rain, so it shares no code with the game's mixing.
import ./river { Reach }
import ./taste { Flavor }
import ./weather { Rain, Weather }

pub fn reaches_of(reach: Reach) -> List<Reach> {
  :fork(left, right) = reach.source else return [reach]
  [reach] + reaches_of(left) + reaches_of(right)
}

table swell(rain: Rain) -> Int {
  :drizzle  => 40
  :showers  => 90
  :steady   => 150
  :downpour => 220
}

// `percents` has each flavor's exact share, in the order of Flavor.all.
pub data Bucket { flow: Int, percents: List<F64> }

pub fn Bucket.new(reach: Reach, sky: Weather) -> Bucket {
  var flow = 0, flavored = [0.0; 4]
  for part in reaches_of(reach) {
    :spring(spring) = part.source else continue
    var liters = spring.dry_flow
    if sky is :rain(rain, land) {
      liters += liters * swell(rain) * spring.taste.percent(land) / 10_000
    }

    flow += liters
    for i, flavor in Flavor.all {
      flavored[i] += F64(liters) * F64(spring.taste.percent(flavor))
    }
  }

  Bucket { flow, percents: flavored.map(amount => amount / F64(flow)) }
}

// Whether these whole percents add up to 100, and each is less than a point from its exact share.
pub fn Bucket.tastes_of(self, shown: [Int]) -> Bool {
  if shown.size != 4 or shown.sum() != 100 { return false }
  Flavor.all.all(flavor => (F64(shown[Int(flavor)]) - @percents[Int(flavor)]).abs() < 1.0)
}

// What it costs to swim up a reach: how many tenths of its dry flow it takes to cover its flow now.
pub fn cost(reach: Reach, sky: Weather) -> Int {
  (now, dry) = (Bucket(reach, sky).flow, Bucket(reach, :dry).flow)
  var tenths = 0
  while tenths * dry < 10 * now { tenths += 1 }
  tenths
}
