import ./bucket { reaches_of }
import ./watershed { Level, RiverNumber, Watershed }

test "she starts with 10, and the most that each homeward branch can cost" {
  quest = Watershed(1, :small).quest
  expect [1, 2, 3].map(forks => highest_cost(quest.river.at(quest.way_home[..forks])))
    == [21, 23, 29]
  expect at_start(quest) == 83
  expect at_start(Watershed(417, :long).quest) == 108
  expect at_start(Watershed(2024, :great).quest) == 133
}

test "a downpour raises each branch's cost by as much as it swells it" {
  :fork(left, right) = Watershed(2024, :great).quest.river.source else panic("there's no fork")
  downpour = Weather.rain(:downpour, :peat)
  expect cost(left, :dry) == 10 and cost(right, :dry) == 10
  expect (left.water(downpour).flow, left.water(:dry).flow, cost(left, downpour))
    == (5999, 3216, 19)
  expect (right.water(downpour).flow, right.water(:dry).flow, cost(right, downpour))
    == (13_842, 10_247, 14)
}

test "every branch costs what the plain model says" (
  number: RiverNumber,
  level: Level,
  sky: Weather,
) {
  for reach in reaches_of(Watershed(number, level).quest.river) {
    expect cost(reach, sky) == bucket.cost(reach, sky)
  }
}
