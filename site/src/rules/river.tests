import ./fixtures { small_river }

test "the mouth carries all three springs, mixed by their flows" {
  expect small_river().water(:dry).flow == 1000
  expect small_river().taste(:dry) == Taste { peat: 24, chalk: 6, iron: 6, pine: 64 }
}

test "rain on the moors tips the balance toward peat" {
  // Bog Burn is four fifths peat, so it swells by 120%, from 300 to 660.
  wet = Weather.rain(:steady, :peat)
  expect small_river().water(wet).flow == 1360
  expect small_river().taste(wet) == Taste { peat: 39, chalk: 4, iron: 10, pine: 47 }
}

test "turns lead to a reach, but not past a spring" {
  river = small_river()
  expect river.ways_to_springs() == [[:left], [:right, :left], [:right, :right]]
  expect river.follow([:right, :left])?.name == "Bog Burn"
  expect river.follow([:left, :left]) is none
}
