import ../rules/fixtures { small_river, woods }

test "each current is drawn with its share of the flow, on its own side of the pool" {
  [_, left, right, ..] =
    Surroundings(small_river(), [], 30.0, :dry).currents else panic("a current is missing")
  expect left.share == 0.6 and left.taste == woods and left.source.mouth_x < 0.0
  expect right.share == 0.4 and right.taste.peat == 60 and right.source.mouth_x > 0.0
  expect left.source.width > right.source.width
}

test "at a later fork, in rain, the currents have that fork's swollen shares" {
  // Bog Burn swells from 300 to 660, and Down Burn stays at 100.
  around = Surroundings(small_river(), [:right], 70.0, :rain(:steady, :peat))
  [mingled, left, right] = around.currents else panic("there should be three currents")
  expect left.share == 660.0 / 760.0 and right.share == 100.0 / 760.0
  expect (mingled.taste.peat, left.taste.peat, right.taste.peat) == (69, 80, 0)
}
