import ../rules/samples { small_river, woods }

test "each current is drawn with its share of the flow, on its own side of the pool" {
  [_, left, right, ..] =
    Surroundings(small_river(), [], 30.0, :dry).currents else panic("a current is missing")
  expect left.share == 0.6 and left.taste == woods and left.source.mouth_x < 0.0
  expect right.share == 0.4 and right.taste.peat == 60 and right.source.mouth_x > 0.0
  expect left.source.width > right.source.width
}
