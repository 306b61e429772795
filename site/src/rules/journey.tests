import ./fixtures { small_quest }

test "she can't swim past a spring, or back out to sea" {
  var journey = Journey(small_quest())
  expect not journey.drop_back(:dry)
  expect journey.ascend(:left, :dry)
  expect not journey.ascend(:left, :dry)
  expect journey.reach().name == "Wood Burn" and journey.moves.size == 1
}

test "each fork remembers what she tasted and tried there" {
  var journey = Journey(small_quest())
  journey.taste(:left, :dry)
  expect journey.ascend(:right, :dry)
  expect not journey.has_tasted(:left) and not journey.has_tried(:right)
  expect journey.drop_back(:dry)
  expect journey.has_tasted(:left) and not journey.has_tasted(:right)
  expect journey.has_tried(:right) and not journey.has_tried(:left)
}

test "asking twice at one fork is one hint" {
  var journey = Journey(small_quest())
  journey.take_hint(:dry)
  journey.take_hint(:dry)
  expect journey.ascend(:right, :dry)
  expect journey.hint_count() == 1 and not journey.has_hint_here()
}

test "advice points on toward home, or back to the first wrong turn" {
  expect advise([:right], [:right, :left]) == :go(:left)
  expect advise([:left, :left, :right], [:right, :left]) == :go_back(3)
  expect advise([:right, :left], [:right, :left]) == :stay
}
