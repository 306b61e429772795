import ./fixtures { small_quest }

test "a detour is swum twice, and each choice is judged in its own weather" {
  quest = small_quest()
  var trip = Journey(quest)
  expect trip.ascend(:left, :dry) and trip.drop_back(:dry)
  expect trip.ascend(:right, :rain(:steady, :peat)) and trip.ascend(:left, :dry)
  expect kilometers(trip) == 5.0 + 2.0 + 2.0 + 5.0 + 2.0
  expect choices(trip).map(made => (made.fork, made.verdict, made.taken, made.passed))
    == [(1, :wrong, 0, 75), (1, :homeward, 87, 0), (2, :homeward, 100, 0)]
  expect wrong_turns(trip) == 1 and trace_at_sea(quest) == 30
}
