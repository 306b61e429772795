import ./fixtures { bog, downs, fork, small_river, stream, woods }

test "a stream that stands out at both forks can be home" {
  quest = choose_home(small_river(), [:right, :left], 10) else panic("Bog Burn was refused")
  expect quest.home.taste == bog
}

test "only a spring can be home" {
  expect choose_home(small_river(), [:right], 3) is none
  expect choose_home(small_river(), [:left, :left], 3) is none
}

test "neither of two streams that taste the same can be home" {
  twins = fork("", stream("", 100, bog), stream("", 100, bog))
  expect choose_home(twins, [each(Side.left, Side.right)], 3) is none
}

test "a lead of exactly the margin is enough" {
  near = fork("", stream("", 100, bog), stream("", 100, Taste { ..bog, peat: 75, pine: 5 }))
  expect choose_home(near, [:left], 5) is not none
  expect choose_home(near, [:left], 6) is none
}

test "a stream that's drowned out can't be home, even if its neighbor tastes much like it" {
  neighbor = Taste { ..bog, peat: 60, pine: 20 }
  flow = each(1000, 9000)
  upper = fork("", stream("", 100, bog), stream("", flow, neighbor))
  quest = choose_home(fork("", upper, stream("", 100, downs)), [:left, :left], 3)
  expect (quest is none) == (flow == 9000)
}

test "a stream can't be home if rain would point the wrong way" {
  upper = fork("", stream("", 100, bog), stream("", 100, woods))
  decoy = stream("", 100, Taste { peat: 35, chalk: 65, iron: 0, pine: 0 })
  expect likeness(upper.taste(:dry), bog) == 50 and likeness(decoy.taste(:dry), bog) == 35
  expect likeness(upper.taste(:rain(:downpour, :pine)), bog) == 24
  expect choose_home(fork("", upper, decoy), [:left, :left], 3) is none
}

test "a stream can't be home if one on a far branch tastes just the same" {
  far_branch = fork("", stream("", 900, woods), stream("", 100, bog))
  expect choose_home(fork("", stream("", 300, bog), far_branch), [:left], 3) is none
}
