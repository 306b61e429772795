import ./fixtures { bog, downs }
import ./taste { blend, likeness }

test "three parts of one water to one of another taste three quarters of the first" {
  mixed = mix(Water(300, bog), Water(100, downs))
  expect mixed.flow == 400
  expect mixed.taste() == Taste { peat: 60, chalk: 15, iron: 15, pine: 10 }
  expect likeness(mixed.taste(), bog) == 75 and likeness(mixed.taste(), downs) == 25
}

test "a big tributary drowns out a trickle" {
  expect mix(Water(1, bog), Water(1000, downs)).taste() == downs
}

test "thirds are rounded so that they still make 100" {
  expect blend(1, 1, 1, 0) == Taste { peat: 33, chalk: 34, iron: 33, pine: 0 }
}
