// A river that's small enough to work out by hand, and the other things that tests share.
import ./homing { Quest }
import ./journey { Journey }
import ./point { Point }
import ./river { Reach, Side, Spring }
import ./taste { Taste }
import ./watershed { Level, Watershed }

pub const bog = Taste { peat: 80, chalk: 0, iron: 20, pine: 0 }
pub const downs = Taste { peat: 0, chalk: 60, iron: 0, pine: 40 }
pub const woods = Taste { peat: 0, chalk: 0, iron: 0, pine: 100 }

pub fn stream(name: Str, dry_flow: Int, taste: Taste) -> Reach {
  Reach { name, source: :spring(Spring { dry_flow, taste }), head: Point { y: 2.0 } }
}

pub fn fork(name: Str, take left: Reach, take right: Reach) -> Reach {
  Reach { name, source: :fork(left, right), head: Point { y: 5.0 } }
}

// Each stream is 2 km long, and each reach below a fork is 5 km.
pub fn small_river() -> Reach {
  upper = fork("Upper Water", stream("Bog Burn", 300, bog), stream("Down Burn", 100, downs))
  fork("River Test", stream("Wood Burn", 600, woods), upper)
}

// Home is Bog Burn.
pub fn small_quest() -> Quest {
  homing.choose_home(small_river(), [:right, :left], 10) else panic("Bog Burn was refused")
}

// The same quest, in the weather of river 1.
pub fn small_world() -> Watershed {
  Watershed { number: 1, level: :small, lands: [], quest: small_quest() }
}

// Each of `moves` is a branch to swim up, or none to drop back.
pub fn wander(world: Watershed, moves: [Side?]) -> Journey {
  var trip = Journey(world.quest)
  for move in moves {
    _ = if move is some(side) { trip.ascend(side, :dry) } else { trip.drop_back(:dry) }
  }

  trip
}

// The leads that README.md promises. They mustn't be read from Level, since they check it.
pub table promised_lead(level: Level) -> Int {
  :small => 10
  :long  => 6
  :great => 3
}
