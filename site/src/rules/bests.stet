// The most eggs that have been laid on each river. This is all that the browser keeps.
import json { Json }
import ./watershed { Level }

// They're kept by size, and then by river number.
pub data Bests { eggs: Map<Level, Map<Int, Int>> = Map() }
pub Bests is Json

pub fn Bests.of_river(self, number: Int, level: Level) -> Int? {
  (try @eggs.get(level)).get(number)
}

// Returns whether that's a new best.
pub fn Bests.record(edit self, number: Int, level: Level, laid: Int) -> Bool {
  spec before = old @of_river(number, level)
  claim result == if before is some(best) { laid > best } else { true }
  claim @of_river(number, level) == if result { some(laid) } else { before }

  // No other river's best is touched.
  claim every other: Int {
    every size: Level {
      (other == number and size == level)
        or @of_river(other, size) == (old self).of_river(other, size)
    }
  }

  if @of_river(number, level) is some(best) and laid <= best { return false }
  @eggs.get_or_insert(level, Map())[number] = laid
  true
}

test "only the first swim or a higher one is a new best, and only on its own river" {
  var bests = Bests {}
  expect bests.record(1, :small, 5380)
  expect not bests.record(1, :small, 5380) and not bests.record(1, :small, 4000)
  expect bests.of_river(1, :small) == 5380
  expect bests.of_river(1, :long) is none and bests.of_river(2, :small) is none
  expect bests.record(1, :small, 5390) and bests.of_river(1, :small) == 5390
}
