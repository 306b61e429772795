// How many eggs she lays at home.

pub const usual = 3000
pub const for_each_point = 50
pub const for_each_second = 10
const fewest = 500

// `sum` is the usual number with what's gained and lost, and may be less than she lays.
pub data Clutch { gained: Int, lost: Int, sum: Int, laid: Int }

pub fn Clutch.new(strength: Int, seconds: Int) -> Clutch {
  claim result.laid == max(500, 3000 + 50 * strength - 10 * seconds)
  claim result.gained == 50 * strength and result.lost == 10 * seconds
  claim result.sum == 3000 + result.gained - result.lost

  (gained, lost) = (for_each_point * strength, for_each_second * seconds)
  sum = usual + gained - lost
  Clutch { gained, lost, sum, laid: max(sum, fewest) }
}

expect Clutch(53, 27).laid == 5380
expect Clutch(0, 260).sum == 400 and Clutch(0, 260).laid == 500
