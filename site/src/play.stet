// The game that's being played, and everything that can change it.
import ./rules/game { Game }
import ./rules/watershed { Watershed }

pub var world = Watershed(1, :small)
pub var run = Game(@world.quest, @world.number)

pub fn start() { @run.start() }

// A slow frame is played in short steps, so that she swims the same way on any screen.
pub fn advance(seconds: F64) {
  steps = (seconds / 0.04).ceil().to_int_clamped(1, 100)
  for _ in 0..steps { @run.advance(@world.quest, seconds / F64(steps)) }
}
