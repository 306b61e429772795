// The game that's being played, and everything that can change it.
import ./rules/game { Game }
import ./rules/river { Side }
import ./rules/swimmer { Steering }
import ./rules/watershed { Watershed }

pub var world = Watershed(1, :small)
pub var run = Game(@world.quest, @world.number)
pub var is_over = false

// The game changes on every frame, but these seldom do, so views read them and not the game.
pub live place = @run.place
pub live journey = @run.journey
pub live sky = @run.sky()
pub live current = @run.salmon.current()

pub fn start() { @run.start() }
pub fn steer(steering: Steering) { @run.steer(steering) }
pub fn ascend(side: Side) { @run.ascend(@world.quest, side) }
pub fn ask_instinct() { @run.ask_instinct() }
pub fn drop_back() { @run.drop_back(@world.quest) }

// A slow frame is played in short steps, so that she swims the same way on any screen.
pub fn advance(seconds: F64) {
  steps = (seconds / 0.04).ceil().to_int_clamped(1, 100)
  for _ in 0..steps { @run.advance(@world.quest, seconds / F64(steps)) }
}

// She has a moment at home before the ending.
task reveal_watershed {
  run while @place == :at_home

  await sleep(5s)
  @is_over = true
}
