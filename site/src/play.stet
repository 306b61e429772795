// The game that's being played, and everything that can change it.
import router
import storage
import ./rules/bests { Bests }
import ./rules/game { Game }
import ./rules/journey { Effort }
import ./rules/river { Side }
import ./rules/swimmer { Steering }
import ./rules/watershed { Level, RiverNumber, Watershed, river_count }

pub var world = river_in_address()
pub var run = Game(@world.quest, @world.number)
pub var is_over = false
pub var is_paused = false

// The panels and the map show the river that she's swimming.
tested claim @run.journey.quest == @world.quest

// How many times she has been sent back to sea after setting out.
pub var restarts = 0

// What she was last asked for, if that was refused a moment ago.
var refused: Effort? = none

// The game changes on every frame, but these seldom do, so views read them and not the game.
pub live place = @run.place
pub live journey = @run.journey
pub live sky = @run.sky()
pub live seconds_swum = @run.whole_seconds()
pub live current = @run.salmon.current()
pub live refusal = if @refused is some(effort) { @run.refusal(effort) } else { none }

// The ending says if a save failed, since a notice would cover her homecoming.
live saved = storage.slot("bests", Bests {}, shows_notice: false)
pub live best = @saved.value.of_river(@world.number, @world.level)
pub live is_best_unsaved = @saved.has_failed
pub var is_new_best = false

fn river_in_address() -> Watershed {
  asked_for = RiverNumber.of((router.query("river") else "").to_int() else 0)
  level = Level.from_name(router.query("size") else "") else :small
  Watershed(asked_for else (1 + Random.below(river_count)), level)
}

// With the river in the address, a friend who's sent the link swims the same one.
fn show_in_address() {
  router.replace("?river={@world.number}&size={@world.level.name}")
}

pub fn go_to_sea(number: RiverNumber, level: Level) {
  if @place != :at_sea { @restarts += 1 }
  @world = Watershed(number, level)
  @run = Game(@world.quest, number)
  @is_over = false
  @is_new_best = false
  @is_paused = false
  @refused = none
  show_in_address()
}

pub fn find_another_river(level: Level) {
  go_to_sea(1 + (@world.number + Random.below(river_count - 1)) % river_count, level)
}

pub fn start() {
  @run.start()
  show_in_address()
}

pub fn pause() { @is_paused = true }
pub fn resume() { @is_paused = false }
pub fn steer(steering: Steering) { @run.steer(steering) }

pub fn ascend(side: Side) {
  explain_if_refused(:swim_up(side))
  @run.ascend(side)
}

pub fn take_hint() {
  explain_if_refused(:hint)
  @run.take_hint()
}

pub fn drop_back() {
  @refused = none
  @run.drop_back()
}

// The reason doesn't stay, since it may be covering a hint that she has paid for.
action explain_if_refused(effort: Effort) {
  restart if running

  @refused = if @run.refusal(effort) is none { none } else { effort }
  await sleep(6s)
  @refused = none
}

// A slow frame is played in short steps, so that she swims the same way on any screen.
pub fn advance(seconds: F64) {
  was_home = @place == :at_home
  steps = (seconds / 0.04).ceil().to_int_clamped(1, 100)
  for _ in 0..steps { @run.advance(seconds / F64(steps)) }
  if not was_home and @run.clutch() is some(clutch) { record(clutch.laid) }
}

fn record(laid: Int) {
  (number, level) = (@world.number, @world.level)
  @is_new_best = @saved.change(it => it.record(number, level, laid))
}

// She has a moment at home, or at rest, before the ending.
task reveal_watershed {
  run while @place.is_final() and not @is_paused

  await sleep(5s)
  @is_over = true
}
