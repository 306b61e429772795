// One run up one river. This ties her journey to her body, and to the clock.
import ./channel { Channel }
import ./homing { Quest }
import ./journey { Journey }
import ./river { Reach, Side }
import ./swimmer { Passage, Steering, Swimmer }
import ./weather { Weather }

// She has to stay in a current for this long to taste it.
const seconds_to_taste = 0.9

pub type Place = at_sea | under_way | at_fork | at_wrong_spring | at_home

pub type Game {
  pub readonly journey: Journey,
  pub readonly salmon: Swimmer,
  pub readonly place: Place = :at_sea,
  pub readonly seconds: F64 = 0.0,
  // The turns to the highest reach of her latest swim, which she may have dropped back from.
  pub readonly route: List<Side> = [],
  seconds_in_current: F64 = 0.0,
  river_number: Int,
}

pub fn Game.new(quest: Quest, river_number: Int) -> Game {
  salmon = swimmer.at_sea(channel.from_the_sea(quest.river))
  Game { journey: Journey(quest), salmon, river_number }
}

pub fn Game.sky(self) -> Weather { weather.forecast(@river_number, @seconds.to_int_clamped()) }

pub fn Game.start(edit self) {
  if @place == :at_sea { @place = :under_way }
}

pub fn Game.steer(edit self, steering: Steering) {
  if @place != :at_sea { @salmon.steering = steering }
}

pub fn Game.ascend(edit self, side: Side) {
  if @place == :at_fork and @journey.ascend(side, @sky()) {
    @route = @journey.turns
    @set_off(passage_into(@journey.quest.river, @route, is_upstream: true))
  }
}

pub fn Game.ask_instinct(edit self) {
  if @place == :at_fork { @journey.ask_instinct() }
}

pub fn Game.can_drop_back(self) -> Bool {
  @place is :at_fork | :at_wrong_spring and not @journey.turns.is_empty()
}

pub fn Game.drop_back(edit self) {
  if not @can_drop_back() { return }
  @route = @journey.turns
  if @journey.drop_back(@sky()) {
    @set_off(passage_into(@journey.quest.river, @route, is_upstream: false))
  }
}

fn Game.set_off(edit self, passage: Passage) {
  @salmon.set_off(passage)
  @place = :under_way
  @seconds_in_current = 0.0
}

// The passage through the last of these turns.
fn passage_into(whole_river: Reach, turns: [Side], is_upstream: Bool = true) -> Passage {
  last = turns.size - 1
  (lower, upper) = (channel_at(whole_river, turns[..last]), channel_at(whole_river, turns))
  Passage { lower, upper, side: turns[last], is_upstream }
}

pub fn channel_at(whole_river: Reach, turns: [Side]) -> Channel {
  var found = channel.from_the_sea(whole_river)
  for i, turn in turns { found = found.branch(turn, whole_river.at(turns[..i + 1])) }
  found
}

pub fn Game.advance(edit self, seconds: F64) {
  if @place == :at_sea { return @salmon.idle(seconds) }
  was_in = @salmon.current()
  @salmon.swim(seconds)
  if @place == :at_home { return }
  @seconds += seconds
  if @place == :under_way and @salmon.is_in_pool() { @place = @place_reached() }
  side = @salmon.current() else return
  @seconds_in_current = if was_in == side { @seconds_in_current + seconds } else { 0.0 }
  if @seconds_in_current >= seconds_to_taste and not @journey.has_tasted(side) {
    @journey.taste(side)
  }
}

fn Game.place_reached(self) -> Place {
  if @journey.turns == @journey.quest.way_home { return :at_home }
  if @journey.reach().source is :spring(_) { :at_wrong_spring } else { :at_fork }
}
