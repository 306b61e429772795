// One run up one river. This ties her journey to her body, and to the clock.
import ./channel { Passage, passage_into }
import ./eggs { Clutch }
import ./homing { Quest }
import ./journey { Effort, Journey, Refusal, has_one_more_move, is_beyond_her, is_just_below }
import ./river { Side, spring_after, stays_in }
import ./strength { least_cost }
import ./swimmer { Steering, Swimmer }
import ./weather { Weather }

// She has to stay in a current for this long to taste it.
const seconds_to_taste = 0.9

pub type Place = at_sea | under_way | at_fork | at_wrong_spring | at_home | spent

pub fn Place.is_final(self) -> Bool { self is :at_home | :spent }

pub type Game {
  pub readonly journey: Journey,
  pub readonly salmon: Swimmer,
  pub readonly place: Place = :at_sea,
  pub readonly seconds: F64 = 0.0,
  // The turns to the highest reach of her latest swim, which she may have dropped back from.
  pub readonly route: List<Side> = [],
  seconds_in_current: F64 = 0.0,
  river_number: Int,
}
  claim is_true_of(@place, @journey)
  claim stays_in(@journey.quest.river, @route)

spec fn is_true_of(place: Place, trip: Journey) -> Bool {
  spring = spring_after(trip.quest.river, trip.turns)
  is_home = trip.turns == trip.quest.way_home
  match place {
    :at_sea => trip.moves.is_empty()
    :under_way => true
    :at_fork => not is_home and spring is none and trip.strength >= 10
    :at_wrong_spring => not is_home and spring is not none and trip.strength >= 10
    :at_home => is_home and spring == trip.quest.home
    :spent => not is_home and trip.strength < 10
  }
}

// She's never turned away from a spring that tastes just as she remembers.
pub proof fn wrong_springs_taste_wrong(game: Game) {
  spec quest = game.journey.quest
  claim if game.place == :at_wrong_spring {
    spring_after(quest.river, game.journey.turns)?.taste != quest.home.taste
  }

  river.two_ways_two_springs(quest.river, game.journey.turns, quest.way_home, quest.home.taste)
}

// In any pool, unless she's home or spent, she can drop back, or swim up once the sky clears.
pub proof fn she_is_never_stranded(game: Game, side: Side) {
  claim match game.place {
    :at_fork => not is_beyond_her(game.journey, :swim_up(side), :dry)
    :at_wrong_spring => game.can_drop_back()
    :at_sea | :under_way | :at_home | :spent => true
  }
}

pub fn Game.new(quest: Quest, river_number: Int) -> Game {
  claim identical(result.journey.quest, quest) and result.place == :at_sea
  claim result.journey.tasted.is_empty()

  salmon = swimmer.at_sea(channel.from_the_sea(quest.river))
  Game { journey: Journey(quest), salmon, river_number }
}

pub fn Game.whole_seconds(self) -> Int { @seconds.to_int_clamped() }
pub fn Game.sky(self) -> Weather { weather.forecast(@river_number, @whole_seconds()) }

pub fn Game.clutch(self) -> Clutch? {
  claim (result is not none) == (@place == :at_home)
  claim if result is some(clutch) { clutch == Clutch(@journey.strength, @whole_seconds()) }

  if @place == :at_home { Clutch(@journey.strength, @whole_seconds()) } else { none }
}

pub fn Game.start(edit self) {
  if @place == :at_sea { @place = :under_way }
}

pub fn Game.steer(edit self, steering: Steering) {
  if @place is not (:at_sea | :spent) { @salmon.steering = steering }
}

// Anywhere but at a fork, an effort is just ignored.
pub fn Game.refusal(self, effort: Effort) -> Refusal? {
  claim (result is not none) == (@place == :at_fork and is_beyond_her(@journey, effort, @sky()))

  if @place == :at_fork { @journey.refusal(effort, @sky()) } else { none }
}

pub fn Game.ascend(edit self, side: Side) {
  claim identical(@journey.tasted, old @journey.tasted)
  claim if old @place == :at_fork and old @refusal(:swim_up(side)) is none {
    @place == :under_way
      and @journey.turns == old @journey.turns + [side]
      and @journey.strength == old @journey.strength - strength.cost(@journey.reach(), @sky())
      and has_one_more_move(@journey, old @journey, @sky())
  } else {
    identical(self, old self)
  }

  if @place == :at_fork and @journey.ascend(side, @sky()) {
    @place = :under_way
    @route = @journey.turns
    @set_off(passage_into(@journey.quest.river, @route, is_upstream: true))
  }
}

pub fn Game.take_hint(edit self) {
  claim identical(@journey.tasted, old @journey.tasted)
  claim if old @place == :at_fork and old @refusal(:hint) is none {
    @journey.has_hint_here()
      and @journey.strength == old @journey.strength - old @journey.hint_cost()
  } else {
    identical(self, old self)
  }

  if @place == :at_fork { @journey.take_hint(@sky()) }
}

pub fn Game.can_drop_back(self) -> Bool {
  // She's never trapped at a wrong spring.
  claim if @place == :at_wrong_spring { result }
  claim if @place == :at_fork { result == not @journey.turns.is_empty() }
  claim if @place is :at_sea | :under_way | :at_home | :spent { not result }

  @place is :at_fork | :at_wrong_spring and not @journey.turns.is_empty()
}

pub fn Game.drop_back(edit self) {
  claim identical(@journey.tasted, old @journey.tasted)
  claim if old @can_drop_back() {
    @place == :under_way
      and is_just_below(@journey.turns, old @journey.turns)
      and @journey.strength == old @journey.strength
      and has_one_more_move(@journey, old @journey, @sky())
  } else {
    identical(self, old self)
  }

  if not @can_drop_back() { return }
  @route = @journey.turns
  if @journey.drop_back(@sky()) {
    @place = :under_way
    @set_off(passage_into(@journey.quest.river, @route, is_upstream: false))
  }
}

fn Game.set_off(edit self, passage: Passage) {
  @salmon.set_off(passage)
  @seconds_in_current = 0.0
}

pub fn Game.advance(edit self, seconds: F64) {
  claim makes_no_choices(self, old self)
  claim keeps_time(self, old self, seconds)
  claim learns_where_she_is(self, old self)
  claim tastes_only_her_current(self, old self)
  claim tastes_once_she_has_stayed(self, old self, seconds)

  match @place {
    :at_sea => @salmon.idle(seconds)
    :at_home => @salmon.swim(seconds)
    :spent => @salmon.rest(seconds)
    :under_way | :at_fork | :at_wrong_spring => {
      was_in = @salmon.current()
      @salmon.swim(seconds)
      @seconds += seconds
      @notice_arrival()
      @time_tasting(was_in, seconds)
    }
  }
}

// Time makes no choices for her, and takes none of her strength.
spec fn makes_no_choices(now: Game, before: Game) -> Bool {
  now.journey.strength == before.journey.strength
    and identical(now.journey.quest, before.journey.quest)
    and now.journey.moves == before.journey.moves
}

// The clock runs, and so the weather changes, from when she sets out until she's home or spent.
spec fn keeps_time(now: Game, before: Game, seconds: F64) -> Bool {
  if is_swimming(before) {
    identical(now.seconds, before.seconds + seconds)
  } else {
    identical(now.seconds, before.seconds)
  }
}

spec fn is_swimming(game: Game) -> Bool { game.place is not (:at_sea | :at_home | :spent) }

fn Game.notice_arrival(edit self) {
  if @place == :under_way and @salmon.is_in_pool() { @place = @place_reached() }
}

fn Game.place_reached(self) -> Place {
  if @journey.turns == @journey.quest.way_home { return :at_home }
  if @journey.strength < least_cost { return :spent }
  if @journey.reach().source is :spring(_) { :at_wrong_spring } else { :at_fork }
}

// As soon as she's in a pool, she learns whether it's home. Time changes no other place.
spec fn learns_where_she_is(now: Game, before: Game) -> Bool {
  if before.place != :under_way { return now.place == before.place }
  if not now.salmon.is_in_pool() { return true }
  now.place is :at_fork | :at_wrong_spring | :at_home | :spent
    and (now.place == :at_home) == (now.journey.turns == now.journey.quest.way_home)
}

// `was_in` is the current that she was in before these seconds passed.
fn Game.time_tasting(edit self, was_in: Side?, seconds: F64) {
  side = @salmon.current() else return
  @seconds_in_current = if was_in == side { @seconds_in_current + seconds } else { 0.0 }
  if @seconds_in_current >= seconds_to_taste and @journey.tasted_in(side) != @sky() {
    @journey.taste(side, @sky())
  }
}

// She never tastes water that she isn't in.
spec fn tastes_only_her_current(now: Game, before: Game) -> Bool {
  every way: List<Side> {
    now.journey.tasted.get(way) == before.journey.tasted.get(way)
      or (now.salmon.current() is some(side) and way == now.journey.turns + [side])
  }
}

// Once she has stayed in a current for long enough, its sample is in the present weather. Until
// then, no sample changes.
spec fn tastes_once_she_has_stayed(now: Game, before: Game, seconds: F64) -> Bool {
  is_long_enough = is_swimming(before) and before.seconds_in_current + seconds >= 0.9
  if is_long_enough and now.salmon.current() is some(side) and before.salmon.current() == side {
    now.journey.tasted.get(now.journey.turns + [side]) == now.sky()
  } else {
    identical(now.journey.tasted, before.journey.tasted)
  }
}
