// The words that tell the player where she is, and what to do next.
import ./rules/game { Game, Place }
import ./rules/homing
import ./rules/journey { Journey, Refusal, is_fuller, turns_after }
import ./rules/river { Reach, Side }
import ./rules/strength { hint_cost, least_cost }
import ./rules/weather { Weather }

const swim_up_the_fuller = "Which fills more of home's outlines? Swim up that one."

pub fn prompt(place: Place, trip: Journey, now: Weather) -> Text {
  spec way_home = trip.quest.way_home
  claim (result == "This is the water. She is home.") == (place == :at_home)

  // On the way home, a player who does as told is never sent up the wrong branch.
  claim if result == swim_up_the_fuller and trip.turns.is_prefix_of(way_home) {
    every side: Side {
      is_fuller(trip, side, now) == (way_home.get(trip.turns.size) == side)
    }
  }

  // Unless a hint takes its place, she's told that as soon as her samples are from one weather.
  spec is_pair = trip.has_tasted(:left) and trip.tasted_in(:left) == trip.tasted_in(:right)
  claim (result == swim_up_the_fuller)
    == (place == :at_fork and not trip.has_hint_here() and is_pair)

  proof journey.fuller_is_homeward(trip, :left, now)
  proof journey.fuller_is_homeward(trip, :right, now)
  name = trip.reach().name
  match place {
    :at_sea => ""
    :under_way => match trip.moves.last()?.is_upstream {
      none => "The salt thins. She has found the mouth of the {name}."
      some(true) => "She swims on up the {name}."
      some(false) => "She lets the river carry her back."
    }
    :at_fork if trip.has_hint_here() => advice(trip)
    :at_fork => at_fork(trip.tasted_in(:left), trip.tasted_in(:right), now)
    :at_wrong_spring => "The {name} ends here, and it isn't home. {advice(trip)}"
    :at_home => "This is the water. She is home."
    :spent => "She is spent, and sinks to rest in the {name}."
  }
}

fn advice(trip: Journey) -> Text {
  claim (result == "She is home.") == (trip.turns == trip.quest.way_home)

  match journey.advise(trip.turns, trip.quest.way_home) {
    :go(side) => "Something older than memory pulls her to the {side.name}."
    :go_back(1) => "She lost the trace at the last fork."
    :go_back(forks) => "She lost the trace {forks} forks back."
    :stay => "She is home."
  }
}

// For a spent salmon's ending. The forks to go include the one that she stopped at.
pub fn where_she_stood(trip: Journey) -> Text {
  spec is_on_the_way =
    trip.turns.is_prefix_of(trip.quest.way_home) and trip.turns != trip.quest.way_home
  claim result.starts_with("She was on the way home") == is_on_the_way
  claim (result == "She is home.") == (trip.turns == trip.quest.way_home)

  :go(_) = journey.advise(trip.turns, trip.quest.way_home) else return advice(trip)
  forks = trip.quest.way_home.size - trip.turns.size
  "She was on the way home, with {forks.with_noun("fork", "forks")} to go."
}

// This is given nothing but the weathers, so that it can't give the way home away.
fn at_fork(left: Weather?, right: Weather?, now: Weather) -> Str {
  match (left, right) {
    (none, none) => "Two waters meet. Drag, or hold ← and →, to drift across and taste each."
    (_, none) => "Now drift across to the right."
    (none, _) => "Now drift across to the left."
    _ if left == right => swim_up_the_fuller
    _ if right == now => "The weather has changed. Taste the left again."
    _ if left == now => "The weather has changed. Taste the right again."
    else => "The weather has changed. Taste both again."
  }
}

// At a fork she has the strength for either branch, so only rain can refuse her one.
pub fn reason(refusal: Refusal, remaining: Int) -> Text {
  match refusal {
    :too_strong(branch, cost) =>
      "The {branch} costs {cost}, and she has only {remaining}. Wait out the rain."
    :too_weak_for_hint =>
      "A hint would leave her {remaining - hint_cost}, and she needs {least_cost} to swim on."
  }
}

pub fn time(seconds: Int) -> Text { "{seconds / 60}:{(seconds % 60).zero_pad(2)}" }

// For a card whose sample isn't from the present weather.
pub fn weather_note(sky: Weather) -> Text {
  "Tasted {if sky == :dry { "under" } else { "in" }} {sky.label().lower_ascii()}"
}

expect weather_note(:dry) == "Tasted under clear skies"
expect weather_note(:rain(:showers, :chalk)) == "Tasted in showers on the chalk downs"

// A reach's flow, with the sum that it comes from.
pub fn flow(reach: Reach, sky: Weather) -> Text {
  total = "{reach.water(sky).flow.with_commas()} L/s"
  :fork(left, right) = reach.source else return total
  "{left.water(sky).flow.with_commas()} + {right.water(sky).flow.with_commas()} = {total}"
}

// Each of her moves was up the fuller card's current, while the prompt said to take that one.
// `earlier` has her journey, and so her samples, as she set off on each. They can be any samples.
spec fn has_done_as_told(trip: Journey, earlier: [Journey]) -> Bool {
  earlier.size == trip.moves.size and every i, move in trip.moves {
    move.is_upstream
      and identical(earlier[i].quest, trip.quest)
      and earlier[i].turns == turns_after(trip.moves, i)
      and prompt(:at_fork, earlier[i], move.sky) == swim_up_the_fuller
      and is_fuller(earlier[i], move.turns.last() else :left, move.sky)
  }
}

// Such a salmon never leaves the way home, so the spring that she comes to is home. If she takes no
// hints, she isn't spent first, and isn't refused the next current that she's told to take.
pub proof fn the_cards_lead_home(run: Game, earlier: [Journey], side: Side, now: Weather) {
  spec trip = run.journey
  spec quest = trip.quest
  spec count = trip.moves.size

  require has_done_as_told(trip, earlier)

  claim trip.turns == quest.way_home[..count] and run.place != :at_wrong_spring
  claim if trip.hint_count() == 0 { run.place != :spent }
  claim if trip.hint_count() == 0
      and prompt(run.place, trip, now) == swim_up_the_fuller
      and is_fuller(trip, side, now) {
    not journey.is_beyond_her(trip, :swim_up(side), now)
  }

  the_cards_follow_taste(trip, earlier, count)
  journey.taste_keeps_to_allowance(trip, count)
  homeward = quest.way_home.get(count) else side
  homing.more_like_is_homeward(
    quest.river, quest.way_home, quest.home, quest.margin, count, homeward, now,
  )
  if trip.hint_count() == 0 { game.taste_is_enough(run, side, now) }
}

proof fn the_cards_follow_taste(trip: Journey, earlier: [Journey], count: Int) {
  spec quest = trip.quest

  require has_done_as_told(trip, earlier) and 0 <= count <= trip.moves.size

  claim journey.has_followed_taste(trip, count)

  if count > 0 {
    the_cards_follow_taste(trip, earlier, count - 1)
    journey.taste_keeps_to_allowance(trip, count - 1)
    move = trip.moves[count - 1]
    homing.more_like_is_homeward(
      quest.river,
      quest.way_home,
      quest.home,
      quest.margin,
      count - 1,
      move.turns.last() else :left,
      move.sky,
    )
  }
}
