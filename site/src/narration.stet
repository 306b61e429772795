// The words that tell the player where she is, and what to do next.
import ./rules/game { Place }
import ./rules/journey { Journey, Refusal, is_fuller }
import ./rules/river { Reach, Side }
import ./rules/strength { hint_cost, least_cost }
import ./rules/weather { Weather }

const swim_up_the_fuller = "Which fills more of home's outlines? Swim up that one."

pub fn prompt(place: Place, trip: Journey, now: Weather) -> Text {
  spec way_home = trip.quest.way_home
  claim (result == "This is the water. She is home.") == (place == :at_home)

  // On the way home, a player who does as told is never sent up the wrong branch.
  claim if result == swim_up_the_fuller and trip.turns.is_prefix_of(way_home) {
    every side: Side {
      is_fuller(trip, side, now) == (way_home.get(trip.turns.size) == side)
    }
  }

  // Unless a hint takes its place, she's told that as soon as her samples are from one weather.
  spec is_pair = trip.has_tasted(:left) and trip.tasted_in(:left) == trip.tasted_in(:right)
  claim (result == swim_up_the_fuller)
    == (place == :at_fork and not trip.has_asked_here() and is_pair)

  proof journey.fuller_is_homeward(trip, :left, now)
  proof journey.fuller_is_homeward(trip, :right, now)
  name = trip.reach().name
  match place {
    :at_sea => ""
    :under_way => match trip.moves.last()?.is_upstream {
      none => "The salt thins. She has found the mouth of the {name}."
      some(true) => "She swims on up the {name}."
      some(false) => "She lets the river carry her back."
    }
    :at_fork if trip.has_asked_here() => instinct(trip)
    :at_fork => at_fork(trip.tasted_in(:left), trip.tasted_in(:right), now)
    :at_wrong_spring => "The {name} ends here, and it isn't home. {instinct(trip)}"
    :at_home => "This is the water. She is home."
    :spent => "She is spent, and sinks to rest in the {name}."
  }
}

fn instinct(trip: Journey) -> Text {
  claim (result == "She is home.") == (trip.turns == trip.quest.way_home)

  match journey.advise(trip.turns, trip.quest.way_home) {
    :go(side) => "Something older than memory pulls her to the {side.name}."
    :go_back(1) => "She lost the trace at the last fork."
    :go_back(forks) => "She lost the trace {forks} forks back."
    :stay => "She is home."
  }
}

// This is given nothing but the weathers, so that it can't give the way home away.
fn at_fork(left: Weather?, right: Weather?, now: Weather) -> Str {
  match (left, right) {
    (none, none) => "Two waters meet. Drag, or hold ← and →, to drift across and taste each."
    (_, none) => "Now drift across to the right."
    (none, _) => "Now drift across to the left."
    _ if left == right => swim_up_the_fuller
    _ if right == now => "The weather has changed. Taste the left again."
    _ if left == now => "The weather has changed. Taste the right again."
    else => "The weather has changed. Taste both again."
  }
}

// `left` is her strength. At a fork that's enough for either branch, so only rain can refuse her
// one.
pub fn reason(refusal: Refusal, left: Int) -> Text {
  match refusal {
    :too_strong(branch, cost) =>
      "The {branch} costs {cost}, and she has only {left}. Wait out the rain."
    :too_weak_for_hint =>
      "A hint would leave her {left - hint_cost}, and she needs {least_cost} to swim on."
  }
}

pub fn time(seconds: Int) -> Text { "{seconds / 60}:{(seconds % 60).zero_pad(2)}" }

pub fn tasted_in(sky: Weather) -> Text {
  "Tasted {if sky == :dry { "under" } else { "in" }} {sky.label().lower_ascii()}"
}

expect tasted_in(:dry) == "Tasted under clear skies"
expect tasted_in(:rain(:showers, :chalk)) == "Tasted in showers on the chalk downs"

// A reach's flow, with the sum that it comes from.
pub fn flow(reach: Reach, sky: Weather) -> Text {
  total = "{reach.water(sky).flow.with_commas()} L/s"
  :fork(left, right) = reach.source else return total
  "{left.water(sky).flow.with_commas()} + {right.water(sky).flow.with_commas()} = {total}"
}
