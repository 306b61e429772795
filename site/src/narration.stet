// The words that tell the player where she is, and what to do next.
import ./rules/game { Place }
import ./rules/journey { Journey, Refusal, has_pair_of_samples }
import ./rules/river { Reach }
import ./rules/strength { hint_cost, least_cost }
import ./rules/weather { Weather }

// homecoming.stet proves that a player who does as this says gets home.
pub const swim_up_the_fuller = "Which fills more of home's outlines? Swim up that one."

pub fn prompt(place: Place, trip: Journey, now: Weather) -> Text {
  claim (result == "This is the water. She is home.") == (place == :at_home)

  // Unless she has a hint, she's told to take the fuller once her samples are from one weather.
  claim (result == swim_up_the_fuller)
    == (place == :at_fork and not trip.has_hint_here() and has_pair_of_samples(trip))

  name = trip.reach().name
  match place {
    :at_sea => ""
    :under_way => match trip.moves.last()?.is_upstream {
      none => "The salt thins. She has found the mouth of the {name}."
      some(true) => "She swims on up the {name}."
      some(false) => "She lets the river carry her back."
    }
    :at_fork if trip.has_hint_here() => advice(trip)
    :at_fork => at_fork(trip.tasted_in(:left), trip.tasted_in(:right), now)
    :at_wrong_spring => "The {name} ends here, and it isn't home. {advice(trip)}"
    :at_home => "This is the water. She is home."
    :spent => "She is spent, and sinks to rest in the {name}."
  }
}

fn advice(trip: Journey) -> Text {
  claim (result == "She is home.") == (trip.turns == trip.quest.way_home)

  match journey.advise(trip.turns, trip.quest.way_home) {
    :go(side) => "Something older than memory pulls her to the {side.name}."
    :go_back(1) => "She lost the trace at the last fork."
    :go_back(forks) => "She lost the trace {forks} forks back."
    :stay => "She is home."
  }
}

// For a spent salmon's ending. The forks to go include the one that she stopped at.
pub fn where_she_stood(trip: Journey) -> Text {
  spec is_on_the_way =
    trip.turns.is_prefix_of(trip.quest.way_home) and trip.turns != trip.quest.way_home
  claim result.starts_with("She was on the way home") == is_on_the_way
  claim (result == "She is home.") == (trip.turns == trip.quest.way_home)

  :go(_) = journey.advise(trip.turns, trip.quest.way_home) else return advice(trip)
  forks = trip.quest.way_home.size - trip.turns.size
  "She was on the way home, with {forks.with_noun("fork", "forks")} to go."
}

// This is given nothing but the weathers, so that it can't give the way home away.
fn at_fork(left: Weather?, right: Weather?, now: Weather) -> Str {
  match (left, right) {
    (none, none) => "Two waters meet. Drag, or hold ← and →, to drift across and taste each."
    (_, none) => "Now drift across to the right."
    (none, _) => "Now drift across to the left."
    _ if left == right => swim_up_the_fuller
    _ if right == now => "The weather has changed. Taste the left again."
    _ if left == now => "The weather has changed. Taste the right again."
    else => "The weather has changed. Taste both again."
  }
}

// At a fork she has the strength for either branch, so only rain can refuse her one.
pub fn reason(refusal: Refusal, remaining: Int) -> Text {
  match refusal {
    :too_strong(branch, cost) =>
      "The {branch} costs {cost}, and she has only {remaining}. Wait out the rain."
    :too_weak_for_hint =>
      "A hint would leave her {remaining - hint_cost}, and she needs {least_cost} to swim on."
  }
}

pub fn time(seconds: Int) -> Text { "{seconds / 60}:{(seconds % 60).zero_pad(2)}" }

// For a card whose sample isn't from the present weather.
pub fn weather_note(sky: Weather) -> Text {
  "Tasted {if sky == :dry { "under" } else { "in" }} {sky.label().lower_ascii()}"
}

expect weather_note(:dry) == "Tasted under clear skies"
expect weather_note(:rain(:showers, :chalk)) == "Tasted in showers on the chalk downs"

// A reach's flow, with the sum that it comes from.
pub fn flow(reach: Reach, sky: Weather) -> Text {
  total = "{reach.water(sky).flow.with_commas()} L/s"
  :fork(left, right) = reach.source else return total
  "{left.water(sky).flow.with_commas()} + {right.water(sky).flow.with_commas()} = {total}"
}
