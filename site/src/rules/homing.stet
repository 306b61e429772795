// Which streams may be home. A Quest can only be made here, so no game has an unfair one.
import ./river { Reach, Side, Spring, flow_of, shown_of, spring_after }
import ./taste { Taste, likeness }
import ./weather { Weather, flow_in }

// By how many points of likeness the current from home has to beat the other.
pub type Margin = Int where 3 <= it <= 100

// Home's own water has to be at least this percent of the current that carries it. That's not
// always enough to move a whole percent, so the lead may be owed to home's neighbors.
const faintest_trace = 2

pub type Quest {
  pub readonly river: Reach,
  pub readonly way_home: List<Side>,
  pub readonly home: Spring,
  pub readonly margin: Margin,
}
  claim is_traceable(@river, @way_home, @home, @margin)
  claim spring_after(@river, @way_home) == @home
  // Its taste is all that she knows it by, so no other spring has that.
  claim @river.springs_tasting(@home.taste) == 1

pub fn Quest.home_stream(self) -> read Reach { @river.at(@way_home) }

// These turns end at `home`, and its trace can be told apart at each fork, in every weather.
pub spec fn is_traceable(reach: Reach, turns: [Side], home: Spring, margin: Margin) -> Bool {
  match reach.source {
    :spring(spring) => turns.is_empty() and spring == home
    :fork(left, right) => {
      turn = turns.first() else return false
      if turn == :left {
        is_told_apart(left, right, home, margin) and is_traceable(left, turns[1..], home, margin)
      } else {
        is_told_apart(right, left, home, margin) and is_traceable(right, turns[1..], home, margin)
      }
    }
  }
}

spec fn is_told_apart(homeward: Reach, other: Reach, home: Spring, margin: Margin) -> Bool {
  every sky: Weather { is_told_apart_in(sky, homeward, other, home, margin) }
}

// The 2% is written out here, so that lowering `faintest_trace` can't lower the claim with it.
spec fn is_told_apart_in(
  sky: Weather,
  homeward: Reach,
  other: Reach,
  home: Spring,
  margin: Margin,
) -> Bool {
  resemblance(homeward, sky, home.taste) >= resemblance(other, sky, home.taste) + margin
    and 100 * flow_in(sky, home.dry_flow, home.taste) >= 2 * flow_of(homeward, sky)
}

// How much of her memory is in the taste that's shown for a reach.
pub spec fn resemblance(reach: Reach, sky: Weather, memory: Taste) -> Int {
  min(shown_of(reach, sky, :peat), memory.peat)
    + min(shown_of(reach, sky, :chalk), memory.chalk)
    + min(shown_of(reach, sky, :iron), memory.iron)
    + min(shown_of(reach, sky, :pine), memory.pine)
}

// Makes the stream at the end of these turns home, if it can be traced from the sea and has no
// twin.
pub fn choose_home(whole_river: Reach, turns: [Side], margin: Margin) -> Quest? {
  claim if result is some(quest) { quest.way_home == turns and quest.margin == margin }
  claim if result is some(quest) { identical(quest.river, whole_river) }
  claim (result is not none) == any home: Spring {
    is_traceable(whole_river, turns, home, margin) and whole_river.springs_tasting(home.taste) == 1
  }

  prove every home: Spring {
    if is_traceable(whole_river, turns, home, margin) { spring_after(whole_river, turns) == home }
  } by {
    trace_ends_at_home(whole_river, turns, home, margin)
  }

  :spring(home) = (try whole_river.follow(turns)).source else return none
  if not can_trace(whole_river, turns, home, margin) { return none }
  if whole_river.springs_tasting(home.taste) != 1 { return none }
  Quest { river: whole_river, way_home: turns, home, margin }
}

proof fn trace_ends_at_home(reach: Reach, turns: [Side], home: Spring, margin: Margin) {
  claim if is_traceable(reach, turns, home, margin) { spring_after(reach, turns) == home }

  if reach.source is :fork(left, right) and not turns.is_empty() {
    trace_ends_at_home(left, turns[1..], home, margin)
    trace_ends_at_home(right, turns[1..], home, margin)
  }
}

fn can_trace(reach: Reach, turns: [Side], home: Spring, margin: Margin) -> Bool {
  claim result == is_traceable(reach, turns, home, margin)

  match reach.source {
    :spring(spring) => turns.is_empty() and spring == home
    :fork(left, right) => match turns.first() else return false {
      :left => stands_out(left, right, home, margin) and can_trace(left, turns[1..], home, margin)
      :right => stands_out(right, left, home, margin) and can_trace(right, turns[1..], home, margin)
    }
  }
}

fn stands_out(homeward: Reach, other: Reach, home: Spring, margin: Margin) -> Bool {
  claim result == is_told_apart(homeward, other, home, margin)

  weather.all_kinds().all(sky => stands_out_in(sky, homeward, other, home, margin))
}

fn stands_out_in(
  sky: Weather,
  homeward: Reach,
  other: Reach,
  home: Spring,
  margin: Margin,
) -> Bool {
  claim result == is_told_apart_in(sky, homeward, other, home, margin)

  lead = likeness(homeward.taste(sky), home.taste) - likeness(other.taste(sky), home.taste)
  trace = sky.swollen(home.dry_flow, home.taste)
  lead >= margin and 100 * trace >= faintest_trace * homeward.water(sky).flow
}
