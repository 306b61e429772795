// What the ending says about a journey.
import math
import ./homing { Quest, resemblance }
import ./journey { Journey, Move, turns_after }
import ./river { Reach, Side, reach_after, stays_in }
import ./strength
import ./taste { likeness }
import ./weather { Weather }

// One swim along the whole of the reach that these turns lead to.
pub data Leg { turns: List<Side>, is_upstream: Bool }

pub fn legs(trip: Journey) -> List<Leg> {
  claim result.size == trip.moves.size + 1 and result[0] == Leg { turns: [], is_upstream: true }
  claim every leg in result { stays_in(trip.quest.river, leg.turns) }

  // After the swim in from the sea, each leg takes her from where she was to where she went next.
  claim every i in 1..result.size {
    joins(result[i], turns_after(trip.moves, i - 1), turns_after(trip.moves, i))
  }

  claim never panics

  var found: List<Leg> = [Leg { turns: [], is_upstream: true }]
  for i, move in trip.moves {
    // She drops back down the reach that she was already in.
    swum = if move.is_upstream { move } else { trip.moves[i - 1] }
    found.push(Leg { turns: swum.turns, is_upstream: move.is_upstream })
  }

  found
}

// A reach runs between the pool at its own head and the pool of the fork below it.
spec fn joins(leg: Leg, from: [Side], to: [Side]) -> Bool {
  (lower, upper) = if leg.is_upstream { (from, to) } else { (to, from) }
  leg.turns == upper and journey.is_just_below(lower, upper)
}

pub fn kilometers(trip: Journey) -> F64 {
  math.sum_of(legs(trip), leg => trip.quest.river.at(leg.turns).kilometers())
}

// A wrong turn leaves the way home. At any fork above that, neither choice is right.
pub table Verdict | label: Str {
  homeward        | "Homeward"
  wrong           | "Wrong turn"
  astray          | "Astray"
}

// `fork` counts from the sea. `taken` and `passed` are how like home the two currents were then.
pub data Choice {
  fork: Int,
  side: Side,
  name: Text,
  verdict: Verdict,
  taken: Int,
  passed: Int,
  sky: Weather,
  cost: Int,
}

pub fn choices(trip: Journey) -> List<Choice> {
  spec ascents = trip.moves.filter(move => move.is_upstream)
  claim result.size == ascents.size
  claim every i, move in ascents { is_account_of(result[i], move, trip.quest) }

  trip.moves.filter(move => move.is_upstream).map(move => choice(move, trip.quest))
}

spec fn is_account_of(made: Choice, move: Move, quest: Quest) -> Bool {
  if made.fork != move.turns.size or move.turns.last() != made.side { return false }
  below = move.turns[..made.fork - 1]
  chosen = reach_after(quest.river, move.turns) else return false
  other = reach_after(quest.river, below + [made.side.other()]) else return false
  (made.verdict == :homeward) == move.turns.is_prefix_of(quest.way_home)
    and (made.verdict == :astray) == not below.is_prefix_of(quest.way_home)
    and made.name == chosen.name
    and made.sky == move.sky
    and made.cost == move.cost
    and made.taken == resemblance(chosen, move.sky, quest.home.taste)
    and made.passed == resemblance(other, move.sky, quest.home.taste)
}

pub fn wrong_turns(trip: Journey) -> Int { choices(trip).count(made => made.verdict == :wrong) }

fn choice(move: Move, quest: Quest) -> Choice {
  proved require stays_in(quest.river, move.turns) and not move.turns.is_empty()
  claim is_account_of(result, move, quest)

  fork = move.turns.size
  (below, side) = (move.turns[..fork - 1], move.turns[fork - 1])
  proof river.one_more_turn(quest.river, below, side)
  proof river.one_more_turn(quest.river, below, side.other())
  (chosen, other) = (quest.river.at(move.turns), quest.river.at(below + [side.other()]))
  verdict: Verdict = match journey.advise(below, quest.way_home) {
    :go(homeward) => if homeward == side { :homeward } else { :wrong }
    else => :astray
  }

  taken = likeness(chosen.taste(move.sky), quest.home.taste)
  passed = likeness(other.taste(move.sky), quest.home.taste)
  Choice { fork, side, name: chosen.name, verdict, taken, passed, sky: move.sky, cost: move.cost }
}

// Where her strength went.
pub data Ledger { started_with: Int, on_swimming: Int, on_hints: Int, remaining: Int }

pub fn ledger(trip: Journey) -> Ledger {
  claim result.started_with == trip.started_with and result.remaining == trip.strength
  claim result.on_hints == 8 * trip.hint_count()
  claim result.started_with - result.on_swimming - result.on_hints == result.remaining

  Ledger {
    started_with: trip.started_with,
    on_swimming: trip.moves.sum(move => move.cost),
    on_hints: strength.hint_cost * trip.hint_count(),
    remaining: trip.strength,
  }
}

// The percent of the water at the river's mouth that comes from home, in dry weather.
pub fn trace_at_sea(quest: Quest) -> Int {
  taste.nearest_percent(quest.home.dry_flow, quest.river.water(:dry).flow)
}
