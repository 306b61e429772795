// The proof that she gets home, in five steps. None of it runs. It starts from a Quest's claim that
// home's trace can be told apart at each fork, and ends with a player who does as the prompt says.
import ./narration { prompt, swim_up_the_fuller }
import ./rules/game { Game, Place }
import ./rules/homing { Margin, Quest, is_traceable, resemblance }
import ./rules/journey { Journey, has_pair_of_samples, is_beyond_her, turns_after }
import ./rules/river { Reach, Side, Spring, branch_of, reach_after }
import ./rules/strength { allowance }
import ./rules/taste { Taste, likeness }
import ./rules/weather { Weather }

// Step 1. At each fork on the way home, the current that's more like home is the next turn.

// At the fork that these turns lead to, the current on this side is the more like her memory.
spec fn is_more_like(reach: Reach, turns: [Side], side: Side, sky: Weather, memory: Taste) -> Bool {
  below = reach_after(reach, turns) else return false
  one = branch_of(below, side) else return false
  other = branch_of(below, side.other()) else return false
  resemblance(one, sky, memory) > resemblance(other, sky, memory)
}

// The fork is the one after `count` turns of the way home.
proof fn more_like_is_homeward(quest: Quest, count: Int, side: Side, sky: Weather) {
  require 0 <= count <= quest.way_home.size
  claim is_more_like(quest.river, quest.way_home[..count], side, sky, quest.home.taste)
    == (quest.way_home.get(count) == side)

  more_like_is_on_the_trace(quest.river, quest.way_home, quest.home, quest.margin, count, side, sky)
}

// The same for any part of a river, so that it can go up a fork at a time.
proof fn more_like_is_on_the_trace(
  reach: Reach,
  turns: [Side],
  home: Spring,
  margin: Margin,
  count: Int,
  side: Side,
  sky: Weather,
) {
  require is_traceable(reach, turns, home, margin) and 0 <= count <= turns.size
  claim is_more_like(reach, turns[..count], side, sky, home.taste) == (turns.get(count) == side)

  if reach.source is :fork(left, right) and count > 0 {
    if turns[0] == :left {
      more_like_is_on_the_trace(left, turns[1..], home, margin, count - 1, side, sky)
    } else {
      more_like_is_on_the_trace(right, turns[1..], home, margin, count - 1, side, sky)
    }
  }
}

// Step 2. So a salmon who always takes that current keeps to the way home, and pays no more for its
// branches than she was given for them.

// Each of her first `count` moves was up the current that was then the more like home.
spec fn has_followed_taste(trip: Journey, count: Int) -> Bool {
  every i, move in trip.moves {
    if i < count {
      (from, side) = (turns_after(trip.moves, i), move.turns.last() else :left)
      move.is_upstream
        and is_more_like(trip.quest.river, from, side, move.sky, trip.quest.home.taste)
    }
  }
}

proof fn taste_keeps_to_the_way(trip: Journey, count: Int) {
  spec quest = trip.quest

  require 0 <= count <= trip.moves.size and has_followed_taste(trip, count)

  claim count <= quest.way_home.size and turns_after(trip.moves, count) == quest.way_home[..count]
  claim trip.moves[..count].sum(move => move.cost) <= allowance(quest, count)

  if count > 0 {
    taste_keeps_to_the_way(trip, count - 1)
    move = trip.moves[count - 1]
    more_like_is_homeward(quest, count - 1, move.turns[count - 1], move.sky)
  }
}

// Step 3. So she gets home, however the weather changes. Until she's there she always has such a
// current to take, and unless she takes hints, she has the strength for it.

pub proof fn taste_leads_home(run: Game, side: Side, now: Weather) {
  spec trip = run.journey
  spec quest = trip.quest
  spec count = trip.moves.size
  spec is_next = is_more_like(quest.river, trip.turns, side, now, quest.home.taste)

  require has_followed_taste(trip, count)

  claim count <= quest.way_home.size and trip.turns == quest.way_home[..count]
  claim run.place != :at_wrong_spring
  claim is_next == (quest.way_home.get(count) == side)
  claim if trip.hint_count() == 0 { run.place != :spent }
  claim if trip.hint_count() == 0 and is_next { not is_beyond_her(trip, :swim_up(side), now) }

  taste_keeps_to_the_way(trip, count)

  // She's on the way home, so step 1 says which current is next.
  more_like_is_homeward(quest, count, side, now)
  allowance_grows(quest, count, quest.way_home.size)
  if count < quest.way_home.size {
    // There's a current to take, so she's at a fork and not a spring.
    more_like_is_homeward(quest, count, quest.way_home[count], now)
    allowance_grows(quest, count + 1, quest.way_home.size)
  }
}

proof fn allowance_grows(quest: Quest, fewer: Int, more: Int) {
  require 0 <= fewer <= more <= quest.way_home.size
  claim allowance(quest, fewer) <= allowance(quest, more)

  if fewer < more {
    river.first_turns_stay_in(quest.river, quest.way_home, more)
    allowance_grows(quest, fewer, more - 1)
  }
}

// Step 4. A player sees only her samples, which may be old. But the prompt says to take the fuller
// only when both are from one weather, and step 1 holds in any weather. So on the way home, the
// prompt never sends her up the wrong branch.

// The sample on this side's card fills more of home's outlines than the one on the other's.
spec fn is_fuller(trip: Journey, side: Side, now: Weather) -> Bool {
  one = trip.sample(side, now) else return false
  other = trip.sample(side.other(), now) else return false
  likeness(one.taste, trip.quest.home.taste) > likeness(other.taste, trip.quest.home.taste)
}

pub proof fn fuller_is_homeward(place: Place, trip: Journey, side: Side, now: Weather) {
  spec quest = trip.quest
  spec is_told_to = prompt(place, trip, now) == swim_up_the_fuller

  require trip.turns.is_prefix_of(quest.way_home)

  claim if is_told_to or has_pair_of_samples(trip) {
    is_fuller(trip, side, now) == (quest.way_home.get(trip.turns.size) == side)
  }

  if trip.tasted_in(:left) is some(sky) {
    river.one_more_turn(quest.river, trip.turns, side)
    river.one_more_turn(quest.river, trip.turns, side.other())
    more_like_is_homeward(quest, trip.turns.size, side, sky)
  }
}

// Step 5. So a salmon who does as she's told has followed her taste, and by step 3 she gets home.

// Each of her moves was up the fuller card's current, while the prompt said to take that one.
// `earlier` has her journey, and so her samples, as she set off on each. They can be any samples.
spec fn has_done_as_told(trip: Journey, earlier: [Journey]) -> Bool {
  earlier.size == trip.moves.size and every i, move in trip.moves {
    move.is_upstream
      and identical(earlier[i].quest, trip.quest)
      and earlier[i].turns == turns_after(trip.moves, i)
      and prompt(:at_fork, earlier[i], move.sky) == swim_up_the_fuller
      and is_fuller(earlier[i], move.turns.last() else :left, move.sky)
  }
}

proof fn the_cards_follow_taste(trip: Journey, earlier: [Journey], count: Int) {
  require has_done_as_told(trip, earlier) and 0 <= count <= trip.moves.size
  claim has_followed_taste(trip, count)

  if count > 0 {
    the_cards_follow_taste(trip, earlier, count - 1)
    taste_keeps_to_the_way(trip, count - 1)
    move = trip.moves[count - 1]
    side = move.turns.last() else :left
    fuller_is_homeward(:at_fork, earlier[count - 1], side, move.sky)
    more_like_is_homeward(trip.quest, count - 1, side, move.sky)
  }
}

// She never leaves the way home, so the spring that she comes to is home. If she takes no hints,
// she isn't spent first, and isn't refused the next current that she's told to take.
pub proof fn the_cards_lead_home(run: Game, earlier: [Journey], side: Side, now: Weather) {
  spec trip = run.journey
  spec count = trip.moves.size
  spec is_next = prompt(run.place, trip, now) == swim_up_the_fuller and is_fuller(trip, side, now)

  require has_done_as_told(trip, earlier)

  claim trip.turns == trip.quest.way_home[..count] and run.place != :at_wrong_spring
  claim if trip.hint_count() == 0 { run.place != :spent }
  claim if trip.hint_count() == 0 and is_next { not is_beyond_her(trip, :swim_up(side), now) }

  the_cards_follow_taste(trip, earlier, count)
  taste_leads_home(run, side, now)
  fuller_is_homeward(run.place, trip, side, now)
}
