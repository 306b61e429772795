// Where she has been and what she has learned, a fork at a time.
import ./homing { Quest }
import ./river { Reach, Side, reach_after, spring_after, stays_in }
import ./strength { allowance, cost_of, least_cost }
import ./taste { Flavor, Taste }
import ./weather { Weather }

// She left a fork or a spring, in this weather, for the reach that these turns lead to.
pub data Move { turns: List<Side>, is_upstream: Bool, sky: Weather, cost: Int }

// A current as she last tasted it. `other_sky` is the weather then, unless it's the same as now.
pub data Sample { taste: Taste, other_sky: Weather? }

// What a hint tells her, and a wrong spring too.
pub type Advice = go(Side) | go_back(forks: Int) | stay

// The things that cost her strength, and why each may be refused.
pub type Effort = swim_up(Side) | hint
pub type Refusal = too_strong(branch: Text, cost: Int) | too_weak_for_hint

pub type Journey {
  pub readonly quest: Quest,
  pub readonly started_with: Int,
  pub readonly strength: Int,
  pub readonly turns: List<Side> = [],
  pub readonly moves: List<Move> = [],
  // The weather in which she last tasted each branch, by the turns that lead to it.
  pub readonly tasted: Map<List<Side>, Weather> = Map(),
  // The forks where she has taken a hint, by the turns that lead to them.
  hinted_at: Set<List<Side>> = Set(),
}
  // She's in the river, and always has been.
  claim stays_in(@quest.river, @turns)
  claim every move in @moves { stays_in(@quest.river, move.turns) }
  // Her moves are one unbroken walk, from the sea to where she is.
  claim every i in 0..@moves.size { is_one_step(turns_after(@moves, i), @moves[i]) }
  claim @turns == turns_after(@moves, @moves.size)
  // Her strength is never below 0, and is exactly what she started with, less what she has paid.
  claim @started_with == 10 + allowance(@quest, @quest.way_home.size)
  claim every move in @moves { is_paid_for(move, @quest.river) }
  claim @strength == @started_with - @moves.sum(move => move.cost) - 8 * @hinted_at.size
  claim @strength >= 0

spec fn is_paid_for(move: Move, whole_river: Reach) -> Bool {
  branch = reach_after(whole_river, move.turns) else return false
  move.cost == if move.is_upstream { cost_of(branch, move.sky) } else { 0 }
}

// Where she was once she had made `count` of these moves.
pub spec fn turns_after(moves: [Move], count: Int) -> [Side] {
  if 0 < count <= moves.size { moves[count - 1].turns } else { [] }
}

spec fn is_one_step(from: [Side], move: Move) -> Bool {
  if move.is_upstream { is_just_below(from, move.turns) } else { is_just_below(move.turns, from) }
}

pub spec fn is_just_below(lower: [Side], upper: [Side]) -> Bool {
  upper.size == lower.size + 1 and upper[..lower.size] == lower
}

pub fn Journey.new(take quest: Quest) -> Journey {
  claim identical(result.quest, quest) and result.moves.is_empty()
  claim result.tasted.is_empty()

  started_with = strength.at_start(quest)
  Journey { quest, started_with, strength: started_with }
}

pub fn Journey.reach(self) -> read Reach {
  claim identical(some(result), river.reach_after(@quest.river, @turns))
  claim never panics except ["deep recursion"]

  @quest.river.at(@turns)
}

pub spec fn is_beyond_her(trip: Journey, effort: Effort, sky: Weather) -> Bool {
  :swim_up(side) = effort else return not trip.has_hint_here() and trip.strength - 8 < 10
  branch = reach_after(trip.quest.river, trip.turns + [side]) else return false
  cost_of(branch, sky) > trip.strength
}

pub fn Journey.refusal(self, effort: Effort, sky: Weather) -> Refusal? {
  claim (result is not none) == is_beyond_her(self, effort, sky)

  match effort {
    :swim_up(side) => {
      branch = try @quest.river.follow(@turns + [side])
      cost = strength.cost(branch, sky)
      if cost > @strength { :too_strong(branch.name, cost) } else { none }
    }
    :hint if @has_hint_here() or @strength - strength.hint_cost >= least_cost => none
    :hint => :too_weak_for_hint
  }
}

// Returns false if the branch is refused, or at a spring, where there's nowhere further to go.
pub fn Journey.ascend(edit self, side: Side, sky: Weather) -> Bool {
  spec is_at_fork = spring_after(old @quest.river, old @turns) is none
  claim result == (is_at_fork and not is_beyond_her(old self, :swim_up(side), sky))
  claim if result { @turns == old @turns + [side] } else { identical(self, old self) }
  claim if result { has_one_more_move(self, old self, sky) }
  claim if result { @strength == old @strength - strength.cost(@reach(), sky) }

  proof river.one_more_turn(@quest.river, @turns, side)
  branch = @quest.river.follow(@turns + [side]) else return false
  if @refusal(:swim_up(side), sky) is not none { return false }
  cost = strength.cost(branch, sky)
  @strength -= cost
  @turns.push(side)
  @moves.push(Move { turns: @turns, is_upstream: true, sky, cost })
  true
}

// Returns false at the first fork, since she doesn't go back to sea.
pub fn Journey.drop_back(edit self, sky: Weather) -> Bool {
  claim result == not old @turns.is_empty()
  claim if result { is_just_below(@turns, old @turns) } else { identical(self, old self) }
  claim if result { has_one_more_move(self, old self, sky) }
  claim @strength == old @strength

  side = @turns.pop() else return false
  proof river.one_more_turn(@quest.river, @turns, side)
  @moves.push(Move { turns: @turns, is_upstream: false, sky, cost: 0 })
  true
}

// The record of her earlier moves stands, and has gained one that was made in this weather.
pub spec fn has_one_more_move(now: Journey, before: Journey, sky: Weather) -> Bool {
  count = before.moves.size
  identical(now.quest, before.quest)
    and now.moves.size == count + 1
    and now.moves[..count] == before.moves
    and now.moves[count].sky == sky
}

pub fn Journey.taste(edit self, side: Side, sky: Weather) {
  // It takes no strength, and changes nothing but that one sample.
  claim identical(self, Journey { ..old self, tasted: @tasted })
  claim every way: List<Side> {
    @tasted.get(way) == if way == @turns + [side] { some(sky) } else { (old @tasted).get(way) }
  }

  @tasted[@turns + [side]] = sky
}

pub fn Journey.tasted_in(self, side: Side) -> Weather? { @tasted.get(@turns + [side]) }
pub fn Journey.has_tasted(self, side: Side) -> Bool { @tasted_in(side) is not none }

// She has tasted both currents at this fork, and in the same weather.
pub spec fn has_pair_of_samples(trip: Journey) -> Bool {
  trip.has_tasted(:left) and trip.tasted_in(:left) == trip.tasted_in(:right)
}

pub fn Journey.sample(self, side: Side, now: Weather) -> Sample? {
  spec current = reach_after(@quest.river, @turns + [side])
  spec then = @tasted.get(@turns + [side])
  claim (result is not none) == (current is not none and then is not none)

  // It names the weather in which she last tasted it, unless that's the present weather.
  claim if result is some(sample) {
    (sample.other_sky else now) == then and sample.other_sky != now
  }

  // It's a taste that this current really has, in the weather that it names or else the present.
  claim if result is some(sample) and current is some(reach) {
    every flavor: Flavor {
      sample.taste.percent(flavor) == river.shown_of(reach, sample.other_sky else now, flavor)
    }
  }

  sky = try @tasted_in(side)
  branch = try @quest.river.follow(@turns + [side])
  Sample { taste: branch.taste(sky), other_sky: if sky == now { none } else { sky } }
}

pub fn Journey.has_tried(self, side: Side) -> Bool {
  branch = @turns + [side]
  @moves.any(move => move.turns == branch)
}

// Taking it again in the same place is free, and doesn't count as another hint.
pub fn Journey.hint_cost(self) -> Int {
  claim result == if @has_hint_here() { 0 } else { 8 }

  if @has_hint_here() { 0 } else { strength.hint_cost }
}

pub fn Journey.take_hint(edit self, sky: Weather) {
  claim if is_beyond_her(old self, :hint, sky) {
    identical(self, old self)
  } else {
    @has_hint_here() and @strength == old @strength - old @hint_cost()
  }

  if @refusal(:hint, sky) is not none { return }
  @strength -= @hint_cost()
  @hinted_at.add(@turns)
}

pub fn Journey.has_hint_here(self) -> Bool { @hinted_at.has(@turns) }
pub fn Journey.hint_count(self) -> Int { @hinted_at.size }

// What she should do next to get home from the end of these turns.
pub fn advise(turns: [Side], way_home: [Side]) -> Advice {
  claim match result {
    :stay => turns == way_home
    :go(side) => turns.size < way_home.size and way_home[..turns.size + 1] == turns + [side]
    :go_back(forks) => {
      kept = turns.size - forks
      0 < forks <= turns.size
        and kept <= way_home.size
        and turns[..kept] == way_home[..kept]
        and (kept == way_home.size or turns[kept] != way_home[kept])
    }
  }

  for i, turn in turns {
    if way_home.get(i) != turn { return :go_back(turns.size - i) }
  }

  :go(way_home.get(turns.size) else return :stay)
}
