// Where she has been and what she has learned, a fork at a time.
import ./homing { Quest }
import ./river { Reach, Side }
import ./weather { Weather }

// She left a fork or a spring, in this weather, for the reach that these turns lead to.
pub data Move { turns: List<Side>, is_upstream: Bool, sky: Weather }

pub type Advice = go(Side) | go_back(forks: Int) | stay

pub type Journey {
  pub readonly quest: Quest,
  pub readonly turns: List<Side> = [],
  pub readonly moves: List<Move> = [],
  tasted: Set<List<Side>> = Set(),
  advised: Set<List<Side>> = Set(),
}

pub fn Journey.new(take quest: Quest) -> Journey { Journey { quest } }

pub fn Journey.reach(self) -> read Reach { @quest.river.at(@turns) }

// Returns false at a spring, where there's nowhere further to go.
pub fn Journey.ascend(edit self, side: Side, sky: Weather) -> Bool {
  if @reach().source is :spring(_) { return false }
  @turns.push(side)
  @moves.push(Move { turns: @turns, is_upstream: true, sky })
  true
}

// Returns false at the first fork, since she doesn't go back to sea.
pub fn Journey.drop_back(edit self, sky: Weather) -> Bool {
  if @turns.pop() is none { return false }
  @moves.push(Move { turns: @turns, is_upstream: false, sky })
  true
}

pub fn Journey.taste(edit self, side: Side) { @tasted.add(@turns + [side]) }
pub fn Journey.has_tasted(self, side: Side) -> Bool { @tasted.has(@turns + [side]) }

pub fn Journey.has_tried(self, side: Side) -> Bool {
  branch = @turns + [side]
  @moves.any(move => move.turns == branch)
}

// Asking again in the same place doesn't count as another hint.
pub fn Journey.ask_instinct(edit self) { @advised.add(@turns) }
pub fn Journey.has_asked_here(self) -> Bool { @advised.has(@turns) }
pub fn Journey.hints(self) -> Int { @advised.size }

// What she should do next to get home from the end of these turns.
pub fn advise(turns: [Side], way_home: [Side]) -> Advice {
  claim match result {
    :stay => turns == way_home
    :go(side) => turns.size < way_home.size and way_home[..turns.size + 1] == turns + [side]
    :go_back(forks) => {
      kept = turns.size - forks
      0 < forks <= turns.size
        and kept <= way_home.size
        and turns[..kept] == way_home[..kept]
        and (kept == way_home.size or turns[kept] != way_home[kept])
    }
  }

  for i, turn in turns {
    if way_home.get(i) != turn { return :go_back(turns.size - i) }
  }

  :go(way_home.get(turns.size) else return :stay)
}
