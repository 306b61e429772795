// A river is a tree of reaches. Water enters it only at the springs.
import ./point { Point }
import ./taste { Flavor, Taste, is_rounding }
import ./water { Water }
import ./weather { Weather }

// Left and right are as seen by a fish that faces upstream.
pub type Side = left | right

pub table Side.other(self) -> Side {
  :left  => :right
  :right => :left
}

claim every side: Side { side.other() != side }

pub data Spring { dry_flow: Int, taste: Taste } where dry_flow > 0

pub type Source = spring(Spring) | fork(left: Reach, right: Reach)

// A stretch of river, with everything upstream of it. Its ends are on the map, in kilometers.
pub data Reach { source: Source, name: Text = "", mouth: Point = Point {}, head: Point = Point {} }

// The flow below a fork is exactly the sum of the flows above it.
pub spec fn flow_of(reach: Reach, sky: Weather) -> Int {
  claim result > 0

  match reach.source {
    :spring(spring) => weather.flow_in(sky, spring.dry_flow, spring.taste)
    :fork(left, right) => flow_of(left, sky) + flow_of(right, sky)
  }
}

pub proof fn rain_never_lowers_a_flow(reach: Reach, sky: Weather) {
  claim flow_of(reach, sky) >= flow_of(reach, :dry)

  if reach.source is :fork(left, right) {
    rain_never_lowers_a_flow(left, sky)
    rain_never_lowers_a_flow(right, sky)
  }
}

// Each spring's taste counts in proportion to its flow.
pub spec fn load_of(reach: Reach, sky: Weather, flavor: Flavor) -> Int {
  match reach.source {
    :spring(spring) => flow_of(reach, sky) * spring.taste.percent(flavor)
    :fork(left, right) => load_of(left, sky, flavor) + load_of(right, sky, flavor)
  }
}

// The percent of a flavor that the player is shown for this reach.
pub spec fn shown_of(reach: Reach, sky: Weather, flavor: Flavor) -> Int {
  (peat, chalk) = (load_of(reach, sky, :peat), load_of(reach, sky, :chalk))
  (iron, pine) = (load_of(reach, sky, :iron), load_of(reach, sky, :pine))
  taste.rounded(peat, chalk, iron, pine, flavor)
}

pub fn Reach.water(self, sky: Weather) -> Water {
  claim result.flow == flow_of(self, sky)
  claim every flavor: Flavor { result.load(flavor) == load_of(self, sky, flavor) }

  match @source {
    :spring(spring) => Water(sky.swollen(spring.dry_flow, spring.taste), spring.taste)
    :fork(left, right) => water.mix(left.water(sky), right.water(sky))
  }
}

pub fn Reach.taste(self, sky: Weather) -> Taste {
  claim every flavor: Flavor { result.percent(flavor) == shown_of(self, sky, flavor) }
  claim every flavor: Flavor {
    is_rounding(result.percent(flavor), load_of(self, sky, flavor), 100 * flow_of(self, sky))
  }

  @water(sky).taste()
}

// The reach that these turns lead to, unless they go on past a spring.
pub spec fn reach_after(reach: Reach, turns: [Side]) -> Reach? {
  if turns.is_empty() { return reach }
  reach_after(try branch_of(reach, turns[0]), turns[1..])
}

pub spec fn branch_of(reach: Reach, side: Side) -> Reach? {
  :fork(left, right) = reach.source else return none
  if side == :left { left } else { right }
}

pub spec fn stays_in(reach: Reach, turns: [Side]) -> Bool { reach_after(reach, turns) is not none }

// The spring that these turns end at, if they do.
pub spec fn spring_after(reach: Reach, turns: [Side]) -> Spring? {
  :spring(spring) = (try reach_after(reach, turns)).source else return none
  spring
}

// One more turn leads to that branch of the reach that the others led to.
pub proof fn one_more_turn(reach: Reach, turns: [Side], side: Side) {
  claim match reach_after(reach, turns) {
    some(below) => identical(reach_after(reach, turns + [side]), branch_of(below, side))
    none => not stays_in(reach, turns + [side])
  }

  if reach.source is :fork(left, right) and not turns.is_empty() {
    one_more_turn(left, turns[1..], side)
    one_more_turn(right, turns[1..], side)
  }
}

pub proof fn first_turns_stay_in(reach: Reach, turns: [Side], count: Int) {
  require stays_in(reach, turns) and 0 <= count <= turns.size
  claim stays_in(reach, turns[..count])

  if reach.source is :fork(left, right) and count > 0 {
    if turns[0] == :left {
      first_turns_stay_in(left, turns[1..], count - 1)
    } else {
      first_turns_stay_in(right, turns[1..], count - 1)
    }
  }
}

pub fn Reach.follow(self, turns: [Side]) -> read Reach? {
  claim identical(result, reach_after(self, turns))

  turn = turns.first() else return self
  :fork(left, right) = @source else return none
  if turn == :left { left.follow(turns[1..]) } else { right.follow(turns[1..]) }
}

// The same, for turns that every caller has to prove stay in the river.
pub fn Reach.at(self, turns: [Side]) -> read Reach {
  proved require stays_in(self, turns)
  claim never panics except ["deep recursion"]

  @follow(turns) else panic("these turns go past a spring")
}

pub fn Reach.kilometers(self) -> F64 { (@head - @mouth).length() }

// This reach, and all those above it.
pub fn Reach.reaches(self) -> List<Reach> {
  :fork(left, right) = @source else return [self]
  [self] + left.reaches() + right.reaches()
}

// The turns to each spring, from the leftmost to the rightmost.
pub fn Reach.ways_to_springs(self) -> List<List<Side>> {
  :fork(left, right) = @source else return [[]]
  left.ways_to_springs().map(way => [Side.left] + way)
    + right.ways_to_springs().map(way => [Side.right] + way)
}

// How many of the springs that feed this reach have just this taste.
pub fn Reach.springs_tasting(self, wanted: Taste) -> Int {
  claim result >= 0

  match @source {
    :spring(spring) => if spring.taste == wanted { 1 } else { 0 }
    :fork(left, right) => left.springs_tasting(wanted) + right.springs_tasting(wanted)
  }
}

// Each way that ends at a spring of this taste is counted.
pub proof fn two_ways_two_springs(reach: Reach, one: [Side], other: [Side], wanted: Taste) {
  spec is_at_one = spring_after(reach, one)?.taste == wanted
  spec is_at_other = spring_after(reach, other)?.taste == wanted
  claim if is_at_one or is_at_other { reach.springs_tasting(wanted) >= 1 }
  claim if is_at_one and is_at_other and one != other { reach.springs_tasting(wanted) >= 2 }

  if reach.source is :fork(left, right) {
    (one_above, other_above) = (one[min(1, one.size)..], other[min(1, other.size)..])
    two_ways_two_springs(left, one_above, other_above, wanted)
    two_ways_two_springs(right, one_above, other_above, wanted)
  }
}

// Rain changes how much a spring gives, but never its taste, so home can always be recognized.
pub proof fn springs_keep_their_taste(stream: Reach, sky: Weather) {
  claim if stream.source is :spring(spring) { stream.taste(sky) == spring.taste }
}
