// A river is a tree of reaches. Water enters it only at the springs.
import ./point { Point }
import ./taste { Flavor, Taste, is_rounding }
import ./water { Water }
import ./weather { Weather }

// Left and right are as seen by a fish that faces upstream.
pub type Side = left | right

pub table Side.other(self) -> Side {
  :left  => :right
  :right => :left
}

pub data Spring { dry_flow: Int, taste: Taste } where dry_flow > 0

pub type Source = spring(Spring) | fork(left: Reach, right: Reach)

// A stretch of river, with everything upstream of it. Its ends are places on the map, in
// kilometers.
pub data Reach { source: Source, name: Text = "", mouth: Point = Point {}, head: Point = Point {} }

pub fn Reach.water(self, weather: Weather) -> Water {
  match @source {
    :spring(spring) => Water(weather.swollen(spring.dry_flow, spring.taste), spring.taste)
    :fork(left, right) => water.mix(left.water(weather), right.water(weather))
  }
}

pub fn Reach.taste(self, weather: Weather) -> Taste { @water(weather).taste() }

// The reach that these turns lead to, unless they go on past a spring.
pub fn Reach.follow(self, turns: [Side]) -> read Reach? {
  turn = turns.first() else return self
  :fork(left, right) = @source else return none
  if turn == :left { left.follow(turns[1..]) } else { right.follow(turns[1..]) }
}

// The turns to each spring, from the leftmost to the rightmost.
pub fn Reach.ways_to_springs(self) -> List<List<Side>> {
  :fork(left, right) = @source else return [[]]
  left.ways_to_springs().map(way => [Side.left] + way)
    + right.ways_to_springs().map(way => [Side.right] + way)
}

// The flow below a fork is exactly the sum of the flows above it, and the taste that's shown there
// is their tastes weighted by those flows, to within a point.
pub proof fn forks_add_up(below: Reach, weather: Weather, flavor: Flavor) {
  claim if below.source is :fork(left, right) {
    (a, b) = (left.water(weather), right.water(weather))
    below.water(weather).flow == a.flow + b.flow
      and below.water(weather).load(flavor) == a.load(flavor) + b.load(flavor)
      and is_rounding(
        below.taste(weather).percent(flavor),
        a.load(flavor) + b.load(flavor),
        100 * (a.flow + b.flow),
      )
  }
}

// Rain changes how much a spring gives, but never its taste, so home can always be recognized.
pub proof fn springs_keep_their_taste(stream: Reach, weather: Weather) {
  claim if stream.source is :spring(spring) { stream.taste(weather) == spring.taste }
}
