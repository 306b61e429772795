// Flavor made visible. A current is drawn as ribbons of the four colors. Their number follows its
// share of the flow, and their colors follow its taste.
import math { pi }
import ../brush { Brush }
import ../color
import ../rules/channel { Channel, Lane }
import ../rules/easing { between, ramp, scatter }
import ../rules/point { Point }
import ../rules/river { Side }
import ../rules/taste { Flavor, Taste }
import ./camera { Camera }

// The two currents at a fork share this many ribbons in each meter of river.
const ribbons_in_a_row = 13.0
const ribbon_length = 3.6

// The water that comes down `source`. Unless that runs into the sea, it joins one side of a pool.
pub data Current { taste: Taste, share: F64, source: Channel, joins: (Channel, Side)? }

// Paints one row of ribbons. The rows move downstream, and `row` stays the same as `z` changes.
pub fn Current.paint_row(self, brush: Brush, eye: Camera, row: F64, z: F64) {
  opacity = @opacity(z) * eye.presence(z)
  if opacity < 0.02 { return }
  key = row + @source.mouth_x
  count = ribbons_in_a_row * @share + scatter(key, 0.0) - 0.5
  for i in 0..count.ceil().to_int_clamped(0, 99) {
    nth = F64(i)
    tint = color.of_flavor(flavor_of_ribbon(@taste, key * 7.0 + nth))
    ribbon = Ribbon { across: scatter(key, nth), height: 0.4 + 3.2 * scatter(nth, key), z }

    // The last ribbon fades in as the flow rises, so that it doesn't appear all at once.
    showing = opacity * ramp(count - nth, 0.3, 0.7)
    haze = 0.24 * showing * ramp(z - eye.z, 7.0, 11.0)
    if i == 0 and haze > 0.0 {
      brush.glow(@spine(ribbon, eye, z), 1.5 * eye.scale(z), tint, haze)
    }

    brush.load(tint.css(0.55 * showing))
    brush.shape(@outline(ribbon, eye))
  }
}

// Steps of the golden ratio spread evenly, so even a few ribbons have nearly the right proportions.
fn flavor_of_ribbon(taste: Taste, number: F64) -> Flavor {
  var rest = 100.0 * (number * 0.6180339887).floor_mod(1.0)
  for flavor in Flavor.all {
    rest -= F64(taste.percent(flavor))
    if rest < 0.0 { return flavor }
  }

  :pine
}

// Midway along each reach, the ribbons of the fork above give way to those of the fork below. A
// stream has no fork above, so its ribbons begin at its spring.
fn Current.opacity(self, z: F64) -> F64 {
  along = z - @source.start
  rising = if @source.branches is none { ramp(along, 37.0, 35.0) } else { ramp(along, 20.0, 10.0) }
  rising * ramp(along + channel.length, 10.0, 20.0)
}

// A current keeps to its own side of the pool, and then spreads across the river.
fn Current.lane(self, z: F64) -> Lane {
  (pool, side) = @joins else return @source.banks(z)
  if z >= @source.start { return @source.banks(z) }
  open = pool.lane(side, z)
  mixed = ramp(z, pool.pool() - 3.0, pool.pool() - 14.0)
  match side {
    :left => Lane { ..open, right: between(min(open.right, pool.head_x - 0.3), open.right, mixed) }
    :right => Lane { ..open, left: between(max(open.left, pool.head_x + 0.3), open.left, mixed) }
  }
}

// `across` goes from 0 to 1 over the current's width.
data Ribbon { across: F64, height: F64, z: F64 }

fn Current.spine(self, ribbon: Ribbon, eye: Camera, z: F64) -> Point {
  lane = @lane(z)
  swirl = 0.9 * z + 0.5 * eye.time + 1.2 * ribbon.height + 3.0 * ribbon.across
  x = between(lane.left + 0.2, lane.right - 0.2, ribbon.across) + 0.17 * swirl.sin()
  eye.see(x, ribbon.height + 0.11 * (1.3 * swirl).cos(), z)
}

// A ribbon is thickest near its head, and tapers to a thread.
fn Current.outline(self, ribbon: Ribbon, eye: Camera) -> List<Point> {
  steps = 12
  spine = List.filled_by(
    steps + 1,
    i => @spine(ribbon, eye, ribbon.z + ribbon_length * F64(i) / F64(steps)),
  )
  var one_edge: List<Point> = [spine[0]], other_edge = List<Point>()
  for i in 1..steps {
    along = spine[i + 1] - spine[i - 1]
    half_width = 0.023 * eye.scale(ribbon.z) * (pi * (F64(i) / F64(steps)).sqrt()).sin()
    aside = Point { x: -along.y, y: along.x } * (half_width / max(along.length(), 0.001))
    one_edge.push(spine[i] + aside)
    other_edge.push(spine[i] - aside)
  }

  one_edge + [spine[steps]] + other_edge.reversed()
}

test "the ribbons' colors are in the proportions of the taste" {
  taste = Taste { peat: 55, chalk: 0, iron: 15, pine: 30 }
  flavors = List.filled_by(100, i => flavor_of_ribbon(taste, F64(i)))
  for flavor in Flavor.all {
    expect (flavors.count(found => found == flavor) - taste.percent(flavor)).abs() <= 2
  }
}
