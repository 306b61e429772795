// Grows a river from its number. This only proposes rivers, and homing.stet judges them.
import math { tau }
import random { Rng }
import ./basin { Basin }
import ./homing { Margin, Quest }
import ./names
import ./point { Point }
import ./river { Reach, Spring }
import ./taste { Flavor, Taste }

// `forks` is how many there are on the way home, and `radius` is the basin's, in kilometers.
// A home that's nearly all one flavor is easy to find, so no flavor of it may be above `purest`.
pub table Level | label: Str | springs: Int | forks: Int | margin: Margin | purest: Int
    | radius: F64 {
  small | "Small river" | 9  | 3 | 10 | 85 | 8.0
  long  | "Long river"  | 20 | 5 | 6  | 55 | 12.0
  great | "Great river" | 34 | 6 | 3  | 45 | 16.0
}

pub const river_count = 9999
pub type RiverNumber = Int where 1 <= it <= river_count

// Where one kind of land is centered.
pub data Land { flavor: Flavor, center: Point }

pub data Watershed { number: RiverNumber, level: Level, lands: List<Land>, quest: Quest }

// The same number and level always give the same river, with the same home. So this, and all that
// it calls, keeps to the methods of Rng that Stet promises not to change: next, below, float and
// shuffle.
pub fn Watershed.new(number: RiverNumber, level: Level) -> Watershed {
  var rng = random.stream(number, Int(level))
  loop {
    lands = scatter_lands(level.radius, edit rng)
    var ground = Ground { lands, radius: level.radius, rng: random.new(rng.next()) }
    whole_river = ground.grow(Basin(level.radius), level.springs, names.for_river(edit rng))
    var ways = whole_river.ways_to_springs().filter(way => way.size == level.forks)
    rng.shuffle(edit ways)
    for way in ways {
      quest = homing.choose_home(whole_river, way, level.margin) else continue
      if Flavor.all.any(flavor => quest.home.taste.percent(flavor) > level.purest) { continue }
      return Watershed { number, level, lands, quest }
    }
  }
}

// The four lands lie in a ring round the middle of the basin.
fn scatter_lands(radius: F64, edit rng: Rng) -> List<Land> {
  var flavors: List<Flavor> = Flavor.all.map(flavor => flavor)
  rng.shuffle(edit flavors)
  twist = 0.25 + rng.float() * 0.5
  List.filled_by(flavors.size, i => {
    angle = (F64(i) + twist) * tau / 4.0
    center = Point { x: 0.68 * angle.cos(), y: 1.0 + 0.68 * angle.sin() } * radius
    Land { flavor: flavors[i], center }
  })
}

type Ground { lands: List<Land>, radius: F64, rng: Rng, used_names: Set<Text> = Set() }

// The larger branch at each fork keeps the name, and the smaller is given a new one.
fn Ground.grow(edit self, area: Basin, springs: Int, inherited: Text?) -> Reach {
  lean = 0.15 + 0.7 * @rng.float()
  on_right = (lean * F64(springs)).round().to_int_clamped(1, max(1, springs - 1))
  right_share = if springs == 1 { 0.5 } else { F64(on_right) / F64(springs) }

  // A reach with many springs forks early, to leave room for them.
  along = (0.6 + 0.3 * @rng.float()) / F64(springs).pow(0.55)
  (left_area, right_area) = area.divide(right_share, along)
  head = left_area.outlet
  name = inherited else names.for_tributary(@land_at(head), springs, edit @used_names, edit @rng)
  if springs == 1 {
    spring = Spring { dry_flow: 180 + @rng.below(521), taste: @taste_at(head) }
    return Reach { name, mouth: area.outlet, head, source: :spring(spring) }
  }

  (on_left, upstream) = (springs - on_right, head - area.outlet)
  left_name = if on_left >= on_right { some(name) } else { none }
  right_name = if on_left < on_right { some(name) } else { none }
  left = @grow(left_area.upstream_part(upstream), on_left, left_name)
  right = @grow(right_area.upstream_part(upstream), on_right, right_name)
  Reach { name, mouth: area.outlet, head, source: :fork(left, right) }
}

fn Ground.land_at(self, place: Point) -> Flavor {
  @lands.min_by(land => (land.center - place).length())?.flavor else panic("there are no lands")
}

// A spring tastes mostly of the lands that are near it, and partly of its own patch of ground.
fn Ground.taste_at(edit self, place: Point) -> Taste {
  var parts = [0; 4]
  for land in @lands {
    distance = (land.center - place).length() / @radius
    weight = (-2.2 * distance * distance).exp() * (0.4 + @rng.float()) + 0.6 * @rng.float().powi(2)
    parts[Int(land.flavor)] = 40 + (1000.0 * weight).to_int_clamped(0, 2000)
  }

  taste.blend(parts[0], parts[1], parts[2], parts[3])
}
