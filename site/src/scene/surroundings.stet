// The part of the river that can be seen from one place.
import ../rules/channel { Channel, channel_at }
import ../rules/river { Reach, Side, stays_in }
import ../rules/weather { Weather }
import ./current { Current }

pub data Surroundings { channels: List<Channel>, currents: List<Current> }

// She can't see as far as a reach is long, so the reach at `z` and its two branches are enough,
// with the currents that run into them.
pub fn Surroundings.new(whole_river: Reach, route: [Side], z: F64, sky: Weather) -> Surroundings {
  proved require stays_in(whole_river, route)

  turns = turns_below(z, route)
  Surroundings {
    channels: ways_from(whole_river, turns, 1).map(way => channel_at(whole_river, way)),
    currents: ways_from(whole_river, turns, 2)
      .filter_map(way => current_from(whole_river, way, sky)),
  }
}

// The part of a route that leads to the reach at `z`.
pub fn turns_below(z: F64, route: [Side]) -> [Side] {
  route[..(z / channel.length).floor().to_int_clamped(0, route.size)]
}

fn current_from(whole_river: Reach, turns: [Side], sky: Weather) -> Current? {
  water = (try whole_river.follow(turns)).water(sky)
  alone = Current {
    taste: water.taste(),
    share: 1.0,
    source: channel_at(whole_river, turns),
    joins: none,
  }

  side = turns.last() else return alone
  below = turns[..turns.size - 1]
  share = F64(water.flow) / F64((try whole_river.follow(below)).water(sky).flow)
  Current { ..alone, share, joins: (channel_at(whole_river, below), side) }
}

// These turns, and each way to go on from them through up to `forks` more forks.
fn ways_from(whole_river: Reach, turns: [Side], forks: Int) -> List<List<Side>> {
  claim every way in result { stays_in(whole_river, way) }

  if whole_river.follow(turns) is none { return [] }
  var ways: List<List<Side>> = [turns]
  if forks > 0 {
    for side in Side.all {
      ways.append(ways_from(whole_river, turns + [side], forks - 1))
    }
  }

  ways
}

// The channels that a line straight across the river would cut.
pub fn Surroundings.channels_at(self, z: F64) -> List<Channel> {
  @channels.filter(found => found.start <= max(z, 0.0) < found.start + channel.length)
}
