// The part of the river that can be seen from one place.
import ../rules/channel { Channel }
import ../rules/game { channel_at }
import ../rules/river { Reach, Side }

pub data Surroundings { channels: List<Channel> }

// She can't see as far as a reach is long, so the reach at `z` and its two branches are enough.
pub fn Surroundings.new(whole_river: Reach, route: [Side], z: F64) -> Surroundings {
  turns = route[..(z / channel.length).floor().to_int_clamped(0, route.size)]
  Surroundings {
    channels: ways_from(whole_river, turns, 1).map(way => channel_at(whole_river, way)),
  }
}

// These turns, and each way to go on from them through up to `forks` more forks.
fn ways_from(whole_river: Reach, turns: [Side], forks: Int) -> List<List<Side>> {
  if whole_river.follow(turns) is none { return [] }
  var ways: List<List<Side>> = [turns]
  if forks > 0 {
    for side in Side.all {
      ways.append(ways_from(whole_river, turns + [side], forks - 1))
    }
  }

  ways
}

// The channels that a line straight across the river would cut.
pub fn Surroundings.channels_at(self, z: F64) -> List<Channel> {
  @channels.filter(found => found.start <= max(z, 0.0) < found.start + channel.length)
}
