// The shape of a reach under water, in meters. x runs to her right, and z runs upstream. Every
// reach takes the same short swim, however long it is on the map.
import ./easing { between, ramp }
import ./river { Reach, Side, stays_in }

pub const length = 40.0

// The rock that divides a fork reaches this far to each side of its middle.
const divider = 0.9

// Open water, from one edge to the other.
pub data Lane { left: F64, right: F64 }

pub fn Lane.middle(self) -> F64 { (@left + @right) / 2.0 }

// A channel bends from its mouth to its head. There it ends at a spring, or widens into a pool that
// has room for both branches, whose widths are in `branches`.
pub data Channel { start: F64, mouth_x: F64, head_x: F64, width: F64, branches: (F64, F64)? }

pub fn from_the_sea(reach: Reach) -> Channel { shaped_for(reach, 0.0, 0.0, 0.0) }

fn Channel.branch(self, side: Side, reach: Reach) -> Channel {
  mouth_x = @head_x + sign(side) * (divider + width_of(reach) / 2.0)
  shaped_for(reach, @start + length, mouth_x, mouth_x + sign(side) * 7.0)
}

// The channel of the reach that these turns lead to.
pub fn channel_at(whole_river: Reach, turns: [Side]) -> Channel {
  proved require stays_in(whole_river, turns)

  var found = from_the_sea(whole_river)
  for i, turn in turns {
    proof river.first_turns_stay_in(whole_river, turns, i + 1)
    found = found.branch(turn, whole_river.at(turns[..i + 1]))
  }

  found
}

// The two reaches that she's swimming between. `side` is the upper one's side of the fork.
pub data Passage { lower: Channel, upper: Channel, side: Side, is_upstream: Bool }

// The passage through the last of these turns.
pub fn passage_into(whole_river: Reach, turns: [Side], is_upstream: Bool) -> Passage {
  proved require stays_in(whole_river, turns) and not turns.is_empty()

  last = turns.size - 1
  proof river.first_turns_stay_in(whole_river, turns, last)
  (lower, upper) = (channel_at(whole_river, turns[..last]), channel_at(whole_river, turns))
  Passage { lower, upper, side: turns[last], is_upstream }
}

pub table sign(side: Side) -> F64 {
  :left  => -1.0
  :right => 1.0
}

fn shaped_for(reach: Reach, start: F64, mouth_x: F64, head_x: F64) -> Channel {
  branches = match reach.source {
    :fork(left, right) => some((width_of(left), width_of(right)))
    :spring(_) => none
  }

  Channel { start, mouth_x, head_x, width: width_of(reach), branches }
}

fn width_of(reach: Reach) -> F64 { 2.6 + 0.05 * F64(reach.water(:dry).flow).sqrt() }

// Where she holds still, just below the fork or the spring.
pub fn Channel.pool(self) -> F64 { @start + 33.0 }

pub fn Channel.center(self, z: F64) -> F64 {
  between(@mouth_x, @head_x, ramp(z - @start, 0.0, 22.0))
}

// All the water from bank to bank.
pub fn Channel.banks(self, z: F64) -> Lane {
  along = z - @start
  estuary = 40.0 * ramp(z, 14.0, -40.0)
  half = @width / 2.0 + estuary
  (left, right) = @branches else {
    closing = between(half, -2.5, ramp(along, 37.0, 46.0))
    return Lane { left: @center(z) - closing, right: @center(z) + closing }
  }

  widening = ramp(along, 18.0, 30.0)
  Lane {
    left: @center(z) - between(half, left + divider, widening),
    right: @center(z) + between(half, right + divider, widening),
  }
}

// The water that leads to one branch. It's the whole river until the divider closes in.
pub fn Channel.lane(self, side: Side, z: F64) -> Lane {
  whole = @banks(z)
  if @branches is none { return whole }
  closing = ramp(z, @pool() + 1.0, @start + length - 0.5)
  match side {
    :left => Lane { ..whole, right: between(whole.right, @head_x - divider, closing) }
    :right => Lane { ..whole, left: between(whole.left, @head_x + divider, closing) }
  }
}
