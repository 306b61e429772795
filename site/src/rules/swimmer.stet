// How her body moves. She swims by herself from one pool to the next, and the player steers her
// from side to side.
import math { pi, tau }
import ./channel { Channel, Lane, Passage }
import ./easing { approach, between }
import ./river { Side }

const cruising_speed = 8.0
const drifting_speed = 4.0

// She keeps this far from the banks.
const clearance = 0.7

// Within this distance of the seam between two currents, she can't tell one from the other.
const seam = 0.7

// `toward` is a place across the river, from -1 at the left bank to 1 at the right.
pub type Steering = free | held(Side) | toward(F64)

// Where she goes to taste a current. That's a little under half way to its bank, which is well
// clear of the seam, even if the branch is a narrow one.
pub fn into_current(side: Side) -> Steering { :toward(0.45 * channel.sign(side)) }

pub type Swimmer {
  pub readonly x: F64 = 0.0,
  pub readonly z: F64 = -14.0,
  // In radians, clockwise from straight upstream.
  pub readonly heading: F64 = 1.1,
  pub readonly tail_beat: F64 = 0.0,
  pub steering: Steering = :free,
  sideways: F64 = 0.0,
  forward: F64 = 0.0,
  goal: Channel,
  passage: Passage? = none,
}

pub fn at_sea(estuary: Channel) -> Swimmer { Swimmer { goal: estuary } }

pub fn Swimmer.set_off(edit self, passage: Passage) {
  @goal = if passage.is_upstream { passage.upper } else { passage.lower }
  @passage = passage
  if @steering is :toward(_) { @steering = :free }
}

pub fn Swimmer.is_in_pool(self) -> Bool { (@goal.pool() - @z).abs() < 1.0 }

// The unmixed current that she's holding in, if any.
pub fn Swimmer.current(self) -> Side? {
  across = @x - @goal.head_x
  if not @is_in_pool() or @goal.branches is none or across.abs() < seam { return none }
  if across < 0.0 { :left } else { :right }
}

// Keeps her tail moving while she goes nowhere.
pub fn Swimmer.idle(edit self, seconds: F64) { @tail_beat += 5.0 * seconds }

// She glides to a halt, and then her tail hardly stirs.
pub fn Swimmer.rest(edit self, seconds: F64) {
  beat = @tail_beat
  @steering = :free
  @swim(seconds)
  @tail_beat = beat + seconds
}

pub fn Swimmer.swim(edit self, seconds: F64) {
  @forward = approach(@forward, @wanted_forward(), 5.0, seconds)
  @sideways = approach(@sideways, @wanted_sideways(), 7.0, seconds)
  pool = @goal.pool()
  @z = (@z + @forward * seconds).clamp(min(@z, pool), max(@z, pool))
  open = @open_water(@z)
  @x = (@x + @sideways * seconds).clamp(open.left + clearance, open.right - clearance)
  @tail_beat += (6.0 + 1.1 * @forward.abs() + @sideways.abs()) * seconds
  turn = (@wanted_heading() - @heading + pi).floor_mod(tau) - pi
  @heading = approach(@heading, @heading + turn, 4.0, seconds)
}

fn Swimmer.open_water(self, z: F64) -> Lane {
  passage = @passage else return @goal.banks(z)
  if z < passage.upper.start { passage.lower.lane(passage.side, z) } else { passage.upper.banks(z) }
}

fn Swimmer.water_ahead(self) -> Lane { @open_water(@z + (@goal.pool() - @z).clamp(-5.0, 5.0)) }

// She slows down to cross over, if the way ahead isn't open from where she is.
fn Swimmer.wanted_forward(self) -> F64 {
  ahead = @water_ahead()
  limit = if ahead.left < @x < ahead.right { cruising_speed } else { cruising_speed / 3.0 }
  (2.0 * (@goal.pool() - @z)).clamp(-limit, limit)
}

fn Swimmer.wanted_sideways(self) -> F64 {
  ahead = @water_ahead()
  is_near_pool = (@goal.pool() - @z).abs() < 18.0 and @z < @goal.pool() + 1.0
  middle = if is_near_pool { @goal.head_x } else { ahead.middle() }
  target = match @steering {
    :held(side) => return channel.sign(side) * drifting_speed
    :toward(across) if across < 0.0 => between(middle, ahead.left, -across)
    :toward(across) => between(middle, ahead.right, across)
    :free => if @is_in_pool() { @x } else { middle }
  }

  (2.5 * (target - @x)).clamp(-drifting_speed, drifting_speed)
}

// At rest she noses into the current at a slant, on whichever side she last turned to.
fn Swimmer.wanted_heading(self) -> F64 {
  if @forward < -1.5 { return @sideways.atan2(@forward) }
  slant = if @is_in_pool() { (2.6).copysign(@heading.sin()) } else { 0.0 }
  (@sideways + slant).atan2(@forward + 2.0)
}
