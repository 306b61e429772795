// Paints the underwater view, from the farthest slice of the river to the nearest.
import ../brush { Brush }
import ../color { Color, rgb }
import ../rules/channel { Channel, channel_at }
import ../rules/easing { approach, ramp }
import ../rules/game { Game, Place }
import ../rules/river
import ../rules/weather { Rain, Weather }
import ./camera { Camera }
import ./life
import ./light
import ./riverbed { Slice }
import ./salmon { Pose }
import ./surroundings { Surroundings }

const sea = rgb(22, 104, 150)
const fresh_water = rgb(6, 96, 104)

// In meters a second.
const current_speed = 1.6

// The parts of the view that lag behind the game, so that nothing in it changes with a jolt.
pub type Scene {
  x: F64 = 0.0,
  haze: Color = sea,
  rain: F64 = 0.0,
  time: F64 = 0.0,
  // How far the water has run, in meters.
  carried: F64 = 0.0,
  eggs_laid: F64 = 0.0,
  wear: F64 = 0.0,
  her_height: F64 = height_at(:at_sea),
}

pub fn Scene.new() -> Scene { Scene {} }

pub fn Scene.follow(edit self, run: Game, seconds: F64) {
  @x = approach(@x, viewpoint(run), 4.0, seconds)
  stain = color.of_taste(run.journey.reach().taste(run.sky()))
  haze = sea.toward(fresh_water.toward(stain, 0.16), ramp(run.salmon.z, -10.0, 20.0))
  @haze = @haze.toward(haze * (1.0 - 0.35 * @rain), approach(0.0, 1.0, 1.5, seconds))
  @rain = approach(@rain, heaviness(run.sky()), 0.8, seconds)
  @carried += current_speed * (1.0 + @rain) * seconds
  @eggs_laid = if run.place == :at_home { approach(@eggs_laid, 1.0, 0.7, seconds) } else { 0.0 }
  used = 1.0 - F64(run.journey.strength) / F64(run.journey.started_with)
  @wear = approach(@wear, used, 1.0, seconds)
  @her_height = approach(@her_height, height_at(run.place), 0.9, seconds)
  @time += seconds
}

// In meters above the bed. She goes down to lay her eggs, and sinks right onto it when she's spent.
table height_at(place: Place) -> F64 {
  :at_home => 0.95
  :spent   => 0.28
  else     => 1.35
}

// From 0 when it's dry to 1 in a downpour.
fn heaviness(sky: Weather) -> F64 {
  :rain(falling, _) = sky else return 0.0
  F64(falling.swell) / F64(Rain.downpour.swell)
}

// The view follows her, but stays off the banks on a bend. In a pool it leans toward the middle, to
// keep both branches in sight.
fn viewpoint(run: Game) -> F64 {
  (her, z) = (run.salmon, run.salmon.z - camera.behind_her)
  whole_river = run.journey.quest.river
  turns = surroundings.turns_below(z, run.route)
  proof river.first_turns_stay_in(whole_river, run.route, turns.size)
  here = channel_at(whole_river, turns)
  lean = if her.is_in_pool() { (0.5 * (here.head_x - her.x)).clamp(-1.0, 1.0) } else { 0.0 }
  (her.x + lean).clamp(here.banks(z).left + 0.8, here.banks(z).right - 0.8)
}

fn Scene.sun(self) -> F64 { 1.0 - 0.75 * @rain }

pub fn Scene.paint(self, brush: Brush, width: F64, height: F64, run: Game) {
  eye = Camera {
    x: @x,
    z: run.salmon.z - camera.behind_her,
    width,
    height,
    haze: @haze,
    time: @time,
  }

  quest = run.journey.quest
  around = in_view(run)
  light.paint_water(brush, eye, @sun())
  var z = (eye.z + camera.farthest).floor()
  while z > eye.z + camera.nearest {
    @paint_slice(brush, eye, around, z)
    z -= 1.0
  }

  if run.clutch() is some(clutch) {
    home = channel_at(quest.river, quest.way_home)
    vent = @pose(run).vent(eye)
    life.paint_eggs(brush, eye, vent, home.head_x, home.pool(), clutch.laid, @eggs_laid)
  }

  @pose(run).paint(brush, eye)
  light.paint_sunbeams(brush, eye, @sun())
}

fn in_view(run: Game) -> Surroundings {
  Surroundings(run.journey.quest.river, run.route, run.salmon.z - camera.behind_her, run.sky())
}

// She reddens as she climbs, whether or not she's going the right way.
fn Scene.pose(self, run: Game) -> Pose {
  her = run.salmon
  ripeness = ramp(her.z, 0.0, F64(run.journey.quest.way_home.size) * channel.length)
  y = @her_height * (1.0 + 0.03 * (1.3 * @time).sin())
  Pose {
    x: her.x,
    y,
    z: her.z,
    heading: her.heading,
    tail_beat: her.tail_beat,
    ripeness,
    wear: @wear,
  }
}

fn Scene.paint_slice(self, brush: Brush, eye: Camera, around: Surroundings, z: F64) {
  light.paint_ripples(brush, eye, z, @sun())
  light.paint_rain(brush, eye, z, @rain)

  // The nearest slices fade away, and so don't vanish with a blink.
  brush.set_opacity(ramp(z - eye.z, camera.nearest, camera.nearest + 1.6))
  Slice(around.channels_at(z), z).paint(brush, eye)
  for near in around.channels_at(z) { paint_features(brush, eye, near, z) }
  brush.set_opacity(1.0)

  row = z + @carried.floor()
  for current in around.currents { current.paint_row(brush, eye, row, row - @carried) }
}

fn paint_features(brush: Brush, eye: Camera, near: Channel, z: F64) {
  banks = near.banks(z)
  if z < near.pool() {
    life.paint_shoal(brush, eye, banks.middle(), banks.right - banks.left, z)
  }

  if near.branches is none {
    if z == near.pool() + 4.0 { life.paint_spring(brush, eye, near.head_x, z) }
  } else if z == near.start + channel.length - 1.0 {
    riverbed.paint_divider(brush, eye, near.head_x, z)
  }
}
