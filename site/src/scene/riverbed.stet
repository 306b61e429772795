// The bed and the banks. They're drawn as slices across the river, like the flats on a stage.
import ../brush { Brush }
import ../color { Color, rgb }
import ../rules/channel { Channel, Lane }
import ../rules/easing { between, ramp, scatter }
import ../rules/point { Point }
import ./camera { Camera, surface }
import ./stone { Stone, sandstone, slate }

pub data Slice { z: F64, lanes: List<Lane> }

pub fn Slice.new(channels: [Channel], z: F64) -> Slice {
  var lanes = List<Lane>()
  for cut in channels {
    (left, right) = (cut.lane(:left, z), cut.lane(:right, z))
    if left.right < right.left and cut.branches is not none {
      lanes.extend([left, right])
    } else {
      lanes.push(cut.banks(z))
    }
  }

  Slice { z, lanes }
}

// The ground rises with the distance from open water.
fn Slice.ground(self, x: F64) -> F64 {
  var ashore = 10.0
  for lane in @lanes { ashore = min(ashore, max(lane.left - x, x - lane.right)) }
  ledge = 0.3 * (@z * 1.9).sin() + 0.25 * (@z * 0.7 + x * 2.3).sin()
  ripple = 0.07 * (x * 1.3 + @z * 2.1).sin()
  min(surface, ripple + surface * ramp(ashore + ledge, -0.9, 2.6))
}

pub fn Slice.paint(self, brush: Brush, eye: Camera) {
  @paint_ground(brush, eye)
  for lane in @lanes {
    if lane.left >= lane.right { continue }
    @paint_gravel(brush, eye, lane)
    @paint_edge(brush, eye, lane.left, -1.0)
    @paint_edge(brush, eye, lane.right, 1.0)
  }
}

fn Slice.paint_ground(self, brush: Brush, eye: Camera) {
  step = 0.4
  reach = eye.width / 2.0 / eye.scale(@z) + step
  first = ((eye.x - reach) / step).floor() * step
  var outline = List.filled_by((2.0 * reach / step).to_int_clamped(0, 400) + 3, i => {
    x = first + F64(i) * step
    eye.see(x, @ground(x), @z)
  })

  // Nearer slices cover everything below this.
  foot = min(eye.height, eye.see(0.0, -0.2, @z - 3.0).y)
  outline.extend([Point { x: eye.width + 99.0, y: foot }, Point { x: -99.0, y: foot }])
  brush.load(eye.misted(rgb(16, 42, 46) * (0.88 + 0.24 * scatter(@z, 1.0)), @z).css())
  brush.shape(outline)
}

fn Slice.paint_gravel(self, brush: Brush, eye: Camera, lane: Lane) {
  for (offset, tint) in [(0.0, slate), (100.0, sandstone)] {
    gravel = List.filled_by((1.4 * (lane.right - lane.left)).to_int_clamped(0, 35), nth => {
      key = offset + F64(nth) + lane.left
      x = between(lane.left, lane.right, scatter(@z, key))
      Stone {
        x,
        y: 0.05,
        z: @z - 0.8 * scatter(key, x),
        radius: 0.06 + 0.25 * scatter(key, @z).powi(4),
      }
    })

    stone.paint_all(brush, eye, gravel, tint)
  }
}

// Boulders and weed line each bank. `outward` is -1 on the left and 1 on the right.
fn Slice.paint_edge(self, brush: Brush, eye: Camera, edge: F64, outward: F64) {
  for up_the_bank in [1.5, 0.7, 0.0] {
    x = edge + outward * (up_the_bank + 0.5 * scatter(@z, outward + up_the_bank))
    radius = 0.25 + 0.6 * scatter(x, @z).powi(2)
    Stone { x, y: min(@ground(x), surface - radius), z: @z, radius }.paint(brush, eye)
  }

  if scatter(@z, 5.0 * outward) < 0.45 {
    root = edge - outward * 0.9 * scatter(@z, 7.0 * outward)
    paint_weed(brush, eye, root, @z - 0.5, 1.0 + 1.8 * scatter(root, @z))
  }
}

// A tuft of blades, which sway in the current.
pub fn paint_weed(brush: Brush, eye: Camera, x: F64, z: F64, height: F64) {
  green = rgb(16, 70, 54).toward(rgb(62, 116, 62), scatter(x, z))
  brush.load(eye.misted(green, z).css(ramp(z - eye.z, 1.5, 3.5)))
  for blade in 0..4 {
    key = F64(blade) + x
    (tall, lean) = (height * (0.55 + 0.45 * scatter(key, z)), 0.8 * (scatter(z, key) - 0.5))
    outline = List.filled_by(21, i => {
      up = 1.0 - F64((i - 10).abs()) / 10.0
      sway = up * (lean + 0.16 * (eye.time * 1.4 + key * 2.0 - up * tall * 2.2).sin())
      half_width = 0.06 * (0.5 + 2.64 * up).sin()
      eye.see(x + sway + half_width.copysign(F64(i - 10)), up * tall, z)
    })

    brush.shape(outline)
  }
}

// The pile of boulders on which the river splits. It narrows toward the top.
pub fn paint_divider(brush: Brush, eye: Camera, x: F64, z: F64) {
  for i in reverse 0..14 {
    up = 0.3 * F64(i)
    across = (0.9 - 0.13 * up) * (2.4 * F64(i) + z).sin()
    Stone { x: x + across, y: up, z, radius: 0.5 + 0.4 * scatter(up, z) }.paint(brush, eye)
  }
}
