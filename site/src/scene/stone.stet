// Pebbles and boulders, each a dark lump with a lit top.
import math { tau }
import ../brush { Brush }
import ../color { Color, rgb }
import ../rules/easing { scatter }
import ../rules/point { Point }
import ./camera { Camera }

pub const slate = rgb(44, 68, 76)
pub const sandstone = rgb(98, 94, 74)

pub data Stone { x: F64, y: F64, z: F64, radius: F64 }

pub fn Stone.paint(self, brush: Brush, eye: Camera) {
  paint_all(brush, eye, [self], slate.toward(sandstone, scatter(@x, @z)) * 0.85)
}

// Paints stones of one color, which are all about as far away.
pub fn paint_all(brush: Brush, eye: Camera, stones: [Stone], tint: Color) {
  seen = stones.filter(one => one.is_seen(eye))
  z = seen.first()?.z else return
  brush.load(eye.misted(tint * 0.5, z).css())
  for one in seen { brush.shape(one.outline(eye, 1.0, 0.7, 0.0)) }
  brush.load(eye.misted(tint, z).css())
  for one in seen { brush.shape(one.outline(eye, 0.84, 0.48, 0.19)) }
}

fn Stone.is_seen(self, eye: Camera) -> Bool {
  scale = eye.scale(@z)
  @radius > 0.005 * (@z - eye.z) and ((@x - eye.x).abs() - 1.2 * @radius) * scale < eye.width / 2.0
}

// The last three parameters are in radii.
fn Stone.outline(self, eye: Camera, wide: F64, tall: F64, raised: F64) -> List<Point> {
  corners = 8
  List.filled_by(corners, i => {
    angle = tau * (F64(i) + 0.8 * scatter(@x, F64(i))) / F64(corners)
    eye.see(@x + @radius * wide * angle.cos(), @y + @radius * (raised + tall * angle.sin()), @z)
  })
}
