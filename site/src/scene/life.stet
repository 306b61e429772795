// The small things that she passes: shoals of fry, bubbling springs, and the eggs at the end.
import ../brush { Brush }
import ../color { rgb }
import ../rules/easing { ramp, scatter }
import ../rules/point { Point }
import ./camera { Camera, surface }

const silver = rgb(206, 232, 236)
const roe = rgb(255, 138, 70)
const egg_radius = 0.045

// A small fish that faces right, as (x, y) in body lengths.
const fry = [(0.5, 0.0), (0.25, 0.11), (-0.05, 0.1), (-0.35, 0.02), (-0.52, 0.13), (-0.47, 0.0)]

// Some slices have a shoal, which patrols from side to side.
pub fn paint_shoal(brush: Brush, eye: Camera, center: F64, width: F64, z: F64) {
  if scatter(z, 11.0) > (if z < 0.0 { 0.6 } else { 0.1 }) { return }
  brush.load(eye.misted(silver, z).css(0.75 * eye.presence(z)))
  for i in 0..9 {
    key = F64(i)
    phase = 0.18 * eye.time + 20.0 * scatter(z, 12.0) + 3.0 * scatter(z, key) / width
    y = 2.2 + 0.8 * scatter(z, 13.0) + 0.8 * scatter(key, z) + 0.04 * (2.0 * eye.time + key).sin()
    middle = eye.see(center + 0.35 * width * phase.sin(), y, z)
    (facing, size) = ((4.0 * phase.cos()).clamp(-1.0, 1.0), 0.3 * eye.scale(z))
    back = fry.map(((along, up)) => middle + Point { x: along * facing, y: -up } * size)
    belly = fry.map(((along, up)) => middle + Point { x: along * facing, y: up } * size)
    brush.shape(back + belly.reversed())
  }
}

// Bubbles rise from the gravel where a stream begins.
pub fn paint_spring(brush: Brush, eye: Camera, x: F64, z: F64) {
  brush.glow(eye.see(x, 0.6, z), 2.4 * eye.scale(z), silver, 0.3 * eye.presence(z))
  for i in 0..40 {
    key = F64(i)
    risen = (eye.time * (0.15 + 0.15 * scatter(key, 1.0)) + scatter(key, 2.0)).floor_mod(1.0)
    aside = (0.3 + 1.8 * risen) * (scatter(key, 3.0) - 0.5) + 0.05 * (20.0 * risen + key).sin()
    radius = (0.02 + 0.06 * scatter(key, 4.0)) * eye.scale(z)
    paint = silver.css(0.7 * eye.presence(z) * ramp(risen, 1.0, 0.8))
    brush.ring(eye.see(x + aside, risen * surface, z), radius, radius, 0.3 * radius, paint)
  }
}

// Her eggs drift from `vent` onto the bed around (x, z), as `laid` goes from 0 to 1. One in 35 is
// drawn, each with its own small shadow.
pub fn paint_eggs(brush: Brush, eye: Camera, vent: Point, x: F64, z: F64, eggs: Int, laid: F64) {
  count = eggs / 35
  scale = eye.scale(z)
  brush.glow(eye.see(x, 1.0, z), 6.0 * scale, rgb(255, 206, 130), 0.4 * laid)
  brush.glow(eye.see(x, 0.1, z), 1.5 * scale, roe, 0.5 * laid)
  radius = egg_radius * scale
  spots = List.filled_by(count, i => {
    (out, angle) = (0.075 * F64(i).sqrt(), 2.39996 * F64(i))
    (F64(i), eye.see(x + out * angle.cos(), 0.0, z + 0.7 * out * angle.sin()))
  })

  // The farthest go first, so that the nearer ones lie in front of them.
  for (nth, bed) in spots.sorted_by(spot => spot.1.y) {
    released = 0.75 * nth / F64(count)
    if laid <= released { continue }
    settled = ramp(laid, released, released + 0.2)
    egg = vent.toward(bed - Point { y: radius }, settled)
    brush.load(rgb(40, 14, 4).css(0.45 * settled))
    brush.oval(bed - Point { y: 0.3 * radius }, 1.2 * radius, 0.6 * radius)
    brush.load((roe * (0.8 + 0.2 * scatter(nth, 0.0))).css())
    brush.oval(egg, radius, radius)
    brush.load("#ffe9c4")
    brush.oval(egg + Point { x: 0.014, y: -0.016 } * scale, 0.013 * scale, 0.013 * scale)
  }
}
