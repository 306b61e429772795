// The open water, the surface overhead, and the sunlight that comes through it.
import browser
import ../brush { Brush }
import ../color { rgb }
import ../rules/easing { scatter }
import ../rules/point { Point }
import ./camera { Camera, surface }

const sunlight = rgb(226, 250, 232)

// `sun` is 1 on a clear day, and less under cloud.
pub fn paint_water(brush: Brush, eye: Camera, sun: F64) {
  fill = brush.pen.create_linear_gradient(0, 0, 0, eye.see(0.0, surface, eye.z + camera.farthest).y)
  fill.add_color_stop(0, eye.haze.toward(sunlight, 0.5 * sun).css())
  fill.add_color_stop(1, eye.haze.css())
  brush.pen.fill_style = fill
  brush.pen.fill_rect(0, 0, eye.width, eye.height)
}

// The ripples above one slice of the river, and the dapples that they throw on its bed.
pub fn paint_ripples(brush: Brush, eye: Camera, z: F64, sun: F64) {
  spacing = 2.0
  in_view = (eye.width / 2.0 / eye.scale(z) / spacing).to_int_clamped(0, 4) + 1
  for (height, brightness) in [(surface, 1.0), (0.0, 0.25)] {
    brush.load(sunlight.css(brightness * eye.presence(z) * (0.06 + 0.14 * sun)))
    for i in -in_view..=in_view {
      key = (eye.x / spacing).floor() + F64(i)
      phase = eye.time * 1.1 + 40.0 * scatter(z, key)
      x = (key + scatter(key, z)) * spacing + 0.3 * phase.cos()
      size = eye.scale(z) * (0.25 + 0.6 * phase.sin())
      if size > 0.0 {
        brush.oval(eye.see(x, height, z + scatter(key, -z)), size, 0.07 * size)
      }
    }
  }
}

pub fn paint_sunbeams(brush: Brush, eye: Camera, sun: F64) {
  depth = 0.8 * eye.height
  for i in 0..7 {
    key = F64(i)
    top = eye.width * (0.22 + 0.1 * key + 0.03 * (eye.time * 0.3 + key * 2.0).sin())
    bottom = top + (top - 0.85 * eye.width) * 0.6
    half = eye.height * (0.008 + 0.03 * scatter(key, 3.0))
    fill = brush.pen.create_linear_gradient(0, 0, 0, depth)
    fill.add_color_stop(0, sunlight.css(sun * (0.1 + 0.07 * (eye.time * 0.7 + key * 4.0).sin())))
    fill.add_color_stop(1, sunlight.css(0.0))
    brush.trace([
      Point { x: top - half },
      Point { x: top + half },
      Point { x: bottom + 3.0 * half, y: depth },
      Point { x: bottom - 3.0 * half, y: depth },
    ])
    brush.pen.fill_style = fill
    brush.pen.fill()
  }
}

// Raindrops, seen from below as rings that spread on the surface. `rain` goes from 0 to 1.
pub fn paint_rain(brush: Brush, eye: Camera, z: F64, rain: F64) {
  if z - eye.z > 18.0 { return }
  for i in 0..(9.0 * rain).round().to_int_clamped(0, 9) {
    drops = 1.3 * eye.time + 10.0 * scatter(z, F64(i))
    age = drops - drops.floor()

    // Each drop stays where it fell, but the pattern repeats so that it's always overhead.
    x = (18.0 * scatter(drops.floor() + z, F64(i)) - eye.x).floor_mod(18.0) + eye.x - 9.0
    (center, scale) = (eye.see(x, surface, z + scatter(F64(i), z)), eye.scale(z))
    paint = sunlight.css(0.7 * (1.0 - age) * eye.presence(z))
    brush.ring(center, 0.5 * age * scale, 0.12 * age * scale, 0.016 * scale, paint)
  }
}
