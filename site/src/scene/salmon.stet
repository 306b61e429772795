// The salmon. She's a small solid model, so that she can be seen from any side as she turns.
import browser
import math { tau }
import ../brush { Brush }
import ../color { Color, rgb }
import ../rules/easing { between, ramp, scatter }
import ./camera { Camera }
import ../rules/point { Point }

const body_length = 1.9
const rings = 18
const staves = 18
const scar = rgb(226, 220, 200)

// Patches of skin overlap a little, or hairline gaps would show between them.
const overlap = 1.3

// `ripeness` goes from 0, for the silver of the sea, to 1, for the red in which she spawns.
// `wear` is the part of her strength that has gone.
pub data Pose { x: F64, y: F64, z: F64, heading: F64, tail_beat: F64, ripeness: F64, wear: F64 }

// A place on her body. `along` is 0 at her nose and 1 at the root of her tail, and the others are
// in meters from her spine.
data Spot { along: F64, up: F64, out: F64 = 0.0 }
Spot is vector

// A flat patch of her. Markings are `lifted` toward the camera, so that they're drawn over the
// skin.
data Facet { corners: List<Spot>, tint: Color, lifted: F64 = 0.0 }

pub fn Pose.paint(self, brush: Brush, eye: Camera) {
  scale = eye.scale(@z)
  shadow = scale * (0.3 + 0.6 * @heading.sin().abs())
  brush.load("rgba(0,10,16,0.2)")
  brush.oval(eye.see(@x, 0.0, @z), shadow, 0.13 * scale)

  facets = @skin().filter(facet => is_facing(@outline(facet, eye))) + @fins() + markings()
  for (_, facet) in facets.map(one => (one.lifted - @depth(one), one)).sorted_by(pair => pair.0) {
    brush.load(facet.tint.toward(eye.haze, 0.1).css())
    brush.shape(@outline(facet, eye))
  }
}

// Where on the screen her eggs come from.
pub fn Pose.vent(self, eye: Camera) -> Point {
  belly = on_skin(0.68, tau / 2.0)
  (x, z) = @place(belly)
  eye.see(x, @y + belly.up, z)
}

fn Pose.outline(self, facet: Facet, eye: Camera) -> List<Point> {
  facet.corners.map(corner => {
    (x, z) = @place(corner)
    eye.see(x, @y + corner.up, z)
  })
}

// A patch of skin on her far side has its corners the other way round.
fn is_facing(corners: [Point]) -> Bool {
  (corners[2] - corners[0]).cross(corners[3] - corners[1]) < 0.0
}

// Where a spot is in the river. A wave runs down her body, and grows toward the tail.
fn Pose.place(self, spot: Spot) -> (F64, F64) {
  ahead = (0.5 - spot.along) * body_length
  aside = spot.out + (0.015 + 0.11 * spot.along.powi(2)) * (@tail_beat - 4.5 * spot.along).sin()
  (sine, cosine) = (@heading.sin(), @heading.cos())
  (@x + ahead * sine + aside * cosine, @z + ahead * cosine - aside * sine)
}

fn Pose.depth(self, facet: Facet) -> F64 {
  math.sum_of(facet.corners, corner => @place(corner).1) / F64(facet.corners.size)
}

// The spot on her skin at this angle round from her back.
fn on_skin(along: F64, angle: F64) -> Spot {
  head = (1.0 - (1.0 - min(along / 0.4, 1.0)).powi(2)).pow(0.7)
  girth = head * between(0.245, 0.065, ramp(along, 0.38, 1.02))
  Spot { along, up: girth * angle.cos(), out: 0.58 * girth * angle.sin() }
}

fn Pose.skin(self) -> List<Facet> {
  (long, round) = (1.0 / F64(rings), tau / F64(staves))
  List.filled_by(rings * staves, i => {
    (along, angle) = (F64(i / staves) * long, F64(i % staves) * round)
    Facet {
      corners: [
        on_skin(along, angle),
        on_skin(along + overlap * long, angle),
        on_skin(along + overlap * long, angle + overlap * round),
        on_skin(along, angle + overlap * round),
      ],
      tint: @worn(@skin_color(along, (angle + round / 2.0).cos()), along, angle),
    }
  })
}

// `height` is 1 on her back and -1 on her belly.
fn Pose.skin_color(self, along: F64, height: F64) -> Color {
  body = ramp(along, 0.15, 0.24) * ramp(along, 1.05, 0.9)
  flank = rgb(214, 228, 236).toward(rgb(146, 166, 100).toward(rgb(250, 92, 70), body), @ripeness)
  back = rgb(52, 104, 132).toward(rgb(70, 104, 66).toward(rgb(178, 36, 44), body), @ripeness)
  flank.toward(back, ramp(height, 0.0, 1.0)) * between(0.62, 1.0, ramp(height, -1.1, 0.1))
}

// Her color drains, and pale scars spread over her.
fn Pose.worn(self, tint: Color, along: F64, angle: F64) -> Color {
  gray = rgb(1, 1, 1) * (0.27 * (tint.r + tint.g + tint.b))
  blotch = (11.0 * along + 2.0 * (2.0 * angle).sin()).sin()
  toughness = 0.7 + 0.4 * blotch + 0.3 * scatter(along, angle)
  tint.toward(gray, 0.55 * @wear).toward(scar, 0.6 * ramp(@wear, toughness - 0.2, toughness + 0.5))
}

// Each fin is a fan of rays.
fn Pose.fins(self) -> List<Facet> {
  tint = rgb(74, 116, 140).toward(rgb(104, 122, 76), @ripeness)
  red = tint.toward(rgb(168, 48, 48), @ripeness)
  tail = [
    (1.2, 0.28), (1.19, 0.18), (1.16, 0.08), (1.14, 0.0), (1.16, -0.08), (1.19, -0.18),
    (1.2, -0.28),
  ]
  var facets = @fan(Spot { along: 0.94, up: 0.0 }, tail, 0.0, tint)
  dorsal = [(0.38, 0.23), (0.48, 0.43), (0.52, 0.37), (0.56, 0.3), (0.56, 0.2)]
  facets.append(@fan(Spot { along: 0.44, up: 0.23 }, dorsal, 0.0, red))
  facets.append(@fan(Spot { along: 0.8, up: 0.11 }, [(0.87, 0.17), (0.87, 0.08)], 0.0, red))
  facets.append(@fan(Spot { along: 0.7, up: -0.14 }, [(0.8, -0.29), (0.84, -0.09)], 0.0, red))
  for side in [-1.0, 1.0] {
    spread = side * (0.33 + 0.04 * (0.6 * @tail_beat).sin())
    facets.append(
      @fan(on_skin(0.23, side * 2.0), [(0.34, -0.24), (0.37, -0.18), (0.36, -0.12)], spread, tint)
    )
    facets.append(
      @fan(on_skin(0.52, side * 2.6), [(0.6, -0.32), (0.63, -0.24)], 0.5 * spread, tint)
    )
  }

  facets
}

// Each of `tips` is how far along and how far up a ray ends. Wear splits the web between them.
fn Pose.fan(self, root: Spot, tips: [(F64, F64)], out: F64, tint: Color) -> List<Facet> {
  ends = tips.map(((along, up)) => Spot { along, up, out })
  faded = tint.toward(scar, 0.35 * @wear)
  List.filled_by(ends.size - 1, i => {
    edge = (ends[i] + ends[i + 1]) / 2.0
    split = edge + (root - edge) * (0.55 * @wear.powi(2))
    Facet { corners: [root, ends[i], split, ends[i + 1]], tint: faded * (1.0 + 0.14 * F64(i % 2)) }
  })
}

// Her eyes, and the freckles on her back.
fn markings() -> List<Facet> {
  var facets = List<Facet>()
  for side in [-1.0, 1.0] {
    facets.push(Facet {
      corners: patch(0.085, side * 1.2, 0.03),
      tint: rgb(240, 220, 150),
      lifted: 0.06,
    })

    facets.push(Facet {
      corners: patch(0.085, side * 1.2, 0.018),
      tint: rgb(6, 10, 14),
      lifted: 0.07,
    })

    for i in 0..18 {
      corners = patch(0.26 + 0.035 * F64(i), side * (0.3 + 0.9 * scatter(F64(i), side)), 0.008)
      facets.push(Facet { corners, tint: rgb(44, 44, 56), lifted: 0.05 })
    }
  }

  facets
}

fn patch(along: F64, angle: F64, radius: F64) -> List<Spot> {
  girth = on_skin(along, 0.0).up
  List.filled_by(8, i => {
    turn = tau * F64(i) / 8.0
    on_skin(along + turn.cos() * radius / body_length, angle + turn.sin() * radius / girth)
  })
}
