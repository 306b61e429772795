// Where things go on the map, which is a square of pixels with the sea along the bottom.
import math { pi, tau }
import ../color { rgb }
import ../rules/easing { scatter }
import ../rules/point { Point }
import ../rules/river { Reach }

pub const side = 1800.0
pub const night = rgb(16, 34, 38)
const points_in_a_course = 33
const least_lettering = 44.0

// `radius` is the watershed's, in kilometers, and `lettering` is how tall the names are.
pub type Sheet {
  pub readonly radius: F64,
  pub readonly lettering: F64 = least_lettering,
  windings: List<Winding> = [],
}

// How many pixels to the right of a straight line each point is, on the reach that has this head.
type Winding { head: Point, sways: List<F64> }

// A reach as it would be drawn with no winding.
type Line { mouth: Point, head: Point, width: F64 }

pub fn Sheet.new(whole_river: Reach, radius: F64) -> Sheet {
  blank = Sheet { radius }
  reaches = whole_river.reaches()
  lines = reaches.map(reach => blank.line(reach))
  Sheet { radius, windings: reaches.map(reach => blank.wind(reach, lines)) }
}

// Makes the names at least 14 of the screen's pixels tall, on a map that's shown this wide. There's
// no room for that on the narrowest phones, so in a window 320 wide they're 12.
pub fn Sheet.fit_lettering(edit self, shown_width: F64) {
  @lettering = max(least_lettering, 14.0 * side / max(shown_width, 325.0))
}

pub fn Sheet.pixels_per_kilometer(self) -> F64 { side / (2.24 * @radius) }

pub fn Sheet.place(self, at: Point) -> Point {
  Point { x: 0.5 * side, y: 0.93 * side } + Point { x: at.x, y: -at.y } * @pixels_per_kilometer()
}

pub fn width_of(reach: Reach) -> F64 { 0.34 * F64(reach.water(:dry).flow).sqrt() + 2.0 }

fn Sheet.line(self, reach: Reach) -> Line {
  Line { mouth: @place(reach.mouth), head: @place(reach.head), width: width_of(reach) }
}

// A stream takes less than half of the land between it and its nearest neighbor, so that no two of
// them run into each other.
fn Sheet.wind(self, reach: Reach, lines: [Line]) -> Winding {
  own = @line(reach)
  neighbors = lines.filter(other => other != own)
  twist = tau * scatter(reach.head.x, reach.head.y)
  sways = List.filled_by(points_in_a_course, i => {
    along = F64(i) / F64(points_in_a_course - 1)
    at = own.mouth.toward(own.head, along)
    var room = 0.065 * (own.head - own.mouth).length() * (pi * along).sin()
    for other in neighbors {
      land = at.distance_to_line(other.mouth, other.head) - (own.width + other.width) / 2.0
      room = min(room, 0.4 * max(land, 0.0))
    }

    room * (0.7 * (7.0 * along + twist).sin() + 0.3 * (17.0 * along + 3.0 * twist).sin())
  })

  Winding { head: reach.head, sways }
}

// A reach's winding line from its mouth to its head, moved this many pixels to the right.
pub fn Sheet.course(self, reach: Reach, offset: F64) -> List<Point> {
  winding = @windings.first_where(one => one.head == reach.head) else panic("it's on another river")
  (mouth, head) = (@place(reach.mouth), @place(reach.head))
  right = Point { x: mouth.y - head.y, y: head.x - mouth.x } / (head - mouth).length()
  List.filled_by(points_in_a_course, i => {
    mouth.toward(head, F64(i) / F64(points_in_a_course - 1)) + right * (offset + winding.sways[i])
  })
}
