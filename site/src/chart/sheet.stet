// Where things go on the map, which is a square of pixels with the sea along the bottom.
import browser
import math { pi, tau }
import ../brush { Brush }
import ../color { Color, rgb }
import ../rules/easing { scatter }
import ../rules/point { Point }
import ../rules/river { Reach }

pub const side = 1800.0
pub const night = rgb(16, 34, 38)
const points_in_a_course = 33

// `radius` is the watershed's, in kilometers.
pub data Sheet { radius: F64 }

pub fn Sheet.pixels_per_kilometer(self) -> F64 { side / (2.24 * @radius) }

pub fn Sheet.place(self, at: Point) -> Point {
  Point { x: 0.5 * side, y: 0.93 * side } + Point { x: at.x, y: -at.y } * @pixels_per_kilometer()
}

pub fn width_of(reach: Reach) -> F64 { 0.34 * F64(reach.water(:dry).flow).sqrt() + 2.0 }

// A reach's winding line from its mouth to its head, moved this many pixels to the right.
pub fn Sheet.course(self, reach: Reach, offset: F64) -> List<Point> {
  (mouth, head) = (@place(reach.mouth), @place(reach.head))
  length = (head - mouth).length()
  right = Point { x: mouth.y - head.y, y: head.x - mouth.x } / length
  twist = tau * scatter(reach.head.x, reach.head.y)
  List.filled_by(points_in_a_course, i => {
    along = F64(i) / F64(points_in_a_course - 1)
    wander = (7.0 * along + twist).sin() + 0.45 * (17.0 * along + 3.0 * twist).sin()
    mouth.toward(head, along) + right * (offset + 0.045 * length * wander * (pi * along).sin())
  })
}

// Words that can be read over anything, and that stay on the sheet.
pub fn label(brush: Brush, words: Str, at: Point, tint: Color) {
  pen = brush.pen
  pen.font = "italic 44px 'Iowan Old Style', Palatino, Georgia, serif"
  pen.text_align = :center
  pen.text_baseline = :middle
  margin = pen.measure_text(words).width / 2.0 + 30.0
  (x, y) = (at.x.clamp(margin, side - margin), at.y.clamp(36.0, side - 36.0))
  pen.line_width = 12
  pen.stroke_style = night.css(0.9)
  pen.stroke_text(words, x, y)
  brush.load(tint.css())
  pen.fill_text(words, x, y)
}
