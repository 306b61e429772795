// Words on the map, which can be read over anything, and which stay on the sheet.
import browser
import ../brush { Brush }
import ../color { Color }
import ../rules/point { Point }
import ./sheet { side }

// The radius of the dot at the far end of a label's line.
pub const dot_radius = 12.0

type Kind = name | numeral

pub type Label {
  pub readonly words: Text,
  pub readonly center: Point,
  pub readonly width: F64,
  pub readonly height: F64,
  tint: Color,
  kind: Kind,
  // A line is drawn from the label to a dot here.
  pub readonly points_to: Point? = none,
  // It shows once this fraction of her trail has been drawn.
  pub readonly shown_from: F64 = 0.0,
}

// Words are squeezed to this if their font is wider, so a label's place doesn't depend on the font.
fn width_for(words: Str, height: F64) -> F64 { 0.52 * height * F64(words.char_count()) }

pub fn Label.new(words: Str, at: Point, height: F64, tint: Color) -> Label {
  Label { words, center: at, width: width_for(words, height), height, tint, kind: :name }.moved_to(
    at
  )
}

// A number on a disc, in figures that go with names of this height.
pub fn numeral(number: Int, lettering: F64, tint: Color) -> Label {
  size = 1.1 * lettering
  Label { words: "{number}", center: Point {}, width: size, height: size, tint, kind: :numeral }
}

pub fn Label.delayed(self, shown_from: F64) -> Label { Label { ..self, shown_from } }
pub fn Label.pointing_to(self, at: Point) -> Label { Label { ..self, points_to: at } }

pub fn Label.moved_to(self, at: Point) -> Label {
  (across, down) = (@width / 2.0 + 30.0, @height / 2.0 + 14.0)
  center = Point { x: at.x.clamp(across, side - across), y: at.y.clamp(down, side - down) }
  Label { ..self, center }
}

pub fn Label.overlaps(self, other: Label) -> Bool {
  apart = @center - other.center
  apart.x.abs() < (@width + other.width) / 2.0 and apart.y.abs() < (@height + other.height) / 2.0
}

pub fn Label.nearest_to(self, at: Point) -> Point {
  (apart, across, down) = (at - @center, @width / 2.0, @height / 2.0)
  @center + Point { x: apart.x.clamp(-across, across), y: apart.y.clamp(-down, down) }
}

pub fn Label.paint_pointer(self, brush: Brush) {
  at = @points_to else return
  brush.line([at, @nearest_to(at)], 0.06 * @height, @tint.css(0.8))
  brush.load(@tint.css())
  brush.oval(at, dot_radius - 1.0, dot_radius - 1.0)
  brush.ring(at, dot_radius, dot_radius, 4.0, sheet.night.css())
}

pub fn Label.paint(self, brush: Brush) {
  brush.pen.text_align = :center
  brush.pen.text_baseline = :middle
  match @kind {
    :name => @paint_name(brush)
    :numeral => @paint_numeral(brush)
  }
}

fn Label.paint_name(self, brush: Brush) {
  pen = brush.pen
  pen.font = "italic {@height}px 'Iowan Old Style', Palatino, Georgia, serif"
  pen.line_width = 0.27 * @height
  pen.stroke_style = sheet.night.css(0.9)
  pen.stroke_text(@words, @center.x, @center.y, max_width: @width)
  brush.load(@tint.css())
  pen.fill_text(@words, @center.x, @center.y, max_width: @width)
}

fn Label.paint_numeral(self, brush: Brush) {
  brush.load(@tint.css())
  brush.oval(@center, @width / 2.0, @height / 2.0)
  brush.pen.font = "bold {0.75 * @height}px system-ui, sans-serif"
  brush.load(sheet.night.css())
  brush.pen.fill_text(@words, @center.x, @center.y + 0.04 * @height, max_width: 0.75 * @width)
}
