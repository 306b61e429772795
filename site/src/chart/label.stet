// Words on the map, which can be read over anything, and which stay on the sheet.
import browser
import ../brush { Brush }
import ../color { Color }
import ../rules/point { Point }
import ./sheet { side }

pub type Label {
  pub readonly words: Text,
  pub readonly center: Point,
  pub readonly width: F64,
  pub readonly height: F64,
  tint: Color,
}

// Words are squeezed to this if their font is wider, so a label's place doesn't depend on the font.
fn width_for(words: Str, height: F64) -> F64 { 0.52 * height * F64(words.char_count()) }

pub fn Label.new(words: Str, at: Point, height: F64, tint: Color) -> Label {
  Label { words, center: at, width: width_for(words, height), height, tint }.moved_to(at)
}

fn Label.moved_to(self, at: Point) -> Label {
  (across, down) = (@width / 2.0 + 30.0, @height / 2.0 + 14.0)
  center = Point { x: at.x.clamp(across, side - across), y: at.y.clamp(down, side - down) }
  Label { ..self, center }
}

// This label, `gap` pixels from `at`, on the first side of it that the others have left free.
pub fn Label.beside(self, at: Point, gap: F64, others: [Label]) -> Label? {
  (up, right) = (Point { y: -gap - @height / 2.0 }, Point { x: gap + @width / 2.0 })
  for offset in [up, right, -right, -up] {
    placed = @moved_to(at + offset)
    if not others.any(other => other.overlaps(placed)) { return placed }
  }

  none
}

fn Label.overlaps(self, other: Label) -> Bool {
  apart = @center - other.center
  apart.x.abs() < (@width + other.width) / 2.0 and apart.y.abs() < (@height + other.height) / 2.0
}

pub fn Label.paint(self, brush: Brush) {
  pen = brush.pen
  pen.font = "italic {@height}px 'Iowan Old Style', Palatino, Georgia, serif"
  pen.text_align = :center
  pen.text_baseline = :middle
  pen.line_width = 0.27 * @height
  pen.stroke_style = sheet.night.css(0.9)
  pen.stroke_text(@words, @center.x, @center.y, max_width: @width)
  brush.load(@tint.css())
  pen.fill_text(@words, @center.x, @center.y, max_width: @width)
}
