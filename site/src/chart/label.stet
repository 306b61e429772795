// Words on the map, which can be read over anything, and which stay on the sheet.
import browser
import ../brush { Brush }
import ../color { Color }
import ../rules/point { Point }
import ./sheet { side }

pub type Label { pub readonly words: Text, pub readonly center: Point, tint: Color }

const height = 44.0

// Words are squeezed to this if their font is wider, so a label's place doesn't depend on the font.
pub fn width_for(words: Str) -> F64 { 23.0 * F64(words.char_count()) }

pub fn Label.new(words: Str, at: Point, tint: Color) -> Label {
  margin = width_for(words) / 2.0 + 30.0
  center = Point { x: at.x.clamp(margin, side - margin), y: at.y.clamp(36.0, side - 36.0) }
  Label { words, center, tint }
}

// A label that's `gap` pixels from `at`, on the first side of it that the others have left free.
pub fn beside(words: Str, at: Point, gap: F64, tint: Color, others: [Label]) -> Label? {
  (up, right) = (Point { y: -gap - height / 2.0 }, Point { x: gap + width_for(words) / 2.0 })
  for offset in [up, right, -right, -up] {
    placed = Label(words, at + offset, tint)
    if not others.any(other => other.overlaps(placed)) { return placed }
  }

  none
}

fn Label.overlaps(self, other: Label) -> Bool {
  apart = @center - other.center
  apart.x.abs() < (width_for(@words) + width_for(other.words)) / 2.0 and apart.y.abs() < height
}

pub fn Label.paint(self, brush: Brush) {
  pen = brush.pen
  pen.font = "italic {height}px 'Iowan Old Style', Palatino, Georgia, serif"
  pen.text_align = :center
  pen.text_baseline = :middle
  pen.line_width = 12
  pen.stroke_style = sheet.night.css(0.9)
  pen.stroke_text(@words, @center.x, @center.y, max_width: width_for(@words))
  brush.load(@tint.css())
  pen.fill_text(@words, @center.x, @center.y, max_width: width_for(@words))
}
