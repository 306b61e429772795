// Words on the map, which can be read over anything, and which stay on the sheet.
import browser
import ../brush { Brush }
import ../color { Color }
import ../rules/point { Point }
import ./sheet { side }

pub type Label { pub readonly words: Text, pub readonly center: Point, tint: Color }

pub const height = 44.0

// Words are squeezed to this if their font is wider, so a label's place doesn't depend on the font.
pub fn width_for(words: Str) -> F64 { 23.0 * F64(words.char_count()) }

pub fn Label.new(words: Str, at: Point, tint: Color) -> Label {
  margin = width_for(words) / 2.0 + 30.0
  center = Point { x: at.x.clamp(margin, side - margin), y: at.y.clamp(36.0, side - 36.0) }
  Label { words, center, tint }
}

pub fn Label.paint(self, brush: Brush) {
  pen = brush.pen
  pen.font = "italic {height}px 'Iowan Old Style', Palatino, Georgia, serif"
  pen.text_align = :center
  pen.text_baseline = :middle
  pen.line_width = 12
  pen.stroke_style = sheet.night.css(0.9)
  pen.stroke_text(@words, @center.x, @center.y, max_width: width_for(@words))
  brush.load(@tint.css())
  pen.fill_text(@words, @center.x, @center.y, max_width: width_for(@words))
}
