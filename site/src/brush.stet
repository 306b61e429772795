// The few shapes that everything on a canvas is made of.
import browser
import math { tau }
import ./color { Color }
import ./rules/point { Point }

pub data Brush { pen: CanvasRenderingContext2D }

pub fn Brush.trace(self, points: [Point]) {
  @pen.begin_path()
  for point in points { @pen.line_to(point.x, point.y) }
}

// Changing color costs the browser more than a small shape does, so shapes use the last one loaded.
pub fn Brush.load(self, paint: Str) { @pen.fill_style = paint }

pub fn Brush.set_opacity(self, opacity: F64) { @pen.global_alpha = opacity }

pub fn Brush.shape(self, points: [Point]) {
  @trace(points)
  @pen.fill()
}

pub fn Brush.line(self, points: [Point], width: F64, paint: Str) {
  @trace(points)
  @pen.line_cap = :round
  @pen.line_join = :round
  @pen.line_width = width
  @pen.stroke_style = paint
  @pen.stroke()
}

pub fn Brush.dashes(self, points: [Point], width: F64, paint: Str) {
  @pen.set_line_dash([1.5 * width, 1.8 * width])
  @line(points, width, paint)
  @pen.set_line_dash(List<F64>())
}

pub fn Brush.oval(self, center: Point, across: F64, down: F64) {
  @pen.begin_path()
  @pen.ellipse(center.x, center.y, across, down, 0, 0, tau)
  @pen.fill()
}

pub fn Brush.ring(self, center: Point, across: F64, down: F64, width: F64, paint: Str) {
  @pen.begin_path()
  @pen.ellipse(center.x, center.y, across, down, 0, 0, tau)
  @pen.line_width = width
  @pen.stroke_style = paint
  @pen.stroke()
}

// A patch of color that fades to nothing at its edge.
pub fn Brush.glow(self, center: Point, radius: F64, tint: Color, opacity: F64) {
  fading = @pen.create_radial_gradient(center.x, center.y, 0, center.x, center.y, radius)
  fading.add_color_stop(0, tint.css(opacity))
  fading.add_color_stop(0.5, tint.css(opacity * 0.4))
  fading.add_color_stop(1, tint.css(0.0))
  @pen.fill_style = fading
  @pen.fill_rect(center.x - radius, center.y - radius, 2.0 * radius, 2.0 * radius)
}
