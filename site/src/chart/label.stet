// Words on the map, which can be read over anything, and which stay on the sheet.
import browser
import ../brush { Brush }
import ../color { Color }
import ../rules/point { Point }
import ./sheet { side }

pub type Label {
  pub readonly words: Text,
  pub readonly center: Point,
  pub readonly width: F64,
  pub readonly height: F64,
  tint: Color,
  is_numeral: Bool = false,
  // A line is drawn to this, for a numeral, or a name that's far from its place.
  pub readonly points_to: Point? = none,
  // It shows once this fraction of her trail has been drawn.
  pub readonly shown_from: F64 = 0.0,
}

// Words are squeezed to this if their font is wider, so a label's place doesn't depend on the font.
fn width_for(words: Str, height: F64) -> F64 { 0.52 * height * F64(words.char_count()) }

pub fn Label.new(words: Str, at: Point, height: F64, tint: Color) -> Label {
  Label { words, center: at, width: width_for(words, height), height, tint }.moved_to(at)
}

// A number on a disc, in figures that go with names of this height.
pub fn numeral(number: Int, lettering: F64, tint: Color) -> Label {
  size = 1.1 * lettering
  Label { words: "{number}", center: Point {}, width: size, height: size, tint, is_numeral: true }
}

pub fn Label.delayed(self, shown_from: F64) -> Label { Label { ..self, shown_from } }

fn Label.moved_to(self, at: Point) -> Label {
  (across, down) = (@width / 2.0 + 30.0, @height / 2.0 + 14.0)
  center = Point { x: at.x.clamp(across, side - across), y: at.y.clamp(down, side - down) }
  Label { ..self, center }
}

// A round part of the map that a label should leave in sight.
pub data Spot { at: Point, radius: F64 }

// Enough spots to cover the line through these points, with no gaps.
pub fn spots_along(points: [Point], radius: F64) -> List<Spot> {
  var spots = List<Spot>()
  for i in 1..points.size {
    steps = 1 + ((points[i] - points[i - 1]).length() / radius).to_int_clamped()
    for step in 0..steps {
      at = points[i - 1].toward(points[i], (F64(step) + 0.5) / F64(steps))
      spots.push(Spot { at, radius })
    }
  }

  spots
}

// The sides of a spot come first, and then the places between them.
const directions = [
  (0.0, -1.0), (1.0, 0.0), (-1.0, 0.0), (0.0, 1.0), (0.5, -1.0), (-0.5, -1.0), (0.5, 1.0),
  (-0.5, 1.0), (1.0, -0.5), (-1.0, -0.5), (1.0, 0.5), (-1.0, 0.5), (0.9, -0.9), (-0.9, -0.9),
  (0.9, 0.9), (-0.9, 0.9),
]

// This label, within a few rings round `spot`, and clear of that, of `marks` and of the other
// labels. It keeps off `scenery` too, if there's room.
pub fn Label.beside(
  self,
  spot: Spot,
  others: [Label],
  marks: [Spot],
  scenery: [Spot],
  rings: Int,
) -> Label? {
  @first_free(@places_round(spot, rings), spot, others, marks, scenery)
}

// The same, but it goes as far across the sheet as it has to.
pub fn Label.anywhere(self, spot: Spot, others: [Label], marks: [Spot], scenery: [Spot]) -> Label {
  grid = List.filled_by(91 * 91, i => Point { x: F64(i % 91), y: F64(i / 91) } * (side / 90.0))
  places = @places_round(spot, 8) + grid.sorted_by(at => (at - spot.at).length())
  @first_free(places, spot, others, marks, scenery) else panic("the map has no room for a label")
}

fn Label.places_round(self, spot: Spot, rings: Int) -> List<Point> {
  List.filled_by(rings * directions.size, i => {
    gap = spot.radius + 1.0 + 20.0 * F64(i / directions.size)
    (x, y) = directions[i % directions.size]
    spot.at + Point { x: x * (gap + @width / 2.0), y: y * (gap + @height / 2.0) }
  })
}

fn Label.first_free(
  self,
  places: [Point],
  spot: Spot,
  others: [Label],
  marks: [Spot],
  scenery: [Spot],
) -> Label? {
  var second_best: Label? = none
  for place in places {
    var placed = @moved_to(place)
    if placed.covers(spot) or marks.any(mark => placed.covers(mark)) { continue }
    if others.any(other => other.overlaps(placed)) { continue }
    is_close = placed.covers(Spot { ..spot, radius: spot.radius + 30.0 })
    if @is_numeral or not is_close { placed.points_to = spot.at }
    if not scenery.any(part => placed.covers(part)) { return placed }
    if second_best is none { second_best = placed }
  }

  second_best
}

fn Label.overlaps(self, other: Label) -> Bool {
  apart = @center - other.center
  apart.x.abs() < (@width + other.width) / 2.0 and apart.y.abs() < (@height + other.height) / 2.0
}

fn Label.nearest_to(self, at: Point) -> Point {
  (apart, across, down) = (at - @center, @width / 2.0, @height / 2.0)
  @center + Point { x: apart.x.clamp(-across, across), y: apart.y.clamp(-down, down) }
}

fn Label.covers(self, spot: Spot) -> Bool {
  (@nearest_to(spot.at) - spot.at).length() < spot.radius
}

pub fn Label.paint_pointer(self, brush: Brush) {
  at = @points_to else return
  brush.line([at, @nearest_to(at)], 0.06 * @height, @tint.css(0.8))
  brush.load(@tint.css())
  brush.oval(at, 11.0, 11.0)
  brush.ring(at, 12.0, 12.0, 4.0, sheet.night.css())
}

pub fn Label.paint(self, brush: Brush) {
  pen = brush.pen
  pen.text_align = :center
  pen.text_baseline = :middle
  if @is_numeral { return @paint_numeral(brush) }
  pen.font = "italic {@height}px 'Iowan Old Style', Palatino, Georgia, serif"
  pen.line_width = 0.27 * @height
  pen.stroke_style = sheet.night.css(0.9)
  pen.stroke_text(@words, @center.x, @center.y, max_width: @width)
  brush.load(@tint.css())
  pen.fill_text(@words, @center.x, @center.y, max_width: @width)
}

fn Label.paint_numeral(self, brush: Brush) {
  brush.load(@tint.css())
  brush.oval(@center, @width / 2.0, @height / 2.0)
  brush.pen.font = "bold {0.75 * @height}px system-ui, sans-serif"
  brush.load(sheet.night.css())
  brush.pen.fill_text(@words, @center.x, @center.y + 0.04 * @height, max_width: 0.75 * @width)
}
