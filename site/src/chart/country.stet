// The map's background: the four lands, each with its own symbol, and the sea.
import browser
import ../brush { Brush }
import ../color { rgb }
import ../rules/easing { scatter }
import ../rules/point { Point }
import ../rules/taste { Flavor }
import ../rules/watershed { Land }
import ./label { Label }
import ./sheet { Sheet, side }

const foam = rgb(150, 205, 230)
const scale_bar = Point { x: 70.0, y: side - 34.0 }

pub fn paint(brush: Brush, paper: Sheet, lands: [Land]) {
  brush.load(sheet.night.css())
  brush.pen.fill_rect(0, 0, side, side)
  for land in lands {
    brush.glow(paper.place(land.center), 0.42 * side, color.of_flavor(land.flavor), 0.15)
  }

  for row in 0..22 {
    for column in 0..24 { paint_symbol(brush, paper, lands, F64(column), F64(row)) }
  }

  paint_sea(brush, paper)
}

fn paint_symbol(brush: Brush, paper: Sheet, lands: [Land], column: F64, row: F64) {
  at = Point { x: column + 0.7 * scatter(column, row), y: row + 0.7 * scatter(row, column) } * 75.0
  land = lands.min_by(near => (paper.place(near.center) - at).length()) else return
  if (paper.place(land.center) - at).length() > 0.45 * side * scatter(at.x, at.y) { return }
  strokes = symbol(land.flavor).map(((x, y)) => at + Point { x: F64(x), y: F64(-y) } * 2.0)
  brush.line(strokes, 2.5, color.of_flavor(land.flavor).css(0.24))
}

// A tussock, a rounded down, a pair of peaks and a fir tree.
fn symbol(flavor: Flavor) -> List<(Int, Int)> {
  match flavor {
    :peat => [(-9, 0), (0, 0), (-5, 6), (0, 0), (0, 8), (0, 0), (5, 6), (0, 0), (9, 0)]
    :chalk => [(-12, 0), (-8, 3), (-3, 5), (2, 5), (7, 3), (12, 0)]
    :iron => [(-11, 0), (-3, 11), (2, 4), (5, 7), (11, 0)]
    :pine => [(0, -3), (0, 0), (-6, 0), (0, 14), (6, 0), (0, 0)]
  }
}

fn paint_sea(brush: Brush, paper: Sheet) {
  mouth = paper.place(Point {})
  coast = List.filled_by(91, i => {
    x = 20.0 * F64(i - 45)
    mouth + Point { x, y: -0.07 * x.abs() + 13.0 * (x / 90.0).sin() + 6.0 * (x / 31.0).sin() }
  })

  brush.load(rgb(14, 62, 92).css())
  brush.shape(coast + [Point { x: side, y: side }, Point { y: side }])
  for wave in 0..4 {
    brush.line(
      coast.map(at => at + Point { y: 15.0 * F64(wave) }),
      2.5,
      foam.css(0.5 / F64(1 + 2 * wave)),
    )
  }

  brush.line([scale_bar, scale_bar + five_kilometers(paper)], 4.0, foam.css())
}

fn five_kilometers(paper: Sheet) -> Point { Point { x: 5.0 * paper.pixels_per_kilometer() } }

// The words that are on the map wherever she went.
pub fn labels(paper: Sheet, lands: [Land]) -> List<Label> {
  over_bar = scale_bar + five_kilometers(paper) / 2.0 - Point { y: paper.lettering / 2.0 + 8.0 }
  land_labels(paper, lands) + [
    Label("5 km", over_bar, paper.lettering, foam),
    Label("The sea", Point { x: 0.66 * side, y: side - 55.0 }, paper.lettering, foam),
  ]
}

// Each land's name goes in its own corner of the map, clear of the streams.
fn land_labels(paper: Sheet, lands: [Land]) -> List<Label> {
  lands.map(land => {
    corner = Point {
      x: (0.86).copysign(land.center.x),
      y: if land.center.y > paper.radius { 1.96 } else { 0.24 },
    }

    at = paper.place(corner * paper.radius)
    Label("The {land.flavor.land}", at, paper.lettering, color.of_flavor(land.flavor))
  })
}
