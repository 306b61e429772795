// Finds room on the map for one label after another.
import ../rules/point { Point }
import ./label { Label }
import ./sheet { side }

// A round part of the map that a label should leave in sight.
pub data Spot { at: Point, radius: F64 }

fn Spot.is_under(self, label: Label) -> Bool { (label.nearest_to(@at) - @at).length() < @radius }

// Enough spots to cover the line through these points, with no gaps.
pub fn spots_along(points: [Point], radius: F64) -> List<Spot> {
  var spots = List<Spot>()
  for i in 1..points.size {
    steps = 1 + ((points[i] - points[i - 1]).length() / radius).to_int_clamped()
    for step in 0..steps {
      at = points[i - 1].toward(points[i], (F64(step) + 0.5) / F64(steps))
      spots.push(Spot { at, radius })
    }
  }

  spots
}

// The labels that have their places, and the marks that no label may cover.
pub type Layout { pub readonly labels: List<Label>, marks: List<Spot> }

pub fn Layout.new(take labels: List<Label>, take marks: List<Spot>) -> Layout {
  Layout { labels, marks }
}

pub fn Layout.add(edit self, take label: Label) { @labels.push(label) }

// The label, within a few rings round `spot`, and clear of that, the marks and the other labels. It
// keeps off `scenery` too, if there's room.
pub fn Layout.beside(self, label: Label, spot: Spot, scenery: [Spot], rings: Int) -> Label? {
  @first_free(label, spot, places_round(label, spot, rings), scenery)
}

// The same, but it goes as far across the sheet as it has to.
pub fn Layout.anywhere(self, label: Label, spot: Spot, scenery: [Spot]) -> Label {
  grid = List.filled_by(91 * 91, i => Point { x: F64(i % 91), y: F64(i / 91) } * (side / 90.0))
  places = places_round(label, spot, 8) + grid.sorted_by(at => (at - spot.at).length())
  @first_free(label, spot, places, scenery) else panic("the map has no room for a label")
}

// A label that ends up far from its spot points to it.
fn Layout.first_free(self, label: Label, spot: Spot, places: [Point], scenery: [Spot]) -> Label? {
  nearby = Spot { ..spot, radius: spot.radius + 30.0 }
  var second_best: Label? = none
  for place in places {
    var placed = label.moved_to(place)
    if spot.is_under(placed) or not @has_room_for(placed) { continue }
    if not nearby.is_under(placed) { placed = placed.pointing_to(spot.at) }
    if not scenery.any(part => part.is_under(placed)) { return placed }
    if second_best is none { second_best = placed }
  }

  second_best
}

fn Layout.has_room_for(self, label: Label) -> Bool {
  not @marks.any(mark => mark.is_under(label)) and not @labels.any(other => other.overlaps(label))
}

// The sides of a spot come first, and then the places between them.
const directions = [
  (0.0, -1.0), (1.0, 0.0), (-1.0, 0.0), (0.0, 1.0), (0.5, -1.0), (-0.5, -1.0), (0.5, 1.0),
  (-0.5, 1.0), (1.0, -0.5), (-1.0, -0.5), (1.0, 0.5), (-1.0, 0.5), (0.9, -0.9), (-0.9, -0.9),
  (0.9, 0.9), (-0.9, 0.9),
]

fn places_round(label: Label, spot: Spot, rings: Int) -> List<Point> {
  List.filled_by(rings * directions.size, i => {
    gap = spot.radius + 1.0 + 20.0 * F64(i / directions.size)
    (x, y) = directions[i % directions.size]
    spot.at + Point { x: x * (gap + label.width / 2.0), y: y * (gap + label.height / 2.0) }
  })
}
