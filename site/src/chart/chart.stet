// The map of the whole watershed, with her wanderings drawn on it.
import ../brush { Brush }
import ../color
import ../rules/easing { ramp }
import ../rules/journey { Journey }
import ../rules/logbook
import ../rules/river { Reach }
import ../rules/taste { Flavor }
import ../rules/watershed { Watershed }
import ./country
import ./label { Label }
import ./marks
import ./sheet { Sheet, width_of }

// The streams spread up from the sea, and then her trail follows them.
pub const seconds_to_draw = 7.0

pub fn paint(
  brush: Brush,
  paper: Sheet,
  world: Watershed,
  trip: Journey,
  all_names: [Label],
  seconds: F64,
) {
  whole_river = trip.quest.river
  country.paint(brush, paper, world.lands)
  paint_streams(brush, paper, whole_river, 3.0 * seconds)

  swum = ramp(seconds, 1.0, seconds_to_draw)
  marks.paint_trail(brush, first_part(marks.trail(paper, whole_river, logbook.legs(trip)), swum))
  names = all_names.filter(name => name.shown_from <= swum)
  for name in names { name.paint_pointer(brush) }
  for name in names { name.paint(brush) }
  if swum == 1.0 {
    marks.paint_home(brush, marks.home_spot(paper, trip).at)
    if marks.stopped_short(trip) { marks.paint_stop(brush, marks.stop_spot(paper, trip).at) }
  }
}

fn first_part<T>(items: [T], fraction: F64) -> [T] {
  items[..(fraction * F64(items.size)).to_int_clamped(0, items.size)]
}

// Each reach is four strands side by side, as wide as its flavors are strong. `grown` is how many
// reaches' worth of river to draw above this one's mouth.
fn paint_streams(brush: Brush, paper: Sheet, reach: Reach, grown: F64) {
  if reach.source is :fork(left, right) {
    paint_streams(brush, paper, left, grown - 1.0)
    paint_streams(brush, paper, right, grown - 1.0)
  }

  (taste, width) = (reach.taste(:dry), width_of(reach))
  var edge = -width / 2.0
  for flavor in Flavor.all {
    strand = width * F64(taste.percent(flavor)) / 100.0
    course = paper.course(reach, edge + strand / 2.0)
    brush.line(first_part(course, grown), strand + 0.6, color.of_flavor(flavor).css())
    edge += strand
  }
}
