// The map of the whole watershed, with her wanderings drawn on it.
import ../brush { Brush }
import ../color { rgb }
import ../rules/easing { ramp }
import ../rules/journey { Journey }
import ../rules/logbook { Leg }
import ../rules/point { Point }
import ../rules/river { Reach, stays_in }
import ../rules/taste { Flavor }
import ../rules/watershed { Land, Watershed }
import ./country
import ./label { Label }
import ./sheet { Sheet, width_of }

// The streams spread up from the sea, and then her trail follows them.
pub const seconds_to_draw = 7.0

const trail_color = rgb(96, 205, 255)
const home_color = rgb(255, 226, 170)

pub fn paint(brush: Brush, paper: Sheet, world: Watershed, trip: Journey, seconds: F64) {
  whole_river = trip.quest.river
  legs = logbook.legs(trip)
  country.paint(brush, paper, world.lands)
  paint_streams(brush, paper, whole_river, 3.0 * seconds)

  swum = ramp(seconds, 1.0, seconds_to_draw)
  brush.dashes(first_part(trail(paper, whole_river, legs), swum), 8.0, trail_color.css())
  for name in labels(paper, world.lands, trip, swum) { name.paint(brush) }
  if swum == 1.0 { mark_home(brush, paper.place(trip.quest.home_stream().head)) }
}

// The names of the lands, and of the springs that she reached in this fraction of her journey.
// A wrong spring goes without if there's no room, since the list of her choices names it too.
fn labels(paper: Sheet, lands: [Land], trip: Journey, swum: F64) -> List<Label> {
  var placed = country.labels(paper, lands)

  // Home's name is the last to show, but it has the first pick of places.
  stream = trip.quest.home_stream()
  source = paper.place(stream.head)
  home = Label("{stream.name} (home)", source, paper.lettering, home_color)
      .beside(source, 46.0, placed)
    else panic("the lands' names leave no room for home's")
  placed.push(home)

  legs = logbook.legs(trip)
  for leg in first_part(legs, swum) {
    reach = trip.quest.river.at(leg.turns)
    is_wrong_spring = reach.source is :spring(_) and leg.turns != trip.quest.way_home
    if not is_wrong_spring or placed.any(other => other.words == reach.name) { continue }
    head = paper.place(reach.head)
    name = Label(reach.name, head, paper.lettering, trail_color).beside(head, 24.0, placed)
    placed.push(name else continue)
  }

  placed.filter(name => name != home or swum == 1.0)
}

fn first_part<T>(items: [T], fraction: F64) -> [T] {
  items[..(fraction * F64(items.size)).to_int_clamped(0, items.size)]
}

// Each reach is four strands side by side, as wide as its flavors are strong. `grown` is how many
// reaches' worth of river to draw above this one's mouth.
fn paint_streams(brush: Brush, paper: Sheet, reach: Reach, grown: F64) {
  if reach.source is :fork(left, right) {
    paint_streams(brush, paper, left, grown - 1.0)
    paint_streams(brush, paper, right, grown - 1.0)
  }

  (taste, width) = (reach.taste(:dry), width_of(reach))
  var edge = -width / 2.0
  for flavor in Flavor.all {
    strand = width * F64(taste.percent(flavor)) / 100.0
    course = paper.course(reach, edge + strand / 2.0)
    brush.line(first_part(course, grown), strand + 0.6, color.of_flavor(flavor).css())
    edge += strand
  }
}

// Her trail goes up one side of a stream and comes down the other. If she returns to it, that's
// drawn further out, but all her returns share a lane, or they'd spread to other streams.
fn trail(paper: Sheet, whole_river: Reach, legs: [Leg]) -> List<Point> {
  proved require every leg in legs { stays_in(whole_river, leg.turns) }

  var points = List<Point>()
  for i, leg in legs {
    reach = whole_river.at(leg.turns)
    gap = width_of(reach) / 2.0 + if legs[..i].has(leg) { 28.0 } else { 14.0 }
    course = if leg.is_upstream {
      paper.course(reach, gap)
    } else {
      paper.course(reach, -gap).reversed()
    }

    points.extend(course[2..course.size - 2])
  }

  points
}

fn mark_home(brush: Brush, at: Point) {
  brush.glow(at, 130.0, home_color, 0.6)
  brush.ring(at, 32.0, 32.0, 4.0, home_color.css())
  brush.load(home_color.css())
  brush.oval(at, 17.0, 17.0)
}
