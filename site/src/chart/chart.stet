// The map of the whole watershed, with her wanderings drawn on it.
import ../brush { Brush }
import ../color { rgb }
import ../rules/easing { ramp }
import ../rules/journey { Journey }
import ../rules/logbook { Leg }
import ../rules/point { Point }
import ../rules/river { Reach, stays_in }
import ../rules/taste { Flavor }
import ../rules/watershed { Land, Watershed }
import ./country
import ./label { Label, Spot }
import ./sheet { Sheet, width_of }

// The streams spread up from the sea, and then her trail follows them.
pub const seconds_to_draw = 7.0

const trail_color = rgb(96, 205, 255)
const numeral_color = rgb(200, 236, 255)
const home_color = rgb(255, 226, 170)

pub fn paint(
  brush: Brush,
  paper: Sheet,
  world: Watershed,
  trip: Journey,
  all_names: [Label],
  seconds: F64,
) {
  whole_river = trip.quest.river
  legs = logbook.legs(trip)
  country.paint(brush, paper, world.lands)
  paint_streams(brush, paper, whole_river, 3.0 * seconds)

  swum = ramp(seconds, 1.0, seconds_to_draw)
  brush.dashes(first_part(trail(paper, whole_river, legs), swum), 8.0, trail_color.css())
  names = all_names.filter(name => name.shown_from <= swum)
  for name in names { name.paint_pointer(brush) }
  for name in names { name.paint(brush) }
  if swum == 1.0 {
    mark_home(brush, paper.place(trip.quest.home_stream().head))
    if stopped_short(trip) { mark_stop(brush, paper.place(trip.reach().head)) }
  }
}

fn stopped_short(trip: Journey) -> Bool { trip.turns != trip.quest.way_home }

// The names of the lands, of home and of the places that she reached, and the numbers of her forks.
// A wrong spring goes without if there's no room, since the list of her choices names it too.
pub fn labels(paper: Sheet, lands: [Land], trip: Journey) -> List<Label> {
  (whole_river, legs, stream) = (trip.quest.river, logbook.legs(trip), trip.quest.home_stream())
  path = label.spots_along(trail(paper, whole_river, legs), 14.0)
  home = Spot { at: paper.place(stream.head), radius: 45.0 }
  stop = Spot { at: paper.place(trip.reach().head), radius: 36.0 }
  forks = forks_chosen_at(paper, whole_river, legs)
  marks = forks.map(fork => fork.spot) + [home, stop]

  // Home's name is the last to show, but it has the first pick of places.
  var placed = country.labels(paper, lands)
  home_name = Label("{stream.name} (home)", home.at, paper.lettering, home_color).delayed(1.0)
  placed.push(home_name.anywhere(home, placed, marks, path))

  water = path + whole_river.reaches().flat_map(reach => {
    label.spots_along(paper.course(reach, 0.0), width_of(reach) / 2.0 + 4.0)
  })

  for fork in forks {
    numeral = label.numeral(fork.number, paper.lettering, numeral_color).delayed(fork.reached)
    nearby = numeral.beside(fork.spot, placed, marks, water, rings: 3)
    placed.push(nearby else numeral.anywhere(fork.spot, placed, marks, []))
  }

  if stopped_short(trip) {
    name = Label("{trip.reach().name} (spent)", stop.at, paper.lettering, trail_color).delayed(1.0)
    if name.beside(stop, placed, marks, path, rings: 12) is some(found) { placed.push(found) }
  }

  for i, leg in legs {
    reach = whole_river.at(leg.turns)
    is_wrong_spring = reach.source is :spring(_) and leg.turns != trip.turns
    if not is_wrong_spring or placed.any(other => other.words == reach.name) { continue }
    head = Spot { at: paper.place(reach.head), radius: 23.0 }
    name = Label(reach.name, head.at, paper.lettering, trail_color)
    found = name.beside(head, placed, marks, path, rings: 2) else continue
    placed.push(found.delayed(F64(i + 1) / F64(legs.size)))
  }

  placed
}

// `number` counts from the sea, as it does in the list of her choices. `reached` is the fraction of
// her legs that it took her to get there.
data Fork { number: Int, spot: Spot, reached: F64 }

fn forks_chosen_at(paper: Sheet, whole_river: Reach, legs: [Leg]) -> List<Fork> {
  proved require every leg in legs { stays_in(whole_river, leg.turns) }

  var forks = List<Fork>()
  for i, leg in legs {
    spot = Spot { at: paper.place(whole_river.at(leg.turns).mouth), radius: 16.0 }
    if leg.turns.is_empty() or forks.any(fork => fork.spot == spot) { continue }
    forks.push(Fork { number: leg.turns.size, spot, reached: F64(i) / F64(legs.size) })
  }

  forks
}

fn first_part<T>(items: [T], fraction: F64) -> [T] {
  items[..(fraction * F64(items.size)).to_int_clamped(0, items.size)]
}

// Each reach is four strands side by side, as wide as its flavors are strong. `grown` is how many
// reaches' worth of river to draw above this one's mouth.
fn paint_streams(brush: Brush, paper: Sheet, reach: Reach, grown: F64) {
  if reach.source is :fork(left, right) {
    paint_streams(brush, paper, left, grown - 1.0)
    paint_streams(brush, paper, right, grown - 1.0)
  }

  (taste, width) = (reach.taste(:dry), width_of(reach))
  var edge = -width / 2.0
  for flavor in Flavor.all {
    strand = width * F64(taste.percent(flavor)) / 100.0
    course = paper.course(reach, edge + strand / 2.0)
    brush.line(first_part(course, grown), strand + 0.6, color.of_flavor(flavor).css())
    edge += strand
  }
}

// Her trail goes up one side of a stream and comes down the other. If she returns to it, that's
// drawn further out, but all her returns share a lane, or they'd spread to other streams.
fn trail(paper: Sheet, whole_river: Reach, legs: [Leg]) -> List<Point> {
  proved require every leg in legs { stays_in(whole_river, leg.turns) }

  var points = List<Point>()
  for i, leg in legs {
    reach = whole_river.at(leg.turns)
    gap = width_of(reach) / 2.0 + if legs[..i].has(leg) { 28.0 } else { 14.0 }
    course = if leg.is_upstream {
      paper.course(reach, gap)
    } else {
      paper.course(reach, -gap).reversed()
    }

    points.extend(course[2..course.size - 2])
  }

  points
}

fn mark_home(brush: Brush, at: Point) {
  brush.glow(at, 130.0, home_color, 0.6)
  brush.ring(at, 32.0, 32.0, 4.0, home_color.css())
  brush.load(home_color.css())
  brush.oval(at, 17.0, 17.0)
}

// A cross, on a disc of her trail's color.
fn mark_stop(brush: Brush, at: Point) {
  brush.load(trail_color.css())
  brush.oval(at, 28.0, 28.0)
  for arm in [Point { x: 11.0, y: 11.0 }, Point { x: 11.0, y: -11.0 }] {
    brush.line([at - arm, at + arm], 7.0, sheet.night.css())
  }
}
