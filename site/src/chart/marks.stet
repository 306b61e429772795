// The marks of her journey on the map: her trail, home, and where she stopped. The room that labels
// leave for each is worked out here, from the size that it's painted.
import ../brush { Brush }
import ../color { rgb }
import ../rules/journey { Journey }
import ../rules/logbook { Leg }
import ../rules/point { Point }
import ../rules/river { Reach, stays_in }
import ./layout { Spot }
import ./sheet { Sheet, width_of }

pub const trail_color = rgb(96, 205, 255)
pub const home_color = rgb(255, 226, 170)

// These are in the sheet's pixels.
const trail_width = 8.0
const home_radius = 32.0
const stop_radius = 28.0

// Her trail goes up one side of a stream and comes down the other. If she returns to it, that's
// drawn further out, but all her returns share a lane, or they'd spread to other streams.
pub fn trail(paper: Sheet, whole_river: Reach, legs: [Leg]) -> List<Point> {
  proved require every leg in legs { stays_in(whole_river, leg.turns) }

  var points = List<Point>()
  for i, leg in legs {
    reach = whole_river.at(leg.turns)
    gap = width_of(reach) / 2.0 + if legs[..i].has(leg) { 28.0 } else { 14.0 }
    course = if leg.is_upstream {
      paper.course(reach, gap)
    } else {
      paper.course(reach, -gap).reversed()
    }

    points.extend(course[2..course.size - 2])
  }

  points
}

pub fn trail_spots(points: [Point]) -> List<Spot> {
  layout.spots_along(points, trail_width / 2.0 + 10.0)
}

pub fn paint_trail(brush: Brush, points: [Point]) {
  brush.dashes(points, trail_width, trail_color.css())
}

pub fn home_spot(paper: Sheet, trip: Journey) -> Spot {
  Spot { at: paper.place(trip.quest.home_stream().head), radius: home_radius + 13.0 }
}

// A dot in a ring, which glows.
pub fn paint_home(brush: Brush, at: Point) {
  brush.glow(at, 130.0, home_color, 0.6)
  brush.ring(at, home_radius, home_radius, 4.0, home_color.css())
  brush.load(home_color.css())
  brush.oval(at, 17.0, 17.0)
}

pub fn stopped_short(trip: Journey) -> Bool { trip.turns != trip.quest.way_home }

pub fn stop_spot(paper: Sheet, trip: Journey) -> Spot {
  Spot { at: paper.place(trip.reach().head), radius: stop_radius + 8.0 }
}

// A cross, on a disc of her trail's color.
pub fn paint_stop(brush: Brush, at: Point) {
  brush.load(trail_color.css())
  brush.oval(at, stop_radius, stop_radius)
  for arm in [Point { x: 11.0, y: 11.0 }, Point { x: 11.0, y: -11.0 }] {
    brush.line([at - arm, at + arm], 7.0, sheet.night.css())
  }
}
