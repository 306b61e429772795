// Which names and numbers go on the map, and what each has to keep clear of.
import ../color { rgb }
import ../rules/journey { Journey }
import ../rules/logbook { Leg }
import ../rules/river { Reach, stays_in }
import ../rules/watershed { Land }
import ./country
import ./label { Label }
import ./layout { Layout, Spot, spots_along }
import ./marks { home_color, home_spot, stop_spot, trail_color }
import ./sheet { Sheet, width_of }

const numeral_color = rgb(200, 236, 255)

// The room that's left round a fork's dot, and round a wrong spring, which has no mark.
const fork_room = label.dot_radius + 4.0
const spring_room = 23.0

// Earlier labels have the pick of places, so home's name comes early, though it's the last to show.
pub fn labels(paper: Sheet, lands: [Land], trip: Journey) -> List<Label> {
  (whole_river, legs) = (trip.quest.river, logbook.legs(trip))
  path = marks.trail_spots(marks.trail(paper, whole_river, legs))
  forks = forks_chosen_at(paper, whole_river, legs)
  marked = forks.map(fork => fork.spot) + [home_spot(paper, trip), stop_spot(paper, trip)]

  var map = Layout(country.labels(paper, lands), marked)
  name_home(edit map, paper, trip, path)
  number_forks(edit map, paper, forks, path + stream_spots(paper, whole_river))
  if marks.stopped_short(trip) { name_stop(edit map, paper, trip, path) }
  name_wrong_springs(edit map, paper, trip, path)
  map.labels
}

fn name_home(edit map: Layout, paper: Sheet, trip: Journey, path: [Spot]) {
  home = home_spot(paper, trip)
  name = Label("{trip.quest.home_stream().name} (home)", home.at, paper.lettering, home_color)
  map.add(map.anywhere(name.delayed(1.0), home, path))
}

// `number` counts from the sea, as it does in the list of her choices. `reached` is the fraction of
// her legs that it took her to get there.
data Fork { number: Int, spot: Spot, reached: F64 }

fn forks_chosen_at(paper: Sheet, whole_river: Reach, legs: [Leg]) -> List<Fork> {
  proved require every leg in legs { stays_in(whole_river, leg.turns) }

  var forks = List<Fork>()
  for i, leg in legs {
    spot = Spot { at: paper.place(whole_river.at(leg.turns).mouth), radius: fork_room }
    if leg.turns.is_empty() or forks.any(fork => fork.spot == spot) { continue }
    forks.push(Fork { number: leg.turns.size, spot, reached: F64(i) / F64(legs.size) })
  }

  forks
}

fn stream_spots(paper: Sheet, whole_river: Reach) -> List<Spot> {
  whole_river.reaches().flat_map(reach => {
    spots_along(paper.course(reach, 0.0), width_of(reach) / 2.0 + 4.0)
  })
}

// Forks can be close together, so a number points to its own however near it is.
fn number_forks(edit map: Layout, paper: Sheet, forks: [Fork], water: [Spot]) {
  for fork in forks {
    numeral = label.numeral(fork.number, paper.lettering, numeral_color)
      .delayed(fork.reached)
      .pointing_to(fork.spot.at)
    nearby = map.beside(numeral, fork.spot, water, rings: 3)
    map.add(nearby else map.anywhere(numeral, fork.spot, []))
  }
}

// This goes without a name if there's no room, since the ending's heading has it too.
fn name_stop(edit map: Layout, paper: Sheet, trip: Journey, path: [Spot]) {
  stop = stop_spot(paper, trip)
  name = Label("{trip.reach().name} (spent)", stop.at, paper.lettering, trail_color)
  found = map.beside(name, stop, path, rings: 12) else return
  map.add(found.delayed(1.0))
}

// A wrong spring goes without if there's no room, since the list of her choices names it too.
fn name_wrong_springs(edit map: Layout, paper: Sheet, trip: Journey, path: [Spot]) {
  legs = logbook.legs(trip)
  for i, leg in legs {
    reach = trip.quest.river.at(leg.turns)
    is_wrong_spring = reach.source is :spring(_) and leg.turns != trip.turns
    if not is_wrong_spring or map.labels.any(other => other.words == reach.name) { continue }
    head = Spot { at: paper.place(reach.head), radius: spring_room }
    name = Label(reach.name, head.at, paper.lettering, trail_color)
    found = map.beside(name, head, path, rings: 2) else continue
    map.add(found.delayed(F64(i + 1) / F64(legs.size)))
  }
}
