import ../rules/fixtures { wander }
import ../rules/river { Side }
import ../rules/watershed { Level, RiverNumber, Watershed }

test "her fifth swim up a stream is still drawn beside it" {
  whole_river = Watershed(1, :small).quest.river
  paper = Sheet(whole_river, 8.0)
  var legs = List<Leg>()
  for i in 0..10 { legs.push(Leg { turns: [:right], is_upstream: i % 2 == 0 }) }
  course = paper.course(whole_river.at([:right]), 0.0)
  expect trail(paper, whole_river, legs).all(at => course.any(near => (at - near).length() < 40.0))
}

test "however she wanders, her trail is within 30 pixels of a stream that she swam" (
  number: RiverNumber,
  level: Level,
  moves: List<Side?>,
) {
  set_time_limit(2m)
  world = Watershed(number, level)
  paper = Sheet(world.quest.river, level.radius)
  legs = logbook.legs(wander(world, moves))
  var streams = List<(List<Point>, F64)>()
  for turns in Set.of(legs.map(leg => leg.turns)) {
    reach = world.quest.river.at(turns)
    streams.push((paper.course(reach, 0.0), width_of(reach) / 2.0))
  }

  for at in trail(paper, world.quest.river, legs) {
    expect streams.any(((course, bank)) => course.any(near => (at - near).length() < bank + 30.0))
  }
}
