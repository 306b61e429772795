import ./logbook
import ./samples { promised_lead, small_quest }
import ./taste { likeness }
import ./watershed { Level, RiverNumber, Watershed }

fn pass(edit game: Game, tenths: Int) {
  for _ in 0..tenths { game.advance(0.1) }
}

fn at_first_fork(quest: Quest) -> Game {
  var game = Game(quest, 1)
  game.start()
  pass(edit game, 90)
  game
}

test "she waits at sea, with the clock stopped, until the game starts" {
  var game = Game(small_quest(), 1)
  pass(edit game, 90)
  expect game.place == :at_sea and game.seconds == 0.0
}

test "she stops between the currents, and tastes only the one she drifts into" (
  number: RiverNumber,
  level: Level,
  side: Side,
) {
  quest = Watershed(number, level).quest
  var game = at_first_fork(quest)
  expect game.place == :at_fork and game.salmon.current() is none
  game.steer(:held(side))
  pass(edit game, 6)
  expect game.salmon.current() == side and not game.journey.has_tasted(side)
  pass(edit game, 10)
  expect game.journey.has_tasted(side) and not game.journey.has_tasted(side.other())
}

test "a second order is ignored while she's under way" {
  var game = at_first_fork(small_quest())
  game.ascend(:right)
  game.ascend(:right)
  game.drop_back()
  expect game.journey.turns == [:right]
}

test "she can leave a wrong spring, but stays at home, where the clock stops" {
  quest = small_quest()
  var game = at_first_fork(quest)
  game.ascend(:left)
  pass(edit game, 90)
  expect game.place == :at_wrong_spring
  game.drop_back()
  for side in quest.way_home {
    pass(edit game, 90)
    game.ascend(side)
  }

  pass(edit game, 90)
  arrived = game.seconds
  game.drop_back()
  pass(edit game, 10)
  expect game.place == :at_home and game.seconds == arrived
}

type Order = up(Side) | back | hold(Side) | point(i8) | let_go

test "however she's steered, she moves without jumps and reaches a pool" (
  number: RiverNumber,
  level: Level,
  orders: List<(Order, u8)>,
) {
  quest = Watershed(number, level).quest
  var game = at_first_fork(quest)
  for (order, tenths) in orders {
    match order {
      :up(side) => game.ascend(side)
      :back => game.drop_back()
      :hold(side) => game.steer(:held(side))
      :point(across) => game.steer(:toward(F64(across) / 128.0))
      :let_go => game.steer(:free)
    }

    for _ in 0..tenths {
      (x, z) = (game.salmon.x, game.salmon.z)
      game.advance(0.02)
      expect (game.salmon.x - x).abs() < 0.5 and (game.salmon.z - z).abs() < 0.2
    }
  }

  pass(edit game, 200)
  banks = channel_at(quest.river, game.journey.turns).banks(game.salmon.z)
  expect game.place != :under_way and banks.left < game.salmon.x < banks.right

  // It's the pool that her turns lead to. Each reach is 40 meters long, with its pool at 33.
  expect (game.salmon.z - (40.0 * F64(game.journey.turns.size) + 33.0)).abs() < 1.0
}

// Swims to every spring above her and back, and stops if she gets home. Returns the wrong springs.
fn explore(edit game: Game) -> List<Text> {
  if game.place == :at_wrong_spring { return [game.journey.reach().name] }
  homeward = game.journey.quest.way_home.get(game.journey.turns.size)
  var visited = List<Text>()
  for side in Side.all.sorted_by(side => homeward == side) {
    if game.place == :at_home { break }
    game.ascend(side)
    pass(edit game, 90)
    visited.append(explore(edit game))
    game.drop_back()
    pass(edit game, 90)
  }

  visited
}

test "she can try every other spring first, and still get home" (
  number: RiverNumber,
  level: Level,
) {
  set_time_limit(2m)
  var game = at_first_fork(Watershed(number, level).quest)
  visited = explore(edit game)
  expect Set.of(visited).size == level.springs - 1 and game.place == :at_home
  expect logbook.wrong_turns(game.journey) == level.forks
  expect logbook.choices(game.journey).size == 2 * (level.springs - 1)
}

test "a player who picks by the tastes shown gets home, however long they dawdle" (
  number: RiverNumber,
  level: Level,
  dawdle: u8,
) {
  quest = Watershed(number, level).quest
  var game = at_first_fork(quest)
  while game.place == :at_fork {
    :fork(first, second) = game.journey.reach().source else panic("she isn't at a fork")
    left = likeness(first.taste(game.sky()), quest.home.taste)
    right = likeness(second.taste(game.sky()), quest.home.taste)
    expect (left - right).abs() >= promised_lead(level)
    game.ascend(if left > right { :left } else { :right })
    pass(edit game, 90 + Int(dawdle))
  }

  expect game.place == :at_home
}
