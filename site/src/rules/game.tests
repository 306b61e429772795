import ./bucket
import ./fixtures { promised_lead, small_quest, small_world }
import ./journey { Sample }
import ./logbook
import ./taste { Flavor, Taste, likeness }
import ./watershed { Level, RiverNumber, Watershed }

fn pass(edit game: Game, tenths: Int) {
  for _ in 0..tenths { game.advance(0.1) }
}

fn arrive(edit game: Game) {
  while game.place == :under_way { game.advance(0.1) }
}

// The game that the page would play, at the moment when she has swum in from the sea.
fn at_first_fork(world: Watershed) -> Game {
  var game = Game(world.quest, world.number)
  game.start()
  arrive(edit game)
  expect game.place == :at_fork and game.seconds < 9.0
  game
}

test "she waits at sea, with the clock stopped, until the game starts" {
  var game = Game(small_quest(), 1)
  pass(edit game, 90)
  expect game.place == :at_sea and game.seconds == 0.0
}

test "she stops between the currents, and tastes only the one she drifts into" (
  number: RiverNumber,
  level: Level,
  side: Side,
) {
  var game = at_first_fork(Watershed(number, level))
  pass(edit game, 30)
  expect game.place == :at_fork and game.salmon.current() is none
  game.steer(:held(side))
  pass(edit game, 6)
  expect game.salmon.current() == side and not game.journey.has_tasted(side)
  pass(edit game, 10)
  expect game.journey.has_tasted(side) and not game.journey.has_tasted(side.other())
}

test "a second order is ignored while she's under way" {
  var game = at_first_fork(small_world())
  game.ascend(:right)
  game.ascend(:right)
  game.drop_back()
  expect game.journey.turns == [:right]
}

test "she can leave a wrong spring, but stays at home, where the clock stops" {
  var game = at_first_fork(small_world())
  game.ascend(:left)
  pass(edit game, 90)
  expect game.place == :at_wrong_spring
  game.drop_back()
  for side in small_quest().way_home {
    pass(edit game, 90)
    game.ascend(side)
  }

  pass(edit game, 90)
  arrived = game.seconds
  game.drop_back()
  pass(edit game, 10)
  expect game.place == :at_home and game.seconds == arrived
}

type Order = up(Side) | back | hold(Side) | point(i8) | let_go

fn obey(edit game: Game, order: Order) {
  match order {
    :up(side) => game.ascend(side)
    :back => game.drop_back()
    :hold(side) => game.steer(:held(side))
    :point(across) => game.steer(:toward(F64(across) / 128.0))
    :let_go => game.steer(:free)
  }
}

test "however she's steered, she moves without jumps and reaches a pool" (
  number: RiverNumber,
  level: Level,
  orders: List<(Order, u8)>,
) {
  world = Watershed(number, level)
  var game = at_first_fork(world)
  for (order, tenths) in orders {
    obey(edit game, order)
    for _ in 0..tenths {
      (x, z) = (game.salmon.x, game.salmon.z)
      game.advance(0.02)
      expect (game.salmon.x - x).abs() < 0.5 and (game.salmon.z - z).abs() < 0.2
    }
  }

  pass(edit game, 200)
  banks = channel.channel_at(world.quest.river, game.journey.turns).banks(game.salmon.z)
  expect game.place != :under_way and banks.left < game.salmon.x < banks.right

  // It's the pool that her turns lead to. Each reach is 40 meters long, with its pool at 33.
  expect (game.salmon.z - (40.0 * F64(game.journey.turns.size) + 33.0)).abs() < 1.0
}

test "she can try any other spring first, and still get home if her strength lasts" (
  number: RiverNumber,
  level: Level,
  nth: u8,
) {
  set_time_limit(2m)
  var game = at_first_fork(Watershed(number, level))
  (way_home, swims) = (copy game.journey.quest.way_home, game.journey.strength / 10)
  ways = game.journey.quest.river.ways_to_springs().filter(way => way != way_home)
  detour = ways[Int(nth) % ways.size]
  follow(edit game, detour)
  expect game.journey.turns == detour[..min(swims, detour.size)]
  expect game.place == if detour.size < swims { :at_wrong_spring } else { :spent }

  var shared = 0
  while detour[shared] == way_home[shared] { shared += 1 }
  for _ in shared..detour.size { go_back(edit game) }
  follow(edit game, way_home[shared..])
  needed = detour.size + way_home.size - shared
  expect game.place == if needed <= swims { :at_home } else { :spent }
  expect logbook.wrong_turns(game.journey) == 1
  expect logbook.choices(game.journey).size == min(needed, swims)
}

test "a player who picks by the tastes shown gets home, however long they dawdle" (
  number: RiverNumber,
  level: Level,
  dawdle: u8,
) {
  world = Watershed(number, level)
  var game = at_first_fork(world)
  while game.place == :at_fork {
    :fork(first, second) = game.journey.reach().source else panic("she isn't at a fork")
    left = likeness(first.taste(game.sky()), world.quest.home.taste)
    right = likeness(second.taste(game.sky()), world.quest.home.taste)
    expect (left - right).abs() >= promised_lead(level)
    game.ascend(if left > right { :left } else { :right })
    expect game.place == :under_way
    pass(edit game, 90 + Int(dawdle))
  }

  expect game.place == :at_home and game.journey.strength >= 10
}

fn wait_for(edit game: Game, sky: Weather) {
  while game.sky() != sky { game.advance(0.1) }
}

fn swim_up(edit game: Game, side: Side, sky: Weather = :dry) {
  wait_for(edit game, sky)
  game.ascend(side)
  arrive(edit game)
}

// Takes these turns under clear skies, until she's spent.
fn follow(edit game: Game, turns: [Side]) {
  for side in turns {
    if game.place != :spent { swim_up(edit game, side) }
  }
}

fn go_back(edit game: Game) {
  game.drop_back()
  arrive(edit game)
}

test "she pays for a branch every time, and for a hint once at each fork" {
  var game = at_first_fork(Watershed(1, :small))
  expect game.journey.strength == 83
  game.take_hint()
  expect game.journey.strength == 75
  swim_up(edit game, :left)
  expect game.journey.strength == 65
  go_back(edit game)
  game.take_hint()
  expect game.journey.strength == 65 and game.journey.has_hint_here()
  swim_up(edit game, :left)
  expect game.journey.strength == 55
}

test "she pays as she sets off, even if the rain eases on the way" {
  var game = at_first_fork(Watershed(2024, :great))
  while game.seconds < 50.0 { game.advance(0.1) }
  game.ascend(:right)
  expect game.sky() == :rain(:downpour, :peat) and game.journey.strength == 119
  arrive(edit game)
  expect game.sky() == :rain(:showers, :peat) and game.journey.strength == 119
}

test "with 17 in a downpour, she's refused one branch and a hint, and is spent up the other" {
  var game = at_first_fork(Watershed(2024, :great))
  for _ in 0..7 {
    swim_up(edit game, :left)
    go_back(edit game)
  }

  for side in [Side.left, Side.right, Side.right] {
    swim_up(edit game, side)
    game.take_hint()
    go_back(edit game)
  }

  wait_for(edit game, :rain(:downpour, :peat))
  expect game.refusal(:swim_up(:left)) == :too_strong("Tarn Water", 19)
  expect game.refusal(:hint) == :too_weak_for_hint
  before = copy game
  game.ascend(:left)
  game.take_hint()
  expect game == before and game.journey.strength == 17
  game.ascend(:right)
  expect game.place == :under_way and game.journey.strength == 3
  arrive(edit game)
  expect game.place == :spent and game.journey.reach().name == "River Brora"
}

// She's at the third fork on the way home of small river 1, and her last hint left her exactly 10.
fn with_ten_remaining() -> Game {
  var game = at_first_fork(Watershed(1, :small))
  swim_up(edit game, :left, sky: :rain(:downpour, :iron))
  for _ in 0..4 {
    swim_up(edit game, :right)
    go_back(edit game)
  }

  swim_up(edit game, :right)
  game.take_hint()
  expect game.place == :at_fork and game.journey.strength == 10 and game.refusal(:hint) is none
  game
}

test "reaching home with nothing left is a win" {
  var game = with_ten_remaining()
  swim_up(edit game, :left)
  expect game.place == :at_home and game.journey.strength == 0
}

test "once she's spent, the clock stops and nothing moves her" {
  var game = with_ten_remaining()
  swim_up(edit game, :right)
  (trip, seconds) = (copy game.journey, game.seconds)
  pass(edit game, 30)
  x = game.salmon.x
  game.drop_back()
  game.ascend(:left)
  game.take_hint()
  game.steer(:held(:left))
  pass(edit game, 30)
  expect game.place == :spent and game.journey == trip and game.seconds == seconds
  expect game.salmon.x.is_near(x, 0.001)
}

test "whatever she's told to do, her strength and her fate follow the plain model" (
  number: RiverNumber,
  level: Level,
  orders: List<(Effort?, u8)>,
) {
  set_time_limit(2m)
  var game = at_first_fork(Watershed(number, level))
  var remaining = game.journey.strength, hinted = Set<List<Side>>()
  for (order, tenths) in orders {
    pass(edit game, Int(tenths))
    turns = copy game.journey.turns
    is_at_fork = game.place == :at_fork
    match order {
      some(:swim_up(side)) => {
        if is_at_fork {
          cost = bucket.cost(game.journey.quest.river.at(turns + [side]), game.sky())
          if cost <= remaining { remaining -= cost }
        }

        game.ascend(side)
      }
      some(:hint) => {
        if is_at_fork and remaining >= 18 and not hinted.has(turns) {
          remaining -= 8
          hinted.add(turns)
        }

        game.take_hint()
      }
      none => game.drop_back()
    }

    arrive(edit game)
    expect game.journey.strength == remaining
    expect (game.place == :spent)
      == (remaining < 10 and game.journey.turns != game.journey.quest.way_home)
  }
}

fn drift_into(edit game: Game, side: Side) {
  game.steer(swimmer.into_current(side))
  while game.salmon.current() != side { game.advance(0.1) }
}

fn sample_of(game: Game, side: Side) -> Sample? { game.journey.sample(side, game.sky()) }

test "a sample follows the weather while she stays, and a return takes the usual moment" {
  var game = at_first_fork(Watershed(1, :small))
  downpour = Weather.rain(:downpour, :chalk)
  dry_left = Taste { peat: 12, chalk: 17, iron: 22, pine: 49 }
  wet_left = Taste { peat: 11, chalk: 24, iron: 20, pine: 45 }
  wet_right = Taste { peat: 33, chalk: 19, iron: 27, pine: 21 }
  drift_into(edit game, :left)
  pass(edit game, 10)
  drift_into(edit game, :right)
  wait_for(edit game, downpour)
  expect sample_of(game, :right) == Sample { taste: wet_right, other_sky: none }

  // Two short visits don't add up to a taste.
  for _ in 0..2 {
    drift_into(edit game, :left)
    pass(edit game, 3)
    drift_into(edit game, :right)
  }

  drift_into(edit game, :left)
  pass(edit game, 8)
  expect sample_of(game, :left) == Sample { taste: dry_left, other_sky: :dry }
  pass(edit game, 2)
  expect sample_of(game, :left) == Sample { taste: wet_left, other_sky: none }
  wait_for(edit game, :dry)
  expect sample_of(game, :left) == Sample { taste: dry_left, other_sky: none }
  expect sample_of(game, :right) == Sample { taste: wet_right, other_sky: downpour }
  expect game.journey.strength == 83
}

test "however she's steered, her samples follow the plain model" (
  number: RiverNumber,
  level: Level,
  orders: List<(Order, u8)>,
) {
  set_time_limit(2m)
  var game = at_first_fork(Watershed(number, level)), tasted = Map<List<Side>, Weather>()

  // The branch whose current she's in, and the eighths of a second since she entered it.
  var within: List<Side>? = none, stayed = 0
  for (order, eighths) in orders {
    obey(edit game, order)
    (turns, had) = (copy game.journey.turns, game.journey.strength)
    for _ in 0..eighths {
      game.advance(0.125)
      now_within = game.salmon.current().map(side => turns + [side])
      stayed = if now_within == within { stayed + 1 } else { 0 }
      within = now_within
      if within is some(branch) and stayed >= 8 and game.place == :at_fork {
        tasted[branch] = game.sky()
      }
    }

    if game.place == :under_way { within = none }
    expect game.journey.strength == had
    for side in Side.all {
      (sample, sky) = (sample_of(game, side), tasted.get(turns + [side]))
      expect (sample is none) == (sky is none)
      (some(shown), some(then)) = (sample, sky) else continue
      poured = bucket.Bucket(game.journey.quest.river.at(turns + [side]), then)
      expect poured.tastes_of(Flavor.all.map(flavor => Int(shown.taste.percent(flavor))))
      expect shown.other_sky == if then == game.sky() { none } else { then }
    }
  }
}

test "samples from two different storms can favor the wrong branch, as README.md warns" {
  var trip = Journey(Watershed(218, :great).quest)
  trip.taste(:right, :rain(:downpour, :chalk))
  trip.taste(:left, :rain(:downpour, :pine))
  samples = Side.all.filter_map(side => trip.sample(side, :dry))
  expect samples.map(sample => likeness(sample.taste, trip.quest.home.taste)) == [63, 62]
  expect trip.quest.way_home[0] == :right
}
