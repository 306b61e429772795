import test_tabs { BrowserTab, css, wait }
import ../rules/fixtures { small_quest }
import ../steps { at_first_fork, swim }

test "the ribbons follow the weather of the game" {
  var run = Game(small_quest(), 4)
  run.start()
  for _ in 0..400 { run.advance(0.1) }

  // A downpour on the moors swells Bog Burn from 300 to 828, and leaves the others at 600 and 100.
  expect in_view(run).currents[1].share == 600.0 / 1528.0
}

// How many pixels look like pine, and how many like peat or iron, in some columns of open water.
fn green_and_warm(tab: BrowserTab, from_x: Int) -> (Int, Int) {
  var green = 0, warm = 0
  for x in from_x..from_x + 400 by 40 {
    for y in 200..420 by 3 {
      pixel = tab.color_at(css(".underwater"), F64(x), F64(y))
      if pixel.g > 130 and pixel.g > pixel.r + 70 and pixel.g > pixel.b + 25 { green += 1 }
      if pixel.r > 100 and pixel.r > pixel.b + 25 { warm += 1 }
    }
  }

  (green, warm)
}

test "each side of the pool has its own current's colors" with test_tabs {
  set_time_limit(3m)
  tab = at_first_fork()

  // Shadow Burn, on the left, is 85% pine. The Brora, on the right, is 61% peat and iron.
  swim(tab, ["Swim up left", "Swim up right"])
  (left_green, left_warm) = green_and_warm(tab, 100)
  (right_green, right_warm) = green_and_warm(tab, 820)
  expect left_green > 3 * left_warm and right_warm > right_green
}

test "she looks more worn after each swim, and only sinks once she's spent" {
  var run = Game(small_quest(), 4), picture = Scene(), wear = -1.0
  run.start()
  while run.place != :spent {
    expect picture.pose(run).y > 1.3
    had = run.journey.strength
    if run.place == :at_fork { run.ascend(:left) } else { run.drop_back() }
    for _ in 0..100 {
      run.advance(0.1)
      picture.follow(run, 0.1)
    }

    if run.journey.strength < had { expect picture.pose(run).wear > wear + 0.1 }
    wear = picture.pose(run).wear
  }

  expect picture.pose(run).y < 0.35 and 0.85 < wear <= 1.0
}

test "when she's spent she lies on the bed, faded, and with no eggs" with test_tabs {
  set_time_limit(3m)
  tab = at_first_fork()
  swim(tab, ["Swim up left", "Swim up left", "Swim up left"])
  red = tab.color_at(css(".underwater"), 640.0, 445.0)
  expect red.r > 180 and red.r > red.g + 90
  for _ in 0..2 { swim(tab, ["Drop back", "Swim up left"]) }
  wait(2s)
  expect tab.color_at(css(".underwater"), 640.0, 445.0).r < 120
  faded = tab.color_at(css(".underwater"), 640.0, 615.0)
  expect faded.r > 140 and faded.r < faded.g + 90
  expect tab.color_at(css(".underwater"), 600.0, 700.0).r < 120
}
