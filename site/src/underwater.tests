// Reads the underwater view back from its pixels.
import test_tabs { BrowserTab, css, open_tab, wait }
import ./steps { at_first_fork, prompt, swim }

with test_tabs

test "the blue of the sea turns to the green of the river as she swims in" {
  tab = open_tab("/")
  tab.set_frame_rate(2)
  wait(2s)
  sea = tab.color_at(css(".underwater"), 560.0, 150.0)
  expect sea.b > sea.g + 20
  tab.click("Swim in from the sea")
  wait(10s)
  fresh = tab.color_at(css(".underwater"), 560.0, 50.0)
  expect fresh.g >= fresh.b and fresh.g > fresh.r
}

test "she's silver at sea" {
  tab = open_tab("/")
  tab.set_frame_rate(2)
  wait(2s)
  flank = tab.color_at(css(".underwater"), 650.0, 445.0)
  expect flank.r > 170 and flank.g > 190 and flank.b > 200
}

// How many of 21 pixels along the middle of this row have the bright orange of an egg.
fn egg_pixels(tab: BrowserTab, y: F64) -> Int {
  List
    .filled_by(21, i => tab.color_at(css(".underwater"), 590.0 + 5.0 * F64(i), y))
    .count(pixel => pixel.r > 190 and pixel.r > pixel.b + 100)
}

test "at home, her eggs glow in the gravel, and her shadow falls among them" {
  set_time_limit(2m)
  tab = at_first_fork()
  expect egg_pixels(tab, 630.0) == 0 and egg_pixels(tab, 700.0) == 0
  swim(tab, ["Swim up left", "Swim up right", "Swim up left"])
  expect prompt(tab) == "This is the water. She is home."
  wait(2s)

  // Her shadow is on the bed, from row 647 to row 690. There are eggs both behind and before it.
  expect egg_pixels(tab, 630.0) > 10 and egg_pixels(tab, 700.0) > 10
  expect egg_pixels(tab, 595.0) == 0
}
