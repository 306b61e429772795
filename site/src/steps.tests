// Steps that the page tests share. They play small river 1, whose figures were worked out by hand
// from these springs.
//
//   Turns  Name          L/s  Peat Chalk Iron Pine
//   LLL    Flint Brook   245     3    70    7   20
//   LLR    Larch Burn    434    11    23   25   41
//   LRL    Shadow Burn   569     4     6    5   85   This is home.
//   LRRL   River Brora   415    15     4   47   34
//   LRRR   Sedge Burn    272    33     3   27   37
//   RLL    Tarn Burn     338    48     5   25   22
//   RLRL   Forge Brook   649    36    12   33   19
//   RLRR   Smoke Burn    620    45     2   25   28
//   RR     Kite Burn     655    20    37   24   19
import test_tabs { BrowserTab, becomes_true, css, open_blank_tab, wait }

pub fn at_sea(level: Str = "small", number: Int = 1, by_touch: Bool = false) -> BrowserTab {
  tab = open_blank_tab()
  if by_touch { tab.add_touch_screen() }
  tab.visit("/?river={number}&size={level}")
  tab.set_frame_rate(2)
  wait(1s)
  tab
}

pub fn at_first_fork(level: Str = "small", number: Int = 1, by_touch: Bool = false) -> BrowserTab {
  tab = at_sea(level, number, by_touch)
  tab.click("Swim in from the sea")
  wait(8s)
  tab
}

// For a long swim. Every frame has to be painted, and a phone's window has far fewer pixels.
pub fn shrink_for_speed(tab: BrowserTab) { tab.resize(390, 700) }

// Presses each button, and waits for her to reach the next pool.
pub fn swim(tab: BrowserTab, buttons: [Str]) {
  for button in buttons {
    tab.click(button)
    wait(7s)
  }
}

// She stays in the current afterward.
pub fn taste(tab: BrowserTab, side: Str) {
  tab.click("Taste {side}")
  wait(3s)
}

// She goes to the middle of the river, where she's in neither current.
pub fn drift_between(tab: BrowserTab) {
  water = tab.bounding_box(css(".underwater"))
  tab.point_at(css(".underwater"), water.width / 2.0, 0.42 * water.height)
  tab.click(css(".underwater"))
  wait(2s)
  expect tab.count(css(".here")) == 0
}

pub fn prompt(tab: BrowserTab) -> Text { tab.texts(css(".prompt")).join("") }

pub fn strength_shown(tab: BrowserTab) -> Text { tab.texts(css(".strength strong")).join("") }

pub fn time_shown(tab: BrowserTab) -> Text { tab.texts(css(".time strong")).join("") }

// The river's number, if the address names a river of this size.
pub fn river_in_address(tab: BrowserTab, level: Str) -> Int? {
  address = tab.address()
  (try (try address.strip_prefix("/?river=")).strip_suffix("&size={level}")).to_int()
}

pub fn wait_for(tab: BrowserTab, sky: Str) { expect becomes_true(5m, () => tab.is_visible(sky)) }

// Presses each button, and only swims up under clear skies, so that each branch costs 10.
pub fn swim_when_dry(tab: BrowserTab, buttons: [Str]) {
  for button in buttons {
    if button.starts_with("Swim up") { wait_for(tab, "Clear skies") }
    tab.click(button)
    if button != "Hint" { wait(7s) }
  }
}

// She's at the first fork of great river 2024, in the downpour on the peat moors.
pub fn with_17_in_a_downpour(by_touch: Bool = false) -> BrowserTab {
  tab = at_first_fork(level: "great", number: 2024, by_touch: by_touch)
  shrink_for_speed(tab)
  for _ in 0..8 { swim_when_dry(tab, ["Swim up left", "Drop back"]) }
  swim_when_dry(tab, ["Swim up left", "Hint", "Drop back", "Swim up right", "Hint", "Drop back"])
  wait_for(tab, "A downpour on the peat moors")
  tab
}

// She goes to the end of Kite Burn and back, before she finds the way.
pub fn at_ending_after_detour() -> BrowserTab {
  tab = at_first_fork()
  swim(tab, ["Swim up right", "Swim up right", "Drop back", "Drop back"])
  tab.click("Hint")
  swim(tab, ["Swim up left", "Swim up right", "Swim up left"])
  wait(6s)
  tab
}
