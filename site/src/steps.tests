// Steps that the page tests share. They play small river 1, whose figures were worked out by hand
// from these springs.
//
//   Turns  Name          L/s  Peat Chalk Iron Pine
//   LLL    Flint Brook   245     3    70    7   20
//   LLR    Larch Burn    434    11    23   25   41
//   LRL    Shadow Burn   569     4     6    5   85   This is home.
//   LRRL   River Brora   415    15     4   47   34
//   LRRR   Sedge Burn    272    33     3   27   37
//   RLL    Tarn Burn     338    48     5   25   22
//   RLRL   Forge Brook   649    36    12   33   19
//   RLRR   Smoke Burn    620    45     2   25   28
//   RR     Kite Burn     655    20    37   24   19
import test_tabs { BrowserTab, css, open_tab, wait }

pub fn at_sea(level: Str = "small") -> BrowserTab {
  tab = open_tab("/?river=1&size={level}")
  tab.set_frame_rate(2)
  wait(1s)
  tab
}

pub fn at_first_fork(level: Str = "small") -> BrowserTab {
  tab = at_sea(level)
  tab.click("Swim in from the sea")
  wait(8s)
  tab
}

// Presses each button, and waits for her to reach the next pool.
pub fn swim(tab: BrowserTab, buttons: [Str]) {
  for button in buttons {
    tab.click(button)
    wait(7s)
  }
}

pub fn prompt(tab: BrowserTab) -> Text { tab.texts(css(".prompt")).join("") }

// She goes to the end of Kite Burn and back, before she finds the way.
pub fn at_ending_after_detour() -> BrowserTab {
  tab = at_first_fork()
  swim(tab, ["Swim up right", "Swim up right", "Drop back", "Drop back"])
  tab.click("Hint")
  swim(tab, ["Swim up left", "Swim up right", "Swim up left"])
  wait(6s)
  tab
}
