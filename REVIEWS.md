# Reviews

## 2027-01-08, at dec720e

There's one bug, in the layout. I found none in the water, the samples, her strength or the bests.

### What I tried

- I played 46 random games on the built page in Chromium, on all three sizes, by keys and buttons.
  Five times a second I compared the flows, samples, weather notes, costs and strength with a model
  of my own, and then the ending's eggs, Time and list. Nothing differed.
- By that model, all 29,997 homes keep their lead and their 2% at every fork, in all 17 weathers.
  README.md's counts of 80 great rivers, 6 long ones and about 200 near twins are right.
- I tried keys behind the help, a double click on Swim on, a drag let go over a panel, odd addresses,
  a game of 106 minutes, two tabs, full storage, and damaged records.
- I measured the panels in 36 windows with a mouse and 56 with a touch screen, and with the longest
  names at a first fork. Touch was emulated, and no other browser was tried.

### Bugs

**1. On a touch screen, the cards hide her, or run off the screen, in windows that they should fit.**

- **Input.** Use a touch screen, in a window 992 by 897. At the first fork of small river 1, taste
  the left and then the right, and wait for the downpour. That's the ticket's case 2. In a page test,
  call `add_touch_screen()` before the visit, and then `misfits(tab)` from app.tests.
- **Right answer.** `[]`. README.md says that the panels fit those 23 windows and leave the middle of
  the pool in sight, "even when a card names its weather". The ticket says that they "still fit the
  same windows", and before it, at f1732ab, these steps fitted the three windows below by touch.
- **What it did.** `[(992, 897), (992, 673), (705, 897)]`. At 992 by 897 the cards hide all of her but
  her head and her back. At 705 by 897 they only just reach the middle of the pool.
- **Two more windows** fail once she has tried both branches, tasted both in the chalk downpour, and
  waited between them for the iron one. At 568 by 320 the three bottom panels run 4 pixels off the
  screen, and at 448 by 568 the cards just reach the middle. Those two failed before the ticket too.

With a mouse, all 23 fit.

### For the owner to decide

1. **Should the prompt ask for a fresh taste when the samples are from different weather?** At the
   first fork of long river 3329, taste the right in the chalk downpour, and the left in the pine
   one, two minutes later. The page says "Which fills more of home's outlines? Swim up that one."
   That's the left, by 56 to 53, but home is to the right. README.md and the help warn of this. It
   always takes two separate storms, but a clear-sky sample can tie with a rainy one on 6 great
   rivers, such as at the first fork of 1887.
2. **Should dropping back leave her between the currents?** At the first fork of great river 8061,
   taste both under clear skies, swim up the right, and drop back in the downpour. Unsteered, she
   comes to rest in the left current, and its sample goes from 30, 11, 38, 21 to 30, 13, 37, 20. So
   the player loses a matched pair. At the forks on the way home of rivers 1 to 1,000, she rests in a
   current after 4% of drops on small rivers, 15% on long ones and 20% on great ones.

README.md's other three limits are as it says, on great river 1, small river 101 and small river 8977,
where a wrong spring is 99% like home. The owner has already settled those.

## 2027-01-08, second review, at 1c0adc0

The code is the same, so the bug and the questions above still stand. I looked where that review
didn't: the map, the ending, the first screen, the help, and the browser's own settings. There's one
more bug, in high contrast, and it changes no figure.

### What I tried

- **The map, on all 29,997 rivers.** No streams cross, touch away from a fork, or leave the sheet. On
  about 90,000 wanderings, at three widths, no name or number covered another, home's name kept off
  her trail and her forks, and nothing panicked. Those ran as native code, with the tests' own checks.
- **The released page in Chromium, on the real clock.** The keys work after the focused button is
  disabled or removed, and H works with Caps Lock on. The arrows scroll the help. Time keeps pace
  after starting over four times, and Back returns to the same game.
- **The panels further up the river.** With a mouse, all 23 windows fit at 106 stops in 23 random
  games, at forks in a downpour and at wrong springs.
- **The ending in 15 windows,** the first screen and the help on a sideways phone, resizing a zoomed
  map, a default font of 24 pixels, a window 2,560 wide, and storage that's blocked altogether.

Touch and high contrast were emulated, and no other browser was tried.

### Bugs

**1. In a high-contrast theme, the samples' bars and home's outlines all but vanish.**

- **Input.** Turn on forced colors, as Windows' contrast themes do. In Chromium's developer tools,
  that's Rendering, "Emulate CSS media feature forced-colors". At the first fork of great river 2024,
  taste the left and then the right.
- **Right answer.** Bars over outlines, which can be told apart. README.md says "Each sample's bars
  lie over outlines of what she remembers", and on a long or great river, judging those is the game.
- **What it did.** The prompt asks "Which fills more of home's outlines?", but the outlines have no
  edges. They and the bars are black on near black in a dark theme, and white on near white in a
  light one. The percents can still be read, so the player has to work out each likeness by hand.
- **Likewise,** her strength's bar and the mingled water's strip are blank. In a light theme, the
  chosen size on the first screen, "Great river", is white on near white.

### For the owner to decide

1. **Should the ending open with the map out of sight?** In a window 667 by 375, a phone held
   sideways, go left, right and left on small river 1. The ending opens already scrolled down to her
   eggs, with 4% of the map showing, so her trail is drawn unseen. It's 1% at 740 by 360, none at 568
   by 320, and 38% at 760 by 700 with a mouse. Scrolling up finds it. SPEC.md says that the ending
   "reveals the whole watershed", but the strength ticket says that it "leads with her eggs". Upright
   phones from 320 by 568, and sideways ones from 800 wide, open on the map.
2. **Should she be told that she was spent in the stream that's called home?** On small river 10,
   under clear skies, go right and drop back five times, and then go left twice. The ending says "Her
   strength gave out in the Swan Brook", and on the next line, "Home is the Swan Brook". It's true,
   since one branch keeps the name at each fork, but nothing says that home was further up. About 5%
   of my wanderings ended so.
3. **Are these three blemishes worth mending?**
   - The cross can hide most of home's dot, so that she seems to have been spent at home. On great
     river 9494, under clear skies, go left and drop back seven times, and then go left, right, left,
     left and left. The two marks met on 9 of my wanderings.
   - In a window 390 wide, home's mark on great river 7593 is drawn over "The iron hills". No other
     home's center is under a land's name.
   - With a mouse at 360 by 568, both cards jump 8 pixels when rain makes the sum under them wrap.
     At the third fork on the way home of small river 1, that's in the iron and pine downpours. They
     stayed put on a touch screen.
