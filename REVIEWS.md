# Reviews

## 2027-01-08, at dec720e

There's one bug, in the layout. I found none in the water, the samples, her strength or the bests.

### What I tried

- I played 46 random games on the built page in Chromium, on all three sizes, by keys and buttons.
  Five times a second I compared the flows, samples, weather notes, costs and strength with a model
  of my own, and then the ending's eggs, Time and list. Nothing differed.
- By that model, all 29,997 homes keep their lead and their 2% at every fork, in all 17 weathers.
  README.md's counts of 80 great rivers, 6 long ones and about 200 near twins are right.
- I tried keys behind the help, a double click on Swim on, a drag let go over a panel, odd addresses,
  a game of 106 minutes, two tabs, full storage, and damaged records.
- I measured the panels in 36 windows with a mouse and 56 with a touch screen, and with the longest
  names at a first fork. Touch was emulated, and no other browser was tried.

### Bugs

**1. On a touch screen, the cards hide her, or run off the screen, in windows that they should fit.**

- **Input.** Use a touch screen, in a window 992 by 897. At the first fork of small river 1, taste
  the left and then the right, and wait for the downpour. That's the ticket's case 2. In a page test,
  call `add_touch_screen()` before the visit, and then `misfits(tab)` from app.tests.
- **Right answer.** `[]`. README.md says that the panels fit those 23 windows and leave the middle of
  the pool in sight, "even when a card names its weather". The ticket says that they "still fit the
  same windows", and before it, at f1732ab, these steps fitted the three windows below by touch.
- **What it did.** `[(992, 897), (992, 673), (705, 897)]`. At 992 by 897 the cards hide all of her but
  her head and her back. At 705 by 897 they only just reach the middle of the pool.
- **Two more windows** fail once she has tried both branches, tasted both in the chalk downpour, and
  waited between them for the iron one. At 568 by 320 the three bottom panels run 4 pixels off the
  screen, and at 448 by 568 the cards just reach the middle. Those two failed before the ticket too.

With a mouse, all 23 fit.

### For the owner to decide

1. **Should the prompt ask for a fresh taste when the samples are from different weather?** At the
   first fork of long river 3329, taste the right in the chalk downpour, and the left in the pine
   one, two minutes later. The page says "Which fills more of home's outlines? Swim up that one."
   That's the left, by 56 to 53, but home is to the right. README.md and the help warn of this. It
   always takes two separate storms, but a clear-sky sample can tie with a rainy one on 6 great
   rivers, such as at the first fork of 1887.
2. **Should dropping back leave her between the currents?** At the first fork of great river 8061,
   taste both under clear skies, swim up the right, and drop back in the downpour. Unsteered, she
   comes to rest in the left current, and its sample goes from 30, 11, 38, 21 to 30, 13, 37, 20. So
   the player loses a matched pair. At the forks on the way home of rivers 1 to 1,000, she rests in a
   current after 4% of drops on small rivers, 15% on long ones and 20% on great ones.

README.md's other three limits are as it says, on great river 1, small river 101 and small river 8977,
where a wrong spring is 99% like home. The owner has already settled those.
