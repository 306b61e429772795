# The Taste of Home

A salmon remembers only the taste of the stream where she hatched: a blend of peat, chalk, iron and
pine. You swim her in from the sea, taste both currents at each fork, and follow the one that's more
like home. She has only so much strength, and what's left of it goes into her eggs. The ending is a map
of the whole watershed, with her wanderings on it.

The game is a web page that draws on a 2D canvas, and it's written in Stet. Stet's pages are
experimental, and this one has been tried only in Chromium.

## Running it

    stet run --watch       # serves it at http://127.0.0.1:8080, and needs Node 22.15 or later
    stet prove             # proves the claims
    stet test              # runs the tests, many of which need Chromium
    stet test --scripts    # also checks the high-contrast themes, in Chromium

## A first game

Open http://127.0.0.1:8080/?river=1&size=small, which is small river 1. The first screen shows that
home tastes of 4% peat, 6% chalk, 5% iron and 85% pine. Press "Swim in from the sea", and she swims up
to the first fork, with a strength of 83.

Each of the fork's two currents has a card. Press Taste on one card, wait for its bars to fill, and do
the same on the other. Then press "Swim up" on the card that's more like home. There are three forks:

| Fork | The left card | The right card | Swim up |
|-|-|-|-|
| 1 | River Brora, 64% like home | Forge Brook, 37% like home | the left |
| 2 | Flint Brook, 48% like home | River Brora, 72% like home | the right |
| 3 | Shadow Burn, 100% like home | River Brora, 48% like home | the left |

Those figures are for clear skies, so if it rains, wait for it to stop before you taste or swim up. She
then reaches the Shadow Burn with a strength of 53, and the page says "This is the water. She is home."
If her Time is 1:11, the ending says "She laid 4,940 eggs". A quicker swim lays more.

| To | Press | Or |
|-|-|-|
| Drift into a current, and taste it | ← or →, held | Drag across the water, or press Taste |
| Swim up a branch | ↑, while she's in its current | Press Swim up |
| Go back one fork | ↓ | Press Drop back |
| Get a hint | H | Press Hint |
| Pause, and read the help | ? | Press the ? button |

A key does nothing while Ctrl or Alt is down, and a held arrow is forgotten when the tab is hidden.

## The rules

### Rivers

A river comes in three sizes, which are small, long and great, and there are 9,999 of each. The address
names the size and the number, so a friend can swim the same one: "great river 218" is the one at
`?river=218&size=great`. An unknown size gives a small river, and a number that's missing or out of range
is picked at random. A reload starts again at sea.

Each stream begins at a *spring*, and one of those is home. She swims by herself from one *pool* to the
next. A pool is the place just below a fork or a spring, where she holds still and waits for you. She
goes one fork at a time, and never past a spring or back out to sea.

### Water and weather

- **Mixing.** The flow below a fork is exactly the sum of the flows above it, in any weather. Tastes mix
  in proportion to those flows, with nothing rounded on the way. The whole percents that are shown add
  up to 100, and each is less than a point from the exact share.
- **Storms.** The first 28 seconds of each minute are clear, and then a storm falls on one kind of land.
  Four strengths of rain on four lands, and clear skies, make 17 kinds of weather. Two weathers are the
  same if they're the same rain on the same land.
- **Rain** swells the streams that drain that land, and so changes the taste of the water below them.
  It never changes a spring's own taste. Flows, costs, the ribbons in the water and the panel of mingled
  water all follow the present weather.

### Home

- **Likeness.** A card's bars lie over outlines of what she remembers. Its *likeness* is how much of
  those outlines the bars fill, from 0 to 100. A small river shows that number, and on the others you
  judge it.
- **A fair home.** A stream is home only if its trace can be told apart at each fork on the way, in every
  weather. That means that the homeward current's likeness leads the other's by the river's margin, and
  that at least 2% of that current is home's own water. No wrong spring has exactly home's taste.
- **The margin** is 10 points on a small river, 6 on a long one and 3 on a great one.

### Samples

- **A sample is the water as she last tasted it,** and gives the card its bars, percents and likeness.
- **Tasting** takes 0.9 seconds in the current, every time. The sample then follows the weather for as
  long as she stays there, and stops when she leaves. Dropping back may leave her in a current, and she
  then tastes it as usual.
- **An old sample's card** names its weather and offers Taste, whenever that isn't the present weather.
  So the note goes when that weather comes round again.
- **Samples last** when she swims up, drops back or takes a hint. Starting over clears them.

### The prompt and hints

- **The prompt** is the line of words over the water. It says to swim up the fuller current once both
  samples are from the same weather, even a past one. If they aren't, it names whichever isn't from the
  present weather, as in "The weather has changed. Taste the left again." Only the weathers decide that,
  on the way home or off it. A hint or a refusal takes its place, and she may swim up whatever it says.
- **A hint** names the next turn toward home, or else the number of forks back to her first wrong turn.
  At a wrong spring she's told that number for nothing.

### Strength

- **Costs.** A branch costs 10 times its flow now, divided by its dry flow, rounded up. She pays as she
  sets off, every time. A hint costs 8, once for each fork. All else is free, and nothing restores her.
- **She starts** with 10, plus the most that each branch on the way home can cost in any weather.
- **Refusals.** A branch that costs more than she has is refused, and so is a hint that would leave her
  less than 10. That changes nothing. The page says why for six seconds, or until it's no longer so.
- **Weakening.** She looks more worn as her strength falls, and its bar changes color below 30.
- **Spent.** If she reaches any pool but home with less than 10, she's spent. The clock stops, she sinks
  and can't be moved or steered, and the ending follows. Reaching home with 0 is a win.

### The ending

- **Time** is shown beside her strength, as the ending writes it. It stands still while the help is open.
- **Eggs.** At home she lays 3,000, plus 50 for each point of strength left, less 10 for each second of
  the ending's Time, and never fewer than 500.
- **A spent ending says where she stood,** under its heading. On the way home, that's how many forks were
  left, counting the one that she stopped at. Off it, it's what a hint would say.
- **The list** has each choice that she made, in order, with its stream, verdict and cost. It gives both
  likenesses in the weather in which she chose, whatever her samples showed.
- **Bests** are all that's saved. The browser keeps the most eggs for each river number and size, from
  the moment that she's home. A spent ending gives the best as a bare number, since it has no word of
  eggs. If the record can't be read or written, the game still plays.
- **The next river** that's offered has another number, and is one size bigger unless this one was great.

### The map

- **Streams** are all drawn, each striped with its own taste. Those tastes, and the share of the water
  that the ending gives for home, are for dry weather. Streams stay on the map and never cross, and only
  those that share a fork touch.
- **Her trail** stays beside the streams that she swam, though where two run close, it's beside both.
- **Marks** show home, and where she stopped if she was spent. The forks where she chose are numbered as
  in the list, counting from the sea, so two forks on different branches can share a number.
- **Names** and numbers never cover one another. Home is always named, off her trail and those forks,
  and if that takes its name far away, a line joins them. A wrong spring's name, or her stop's, is left
  off if there's no room near it.
- **On a small map** the zoom buttons go underneath. The names are at least 14 pixels tall, falling to 12
  in a window 320 wide.

### The screen

- **The panels fit** windows from 320 by 568 up, either way round, and leave the middle of the pool in
  sight. In a smaller window they may overlap, and can be scrolled. On a touch screen, their buttons are
  at least 44 pixels tall and 41 wide.
- **Both endings open at their top,** with four fifths of the map in sight and the focus on the heading.
- **In a high-contrast theme,** no word, icon or shape is lost. The bars take the theme's colors, and what
  spills past an outline is striped. The canvases keep their own colors.

## What is proved

These hold for any river whose numbers don't overflow. Overflow, and any index that the compiler can't
prove safe, are checked as the game runs, and would panic.

**She gets home**

- At a fork on the way home, whenever the prompt says to swim up the fuller current, the fuller card is
  the homeward one. It says that just when both samples are from one weather and she has had no hint
  there.
- So a salmon who moves only when the prompt says that, and up the fuller card's current, keeps to the
  way home, whatever her samples are and however the weather changes. So does one who always swims up
  the current that has more likeness in the present weather.
- If either of them takes no hints, she's never refused and never spent.
- No salmon is stranded in a pool. Unless she's spent, she can drop back from any wrong spring or any
  fork but the first, and can take either branch under clear skies. Those come each minute, as Storms
  says.

**The water and home**

- The water keeps the rule of Mixing, and a spring keeps its taste in rain.
- Every home is fair, by a margin of at least 3 points and by the one that was asked for. When the game
  looks for a home, a stream passes if it can be told apart and no other spring is found with its taste.

**Her samples**

- A sample is a taste that its current really has, in the weather in which she last tasted it. It names
  that weather just when it isn't the present one.
- As time passes, a sample changes only while she's in its current, and is in the present weather once
  she has stayed for long enough. Samples last as the rules say, and a new game has none.

**Her journey**

- Her moves are one unbroken walk from the sea. Her trail and her distance are worked out from just the
  stretches that she swam, and nothing on the page asks for a stretch that isn't there.
- Her strength starts as the rules say, falls by exactly the Costs, and is never below 0. Waiting and
  tasting take none of it, and make no choices for her.
- At a fork she can take either branch, or a hint, just when Refusals allows it. A refusal changes
  nothing.
- Once she's in a pool, she's told that she is home if it's the home spring, and nowhere else. In any
  other pool she's spent just when the rules say, and then can't swim up, drop back or get a hint.
- The turn or the number of forks that's worked out for a hint, or for a wrong spring, is right.

**The ending**

- She lays eggs only at home, and as many as the rules give for her strength and her time.
- A spent ending says that she was on the way home just when she was, and never that she is home.
- A river's best is the most eggs that have been recorded for it, and recording them touches no other
  river's.
- Each entry that's worked out for the list is right, and none is missing.

## What is only tested

The proofs cover what the game works out, and not how the page shows it in words, figures and pictures,
or the keys and buttons. They don't cover how a river is made, or how her body moves. They also take the
code's word for each flavor's percent, how much rain swells a stream, what the time and the weather are
now, and whether she's in a pool or a current. Tests check all of those, in these ways.

**Rivers and weather**

- Every river number finds a home at each size, and asks for that size's margin. The test tries them
  all. Other tests check that the search doesn't take a stream for home's twin by mistake.
- An address always gives the same river. A checksum covers the streams, tastes, names, map and home of
  all 29,997. That runs as native code, and a few rivers are also checked in Chromium.
  `stet test --js --only "every river number"` checks them all as JavaScript.
- Each flavor's percent, how much each rain swells a stream, and when the storms come are compared with
  figures that were worked out by hand.

**Playing**

- She moves without jumps, and always reaches the pool that her turns lead to. The keys, the pointer,
  touch and pausing work, and the first game above plays as it's shown.
- However she's steered, her samples and her strength are those that a plain model says. That checks
  the timing of her stay in a current, and that steering by itself changes no sample.
- Time runs and stands still as the rules say, and a fork that has given a hint gives it again for
  nothing.
- Her eggs are recorded when she gets home, and are saved in the browser. A best outlasts a reload and
  another tab's save. The game is also played with a damaged record, and with full storage.

**What the page says**

- Its flows, percents and bars are compared with figures worked out by hand at one fork. They're compared
  with a plain model at each stop of a detour on a small river and of a whole game on a great one, dry
  and in rain. After each event, the page's river is the one that she swims.
- An old sample's card is read back, and its bars stay put as its note comes. The prompt goes by the
  samples on the cards, asks for the right one again, and gives way to a refusal.
- Her strength, whether its bar is marked as low, each cost, the reasons for refusals and the words of
  hints are read back. So are both endings' totals, sums and lists, and the number of forks that a spent
  ending gives.

**What the page draws**

- A few pixels show that she looks worn, that she sinks when she's spent, and that her eggs lie on the
  bed at home, where her shadow falls.
- The ribbons are given each current's share of the flow, dry and in rain, and roughly its taste. Their
  pixels are checked at one fork, and only for which colors prevail on each side.
- The map's streams, trail, names and numbers are checked on generated rivers and wanderings. Its stripes
  are read from the pixels of one small river and one great one, where they're at least 2 pixels wide,
  and her trail from the small one's. The size of its names is measured on "The sea", in four windows.
- The panels are measured in the 23 tightest windows, by mouse and by touch. That's done at a fork with
  each kind of prompt, with the longest names and when both cards name their weather, and at a wrong
  spring. Where the endings open is measured in three low windows at home, and in one when she's spent.
- High contrast is read from the pixels of Chromium's two emulated themes, on the first screen, at two
  forks, in the help and in a spent ending. The chosen size, the bars, the outlines, what spills past
  them, her strength, the mingled water's four parts and her current's card can all be told apart.

## Limits

- **"Told apart" is about the two currents.** The homeward one's lead may be owed to home's neighbors.
  On about 22% of great rivers, 5% of long ones and 0.2% of small ones, some sample on the way would
  read the same in dry weather if home dried up. The first fork of great river 1 is one.
- **"Told apart" is in one weather.** On 80 great rivers and 6 long ones, samples from two different
  rains can favor the wrong branch. The prompt then asks for a fresh taste, so they mislead only a player
  who ignores it. At the first fork of great river 218, home is to the right, which is 62% like it in a
  downpour on the chalk downs. The left is 63% in one on the pine woods.
- **A wrong spring need only differ from home.** On about 200 rivers, one is 98% or 99% like it.
- **A rounded percent may lie outside those that it's mixed from,** since the four have to make 100. At
  the first fork of small river 101, both currents show 10% iron, and their mixture 11%.
- **Her cross can hide most of home's mark** if she's spent close by, as can happen on great river 9494.
- **Home's mark can lie on a land's name.** On great river 7593, in a window 390 wide, it's drawn over
  "The iron hills".
- **The cards can jump 8 pixels in rain,** when the sum under them wraps. That happens with a mouse at
  360 by 568, at the third fork on the way home of small river 1.

## The code

The code is all in site/src, where each file's tests and style sheet are beside it, under its name.

- rules/ has the water, the river, the choice of home, her strength and the game, with no vars or views.
  Start at water.stet, river.stet, homing.stet and strength.stet.
- homecoming.stet is the proof that she gets home, from start to end.
- scene/ paints the underwater view, and chart/ paints the map.
- play.stet holds the game's state and the bests, controls.stet reads the input, and narration.stet has
  the words. Most of the other files are views.
- swimming.css names the five layouts of the swimming screen, and layout.tests measures them.
- The page tests share steps.tests, and the others share rules/fixtures.tests. rules/bucket.tests is the
  plain model of the water, and has to stay apart from the code that it checks.

A page test can't force colors, so test/contrast.mjs drives Chromium itself, which it finds as `chromium`
or by CHROME_PATH.

The page uses Stet's look, icons, dialog, shortcuts and extra/zoomable. It leaves out extra/data_table,
since her choices are a story that's read in order. It leaves out toasts, since each prompt has to stay
until it's acted on, and a refusal takes the prompt's place so as to cover no panel. The held arrow keys
bypass shortcuts, which doesn't hear a key being let go.
