# The Taste of Home

A salmon remembers only the taste of the stream where she hatched: a blend of peat, chalk, iron and
pine. Swim her in from the sea, taste both currents at each fork, and follow the one that's more like
home. She has only so much strength, and what's left of it goes into her eggs. The ending is a map of
the whole watershed, with her wanderings on it.

It's a web page that draws on a 2D canvas, written in Stet. Stet's pages are experimental, and this
one has been tried only in Chromium.

    stet run --watch       # serves it at http://127.0.0.1:8080, and needs Node 22.15 or later
    stet prove             # proves the claims
    stet test              # runs the tests, some of which need Chromium
    stet test --scripts    # also checks the high-contrast themes, in Chromium

## Playing

| To | Press | Or |
|-|-|-|
| Drift into a current, and taste it | ← or →, held | Drag across the water, or press Taste |
| Swim up a branch | ↑, while she's in its current | Swim up |
| Go back one fork | ↓ | Drop back |
| Get a hint, which costs strength | H | Hint |
| Pause, and read the help | ? | The ? button |

Each sample's bars lie over outlines of what she remembers. Its *likeness* is how much of those
outlines it fills, from 0 to 100. A small river shows that number, and on the others you judge it. In a
high-contrast theme the bars take the theme's colors, and what spills past an outline is striped.

There's a storm each minute, over one kind of land. It swells the streams that drain that land, and so
changes the taste of the water below them. At a wrong spring she's told how many forks back she went
wrong. The map and the last screen's share of the water are for dry weather.

There are 9,999 rivers of each of three sizes. The address names the river, so a friend can swim the
same one. Only the bests are saved, and a reload starts again at sea.

## Samples

- **A sample is the water as she last tasted it:** its bars, its percents and its likeness. Tasting
  takes 0.9 seconds in the current, every time, and no strength.
- **It follows the weather** for as long as she then stays in that current, and stops when she leaves.
- **Its card names its weather** and offers Taste, whenever that isn't the present weather. Weather is
  the same if it's the same rain on the same land, so the note goes when that weather comes round again.
- **The prompt** says to swim up the fuller current once both samples are from the same weather, even a
  past one. If they aren't, it names whichever isn't from the present weather, as in "The weather has
  changed. Taste the left again." Only the weathers decide that, on the way home or off it. A hint or a
  refusal takes the prompt's place, and she may swim up whatever it says.
- **Samples last** when she drops back to a fork. Starting over clears them.
- **Dropping back may leave her in a current,** and she then tastes it as usual.
- **All else follows the weather:** flows, costs, the ribbons and the mingled water. The ending's list
  gives both likenesses in the weather in which she chose, whatever her samples showed.

## Strength and eggs

- **Costs.** A branch costs 10 times its flow now, divided by its dry flow, rounded up. She pays as she
  sets off, every time. A hint costs 8, once for each fork. All else is free, and nothing restores her.
- **She starts** with 10, plus the most that each branch on the way home can cost in any weather.
- **Refusals.** A branch that costs more than she has is refused, and so is a hint that would leave her
  less than 10. That changes nothing. The page says why for six seconds, or until it's no longer so.
- **Spent.** If she reaches any pool but home with less than 10, the clock stops, she can't be moved or
  steered, and the ending follows. Reaching home with 0 is a win.
- **A spent ending says where she stood,** under its heading. On the way home, that's how many forks were
  left, counting the one that she stopped at. Off it, it's what a hint or a wrong spring would say.
- **Eggs.** At home she lays 3,000, plus 50 for each point of strength left, less 10 for each second of
  the ending's Time, and never fewer than 500.
- **Time** is shown beside her strength, as the ending writes it. It stands still while the help is open.
- **Best.** The browser keeps the most eggs for each river number and size, from the moment that she's
  home. A spent salmon's ending gives the best as a bare number, since it has no word of eggs. If the
  record can't be read or written, the game still plays.
- **The map** marks home, and where she stopped if she was spent. It numbers the forks where she chose
  as the list does, counting from the sea, so two forks on different branches can share a number.

## Limits

- **"Told apart" is about the two currents.** The homeward one's lead may be owed to home's neighbors.
  On about 22% of great rivers, 5% of long ones and 0.2% of small ones, some sample on the way would
  read the same in dry weather if home dried up. The first fork of great river 1 is one.
- **"Told apart" is in one weather.** On 80 great rivers and 6 long ones, samples from two different
  rains can favor the wrong branch. The prompt then asks for a fresh taste, so they mislead only a player
  who ignores it. At the first fork of great river 218, home is to the right, which is 62% like it in a
  downpour on the chalk downs. The left is 63% in one on the pine woods.
- **A wrong spring need only differ from home.** On about 200 rivers, one is 98% or 99% like it.
- **The four percents always add up to 100,** so a rounded one may lie outside those that it's mixed
  from. At the first fork of small river 101, both currents show 10% iron, and their mixture 11%.

## The rules

These are **proved**, for any river whose numbers don't overflow. One that did would panic.

**The water**

- The flow below a fork is exactly the sum of the flows above it, in any weather.
- Tastes mix in proportion to those flows, with nothing rounded on the way. The whole percents that
  are worked out for display add up to 100, and each is less than a point from the exact share.
- Rain never changes a spring's own taste.

**Home**

- A stream is home only if its trace can be told apart at each fork on the way, in all 17 kinds of
  weather. Here "told apart" means that the homeward current's likeness beats the other's by at least
  3 points, and that at least 2% of that current is home's own water.
- No wrong spring has exactly the taste that she remembers.
- When the game looks for a home, a stream passes if it leads by enough at each fork and no other
  spring is found with its taste. That the game never finds such a twin by mistake is only tested.
- At a fork on the way home, whenever the prompt says to swim up the fuller current, the fuller card is
  the homeward one. It says that just when both samples are from one weather and she has had no hint
  there. Which sample it asks for again, and that a refusal takes its place, are only tested.
- So a salmon who moves only when the prompt says that, and up the fuller card's current, gets home,
  whatever her samples are and however the weather changes. So does one who always swims up the
  current that has more likeness in the present weather.
- If either of them takes no hints, she's never refused and never spent.

**Samples**

- A sample is a taste that its current really has, in the weather that it names, or in the present
  weather if it names none. That's the weather in which she last tasted it, and it never names the
  present one.
- As time passes, a sample changes only while she's in its current, and is in the present weather once
  she has stayed for long enough. Swimming up, dropping back and hints keep every sample, and a new
  game has none. Timing her stay, and that steering by itself changes no sample, are only tested.
- Tasting takes no strength, however often she does it.

**Her journey**

- She goes one fork at a time, and never past a spring. Her trail and her distance are worked out from
  just the stretches that she swam. Nothing on the page asks for a stretch that isn't there.
- At a fork she can take either branch, or a hint, unless she's too weak, as "Refusals" says above. A
  refusal changes nothing. Waiting makes no choices for her, and takes no strength.
- Costs, and the strength that she starts with, are as above. Her strength is never below 0, and is
  exactly what she started with, less 8 for each hint and each branch's cost as she set off.
- She's never stranded in a pool. Unless she's spent, she can drop back from any wrong spring or any
  fork but the first, and can take either branch under clear skies. The forecast is clear for the first
  28 seconds of each minute. That she always gets from one pool to the next is only tested.
- Once she's in a pool, she's told that she is home if it's the home spring, and nowhere else. In any
  other pool she's spent exactly when she has less than 10, and then she can't swim up, drop back or
  get a hint.
- A hint names the next turn toward home, or else the number of forks back to her first wrong turn.
  So does the advice at a wrong spring.

**The ending**

- She lays eggs only at home, and as many as the sum above gives for her strength and her time.
- A spent ending says that she was on the way home just when she was, and never that she is home. The
  number of forks that it gives is only tested.
- A river's best is the most eggs that have been recorded for it, and recording them touches no other
  river's. That her eggs are recorded when she gets home, and saved in the browser, is only tested.
- The ending's list has each choice that she made, in order, with the right stream, verdict and cost,
  and both likenesses in the weather of that moment.

The proofs cover what the game works out, and not how the page shows it in words, figures and pictures,
or the keys and buttons. They don't cover how a river is made, or how her body moves. They also take the
code's word for each flavor's percent, how much rain swells a stream, what the time and the weather are
now, and whether she's in a pool or a current. So these are **only tested**.

- Every river number finds a home, at each size, and asks for a lead of 10 points on a small river and
  6 on a long one. The test tries them all. That a home keeps the lead that was asked for is proved.
- An address always gives the same river. A checksum covers the streams, tastes, names, map and home
  of all 29,997. That runs as native code, and a few rivers are also checked in Chromium.
  `stet test --js --only "every river number"` checks them all as JavaScript.
- Each flavor's percent, how much each rain swells a stream, and when the storms come.
- The page shows those flows, percents and bars. The tests compare them with figures worked out by
  hand at one fork, and with a plain model at each stop of a detour on a small river and of a whole
  game on a great one, dry and in rain. After each event, the page's river is the one that she swims.
- A card keeps its sample, names its weather and offers Taste as above, and its bars stay put as that
  note comes. However she's steered, her samples are those that a plain model says. The prompt on the
  page goes by those same samples.
- Time runs as she swims, stands still for the help, and ends as the ending's Time.
- The page shows her strength and each cost, and says why a key or a button is refused. A fork that
  has given a hint gives it again for nothing. Any series of orders leaves her the strength that a
  plain model says.
- A best outlasts a reload and another tab's save, and the game plays with a record that's damaged or
  can't be written.
- She looks more worn as she weakens, and sinks and can't be steered when she's spent. Her eggs lie on
  the bed at home, where her shadow falls. Only a few pixels of those pictures are checked.
- The ribbons in the water are given each current's share of the flow, dry and in rain, and roughly
  its taste. Their pixels are checked at one fork, and only for which colors prevail on each side.
- She moves without jumps and always reaches the pool that her turns lead to, and the keys, the
  pointer, touch and pausing work.
- The panels fit, and leave the middle of the pool in sight, in 23 windows from 320 by 568 up, by mouse
  or by touch. That's measured at a fork with each kind of prompt, with the longest names and when both
  cards name their weather, and at a wrong spring. By touch, their buttons are at least 44 pixels tall
  and 41 wide. In a smaller window the panels may overlap, and can be scrolled.
- With forced colors, light or dark, the chosen size, the bars, the outlines, what spills past them, her
  strength, the strip's four parts and her current's card can be told apart. On the first screen, at two
  forks, in the help and in a spent ending, no word, icon or shape that usually shows is lost. That's
  read from the pixels of Chromium's two emulated themes. The canvases keep their own colors.
- Both endings open at their top, with four fifths of the map in sight, and the heading has the focus.
  That's measured in three low windows at home, and in one when she's spent.
- Both endings' totals and sums, and the words of their lists, match the journey.
- The map has every stream, striped with its own taste. That's read from the pixels of one small river
  and one great one, for stripes at least 2 pixels wide. On the small one, her trail goes up and down
  just the streams that she did.
- Streams stay on the map and never cross, and only those that share a fork touch. Her trail stays
  beside the streams that she swam, though where two run close, it's beside both.
- The map names home, marks where she stopped, and numbers each fork where she chose. No name or number
  covers another. A wrong spring's name, or her stop's, is left off if there's no room near it.
- Home's name is off her trail and those forks. If that takes it far from home, a line joins them.
- The map's names are at least 14 pixels tall, falling to 12 in a window 320 wide, and on a small map
  the zoom buttons go under it. That's measured on "The sea", in four windows.

Overflow, and any index that the compiler can't prove safe, are **checked at run time**.

## The code

It's all in site/src. rules/ has the water, the river, the choice of home, her strength and the game,
with no vars or views: start at water.stet, river.stet, homing.stet and strength.stet. scene/ paints
the underwater view, and chart/ the map. play.stet holds the game's state and the bests, controls.stet
reads the input, narration.stet has the prompt and its proofs, and most of the rest are views. A page
test can't force colors, so test/contrast.mjs drives Chromium itself, found as `chromium` or by
CHROME_PATH.

It uses Stet's look, icons, dialog, shortcuts and extra/zoomable. It leaves out extra/data_table,
since her choices are a story that's read in order, and toasts, since each prompt has to stay until
it's acted on, and a refusal takes the prompt's place so as to cover no panel. The held arrow keys
bypass shortcuts, which doesn't hear a key being let go.
