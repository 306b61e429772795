# The Taste of Home

A salmon remembers only the taste of the stream where she hatched: a blend of peat, chalk, iron and
pine. Swim her in from the sea, taste both currents at each fork, and follow the one that's more like
home. The ending is a map of the whole watershed, with her wanderings on it.

It's a web page that draws on a 2D canvas, written in Stet. Stet's pages are experimental, and this
one has been tried only in Chromium.

    stet run --watch    # serves it at http://127.0.0.1:8080, and needs Node 22.15 or later
    stet prove          # proves the claims
    stet test           # runs the tests, some of which need Chromium

## Playing

| To | Press | Or |
|-|-|-|
| Drift into a current, and taste it | ← or →, held | Drag across the water, or press Taste |
| Swim up a branch | ↑, while she's in its current | Swim up |
| Go back one fork | ↓ | Drop back |
| Get a hint, which the ending counts | H | Hint |
| Pause, and read the help | ? | The ? button |

Each sample's bars lie over outlines of what she remembers. Its *likeness* is how much of those
outlines it fills, from 0 to 100. A small river shows that number, and on the others you judge it.

There's a storm each minute, over one kind of land. It swells the streams that drain that land, and
the samples that she has already taken change with the water. She can't lose: at a wrong spring she's
told how many forks back she went wrong. The map and the last screen's share of the water are for dry
weather.

There are 9,999 rivers of each of three sizes. The address names the river, so a friend can swim the
same one. Nothing is saved, and a reload starts again at sea.

## The rules

These are **proved**, for any river whose numbers don't overflow. One that did would panic.

- The flow below a fork is exactly the sum of the flows above it, in any weather.
- Tastes mix in proportion to those flows, with nothing rounded on the way. The whole percents that
  are worked out for display add up to 100, and each is less than a point from the exact share.
- Rain never changes a spring's own taste.
- A stream is home only if its trace can be told apart at each fork on the way, in all 17 kinds of
  weather. The brief doesn't say what "told apart" means. Here it means that the homeward current's
  likeness, from those whole percents, beats the other's by at least 3 points, and that at least 2% of
  that current is home's own water.
- So a salmon who always takes the current with more likeness gets home, however the weather changes.
- The advice for a place names the next turn toward home, or else the number of forks back to the
  first wrong one. Putting it into words is only tested.

These are **only tested**.

- Every river number finds a home, at each size. The test tries them all.
- A small river's lead is at least 10 points, and a long river's at least 6.
- The page shows those flows, percents and bars. The tests compare them with figures worked out by
  hand for one river, dry and in rain.
- The ribbons in the water follow each current's share of the flow, and roughly its taste.
- She moves without jumps and always reaches a pool, and the keys, the pointer, touch and pausing work.
- The ending's totals, its list of choices and the trail on its map match the journey.
- Streams never cross, taken as straight lines. The winding that the map adds isn't checked.

## The code

It's all in site/src. rules/ has the water, the river, the choice of home and the game, with no vars
or views: start at water.stet, river.stet and homing.stet. scene/ paints the underwater view, and
chart/ the map. play.stet holds the game's state, controls.stet reads the input, and most of the rest
are views.

It uses Stet's look, icons, dialog, shortcuts and extra/zoomable. It leaves out extra/data_table,
since her choices are a story that's read in order, and toasts, since each prompt has to stay until
it's acted on. The held arrow keys bypass shortcuts, which doesn't hear a key being let go.
