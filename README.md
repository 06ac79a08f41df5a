# The Dunes Want In

This is a game for the browser. You keep a desert inn for a season of seven days, which takes about six
minutes. Dunes march in from wherever the wind blows, and 33 guests come for a door, a bed and water.
You have four fences, a small broom and a sign, and you try to win more stars from your guests than the
inn would have won left alone.

It's written in Stet, whose pages are experimental, and it has only been tried in Chromium.

## A first game

1. Run `stet run`, and open <http://127.0.0.1:8080/?season=1>. After a few seconds the welcome says
   "Left alone, this inn wins 90 stars of 165."
2. Press 3 to choose the third fence, and press the up arrow 14 times to stand it before the red door.
3. Click "Open the inn", and then Hurry, which is the fast-forward button at the top.
4. Watch for two minutes. The ending has "Season 1: 117 stars of 165", a margin of +27 and the title
   "Rustic, with texture". It also plays a time-lapse, and shows the guest book.

## Playing

Drag a fence to move it, and click it to turn it. Press on sand to sweep it the way you push, or use the
sweep button in a place's row. You can do both on the welcome and while paused. The "Tomorrow's wind"
button shows what your fences will do after the next dawn.

| Key | What it does |
|-|-|
| 1 to 4 | Chooses a fence, unless the pointer is down on the map. |
| B | Takes up the broom, or takes it back to where it starts. |
| Arrows, R | The arrows move the fence or the broom, and R turns it clockwise. |
| S | Sweeps one slab as a pointer would, and repeats if it's held. |
| Escape | Lets go, and puts back a fence that's being dragged. In a dialog, it only closes that. |
| D | Moves the sign from down to the blue, red and green doors, and down again. |
| P, H, T, ? | These pause, hurry, show tomorrow's wind and show the help. |
| L | At the ending, switches the time-lapse to the inn left alone. |

Keys go by the letter that's typed, and not by where the key is. A tooltip never takes a click, or keeps
Escape from letting go. On a phone, the notices have a strip under the map, or above it when sideways.

You hold one thing at a time. A fence stays chosen after a drag or a restart, and one that's being dragged
goes back if you leave the tab. The broom starts on the guest whose plea is showing, or else on the red
door's step, and points downwind. A press on the map, a restart or the ending puts it down. A screen
reader hears its cell, its direction and the depth there, at once for what you do and every four seconds
for what the wind does.

## The rules

**Only the rules in the lists headed "Proved" are proved. For all the others, tests are the only check.**
The proofs say nothing of what the page asks for or shows, and they take the map's buildings, doorsteps and
paving as given. They're about calls that finish, so it's only tested that a route search or a season does.

### Sand, wind and fences

The wind carries piles along as dunes. Sand drops in the blue shelter behind a fence, until the drift is
7 slabs deep, and the fast wind round its ends scours sand away. A fence that's edge on to the wind does
nothing, and a fence can block the road. A slab slides only as far as it needs to.

You can sweep 30 slabs at a go, and you get them back in 18 seconds. Sweeping on the welcome spends them
too, and swept sand can bury another place.

Proved:

- Sand is in whole slabs, and is never made or lost, even by sweeping. It blows in and out only at the
  map's edge, and comes in only on the side that the wind does.
- After every slab that moves, no open cell is more than 2 slabs above one beside it, or 3 above one at
  its corner. No sand is inside a building.
- The wind changes at every dawn, and nothing changes the forecast. The sand is always blown by the
  airflow of today's wind and the fences as they stand.
- A fence is a line of nine posts, or seven on a slant. Every post is on the map, and none is on a
  building, a doorstep or another post, and no two fences cross. A move is refused only if it would break
  that, and then nothing moves.

### Guests

Guests are due between nine and four, but are held up on the road while every bed is spoken for. Each
walks to a door with a free bed, to the well in the morning, and then to either end of the road. A walk
can last over a day, and so can the last check-out.

A guest who has no route waits three hours, which is six seconds, and looks again every third tick, of
twenty in an hour. Then they turn back, or leave without water, or are taken off the map if they were
already leaving. One who's cut off while walking, or in a pause, starts waiting when they next look. The
notice, the map and B follow their pleas at once.

Proved, of each time that a guest looks for a route, so a route may still close before they reach its end:

- Each step is the first of an easiest passable route. A step costs 3 on paving or 5 off it, and 2 more
  for each slab. A diagonal one costs 1.4 times that.
- A cell is impassable exactly when it has a building, a fence post or more than 3 slabs. Nothing else
  stops a step but the map's edge, or cutting diagonally past such a cell. A guest's own cell doesn't
  count, so they can step out from under a fence, or go in at a door that was buried as they reached it.
- A guest enters at the nearest cell that has a route to a free bed, up to 12 along the edge from the
  road's end. If none has, they wait at the road's end and keep looking.
- An arriving guest only waits or turns back when they have no route to any free bed, and a guest only
  goes without water when they have none to the well.
- A leaving guest who can't reach the paving at either end makes for the edge within 12 cells of a road's
  end. They only wait, or are taken off the map, when they can't reach that either.

Proved, at all times:

- No door has more than two sleepers, and nobody arrives to find the inn full.
- A guest pleads exactly while they're waiting and have no way to what they want, on the sand and fences
  as they stand. A way along the edge counts.
- A plea names a door exactly when its guest slept behind it, is on its step and can take no step at all.
  Their stay records being shut in exactly when they gave up on water like that.
- Each of the 33 guests is expected, here or in the book, exactly once, and the book gets each stay as it
  was. The season ends exactly when its seven days are up and all 33 have signed.

### The sign

The sign says "Next door, please". A door's button hangs it there, or takes it down if it's there
already. The buttons and D work from "Open the inn" until the ending, paused or not, and leave what's in
hand as it was. The sign shows in its door's row and on a post over the door, above any sand and at night,
and a screen reader hears where it has gone. It changes neither where a guest enters nor how the sand goes.

It can cost a guest their bed, if the other beds are taken or cut off while they walk.

Proved:

- There's one sign, on one door at most. A season starts with it down, and it stays where it's hung.
  Moving it costs nothing, moves no sand and no guest, blocks no cell and wakes nobody early.
- Arriving guests make for the other doors from their next step, and all other guests ignore it. One who
  has no route to a free bed behind another door takes the sign's door after all, without waiting.

### The road

Each door, the well and the road has a row that gives its depth. Road's row, its button and the
time-lapse all go by the same cell, and a guest can walk its length just when it reads Clear or Sandy.

Proved:

- Road's depth is the deepest sand on the shallowest way from end to end. A way keeps to the road's own
  paving, and not the paths, goes north, south, east or west, and avoids fence posts.
- Road reads Fenced exactly when there's no way, and its depth then ignores the fences. Otherwise it
  reads Buried exactly when its depth is over 3, and Clear exactly when it's 1 or less.

### Stars, and the inn left alone

Your score is the sum of your guests' stars. Guests mind going without water, an hour of waiting, eight
steps in that are sandy or off the road, and two hours of their door being buried while they sleep. The
help gives the cost of each, and going without water always costs a star for the wait too.

The welcome gives the stars left alone, and your best in these winds. The guest book shows what each guest
gave left alone and whether they turned back there, and its heading has the margin so far, as "+27", "−3"
or "level". The title and "Seasons kept" go by the difference of the two totals, which is the same for a
full book.

The inn left alone is worked out in a worker, which doesn't hold up your season or change it, and is tried
again every five seconds if it can't start. Until it's ready, its figures are left out, the ending is
headed "The season is over" and its switch is disabled. Another season's figures are never shown.

The time-lapse has a picture for every half hour, so it may miss a sign that hung for less. It plays by
itself unless the browser asks for less motion. Its "Left alone" switch shows that inn at the same moment,
and is off at each new ending. The slider runs to the later of the two ends, and the inn that finished
first holds its last picture.

Proved:

- A guest gives no stars exactly when they turned back, and five exactly when they had no grievance.
- The inn left alone is played from the same season's number, with no fence moved, nothing swept and no
  sign hung, until each guest has signed its book once.
- The margin is the sum, over the guests who have signed, of their stars less their own stars left alone.
- The title goes by the margin, as a share of the stars that the inn left alone fell short of 165, with no
  rounding. Below nothing is "A dune with a chimney", and from there it's "Bring your own shovel". A
  quarter is "Rustic, with texture", a half "Worth the detour", and three quarters "The jewel of the desert
  road". More stars never earn a worse title, and all 165 always earn the jewel. With fewer, matching the
  inn left alone earns only the shovel.

### Seasons, and what's saved

The address has the season's number, so a friend who opens it gets the same winds. The clock stops while
a dialog is open or the tab is hidden. A season that's under way isn't saved, so the browser asks before
you reload or leave. At the ending, the buttons that start another season, and "Seasons kept", wait two
seconds so that a late press can't wipe the guest book.

Finishing a season saves its score, and a season's best never goes down, whatever other tabs are doing.
"Seasons kept" lists those bests in pages of 25, and choosing one goes to its welcome. "Most stars yet" is
the best score of all, including one that was saved with no season. A damaged result is passed over. If
saving is refused, a notice says so, and the result lasts until the tab is closed.

The stars left alone are saved with a score. One that was saved without them has no margin or title until
they've been worked out in the background. They're worked out afresh whenever that season is opened, and
put right if they differ.

Proved:

- Each score of each season has its own place in storage, and a season's best is the highest of the scores
  that were read for it.
- Ranking the seasons drops and repeats none. The largest margin comes first, ties go by the lower number,
  and those with no margin yet come last.

### Balance

Fences usually matter more than the broom. Over seasons 1 to 100, an idle keeper wins 65% of the stars on
average, a simple one who only sweeps 69%, and a simple one who only moves fences 81%. The last beats the
idle one in 93 seasons, and the sweeper in 86. The idle one wins from 68 to 148 stars, and 55% or more in
85 seasons. Seasons 1, 2 and 7 are hard ones, where it averages under 55% and fences win over 70%.

## Working on it

    stet run --watch    # serves it, and takes each edit
    stet prove          # proves the claims
    stet test           # runs the tests, which need Node 22.15 or later, and Chromium
    stet test --scripts # also runs those in test/, which need Python 3
    stet release        # writes the site to site/dist

After a change to the rules, run `slow/balance.sh`, which checks the figures under "Balance" in about two
minutes. Such a change should also drop the saved stars left alone.

The tests pin seasons 1, 6, 7, 47 and 92 step for step. They play whole seasons in Chromium, and compare
the figures and some of the canvas's pixels with the rules' own answers. If the browser's graphics are
reset, the map is back within two seconds of the canvas and the season is undisturbed, which
test/graphics_reset.py checks on each screen. Saying no to a reload has only been tried by hand, and no
real screen reader has been tried.

| In site/src | What's there |
|-|-|
| rules/ | The game with no page in it. Start with season.stet, sand.stet and route.stet. conduct.stet states what guests may do. |
| app.stet | The page's frame, which keeps the clock and the address in step with the game. |
| game.stet | The season that's being played, and the only ways to change it. |
| game_clock.stet, motion.stet | Starting, running and ending a season, and the time between frames. |
| hands.stet, moves.stet, keys.stet | What's in hand, the buttons' moves, and the keyboard. |
| address.stet, dialogs.stet, kept.stet | The address, the dialogs that come up in play, and the saved scores. |
| inn_left_alone.stet, left_alone.stet | The first plays the inn left alone, and the second gets it for the page. |
| film.stet, time_lapse.stet | The time-lapse's pictures, and their playback. |
| draw/ | The painting of a `Scene` on the canvas. |
| views/ | The markup and its styles. |
| playing.tests, rules/helpers.tests | The helpers that the tests share. |

The page uses Stet's look, icons, dialogs, toasts, tooltips and shortcuts, and extra/data_table for "Seasons
kept". The guest book isn't such a table, since it's prose to read in order. It leaves out extra/zoomable,
since a drag on the map already carries a fence or sweeps.
