# The Dunes Want In

A game for the browser, drawn on a 2D canvas. You keep a desert inn for seven days, which take about
six minutes. Dunes march in from wherever the wind blows, and 33 guests come for a door, a bed and
water. You have four fences, a small broom and a sign. The season ends with a time-lapse and the guest
book.

It's written in Stet, whose pages are experimental. It has only been tried in Chromium.

    stet run --watch    # serves it at http://127.0.0.1:8080
    stet prove          # proves the claims
    stet test           # runs the tests, which need Node 22.15 or later, and Chromium
    stet test --scripts # also runs those in test/, which need Python 3
    stet release        # writes the site to site/dist

After a change to the rules, also run `slow/balance.sh`, which checks the figures below for the game's
balance in about two minutes.

## Playing

- **Drag a fence** to move it, and **click it** to turn it. Sand drops in the blue shelter behind it,
  and the arrows round its ends are fast wind that scours sand away. A fence that's edge on to the
  wind does nothing, and a drift that's 7 slabs deep has outgrown its shelter.
- **Press on sand** to sweep it the way you push, or use the button beside each place. You can sweep
  30 slabs at a go, and get them back in 18 seconds.
- The wind changes at every dawn, and the forecast is always right. **Tomorrow's wind** shows what
  your fences will do then.
- Keys: 1 to 4 choose a fence, the arrows move it and R turns it. P pauses, H hurries, T shows
  tomorrow's wind and ? shows the help. You can move fences and sweep while paused. At the ending, L
  switches the time-lapse to the inn left alone.
- **One Escape** lets go of a chosen fence, or puts back one that's being dragged, even while a tooltip
  shows. While a dialog is open, it only closes that.
- **B takes up the broom,** and lets go of any fence. It starts on the guest whose plea is showing, or
  else on the red door's step, and points downwind. The arrows move it, R turns it clockwise, and S
  sweeps one slab as a pointer would, and repeats if held. Escape, choosing a fence, a press on the map
  or the season's end puts it down, and so does restarting. B again takes it back to where it would
  start. A screen reader hears its cell, its direction and the depth there, at once for what you do and
  every four seconds for what the wind does.
- **Hang the sign** on a door with the button in its row, to send guests next door. D moves it on.

A tooltip never takes a click, which goes to whatever is under it.

On a phone, the notices have a strip of their own under the map, or above it if the phone is sideways.

The address has the season's number, so a friend who opens it gets the same winds. A season that's
under way isn't saved. A reload starts it again, so from "Open the inn" until the ending the browser
asks before you reload or leave. When a season ends, the buttons that start another wait two seconds,
so that a late press on the broom can't wipe the guest book. "Seasons kept" is one of them.

### The sign

You have one sign, "Next door, please". While it hangs on a door, arriving guests make for the other
doors, from their next step. Guests who are in bed, fetching water or leaving take no notice of it.

- **It doesn't lock its door.** A guest who has no route to a free bed behind another door takes the
  sign's door after all, without waiting. The ticket doesn't say so, but the brief has guests turn
  back only when there's no route, and that outranks it. One who's sent next door can still end up
  turning back, if every bed is taken or cut off while they walk.
- **A door's button** hangs it there, or takes it down if it's there already. **D** moves it from down
  to blue, red, green and down again. Both work from "Open the inn" until the ending, paused or not, and
  leave a chosen fence or a held broom as it was.
- It costs nothing, and stays until you move it. Every season starts with it down, as does a restart.
- The map shows it at its door, at night and above any sand, and so does the time-lapse. The door's row
  says that it's there, and a screen reader hears where it has gone.

### Against the inn left alone

*Left alone* is the same season played to its end with the fences where they start, no sweeping and no
sign. Your *margin* is your guests' stars less the stars that those same guests gave left alone, written
as "+27", "−3" or "level". It's worked out in the background, and a figure that isn't ready is left out.

- **The welcome** gives the stars left alone, and your best in these winds if you've finished them.
- **The guest book** shows what each guest gave left alone, and whether they turned back there. Its
  heading has the margin over those who have signed so far.
- **The ending's title** goes by the margin, as a share of the stars that the inn left alone fell short
  of 165, with no rounding. Below nothing is "A dune with a chimney", and from there it's "Bring your
  own shovel". A quarter is "Rustic, with texture", a half "Worth the detour", and three quarters "The
  jewel of the desert road". If it fell short by nothing, level earns the jewel.
- **The time-lapse** has a "Left alone" switch, also on L, which shows that inn at the same moment. It's
  off at each new ending. The slider runs to the later of the two ends, and the inn that finished first
  holds its last picture.
- **Seasons kept** lists the best of each season that you've finished, with the largest margin first
  and ties by the lower number. Choosing one goes to its welcome. A season's best never goes down, and
  no other season or tab changes it. "Most stars yet" is still the best score of all, and one that was
  saved before seasons were kept belongs to no season.

## Its rules

### Proved

- **Sand is never made or lost.** It's in whole slabs, and the total is always what the season began
  with, plus those that blew in, less those that blew out. A slab can only blow in or out at an edge
  cell, and only comes in on the side that the wind does. Sweeping leaves the total as it was.
- **No slope is ever too steep.** After every slab that moves, by wind or by broom, no open cell is
  more than 2 slabs above one beside it, or 3 above one at its corner. No sand is inside a building.
- **Each step that a guest takes is the first of an easiest passable route** to what they want next.
  That's a door with a free bed, then the well, and then the paving at either end of the road. A step
  costs 3 on paving or 5 off it, and 2 more for each slab. A diagonal one costs 1.4 times that.
- **A guest only turns back when there's no route** to any door that has a free bed. They only go
  without water when there's none to the well. The guest book gets each stay as it was.
- **There's one sign, on one door at most.** A season starts with it down, and it stays where it's hung.
  Hanging it or taking it down moves no sand and no guest. It blocks no cell, and wakes nobody early.
- **An arriving guest only makes for the sign's door, or goes to bed there, when they have no route to
  a free bed behind another.** They never wait or turn back while they have a route to any free bed,
  even one under the sign. Guests who are fetching water or leaving ignore it.
- **A guest who's leaving only waits, or is taken off the map, when they have no way to walk off it.**
  If they can't reach the paving at either end of the road, they make for any cell of the west or east
  edge that's within 12 of the road's end.
- **A guest pleads exactly while they're waiting and have no way to what they want,** on the sand and
  fences as they stand, paused or not. Coming in along the edge counts as a way, and so does going round
  to leave. That the notice, the map and B show those pleas, and follow them at once, is only tested.
- **A plea names a door exactly when its guest is shut in there,** which is when they're on the step
  of the door that they slept behind and can take no step at all. Their stay records being shut in
  exactly when they gave up on water like that. The plea's words, whose plea is shown and what they
  write in the book are only tested.
- **A cell is impassable exactly when** it has a building, a fence post or more than 3 slabs of sand.
  Nothing else stops a step but the map's edge, or cutting diagonally past such a cell. The cell that
  a guest is already in doesn't count, so they can step out from under a fence, or go in at a door
  that was buried as they reached it.
- **A guest enters at the nearest cell that has a route to a free bed,** up to 12 along the edge from
  the road's end. If none has, they wait at the road's end, and don't turn back while one has opened.
- **Road's depth is the deepest sand on the shallowest way from end to end,** and is read from a cell of
  such a way. A way keeps to the road's own paving, and not the paths, goes north, south, east or west,
  and avoids fence posts. Road reads Fenced exactly when there's none, and its depth then ignores the
  fences. Otherwise it reads Buried exactly when there's no way through 3 slabs or less, and Clear exactly
  when there's one through 1 or less.
- **The fences always stand where they may.** Each is a line of nine posts, or seven on a slant. All
  of them are on the map, and none is on a building, a doorstep or another fence's post, and no two
  fences cross. A move is refused only if it would break that, and then nothing moves.
- **The airflow is always that of today's wind and the fences as they stand,** and it's what blows
  the sand in each tick. Nothing changes the forecast, and each day's wind differs from the last.
  The shapes of the shelters and the fast lanes are only tested.
- **No door ever has more than two sleepers, and nobody arrives to find the inn full.**
- **Each of the 33 guests is always expected, here or in the book, exactly once.** The season ends
  exactly when its seven days are up and the book has 33 entries.
- **A guest gives no stars exactly when they turned back, and five exactly when they had no grievance.**
  What counts as a grievance, and how many stars each costs, is only tested.
- **The inn left alone is played from its season's number, with no fence moved, nothing swept and no
  sign hung,** until each of the 33 guests has signed its book once. That its pictures are of that
  season, and that the page never shows another season's figures, is only tested.
- **The margin is the sum, over the entries in the book, of each guest's stars less that same guest's
  left alone.** The title and "Seasons kept" go by the difference of the two totals, and that this is
  the same for a full book is only tested.
- **Each title is given exactly for its share,** with no rounding. More stars never earn a worse one,
  and all 165 always earn the jewel. With fewer, matching the inn left alone earns only the shovel.
- **A season's best is the highest of the scores that were read for that season.** Each score of each
  season has its own place in storage. That finishing saves it there, and so never replaces another
  score, and that they're all read back, is only tested.
- **Ranking the seasons kept drops and repeats none,** and puts the largest margin first, with ties by
  the lower number. Those with no margin yet come last. The table that draws them is only tested.

The rules about guests are proved of every tick of a season, on its own sand, the player's fences and
sign, and the beds as each guest finds them. rules/conduct.stet states them. They hold each time that
a guest looks for a route, so they don't promise that a route stays open or that a guest gets to its
end. How often guests look, when they come and get up, and which end they come by are only tested.

The proofs stop at the rules, and say nothing of what the page asks for or shows. They take the map as
given, so where the buildings, doorsteps, paving and road's ends are is only tested. They're about
calls that finish, and that a route search and a season do finish is only tested too.

### Only tested

- The wind carries piles along as dunes, and fences gather and scour sand. A slab slides only as far
  as it needs to.
- Fences usually matter more than the broom. Over seasons 1 to 100, an idle keeper wins 65% of the
  stars on average, a simple one who only sweeps 69%, and a simple one who only moves fences 81%. The
  last beats the idle one in 93 of them, and the sweeper in 86.
- An inn that's left alone seldom does badly. It wins 55% or more in 85 of those seasons, and anything
  from 68 to 148 of the 165 stars. Seasons 1, 2 and 7 are hard ones, where it averages under 55% and
  fences win over 70%. `stet test` plays those and every fifth season, and the script plays all 100.
- The guests' timetable, how fast they walk, how long they wait, their grievances and their remarks.
  That the score is the sum of their stars.
- If the sign is never hung, seasons 1, 7, 47 and 92 go step for step as they did before there was one.
  However it's moved, the sand goes as it would have. Season 6 is pinned in the same way, with a fence
  moved, the sign hung and sand swept.
- Road's row, its button and the time-lapse all go by the cell that's proved to give its depth. A guest
  can walk the road's length just when it reads Clear or Sandy.
- A worse season leaves the best score in place, and a better one replaces it.
- Two tabs keep each other's results, even when they finish the same season together. The game plays
  on when what's saved is damaged or saving is refused.
- Working out the inn left alone leaves the player's season as the rules alone would play it, and
  doesn't hold up "Open the inn". It runs in a worker. Timed by hand, it took three seconds with no
  stall of the page, and a list of all 9,999 seasons opened in under a tenth of a second.
- If the browser's graphics are reset, the whole map is back within two seconds of the canvas, and the
  season is undisturbed. test/graphics_reset.py crashes Chromium's graphics process on each screen.
- All of the page. Its tests drag, sweep and play a whole season in Chromium, and compare the figures
  and some of the canvas's pixels with the rules' own answers. They also check that a sweep by the keys
  matches a pointer's, and when the browser asks before a reload. Their browser always says yes, so
  saying no has only been tried by hand. They read what a screen reader is given, but no real one has
  been tried.

### Where the brief was silent

- Guests are due between nine and four, but are held up on the road while every bed is spoken for.
  They go to a door, and to the well in the morning. One who has no route waits three hours, which is
  six seconds. Then they turn back, or leave without water. One who can't even leave is taken off the
  map. A waiting guest looks again every third tick. One who's cut off while walking, or in a pause,
  starts to plead when they next look.
- If there's no way in from the road's end, a guest enters up to 12 cells along that edge. If there's
  none that near, they wait at the road's end, and keep looking.
- The sign doesn't change where a guest enters, since a way to its door still counts as a way in. Its
  board stands on a post over the door, to clear the drifts and the pleas. The time-lapse has a picture
  every half hour, so a sign that hung for less may not be in it.
- Guests mind an hour of waiting, eight steps in that are sandy or off the road, and two hours of
  their door being buried while they sleep. So going without water always costs a star for the wait too.
- A fence can't stand on a building, a doorstep or another fence, or cross one. It can block the road.
- Until the inn left alone is ready, the ending is headed "The season is over" and its switch is
  disabled. If the worker can't start, it's tried again every five seconds.
- A season's stars left alone are saved with its score, since they take seconds to work out. One that
  was saved without them is listed last, with no margin or title, until they've been worked out in the
  background. A saved figure is worked out afresh whenever its season is opened, and put right if it
  differs. So a change to the rules should also drop the saved figures.
- "Seasons kept" is in pages of 25. A damaged result is passed over. If saving is refused, a notice says
  so, and the result lasts until the tab is closed.

### Left as they are, by the owner's choice

- The sign can cost a guest their bed, and guests fall back on its door without waiting.
- A guest can walk for over a day, and check-out can last over a day.
- Swept sand can bury another place, and sweeping on the welcome spends the broom.
- The letter keys go by the letter that's typed, and not by where the key is.

## The code

| In site/src | |
|-|-|
| rules/ | The game with no page in it. Start with season.stet, sand.stet, route.stet and conduct.stet |
| draw/ | Paints a `Scene` on the canvas |
| game.stet, hands.stet, held_broom.stet, keys.stet, time_lapse.stet | The page's state, and what changes it |
| untouched.stet, left_alone.stet | Play the inn left alone, and hand it to the page |
| kept.stet | The finished seasons that are saved |
| views/ | The markup and its styles |

It uses Stet's look, icons, dialogs, toasts, tooltips and shortcuts, and extra/data_table for "Seasons
kept". The guest book isn't such a table, since it's prose to read in order. It leaves out
extra/zoomable, since a drag on the map already carries a fence or sweeps.
