# Reviews

## 2027-01-09, of b150e48, after the sign was added

No lost result, panic or wrong score was found. There's one small bug.

### Bug: the first Escape doesn't let go of a chosen fence

- **Input:** open season 1, click "Open the inn" with the mouse, and press 2, Escape and the up arrow.
  It's the same after a click on Pause or on a door's sign button.
- **Right answer:** fence 2 stays at row 36. The help lists Escape as "Let it go", and one Escape
  does put the broom down.
- **What it did:** the fence stayed chosen, and moved to row 35. A tooltip that nobody asked for,
  "Pause P", was showing when Escape was pressed. A second Escape lets go.

### For the owner to decide

All of these were seen. The first three keep the rules as the README gives them.

- **The sign can cost a guest their bed.** In season 3, hang it on the blue door at the start and
  touch nothing else. On day 5 Old Bashir passes the blue door for the green, which is buried at
  13:00. He comes back, but two others take blue's beds just ahead of him, and he turns back at
  18:00. He gives no stars, against 5 left alone. The README said that the sign "never shuts a guest
  out", which promised more than this, and now doesn't.
- **A guest takes the sign's door the moment that no other will do,** which the ticket doesn't
  provide for. In season 1, with the sign on blue from the start, Noor goes to bed under it at Day 2,
  15:00, though there was a route to another free bed a fifth of a second earlier. Should guests wait
  a little first?
- **A guest can walk for over a day without getting a bed or giving up.** In season 1, with the sign
  on green from the start, Kofi is on his way in from Day 4, 13:00 to Day 5, 14:00, and still gives 4
  stars. It happens with no sign too, as to Greta in season 41.
- **A tooltip can take a click that's meant for the row below.** At 1280 by 800, rest the pointer on
  the green door's sweep button, slide it down to the middle of the well's, and click. Nothing is
  swept until a second click. The top of the next door's sign button is covered in the same way.

### What was tried

- **The rules, in a native build:** seasons 1 to 1,500 and 8,500 to 9,999 left alone, and 1 to 400
  with the sign on each door and with random signs, fences and sweeping. All 4,600 ended. The sand
  added up in every tick, and by a separate flood fill nobody turned back with a free bed in reach, or
  slept under the sign with another in reach.
- **The built page, in Chromium:** the ticket's case 6, and ten seasons' stars left alone against the
  native build. D with Caps Lock, with Ctrl, after a press on the map and in dialogs. L on the slider
  and the switch. Double clicks on "Open the inn" and "Same winds again", restarting, saying no to a
  reload, two tabs finishing one season, and losing the network and getting it back. Windows from 320
  to 1,920 px wide, with a mouse or by touch.
- **The README's other gaps:** a sign that hangs for under half an hour can miss the time-lapse, and a
  guest can go in at a door that's just become 5 deep. Neither does harm. In 180 seasons with the sign
  up, nobody slept under it because of where they had entered the map.
- **Not tried:** a real phone, a real screen reader or another browser.

## 2027-01-09, of 69c80d1, looking where the last review didn't

No lost result, panic or wrong score was found. There's one new bug. The code hasn't changed since the
review above, so what that found still stands.

### Bug: the map stays black after the browser's graphics are reset

- **Input:** open season 1 in Chromium and click "Open the inn". Then restart the browser's graphics
  process, as a driver's reset would. It was forced here, by the DevTools command
  `Browser.crashGpuProcess`, so how often players meet it isn't known.
- **Right answer:** the map comes back and the season can be played on, since the browser gives the
  canvas back, with `contextlost` and then `contextrestored`.
- **What it did:** the map went black, but for a smear about 40 px wide in its top left corner. There
  was no notice, and the clock ran on. Waiting 30 seconds, resizing the window and "Restart the season"
  all left it so. A reload mends it, but loses the season that's under way. It was seen three times
  in three, playing or paused, with an accelerated canvas or without.

### For the owner to decide

All of these were seen, and none breaks a rule in the README.

- **The broom can be used up before the inn opens, with no gauge on show.** The welcome says "Press on
  sand". In season 1, hold the pointer on the dune west of fence 1 for three seconds, and then open the
  inn. The broom has 0 slabs.
- **Road can read Sandy when sand leaves no way along it,** as in season 1 left alone, just as the clock
  reaches Day 1, 15:00. Looking hourly in seasons 1 to 100, that was so for 740 of 5,556 Sandy readings.
  Clear and Buried were always right. Should it read Buried, as it would read Fenced?
- **The well's sweep button can bury the road.** In season 96 left alone, pause just as the clock reaches
  Night 2, 22:00, and press it once. Road goes from Sandy to Buried. It's rare: one press buried another
  place in 6 of about 41,000 tries.
- **Check-out can last over a day, and its times don't say which day.** In season 47 left alone, Jun signs
  at "Check-out, 12:00" and Halima, 23 hours later, at "Check-out, 11:00". It lasts that long in 4 of
  seasons 1 to 100.
- **The letter keys go by the letter that's typed.** With a Russian layout, the P key does nothing.

### What was tried

- **The released page, in Chromium,** with its frames' clock sped up for whole seasons. Twenty seasons
  of random drags, sweeps and keys, ten to a tab, had no error. Each book had 33 different guests, and
  its sums matched the ending and "Seasons kept".
- **Gestures:** a fence let go off the map, R or Escape during a drag, both mouse buttons, a second
  finger, a cancelled touch, and a drag or a sweep that's held through the season's end.
- **The browser:** 15 odd season numbers in the address, Back and Forward during a season and after one,
  killing the browser just after an ending, clearing the site's data during a season, all storage refused,
  40 presses of "Other winds", reduced motion and forced colors.
- **The rules, in a native build:** at every hour of seasons 1 to 100, Road's reading against a flood
  fill, and a whole broom spent on the button of each place that wasn't Clear. No guest jumped along
  the edge, except from a wait at the road's end.
- **Not tried:** a real phone, a real screen reader, a real graphics card or another browser. The
  README's list of what's proved wasn't checked again, as the issue asked.
