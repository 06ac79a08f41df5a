# Reviews

## 2027-01-09, of b150e48, after the sign was added

No lost result, panic or wrong score was found. There's one small bug.

### Bug: the first Escape doesn't let go of a chosen fence

- **Input:** open season 1, click "Open the inn" with the mouse, and press 2, Escape and the up arrow.
  It's the same after a click on Pause or on a door's sign button.
- **Right answer:** fence 2 stays at row 36. The help lists Escape as "Let it go", and one Escape
  does put the broom down.
- **What it did:** the fence stayed chosen, and moved to row 35. A tooltip that nobody asked for,
  "Pause P", was showing when Escape was pressed. A second Escape lets go.

### For the owner to decide

All of these were seen. The first three keep the rules as the README gives them.

- **The sign can cost a guest their bed.** In season 3, hang it on the blue door at the start and
  touch nothing else. On day 5 Old Bashir passes the blue door for the green, which is buried at
  13:00. He comes back, but two others take blue's beds just ahead of him, and he turns back at
  18:00. He gives no stars, against 5 left alone. The README said that the sign "never shuts a guest
  out", which promised more than this, and now doesn't.
- **A guest takes the sign's door the moment that no other will do,** which the ticket doesn't
  provide for. In season 1, with the sign on blue from the start, Noor goes to bed under it at Day 2,
  15:00, though there was a route to another free bed a fifth of a second earlier. Should guests wait
  a little first?
- **A guest can walk for over a day without getting a bed or giving up.** In season 1, with the sign
  on green from the start, Kofi is on his way in from Day 4, 13:00 to Day 5, 14:00, and still gives 4
  stars. It happens with no sign too, as to Greta in season 41.
- **A tooltip can take a click that's meant for the row below.** At 1280 by 800, rest the pointer on
  the green door's sweep button, slide it down to the middle of the well's, and click. Nothing is
  swept until a second click. The top of the next door's sign button is covered in the same way.

### What was tried

- **The rules, in a native build:** seasons 1 to 1,500 and 8,500 to 9,999 left alone, and 1 to 400
  with the sign on each door and with random signs, fences and sweeping. All 4,600 ended. The sand
  added up in every tick, and by a separate flood fill nobody turned back with a free bed in reach, or
  slept under the sign with another in reach.
- **The built page, in Chromium:** the ticket's case 6, and ten seasons' stars left alone against the
  native build. D with Caps Lock, with Ctrl, after a press on the map and in dialogs. L on the slider
  and the switch. Double clicks on "Open the inn" and "Same winds again", restarting, saying no to a
  reload, two tabs finishing one season, and losing the network and getting it back. Windows from 320
  to 1,920 px wide, with a mouse or by touch.
- **The README's other gaps:** a sign that hangs for under half an hour can miss the time-lapse, and a
  guest can go in at a door that's just become 5 deep. Neither does harm. In 180 seasons with the sign
  up, nobody slept under it because of where they had entered the map.
- **Not tried:** a real phone, a real screen reader or another browser.
