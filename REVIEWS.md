# Reviews

## 2027-01-08, of 635c1d5

I played the built page in Chromium, with a mouse, keys and an emulated touch screen. I found three
bugs, all in what a click does. Undo takes back each one's damage. I found no wrong trip, time or
coin count, and no lost album.

- In 240 generated towns, over all eight years, the page agreed with a separate timer on whether
  there's a trip, and on its time. In a town of 55 pieces, a click took under 0.2 seconds.
- Copies, visits and finishes held up to double clicks, a second tab, a frozen tab and the browser's
  Back button. Copying the same town, built in another order, is no step for Undo. When storage is
  full, the page says that it couldn't save.
- I also tried letting go outside the map, Escape and help during a drag, two fingers, Undo's keys
  in the album, dark mode, and opening the album at a finished year on 18 sizes of screen.

Tiles are (column, row) from 0. A point is an offset from a tile's center in the map's units, with y
running down.

### Bugs

**1. Remove, clicked on a street in plain view, pulls down the building near it.**

- Input: in a new game at 1440 by 900, pick Remove. Click the street below the Nursery, at (9, 13)
  from (3, 4). The street is what's drawn there, clear of the Nursery and its shadow.
- Right: that piece goes, for 13 coins, and both schools stay. README.md says that Remove takes "the
  building or piece of road that you click", and makes an exception only for bare ground. The owner
  asked that "a road that nothing covers can still be clicked".
- Seen: the Nursery goes, the street stays, and there are 12 coins. A click at (-9, 15) from (3, 2)
  takes the Village School in the same way. Where there's no building, a click on one piece can take
  two: one at (-8, 12) from (3, 5), about a fifth of the way along, leaves 14 coins.

**2. On a phone, a tap with Ramp on the edge of a round sign starts a new road.**

- Input: in a new game at 390 by 844, tap (3, 4) and then (5, 4), which lays a street with a "170"
  sign and leaves 10 coins. Pick Ramp, and tap the sign's red ring, 7 pixels left of its middle.
- Right: that piece becomes a ramp, for 8 coins. The page's hint says to "click a round sign". A tap
  on a sign's middle does work, and Remove works on its ring too.
- Seen: no ramp, and a half-drawn road. The next tap, on (6, 6), builds that, and leaves 4 coins.
  The ring missed on all four sides of a sign.

**3. The second half of a double click that closes a dialog can work on the map.**

- Input: at 1440 by 900, with `fine_town(8)`, pick Remove and open "How to play". Close it with a
  double click outside it, over the Bakery.
- Right: the dialog closes and the town is unchanged, as after a double click on "Go back" or "Use
  this town". README.md promises it only for those two, but nobody means this as a click on the map.
- Seen: the Bakery is pulled down. Likewise, a double click on "Start again" leaves a half-drawn
  road in the new town, and the next click on the map builds it.

### For the owner to decide

README.md names these gaps, and each could hurt a player.

- **How far may a finger slip in a tap?** Remove allows 12 of the map's units, which is about 4
  pixels on a phone. In `fine_town(2)` at 390 by 844, touch the Village School at (20, -18) from
  (5, 3), slip 5 pixels up, and lift. The school stays, a street goes, and the trip is broken. With
  a slip of 3 pixels, the school goes. This was an emulated finger, and not a real one.
- **May round signs overlap on a phone?** With a ramp (9, 1)–(10, 1) and then a street
  (9, 1)–(10, 0), the "90" covers part of the 1 in the ramp's "170".
- **Should a picture shrink to fit a low screen?** After "Put it in the album" at 844 by 390, the
  year's time and both its buttons are out of view, as README.md warns. On some upright screens,
  such as 375 by 553 and 540 by 720, "Use this town" is cut off too.
