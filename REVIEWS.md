# Reviews

## 2027-01-08, of 635c1d5

I played the built page in Chromium, with a mouse, keys and an emulated touch screen. I found three
bugs, all in what a click does. Undo takes back each one's damage. I found no wrong trip, time or
coin count, and no lost album.

- In 240 generated towns, over all eight years, the page agreed with a separate timer on whether
  there's a trip, and on its time. In a town of 55 pieces, a click took under 0.2 seconds.
- Copies, visits and finishes held up to double clicks, a second tab, a frozen tab and the browser's
  Back button. Copying the same town, built in another order, is no step for Undo. When storage is
  full, the page says that it couldn't save.
- I also tried letting go outside the map, Escape and help during a drag, two fingers, Undo's keys
  in the album, dark mode, and opening the album at a finished year on 18 sizes of screen.

Tiles are (column, row) from 0. A point is an offset from a tile's center in the map's units, with y
running down.

### Bugs

**1. Remove, clicked on a street in plain view, pulls down the building near it.**

- Input: in a new game at 1440 by 900, pick Remove. Click the street below the Nursery, at (9, 13)
  from (3, 4). The street is what's drawn there, clear of the Nursery and its shadow.
- Right: that piece goes, for 13 coins, and both schools stay. README.md says that Remove takes "the
  building or piece of road that you click", and makes an exception only for bare ground. The owner
  asked that "a road that nothing covers can still be clicked".
- Seen: the Nursery goes, the street stays, and there are 12 coins. A click at (-9, 15) from (3, 2)
  takes the Village School in the same way. Where there's no building, a click on one piece can take
  two: one at (-8, 12) from (3, 5), about a fifth of the way along, leaves 14 coins.

**2. On a phone, a tap with Ramp on the edge of a round sign starts a new road.**

- Input: in a new game at 390 by 844, tap (3, 4) and then (5, 4), which lays a street with a "170"
  sign and leaves 10 coins. Pick Ramp, and tap the sign's red ring, 7 pixels left of its middle.
- Right: that piece becomes a ramp, for 8 coins. The page's hint says to "click a round sign". A tap
  on a sign's middle does work, and Remove works on its ring too.
- Seen: no ramp, and a half-drawn road. The next tap, on (6, 6), builds that, and leaves 4 coins.
  The ring missed on all four sides of a sign.

**3. The second half of a double click that closes a dialog can work on the map.**

- Input: at 1440 by 900, with `fine_town(8)`, pick Remove and open "How to play". Close it with a
  double click outside it, over the Bakery.
- Right: the dialog closes and the town is unchanged, as after a double click on "Go back" or "Use
  this town". README.md promises it only for those two, but nobody means this as a click on the map.
- Seen: the Bakery is pulled down. Likewise, a double click on "Start again" leaves a half-drawn
  road in the new town, and the next click on the map builds it.

### For the owner to decide

README.md names these gaps, and each could hurt a player.

- **How far may a finger slip in a tap?** Remove allows 12 of the map's units, which is about 4
  pixels on a phone. In `fine_town(2)` at 390 by 844, touch the Village School at (20, -18) from
  (5, 3), slip 5 pixels up, and lift. The school stays, a street goes, and the trip is broken. With
  a slip of 3 pixels, the school goes. This was an emulated finger, and not a real one.
- **May round signs overlap on a phone?** With a ramp (9, 1)–(10, 1) and then a street
  (9, 1)–(10, 0), the "90" covers part of the 1 in the ramp's "170".
- **Should a picture shrink to fit a low screen?** After "Put it in the album" at 844 by 390, the
  year's time and both its buttons are out of view, as README.md warns. On some upright screens,
  such as 375 by 553 and 540 by 720, "Use this town" is cut off too.

## 2027-01-08, of b8528c9

A second review of the same code, in Chromium, with a mouse, keys and an emulated touch screen. I
found four more bugs, numbered on from those above, which are still open. One is in the layout, and
Undo takes back the others' damage. I found no wrong verdict, and no lost album.

- In 800 generated towns, 568 of them with no trip, the verdict agreed with a separate search: the
  time, the stop that's named, the load that's blamed and who is stranded.
- In four random games of building, visiting, copying and finishing, Undo and Redo retraced all 106
  steps exactly, and each game survived a reload.
- I also tried drags that turn back, 16 sizes of window, the time slider, a held Enter, storage
  that's blocked, a town that spends all 70 coins, and double clicks that open the album or move the
  page. Neither a double click nor a held Enter answers "Start again".

### Bugs

**4. On a large phone that's held sideways, the map is too small to play on.**

- Input: open a new game on a touch screen of 863 by 360, or of 915 by 412.
- Right: a map that a finger can build on, as at 860 by 412, where it's 497 by 330 pixels and the
  page scrolls. A wider screen shouldn't get a far smaller map.
- Seen: at 863 by 360 the map is 126 by 84 pixels, so a tile is 9 pixels wide, and the page doesn't
  scroll. Picking Remove or a building shrinks it to 93 by 62. With Bridge, it changes size between
  a road's two taps. At 915 by 412 it's 204 by 136, and at 932 by 430 it's 232 by 154.

**5. A drag straight up or down the map isn't taken back by dragging back.**

- Input: in a new game at 1440 by 900, press on the center of home, (3, 6). Drag straight down to
  (3, 8), come back along the same line, and let go where you began.
- Right: nothing is built, and there are 12 coins. README.md says "Dragging back takes it back", and
  it does after a drag east to (5, 6).
- Seen: a ring of four streets, (3, 6)–(3, 7)–(3, 8)–(2, 7)–(3, 6), and 8 coins. With Remove, a drag
  from home straight up to (3, 2) and back takes the whole lane, for 16 coins. The ring comes at a
  pixel a move too, on a phone, and up to 5 of the map's units to either side of that line. Of the
  straight drags from home to 38 tiles and back, five left roads, and two of those were slanting:
  to (4, 2) and to (1, 5).

**6. On a phone, a double tap on "Return to the present" can dig up the present town.**

- Input: at 390 by 844, finish all eight years with `fine_town`, visit year 3, and pick Remove.
  Scroll until the map's top is 30 pixels above the screen, so that the banner lies over the map.
  Double-tap the middle of "Return to the present".
- Right: the present as it was left, as README.md says, with 37 coins and 8:18:06.
- Seen: two pieces of the present's road are gone. There are 41 coins, and "They can't reach the
  Observatory". With Street in hand, it leaves a half-drawn road. This is like bug 3, but no dialog
  closes, so mending that one may not mend this.

**7. A drag with Remove can pull down the building that it began on.**

- Input: in a new game at 1440 by 900, pick Remove. Press on the Nursery, at the center of (3, 4),
  drag down its street to (19, 28), which is the middle of that piece, and let go.
- Right: the Nursery stays. README.md says "A drag spares buildings", and that a move of more than
  12 of the map's units is a drag. This one is 34.
- Seen: the Nursery goes, and the street stays. It goes too after a drag to (17, 25) and back to the
  start. In `fine_town(2)`, a drag from the Windmill 200 units straight up, off the map, takes the
  Windmill.

### For the owner to decide

- **Should a road of two clicks go around the woods?** In a new game, a click on (5, 8) and then on
  home lays three streets. The same clicks in the other order lay one stub, and say "The woods are
  staying. Go around them."
- **Should the keyboard be able to remove one piece of road?** Enter with Remove takes every road on
  its tile, so a piece in the middle of a street can't go alone. A held Enter takes a building and
  then its roads.
- **Should Pause hold the end of the ride?** For 1.5 seconds after the last stop, the button still
  says "Pause", but it sends the family home and the clock to 8:00:00.
