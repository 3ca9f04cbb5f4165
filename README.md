# Seven on One Bicycle

This is a town-building puzzle in HTML and SVG. Every morning, two parents and five children set off
on one long bicycle. You build their schools and workplaces, and the streets, ramps and bridges
between them. A full bicycle can't climb steep hills or take sharp corners, but it gets nimbler as
riders hop off. The game lasts eight years, and in each the children are heavier and need somewhere
new.

## Run it

The game is written in Stet, and needs Node 22.15 or later. Stet's pages are experimental, and this
one has only been tried in Chromium.

    stet run --watch    # serves the game at http://127.0.0.1:8080
    stet prove          # proves its claims
    stet test           # runs its tests, which need Chromium

### Your first year

A new game has 12 coins, and a lane from home to the Nursery and the Village School. Mama and Papa
still need somewhere to work.

1. Press **Build** beside the Windmill. Click the glowing tile in the top row, straight above the
   Village School.
2. Click the Windmill's tile, and then the Village School's. That lays a street between them.
3. Press **Build** beside the Bakery. Between the two schools, the lane has a bend. Click the
   glowing tile just to the left of that bend.
4. Drag from the bend to the Bakery. You have 9 coins left, and the panel says "Everyone is there by
   8:10:59". The family sets off, and **Ride** shows the trip again.
5. Press **On to year 2**, and then **Album**. Year 1 is there, with 8:10:59 and two stars.

## The rules

### What must always hold

1. Nothing that's built or finished on a visit changes the present town, the present year, or
   another year in the album.
2. A town that's put in the album, ridden in its year, takes exactly the time that's shown with it,
   and no finish makes that time slower.
3. A copy of an album's town has exactly the roads and buildings of its picture.
4. Copying changes neither the year nor the album, and on a visit it leaves the present alone.
5. A drag with Remove never takes a building.
6. With no road half drawn and no building in hand, a straight drag out from a tile's center and
   back changes nothing.
7. A double click that begins off the map never builds or removes on it.
8. A game that an earlier version saved always opens as it was left. No change may stop that, not
   even one to the land, a site's rule or a budget.

### The trip

- The family takes the quickest trip that gets everyone to their stop. It ends at the last stop,
  with no ride home.
- Someone who can pedal stays aboard until last. Children pedal from the age of 12.
- They may ride past a stop and come back. When they do stop, everyone who's bound for it hops off.
- They can leave home in any direction, but a stop is no chance to turn the bicycle around.
- If there's no trip, the page names a stop and says what's in the way. Sometimes each stop can be
  reached, but not all in one trip, as with several dead ends. The page then shows a ride that drops
  the most riders, and names a stop that the rest can't reach.

Slopes and corners go by the total weight of the riders who are aboard at that moment. All seven
weigh 253 kg in the first year, and 365 kg in the last.

| To ride | They may weigh |
|-|-|
| downhill, up 4% (one terrace), straight on, or round a 60° bend | anything |
| up 6% | 230 kg |
| round a sharp corner, of 120° | 190 kg |
| up 8% | 170 kg |
| round a U-turn | 110 kg |
| up 12% | 90 kg |

A piece of road takes 25 seconds downhill. Otherwise, with `w` kg for each pedaler on a slope of `g`
percent, it takes `25 + w / 4 + w * g / 16`, where every division rounds down. A bend adds 3
seconds, a sharp corner 12 and a U-turn 30. A stop takes 20.

### Roads and buildings

- A piece of road joins two tiles that touch, and never enters woods or wheat. Removing it gives
  back its whole price.
- A street, for 1 coin, climbs up to three terraces. A ramp, for 3, climbs two to six, and halves
  the slope.
- A piece that touches water has to be a bridge, for 3, which climbs as a street does and can't be
  made a ramp.
- A building is free, and free to move. It needs land that suits it, and can't stand on or beside
  home or another building.

### Years and the album

- Any trip earns a star and lets you finish the year, and a quick one earns three. The last year can
  be finished again, and so can any year that you go back to.
- The album keeps each year's quickest time, with the town that made it. A quicker finish replaces
  both, and an equal or slower one leaves both. While the trip on the map is slower than the
  album's, the panel gives your best time too.
- Each picture has a map of its town and, with fewer than three stars, the next target.
- **Go back to year 1**, under a finished year's picture, begins a visit. It puts that town on the
  map, with that year's coins, riders, stops and targets. **Put it in the album** finishes the
  visited year, and the visit goes on.
- **Return to the present** ends a visit. It drops work that wasn't put in the album, without
  asking, and so does going back during a visit, even to the same year.
- **Use this town**, under a picture that has a map, closes the album and copies that town to the
  map, in place of all that's there, without asking. You stay in the present or on your visit. The
  old roads give their coins back, and the new ones cost what they always do.
- A copy needn't have a trip, and buildings that this year doesn't need are faded. If a town costs
  more than all of this year's coins, its button is disabled, and its picture gives both figures.
- **Start a new town** asks first, and clears the visit and the album's towns too.
- Going back, returning, copying, and a finish that changes the album are each one step for Undo.
  What changes nothing is no step.
- Finishing a year or starting a new town puts Street in your hand. Going back, returning, copying,
  Undo and Redo only put down a building or a half-drawn road.

### Saved games

- The game is saved in your browser, with any visit or copy, and other tabs follow it.
- A year that was finished before the album kept towns has its time and stars, and no map. A visit
  to it starts from a new game's lane and two schools. Until it has a town, an equal time puts one
  in the album. That goes for finishing year 8 in the present too.
- Every saved town is checked as it's loaded: the present one, the album's and a visit's. They all
  have to keep the rules for coins, roads and buildings. Each of the album's has to be under its own
  year, and every year that has a town or a visit has to have a time.
- If a save fails those checks, nothing is salvaged. A new game opens, and the page says so. When
  that game is first saved, the old text is kept in the browser, as `seven-on-one-bicycle.unread`.

### Clicks and drags

Distances on the map are in its own units, and a tile is 78 units wide.

- To lay a road, drag across the map or click its two ends. **Ramp** also changes the piece whose
  round sign you click.
- Only the main mouse button builds or removes. The arrow keys work on the map too, and Enter or
  Space acts on the whole tile under the cursor.
- With any tool, a press is a click if it stays within 12 units or 8 pixels on the screen, whichever
  is more. Anything longer is a drag, even if it comes back or leaves the map.
- Dragging back takes a drag back, with Remove or any road. You can come back through the same
  tiles, or along a straight line in any direction. Going and coming, you may stray up to 12 units
  to either side of that line.
- A drag that's taken all the way back changes nothing, even from a road's middle, unless a road was
  half drawn or a building is in hand. A ring that's drawn through the tiles' centers gets built.
- A drag with **Remove** takes the roads that it goes along, even one that's hidden by a building.
- A click with Remove on any painted part of a building takes the building, unless a round sign
  stands in front of it. The click goes through a shadow, a name or a yellow sign.
- A click with Remove on a road that nothing covers takes that piece alone. But within 12 units of a
  tile's center, or on bare ground away from the middle of any road, it takes the tile's building,
  or else all its roads.
- A press is the second half of a double click or tap if it comes within half a second and 16 pixels
  of where the first was let go, or 32 pixels for a finger.

### On the screen

- A yellow sign stands beside every sharp corner, and never covers another sign's number. One may
  stand for several corners. If it has no room between its two roads, it moves to the nearest spot
  that has. Round signs stay where they are.
- In a window that's at most 860 pixels wide or 520 high, the panel is under the map, and the page
  scrolls. The whole map always fits on the screen, and keeps its size whatever is in hand. In any
  window of 360 by 320 or more, it's at least 340 pixels wide.
- After **Put it in the album** or **Finish the album**, the album opens at that year's picture.
  **Back to town** stays in view as the album scrolls, and so does the heading if there's room.

### Limits

- A road of two clicks doesn't find its way around woods.
- In a drag, a very sloppy sharp corner can read as coming back.
- On a phone, where signs are larger, Ramp misses a round sign's edge and begins a new road there.
  Tap the sign's middle. Round signs can also overlap each other there.
- A phone that's held sideways is too low for a whole picture in the album, and shows its top.
- The toolbar sticks out of the narrowest desktop windows, of about 360 pixels or less.
- The times in a saved album are taken on trust.
- A browser that's killed may lose its last minute of play.

## What's proved

These are proved for every town and every year, in [site/src/rules](site/src/rules).

- The family's moves and times are exactly those above, which rulebook.stet and geometry.stet state
  apart from the code. (ride.stet, hex.stet)
- If there's a trip, the family takes the quickest. If there's none, the stop that's named and the
  ride that's shown are as the rules say. What's blamed is real: a missing stop or road, or a hill
  or corner that's too much for those aboard. (morning.stet, plan.stet)
- The search always ends, and doesn't panic. That leaves out how long it takes, and running out of
  memory or stack. (morning.stet, search.stet)
- The timetable lists just the stops that are made, in order and at their times. (morning.stet)
- No ride is left without a pedaler, or goes over a weight limit. Riders hop off only at their own
  stop, and nobody gets back on. (promises.stet)
- A full bicycle can't take a steep hill or a sharp corner. Hopping off never closes one, and a
  rider who's alone can take them all. (bicycle.stet)
- The town never overspends or breaks a rule for roads and buildings. What keeps those rules, and
  can be paid for, is never refused. (town.stet, roads.stet)
- A tool changes only the tiles that it's used on, and a road's whole price comes back. A road tool
  complains just when a piece can't be built as asked. (tools.stet, town.stet)
- A year can be finished just when it has a trip. Its time, town and stars go in the album as the
  rules say, and the other years and all that's built stay as they were. (story.stet)
- Going back and returning change only the visit, which starts from the album's town if there is
  one. A copy is made and paid for just when the coins are enough. Neither a copy nor a finish
  begins or ends a visit. (story.stet)
- Rules 1 to 4, on visits, the album and copies, always hold. (story.stet)

These are proved of the page itself, in [site/src](site/src).

- Rule 5 always holds, so a drag with Remove spares every building. (stroke.stet)
- A slip within a click's limits changes nothing, and a longer one makes the press a drag for good.
  (stroke.stet)
- A click with Remove on a building takes only that. One on a road takes only that piece, or works
  on the tile if it's at a tile's center. (stroke.stet, rules/tools.stet)
- **Start a new town** clears the game only after the player has said yes. That leaves out Redo, and
  a save that can't be opened. (app.stet)
- Each yellow sign is put where a check finds that it covers no number. (map/signposts.stet)

## What's only tested

- The proofs take as given the land, the riders' ages, weights and stops, which land suits each
  building, and the prices, coins and targets. Tests check those, and that every year can earn three
  stars on its coins.
- Tests check all that the page draws and does, and that it hands each rule the right town, year and
  tiles. That covers rule 7, on double clicks, and the map's size in each window.
- They check which unreachable stop is named first, that the ride halts as near to it as any can
  with the lightest load, and that what's blamed leads toward it.
- They check the reason for a refusal, and that a ramp is advised only where one can be built.
- Gestures are tried on every piece of road, and every ring of three or four, that the valley can
  take. Rule 6 is tried on generated drags from any tile.
- Finding what a press is on is tried in Chromium, on all eleven buildings and each kind of road.
  Measuring distances and pixels is only tested too.
- Rule 8, the checks on a save, and a visit to a year with no town are tried on sample saves.
- The check for covered numbers is tried against the drawing, and on generated towns that are full
  of roads. In those, each sharp corner has a yellow sign within 50 units, or 80 on a phone.

rules/model.tests is a second, plain timer of towns, with its own family, grid and search. It shares
only the town, the names of places and the land's heights. The tests compare the game with it on
hundreds of towns, and rules/story.tests plays generated games against a plain album that it times.

## Finding your way in the code

Everything is in site/src.

- rules/ has the game's rules, with no vars or views, and rules/proofs has their lemmas.
- game.stet, editor.stet and playback.stet hold the state. editor.stet has the tool in hand.
- stroke.stet tells a click from a drag, and finds what it has hold of. trail.stet keeps a drag's
  tiles, and takes them back.
- map/ draws the valley and the album's small maps, and panel/ draws what's beside it.
- Tests are filed by subject. They share player.tests, which works the page, and rules/sketch.tests,
  which builds towns.

Some things only look like copies. Keep rules/rulebook.stet, rules/geometry.stet,
rules/promises.stet, rules/model.tests, `PlainGame`, every spec function, and the figures in claims
and tests apart from the code that they check.

The page uses Stet's look, icons, dialog, tooltips, shortcuts and extra/undo. It leaves out
extra/zoomable, which pans by dragging, since here a drag lays a road. It leaves out
extra/data_table, since the stops are a short ordered list, and sorting would hide the answer. It
leaves out toasts, since a refusal changes as the pointer moves, and belongs under the tools.
