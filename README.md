# Seven on One Bicycle

A town-building puzzle in HTML and SVG. Every morning, two parents and five children set off on one
long bicycle. You build their schools and workplaces, and the streets, ramps and bridges between
them. They work out the quickest order of stops. The game lasts eight years, and in each the
children are heavier and need somewhere new.

It's written in Stet, whose pages are experimental. This one has only been tried in Chromium.

    stet run --watch    # serves the page, and needs Node 22.15 or later
    stet prove
    stet test

## How to play

- Press **Build** beside a stop, and click a glowing tile. Buildings are free, and free to move.
- Drag across the map to lay a road, or click its two ends. A road of two clicks doesn't find its
  way around woods.
- Dragging back takes a drag back, with Remove or any road. That's so if you come back through the
  same tiles, or along a straight line in any direction. Going and coming, you may stray up to 12 of
  the map's units to either side of that line, where a tile is 78 wide. If you come back to where
  you began, nothing changes, unless a road was half drawn or a building is in hand. A ring that's
  drawn through the tiles' centers gets built. One limit is that a very sloppy sharp corner can read
  as coming back.
- With any tool, a press is a click if it stays within 12 of the map's units or 8 pixels on the
  screen, whichever is more. Anything longer is a drag, even if it comes back or leaves the map.
- **Remove** takes the building or piece of road that you click, or the roads that you drag along,
  and gives every coin back. A drag spares buildings, and takes a road that's hidden behind one.
- A click on a road that nothing covers takes that piece alone. The one exception is within 12 units
  of a tile's center, where a click takes the tile's building, or else all its roads.
- Any painted part of a building takes the click, unless a round sign stands in front of it. A click
  goes through its shadow and its name, and through a yellow sign. One on its tile's bare ground,
  away from the middle of any road, takes the building too.
- **Ramp** changes the piece whose round sign you click. One limit is that on a phone, where signs
  are larger, it misses a sign's edge and begins a new road there. Tap the sign's middle.
- Press **Ride** to watch the trip. Any trip earns a star and opens the next year, and a quick one
  earns three. If there's no trip, the page names a stop and says what's in the way.
- The last year can be finished again, and so can any year that you go back to. While the trip on
  the map is slower than the album's, the verdict gives your best time too.
- A yellow sign stands beside every sharp corner, and never covers another sign's number. One may
  stand for several corners. A sign that has no room between its two roads moves to the nearest spot
  that has. Round signs stay where they are, and on a phone they can overlap each other.
- Only the main mouse button builds or removes. The arrow keys work on the map too, and Enter acts
  on the whole tile under the cursor. The town is saved in your browser.
- If a double click or tap begins off the map, its second half is never a click on the map. That's a
  press within half a second and 16 pixels of where the first was let go, or 32 for a finger.
- In a window that's at most 860 pixels wide or 520 high, the panel is under the map, and the page
  scrolls. The whole map always fits on the screen, and keeps its size whatever is in hand. In any
  window of 360 by 320 or more, it's at least 340 pixels wide. One limit is that the toolbar sticks
  out of the narrowest desktop windows, of about 360 pixels or less.

These must always hold:

- A drag with Remove never takes a building.
- With no road half drawn and no building in hand, a straight drag out from a tile's center and back
  changes nothing.
- A double click that begins off the map never builds or removes on it.

## The album, and visits

- The album keeps each year's quickest time, with the town that made it. A quicker finish replaces
  both, and an equal or slower one leaves both. Each picture has a map of its town and, with fewer
  than three stars, the next target.
- **Go back to year 1**, under a finished year's picture, puts that town on the map, with that
  year's coins, riders, stops and targets. On a visit, **Put it in the album** finishes the visited
  year and opens the album, and the visit goes on.
- After **Put it in the album** or **Finish the album**, the album opens at that year's picture.
  **Back to town** stays in view as the album scrolls, and so does the heading if there's room. A
  phone that's held sideways is too low for a whole picture, and shows it from the top.
- **Use this town**, under a picture that has a map, closes the album and copies that town's roads
  and buildings to the map, in place of all that's there, without asking. You stay in the present or
  on your visit, in the same year. The old roads give their coins back, and the new ones cost what
  they always do. A town that costs more than all of this year's coins can't be used: the button is
  disabled, and the picture gives both figures.
- A copy needn't have a trip. Buildings that this year doesn't need come too, and are faded.
- **Return to the present** brings back the present year and town as they were left. It drops work
  that wasn't put in the album, without asking, and so does going back during a visit, even to the
  same year. Going, returning or copying puts down a building in hand or a half-drawn road.
- Going back, returning, copying, and a finish that changes the album are each one step for Undo.
  What changes nothing is no step. A visit or a copy survives a reload, and other tabs follow it.
- **Start a new town** asks first, and clears the visit and the album's towns too.
- A year that was finished before the album kept towns has its time and stars, and no map. A visit
  to it starts from a new game's lane and two schools. Until it has a town, an equal time puts one
  in the album, as a quicker one does. That goes for finishing year 8 in the present too.

These must always hold:

- Nothing that's built or finished on a visit changes the present town, the present year, or another
  year in the album.
- A town that's put in the album, ridden in its year, takes exactly the time that's shown with it,
  and no finish makes that time slower.
- A copy has exactly the roads and buildings of its picture.
- Copying changes neither the year nor the album, and on a visit it leaves the present alone.

## The rules

The brief gives no figures. The owner has confirmed these limits, times and rules for roads and
sites.

Slopes and corners go by the total weight of the riders who are aboard at that moment. All seven
weigh 253 kg in the first year, and 365 kg in the last.

| To ride | They may weigh |
|-|-|
| downhill, up 4% (one terrace), straight on, or round a 60° bend | anything |
| up 6% | 230 kg |
| round a sharp corner, of 120° | 190 kg |
| up 8% | 170 kg |
| round a U-turn | 110 kg |
| up 12% | 90 kg |

A ramp halves a slope, and children pedal from the age of 12.

A piece of road takes 25 seconds downhill. Otherwise, with `w` kg for each pedaler on a slope of `g`
percent, it takes `25 + w / 4 + w * g / 16`, where every division rounds down. A bend adds 3
seconds, a sharp corner 12 and a U-turn 30. A stop takes 20.

A piece of road joins two tiles that touch, and never enters woods or wheat. A street, for 1 coin,
climbs up to three terraces, and a ramp, for 3, climbs two to six. A piece that touches water has to
be a bridge, for 3, which climbs as a street does and can't be made a ramp. A building needs land
that suits it, and can't stand on or beside home or another building.

Where the brief is silent, this is what was decided:

- They may ride past a stop and come back. When they do stop, everyone who's bound for it hops off.
- They can leave home in any direction, but a stop is no chance to turn the bicycle around.
- The trip ends at the last stop. There's no ride home.
- Sometimes each stop can be reached, but not all in one trip, as with several dead ends. The page
  then shows a ride that drops the most riders, and names a stop that the rest can't reach.

## What's proved

These hold for every town and every year. They're proved of the game's rules, in
[site/src/rules](site/src/rules). That the page hands a rule the right town, year or tiles, and
draws its answer, is only tested.

- **The family's moves are exactly those that the rules above allow,** and take the times above.
  rulebook.stet and geometry.stet state those rules apart from the code. (ride.stet, hex.stet)
- **The trip is the quickest.** It keeps the rules, and no trip that does, in any order or by any
  roads, takes less time. If there's a trip at all, the family never gives up. (morning.stet)
- **If no trip works, a stop is named** that someone needs and can't get to. Either no ride gets
  there, or each stop can be reached but not all in one trip. Then the ride that's shown drops as
  many riders as any can, and the rest can't get to that stop. (morning.stet, plan.stet)
- **What's blamed is real.** The stop isn't built, or no road joins it to where the ride halts, or
  there's a hill or a corner there that's too much for those aboard. (morning.stet)
- **Every town gets an answer.** The search ends and doesn't panic. That leaves out how long it
  takes, and running out of memory or stack. (morning.stet, search.stet)
- **The timetable** lists each stop that's made, in order, at the moment when its riders have hopped
  off, and nothing else. (morning.stet)
- **Someone aged 12 or more is aboard** until the bicycle is empty. Riders hop off only at their own
  stop, and nobody gets back on. (promises.stet)
- **No slope or corner is over the limits above** for the riders who are aboard. (promises.stet)
- **A full bicycle can't take a steep hill or a sharp corner.** Hopping off never closes one, and a
  rider who's alone can take them all. (bicycle.stet)
- **The town never overspends,** and its roads and buildings keep the rules for where they may go.
  A road or building that keeps them, and can be paid for, is never refused. (town.stet, roads.stet)
- **A tool changes only the tiles that it's used on,** and leaves every other road and building, and
  the year, alone. Removing a road gives back its whole price. Which road, building or tiles a click
  or a drag is on isn't proved. (tools.stet, town.stet)
- **One click with Remove on a building takes that building, and no road.** One on a road takes that
  piece alone, unless it's within 12 units of a tile's center, where it works on that tile.
  Measuring that distance is only tested. (tools.stet, and stroke.stet in site/src)
- **A drag with Remove never takes a building.** With any tool, a slip of up to 12 units or 8 pixels
  changes nothing, and a longer one makes the press a drag for good. The size of a pixel comes from
  the page, and is only tested. (stroke.stet in site/src)
- **A road tool complains if a piece can't be built as asked,** and only then. (tools.stet)
- **A year can be finished if it has a trip,** and not otherwise. The album then has the quickest
  trip's time for that year, unless it already had a quicker one, and the other years' times and all
  that's built stay as they were. Stars go by that year's targets. (story.stet)
- **Finishing a year never makes a time in the album slower,** or takes a star away. (story.stet)
- **A town that's put in the album takes exactly the time that's put with it,** in its own year. It
  goes in with a first or a quicker time, or with an equal one if the year has no town. Otherwise
  that year's time and town both stay. (story.stet)
- **Building or finishing on a visit leaves the present town and year alone,** and every other
  year's time and town. Going back and returning change only the visit. A visit starts from the
  album's town, if it has one, and goes on after a finish. (story.stet)
- **A copy has exactly the roads and buildings of the album's town.** The old roads' coins come
  back, and the new ones are paid for. It's made whenever those coins are enough, and otherwise
  nothing changes. (story.stet)
- **Copying changes neither the year nor the album.** It doesn't begin or end a visit, and on a
  visit it leaves the present town alone. (story.stet)

Two things are proved of the page itself, in site/src:

- **Start a new town clears the game only after the player has said yes.** Redo can clear it again
  without asking, and a save that can't be opened gives way to a new game. (app.stet)
- **No yellow sign covers another sign's number.** What's proved is that each is put where a check
  for overlaps finds none. That check, and that it matches the drawing, are only tested.
  (map/signposts.stet)

## What's only tested

- What the proofs take as given: the land, the riders' ages, weights and stops, which land suits
  each building, and the prices, coins and targets.
- That every year can earn three stars on its coins.
- Which unreachable stop is named first. That the ride halts as near to it as any can, with the
  lightest load, and that the hill or corner that's blamed leads toward it.
- The path that a gesture makes, which is tried on every piece of road that the valley can take.
- That a straight drag is taken back, which is tried on generated drags from any tile, and that a
  ring isn't, which is tried on every ring of three or four pieces.
- Which building, sign or road a press is on. That's tried in Chromium, at the corners of all eleven
  buildings' drawings, and along and across each kind of road.
- That the second half of a double click misses the map, and the map's size in each window.
- That a visit to a year with no town starts from the lane, and that saved towns are checked.
- That each sharp corner has a yellow sign within 50 of the map's units, where a tile is 78 wide. On
  a phone, where signs are larger, it's 80. That's tried on generated towns that are full of roads.
- Which reason is given for a refusal, and that a ramp is advised only where one can be built.
- All that the page draws and does: the wording, signs, playback, gestures, keys, mouse buttons,
  album, visits, copies, Undo and saving, and that games that earlier versions saved still open.

rules/model.tests is a second, plain timer of towns, with its own family, grid and search. It shares
only the town, the names of places and the land's heights. The tests compare it with the eight
three-star towns, with hundreds of generated ones, and with two that are drawn on the page.
rules/story.tests plays generated games of building, finishing, visiting and copying against a plain
album that's timed by it.

## Saved games

**No change may ever stop a game that an earlier version saved from opening,** as it was left. That
goes for changes to the land, a site's rule or a budget too.

Every saved town is checked as it's loaded: the present one, the album's and a visit's. The game
opens only if they all keep the rules for coins, roads and buildings, each of the album's is under
its own year, and every year that has a town or a visit has a time. Otherwise nothing is salvaged: a
new game opens, and the page says so. When that game is first saved, the old text is kept in the
browser, under `seven-on-one-bicycle.unread`.

The owner has accepted two limits:

- The times in a saved album are taken on trust.
- A browser that's killed may lose its last minute of play.

## The code

In site/src, rules/ has no vars or views. game.stet, editor.stet and playback.stet hold the state,
stroke.stet turns a click or a drag into tiles, trail.stet tells when a drag is coming back, map/
draws the valley and the album's small maps, and panel/ draws what's beside it. The rules' lemmas
are in rules/proofs.

The page uses Stet's look, icons, dialog, tooltips, shortcuts and extra/undo. It leaves these parts:

- extra/zoomable, since it pans by dragging, and here a drag lays a road.
- extra/data_table, since the stops are a short ordered list, and sorting would hide the answer.
- toasts, since a refusal changes as the pointer moves, and belongs in the line under the tools.
