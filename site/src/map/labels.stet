// The names over this year's stops, and the mark where the family gets stuck.
import ../game
import ../rules/family
import ../rules/morning { Trouble }
import ../rules/town { Town }
import ./layout { Point }

pub view Names(town: Town) {
  for place in family.stops(town.year) {
    tile = town.sites.get(place) else continue
    turn = game.drop_offs.find_where(drop => drop.place == place)
    name = if turn is some(index) { "{index + 1}. {place.title}" } else { "{place.title}" }
    <g class="name" class.missed={turn is none} transform={layout.center(tile).translation()}>
      <text y="-60">{name}</text>
    </g>
  }
}

fn trouble_spot(trouble: Trouble) -> Point? {
  halt = game.morning.end().state.tile
  match trouble.cause {
    :unbuilt => none
    :no_road => game.town.sites.get(trouble.stop).map(layout.center)
    :hill(top, _) => layout.midpoint(halt, top)
    :corner(_) => layout.center(halt)
  }
}

pub view TroubleMark() {
  if game.morning.trouble is some(trouble) and trouble_spot(trouble) is some(spot) {
    <g id="trouble" transform={spot.translation()}><circle r="27"/></g>
  }
}
