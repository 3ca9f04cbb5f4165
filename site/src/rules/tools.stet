// What each tool does to the town when it's drawn along a path of tiles.
import ./hex { Tile }
import ./places { Place }
import ./roads { Link, Road }
import ./town { Refusal, Town }

pub type Tool = road(Road) | bulldozer | building(Place)

// The town with as much done as could be, and the first thing that couldn't.
pub data Attempt { town: Town, refusal: Refusal? = none }

pub fn apply(town: Town, tool: Tool, path: [Tile]) -> Attempt {
  last = path.last() else return Attempt { town }
  match tool {
    :road(road) => pave(town, road, path)
    :building(place) => build(town, place, last)
    :bulldozer if path.size == 1 => Attempt { town: clear(town, last) }
    :bulldozer => Attempt { town: dig_up(town, links_along(path)) }
  }
}

// Continues a path to a tile, filling in any that a quick pointer skipped. Going back a tile takes
// back the last step.
pub fn extend(edit path: List<Tile>, tile: Tile) {
  if path.size >= 2 and path[path.size - 2] == tile {
    path.pop()
  } else if path.last() is some(last) {
    path.append(hex.line(last, tile))
  }
}

fn links_along(path: [Tile]) -> List<Link> {
  List.filled_by(path.size - 1, i => Link(path[i], path[i + 1]))
}

// The ramp and the bridge lay plain street where that will do, and a street never replaces
// anything.
fn pave(take town: Town, chosen: Road, path: [Tile]) -> Attempt {
  var refusal: Refusal? = none
  for link in links_along(path) {
    road = if chosen.misfit(link) == :not_needed { Road.street } else { chosen }
    if road == :street and town.roads.has(link) { continue }
    town.lay(link, road) catch why { refusal = refusal else why }
  }

  Attempt { town, refusal }
}

fn build(take town: Town, place: Place, tile: Tile) -> Attempt {
  town.build(place, tile) catch refusal { return Attempt { town, refusal } }
  Attempt { town }
}

// Clearing a tile takes its building first, and its roads the next time.
fn clear(take town: Town, tile: Tile) -> Town {
  if town.place_at(tile) is some(place) {
    town.demolish(place)
    return town
  }

  links = town.roads.keys().filter(link => link.touches(tile))
  dig_up(town, links)
}

fn dig_up(take town: Town, links: [Link]) -> Town {
  for link in links { town.dig_up(link) }
  town
}
