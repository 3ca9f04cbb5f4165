// What each tool does to the town when it's drawn along a path of tiles.
import ./bicycle { gentle_grade }
import ./hex { Tile }
import ./places { Place }
import ./roads { Link, Road }
import ./town { Refusal, Town, differs_only_in_roads, differs_only_in_site }

pub type Tool = road(Road) | bulldozer | building(Place)

// The town with as much done as could be, and the first thing that couldn't.
pub data Attempt { town: Town, refusal: Refusal? = none }

pub fn apply(town: Town, tool: Tool, path: [Tile]) -> Attempt {
  claim match (tool, path) {
    (_, []) => identical(result.town, town) and result.refusal is none
    (:road(road), _) => is_paved(town, result, road, links_along(path))
    (:building(place), _) => is_built(town, result, place, path[path.size - 1])
    (:bulldozer, [tile]) => is_cleared(town, result.town, tile) and result.refusal is none
    (:bulldozer, _) => is_dug_up(town, result.town, links_along(path)) and result.refusal is none
  }

  claim terminates
  claim never panics

  last = path.last() else return Attempt { town }
  match tool {
    :road(road) => pave(town, road, path)
    :building(place) => build(town, place, last)
    :bulldozer if path.size == 1 => Attempt { town: clear(town, last) }
    :bulldozer => Attempt { town: dig_up(town, links_along(path)) }
  }
}

// Each piece of the path gets the road that's wanted there. One is left as it was only if no road
// will do or the coins have run out. The player is told if a piece falls short, and only then.
spec fn is_paved(before: Town, after: Attempt, chosen: Road, links: [Link]) -> Bool {
  differs_only_in_roads(before, after.town, links)
    and (every link in links { is_piece_paved(before, after, chosen, link) })
    and (after.refusal is not none)
      == any link in links { falls_short(before, after.town, chosen, link) }
}

// The piece hasn't got the road that's wanted, or it's a steep bridge, which a ramp can't help.
spec fn falls_short(before: Town, after: Town, chosen: Road, link: Link) -> Bool {
  now = after.roads.get(link) else return true
  now != wanted_road(before.roads.get(link), chosen, link)
    or (chosen == :ramp and now == :bridge and now.steepness(link) > 4)
}

spec fn is_piece_paved(before: Town, after: Attempt, chosen: Road, link: Link) -> Bool {
  (was, now) = (before.roads.get(link), after.town.roads.get(link))
  is_refused = now == was and after.refusal is not none
  road = wanted_road(was, chosen, link) else return is_refused
  now == road or (is_refused and after.town.coins() + (was?.price else 0) < road.price)
}

spec fn wanted_road(standing: Road?, chosen: Road, link: Link) -> Road? {
  if chosen != :street and chosen.misfit(link) is none { return chosen }
  if standing is none and Road.street.misfit(link) is none { :street } else { standing }
}

spec fn is_built(before: Town, after: Attempt, place: Place, tile: Tile) -> Bool {
  if before.may_build(place, tile) {
    after.refusal is none
      and after.town.sites.get(place) == tile
      and differs_only_in_site(before, after.town, place)
  } else {
    after.refusal is not none and identical(after.town, before)
  }
}

spec fn is_cleared(before: Town, after: Town, tile: Tile) -> Bool {
  if before.place_at(tile) is some(place) {
    not after.sites.has(place) and differs_only_in_site(before, after, place)
  } else {
    after.year == before.year and identical(after.sites, before.sites) and every link: Link {
      after.roads.get(link)
        == if link.first == tile or link.second == tile { none } else { before.roads.get(link) }
    }
  }
}

spec fn is_dug_up(before: Town, after: Town, links: [Link]) -> Bool {
  differs_only_in_roads(before, after, links) and every link in links { not after.roads.has(link) }
}

fn links_along(path: [Tile]) -> List<Link> {
  proved require path.size > 0
  claim result.size == path.size - 1 and every i, link in result {
    (link.first, link.second) == (min(path[i], path[i + 1]), max(path[i], path[i + 1]))
  }

  List.filled_by(path.size - 1, i => Link(path[i], path[i + 1]))
}

// The ramp and the bridge lay plain street where that will do, and a street never replaces
// anything. The ramp passes over a bridge.
fn pave(take town: Town, chosen: Road, path: [Tile]) -> Attempt {
  proved require path.size > 0
  claim is_paved(old town, result, chosen, links_along(path))

  var refusal: Refusal? = none
  links = links_along(path)
  for done, link in links {
    invariant is_paved(old town, Attempt { town, refusal }, chosen, links[..done])

    if chosen == :ramp and town.roads.get(link) == :bridge {
      if Road.bridge.steepness(link) > gentle_grade { refusal = refusal else :steep_bridge }
      continue
    }

    road = if chosen.misfit(link) == :not_needed { Road.street } else { chosen }
    if road == :street and town.roads.has(link) { continue }
    town.lay(link, road) catch why { refusal = refusal else why }
  }

  Attempt { town, refusal }
}

fn build(take town: Town, place: Place, tile: Tile) -> Attempt {
  town.build(place, tile) catch refusal { return Attempt { town, refusal } }
  Attempt { town }
}

// Clearing a tile takes its building first, and its roads the next time.
fn clear(take town: Town, tile: Tile) -> Town {
  if town.place_at(tile) is some(place) {
    town.demolish(place)
    return town
  }

  links = town.roads.keys().filter(link => link.touches(tile))
  dig_up(town, links)
}

fn dig_up(take town: Town, links: [Link]) -> Town {
  claim is_dug_up(old town, result, links)

  for link in links { town.dig_up(link) }
  town
}
