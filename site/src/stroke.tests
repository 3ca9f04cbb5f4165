import ./rules/places { Place }
import ./rules/roads { Link, Road }
import ./rules/sketch { at }
import ./rules/valley

// Presses at the first point, moves through the others, and lets go at the last.
fn after_stroke(town: Town, tool: Tool, points: [Point], target: Target = :ground) -> Town {
  var drag = begin(town, tool, points[0], target: target) else return town
  for point in points[1..] { drag.move(point) }
  drag.end(points[points.size - 1])
  tools.apply(town, tool, drag.path(tool)).town
}

fn cheapest_road(link: Link) -> Road? { Road.all.first_where(road => road.misfit(link) is none) }

// Every piece of road that the valley can take, in both directions.
fn pieces() -> List<(Tile, Tile)> {
  var found = List<(Tile, Tile)>()
  for from in 0..hex.tile_count {
    for to in hex.neighbors(from) {
      if cheapest_road(Link(from, to)) is not none { found.push((from, to)) }
    }
  }

  found
}

// As much as can be laid around a piece of road, so that a tool that misses it hits something.
fn roads_around(from: Tile, to: Tile) -> Town {
  var town = Town(year: 8)
  for tile in [from, to] {
    for next in hex.neighbors(tile) {
      if cheapest_road(Link(tile, next)) is some(road) { town.lay(Link(tile, next), road) }
    }
  }

  town
}

// The same, with a building at the far end if one can stand there.
fn town_around(from: Tile, to: Tile) -> Town {
  var town = roads_around(from, to)
  if Place.all.first_where(place => town.sites_for(place).has(to)) is some(place) {
    town.build(place, to)
  }

  town
}

const piece_tools: List<Tool> = [:bulldozer, :road(:ramp)]

// The middle of a road's sign, and points near its rim.
const on_a_sign: List<(F64, F64)> = [
  (0.0, 0.0), (13.0, 0.0), (-13.0, 0.0), (0.0, 13.0), (0.0, -13.0), (9.0, 9.0), (9.0, -9.0),
  (-9.0, 9.0), (-9.0, -9.0),
]

test "a click near the middle of a road works on that piece alone" {
  for (from, to) in pieces() {
    town = roads_around(from, to)
    for (x, y) in on_a_sign {
      for tool in piece_tools {
        expect after_stroke(town, tool, [layout.midpoint(from, to).plus(x, y)])
          == tools.apply(town, tool, [from, to]).town
      }
    }
  }
}

test "a click on a building removes just that, even if the hand shakes" {
  for (from, to) in pieces() {
    town = town_around(from, to)
    if town.place_at(to) is none { continue }
    without = tools.apply(town, :bulldozer, [to]).town
    for (x, y) in [
      (0.0, 0.0), (15.0, -20.0), (-15.0, -20.0), (10.0, -35.0), (0.0, -46.0), (28.0, -8.0),
    ] {
      point = layout.center(to).plus(x, y)
      for points in [[point, point], [point, point.plus(6.0, -9.0)]] {
        expect after_stroke(town, :bulldozer, points, target: :building(to)) == without
      }
    }
  }
}

test "a click on a sign removes just its road, however large the sign is drawn" {
  for (from, to) in pieces() {
    town = town_around(from, to)
    for (x, y) in on_a_sign {
      point = layout.midpoint(from, to).plus(x * 1.8, y * 1.8)
      expect after_stroke(town, :bulldozer, [point], target: :sign(Link(from, to)))
        == tools.apply(town, :bulldozer, [from, to]).town
    }
  }
}

test "a press at a tile's center, where the keyboard presses, is on that tile" {
  for (from, to) in pieces() {
    town = town_around(from, to)
    for tile in hex.neighbors(from) + hex.neighbors(to) {
      for tool in piece_tools {
        expect begin(town, tool, layout.center(tile))?.clicked_tile() == tile
      }
    }
  }
}

test "a drag along one piece of road, from its middle, works on that piece alone, hidden or not" {
  for (from, to) in pieces() {
    town = town_around(from, to)
    for shares in [[0.4, 0.5, 0.7], [0.4, 0.7, 1.0], [0.4, 0.2, 0.0], [0.4, 1.0, 0.0]] {
      points = shares.map(share => layout.center(from).toward(layout.center(to), share))
      for tool in piece_tools {
        meant = tools.apply(town, tool, [from, to]).town
        for target in [Target.ground, :building(from), :building(to)] {
          expect after_stroke(town, tool, points, target: target) == meant
        }
      }
    }
  }
}

test "a drag from a building along one road spares another that's hidden behind the building" {
  for (from, to) in pieces() {
    (town, foot) = (town_around(from, to), layout.center(to))
    for side in [-10.0, 10.0] {
      if hex.row(from) != hex.row(to) or valley.height(from) != valley.height(to) { continue }
      points = [foot.plus(side, -20.0), layout.center(from)]
      expect after_stroke(town, :bulldozer, points, target: :building(to))
        == tools.apply(town, :bulldozer, [from, to]).town
    }
  }
}

test "a drag that goes to the next tile and comes back changes nothing" {
  for (from, to) in pieces() {
    town = town_around(from, to)
    for tool in piece_tools {
      expect after_stroke(town, tool, [to, from, to].map(layout.center)) == town
    }
  }
}

test "a drag that leaves its tile never takes a building, wherever it wanders" (
  choice: u16,
  first: hex.Heading,
  more: List<hex.Heading>,
) {
  all = pieces()
  (from, to) = all[choice % all.size]
  town = town_around(from, to)
  var tiles: List<Tile> = [to, hex.neighbor(to, first) else from]
  for heading in more {
    tiles.push(hex.neighbor(tiles[tiles.size - 1], heading) else to)
  }

  expect after_stroke(town, :bulldozer, (tiles + [to]).map(layout.center)).sites == town.sites
}

test "a path fills its gaps, and can be taken back" {
  over_the_river = [at(5, 6), at(6, 6), at(7, 6), at(8, 6), at(9, 6)]
  var drag = carry_on([at(5, 6)], layout.center(at(5, 6)))
  drag.move(layout.center(at(9, 6)))
  expect drag.path(:road(:street)) == over_the_river
  drag.move(layout.center(at(8, 6)))
  drag.move(layout.center(at(8, 6)))
  expect drag.path(:road(:street)) == over_the_river[..4]
}

test "a straight drag covers the tiles from its start to its end, however it jumps about" (
  start: Tile,
  heading: hex.Heading,
  jumps: List<u8>,
) {
  var line: List<Tile> = [start]
  while hex.neighbor(line[line.size - 1], heading) is some(next) { line.push(next) }

  var drag = begin(Town(), :road(:street), layout.center(start)) else panic("that's a tile")
  for jump in jumps {
    reach = jump % line.size
    drag.move(layout.center(line[reach]))
    expect drag.path(:road(:street)) == line[..reach + 1]
  }
}
