import random
import ./rules/places { Place }
import ./rules/roads { Link, Road }
import ./rules/sketch { at }
import ./rules/valley

// Presses at the first point, moves through the others, and lets go at the last.
fn path_after(
  tool: Tool,
  points: [Point],
  town: Town = Town(),
  target: Target = :ground,
) -> List<Tile> {
  var drag = begin(town, tool, points[0], target: target) else panic("that's on the map")
  for point in points[1..] { drag.move(point) }
  drag.end(points[points.size - 1])
  drag.path(tool)
}

fn after_stroke(town: Town, tool: Tool, points: [Point], target: Target = :ground) -> Town {
  tools.apply(town, tool, path_after(tool, points, town: town, target: target)).town
}

fn cheapest_road(link: Link) -> Road? { Road.all.first_where(road => road.misfit(link) is none) }

// Every piece of road that the valley can take, in both directions.
fn pieces() -> List<(Tile, Tile)> {
  var found = List<(Tile, Tile)>()
  for from in 0..hex.tile_count {
    for to in hex.neighbors(from) {
      if cheapest_road(Link(from, to)) is not none { found.push((from, to)) }
    }
  }

  found
}

// As much as can be laid around a piece of road, so that a tool that misses it hits something.
fn roads_around(from: Tile, to: Tile) -> Town {
  var town = Town(year: 8)
  for tile in [from, to] {
    for next in hex.neighbors(tile) {
      if cheapest_road(Link(tile, next)) is some(road) { town.lay(Link(tile, next), road) }
    }
  }

  town
}

// The same, with a building at the far end if one can stand there.
fn town_around(from: Tile, to: Tile) -> Town {
  var town = roads_around(from, to)
  if Place.all.first_where(place => town.sites_for(place).has(to)) is some(place) {
    town.build(place, to)
  }

  town
}

const piece_tools: List<Tool> = [:bulldozer, :road(:ramp)]

// The middle of a road's sign, and points near its rim.
const on_a_sign: List<(F64, F64)> = [
  (0.0, 0.0), (13.0, 0.0), (-13.0, 0.0), (0.0, 13.0), (0.0, -13.0), (9.0, 9.0), (9.0, -9.0),
  (-9.0, 9.0), (-9.0, -9.0),
]

test "a click near the middle of a road works on that piece alone" {
  for (from, to) in pieces() {
    town = roads_around(from, to)
    for (x, y) in on_a_sign {
      for tool in piece_tools {
        expect after_stroke(town, tool, [layout.midpoint(from, to).plus(x, y)])
          == tools.apply(town, tool, [from, to]).town
      }
    }
  }
}

test "a click on a building removes just that, even if the hand shakes" {
  for (from, to) in pieces() {
    town = town_around(from, to)
    if town.place_at(to) is none { continue }
    without = tools.apply(town, :bulldozer, [to]).town
    for (x, y) in [
      (0.0, 0.0), (15.0, -20.0), (-15.0, -20.0), (10.0, -35.0), (0.0, -46.0), (28.0, -8.0),
    ] {
      point = layout.center(to).plus(x, y)
      for points in [[point, point], [point, point.plus(6.0, -9.0)]] {
        expect after_stroke(town, :bulldozer, points, target: :building(to)) == without
      }
    }
  }
}

test "a click on a sign removes just its road, however large the sign is drawn" {
  for (from, to) in pieces() {
    town = town_around(from, to)
    for (x, y) in on_a_sign {
      point = layout.midpoint(from, to).plus(x * 1.8, y * 1.8)
      expect after_stroke(town, :bulldozer, [point], target: :sign(Link(from, to)))
        == tools.apply(town, :bulldozer, [from, to]).town
    }
  }
}

test "a press at a tile's center, where the keyboard presses, is on that tile" {
  for (from, to) in pieces() {
    town = town_around(from, to)
    for tile in hex.neighbors(from) + hex.neighbors(to) {
      for tool in piece_tools {
        expect begin(town, tool, layout.center(tile))?.clicked_tile() == tile
      }
    }
  }
}

test "a drag along one piece of road, from its middle, works on that piece alone, hidden or not" {
  for (from, to) in pieces() {
    town = town_around(from, to)
    for shares in [[0.4, 0.5, 0.7], [0.4, 0.7, 1.0], [0.4, 0.2, 0.0], [0.4, 1.0, 0.0]] {
      points = shares.map(share => layout.center(from).toward(layout.center(to), share))
      for tool in piece_tools {
        meant = tools.apply(town, tool, [from, to]).town
        for target in [Target.ground, :road(Link(from, to)), :building(from), :building(to)] {
          expect after_stroke(town, tool, points, target: target) == meant
        }
      }
    }
  }
}

test "a drag from a building along one road spares another that's hidden behind the building" {
  for (from, to) in pieces() {
    (town, foot) = (town_around(from, to), layout.center(to))
    for side in [-10.0, 10.0] {
      if hex.row(from) != hex.row(to) or valley.height(from) != valley.height(to) { continue }
      points = [foot.plus(side, -20.0), layout.center(from)]
      expect after_stroke(town, :bulldozer, points, target: :building(to))
        == tools.apply(town, :bulldozer, [from, to]).town
    }
  }
}

test "a drag that goes to the next tile and comes back changes nothing" {
  for (from, to) in pieces() {
    town = town_around(from, to)
    for tool in piece_tools {
      expect after_stroke(town, tool, [to, from, to].map(layout.center)) == town
    }
  }
}

test "a drag that leaves its tile never takes a building, wherever it wanders" (
  choice: u16,
  first: hex.Heading,
  more: List<hex.Heading>,
) {
  all = pieces()
  (from, to) = all[choice % all.size]
  town = town_around(from, to)
  var tiles: List<Tile> = [to, hex.neighbor(to, first) else from]
  for heading in more {
    tiles.push(hex.neighbor(tiles[tiles.size - 1], heading) else to)
  }

  expect after_stroke(town, :bulldozer, (tiles + [to]).map(layout.center)).sites == town.sites
}

test "a path fills its gaps, and can be taken back" {
  over_the_river = [at(5, 6), at(6, 6), at(7, 6), at(8, 6), at(9, 6)]
  var drag = carry_on([at(5, 6)], layout.center(at(5, 6)))
  drag.move(layout.center(at(9, 6)))
  expect drag.path(:road(:street)) == over_the_river
  drag.move(layout.center(at(8, 6)))
  drag.move(layout.center(at(8, 6)))
  expect drag.path(:road(:street)) == over_the_river[..4]
}

test "a straight drag covers the tiles from its start to its end, however it jumps about" (
  start: Tile,
  heading: hex.Heading,
  jumps: List<u8>,
) {
  var line: List<Tile> = [start]
  while hex.neighbor(line[line.size - 1], heading) is some(next) { line.push(next) }

  var drag = begin(Town(), :road(:street), layout.center(start)) else panic("that's a tile")
  for jump in jumps {
    reach = jump % line.size
    drag.move(layout.center(line[reach]))
    expect drag.path(:road(:street)) == line[..reach + 1]
  }
}

// The points after `from`, in equal moves.
fn sweep(from: Point, to: Point, moves: Int) -> List<Point> {
  List.filled_by(moves, i => from.toward(to, F64(i + 1) / F64(moves)))
}

type Moves = Int where 1 <= it <= 90

// A hand that keeps to the line, or to one side of it, or that shakes from side to side.
type Hand = steady | left | right | shaky

// The same as `sweep`, but up to the 12 units aside that README.md allows.
fn stray(from: Point, to: Point, moves: Int, hand: Hand, seed: u32) -> List<Point> {
  var dice = random.new(seed), points = sweep(from, to, moves)
  for edit point in points {
    aside = 11.99 / from.distance(to) * match hand {
      :steady => 0.0
      :left => 1.0
      :right => -1.0
      :shaky => dice.float() * 2.0 - 1.0
    }

    point = point.plus((to.y - from.y) * aside, (from.x - to.x) * aside)
  }

  points
}

test "a drag from home to any tile and back covers no road, fast or slow" {
  set_time_limit(120s)
  (out, back) = (each(1, 40), each(1, 40))
  home = layout.center(valley.home)
  for tile in 0..hex.tile_count {
    far = layout.center(tile)
    points = [home] + sweep(home, far, out) + sweep(far, home, back)
    expect (tile, path_after(:road(:street), points)) == (tile, [valley.home])
  }
}

test "a straight drag from a tile's center and back changes nothing, with any hand or tool" (
  start: Tile,
  degrees: u16,
  length: u8,
  moves: (Moves, Moves),
  hands: (Hand, Hand),
  seed: u32,
) {
  set_time_limit(120s)
  (town, center) = (sketch.drawn_town(8, seed), layout.center(start))
  far = center.ahead(F64(degrees), 13.0 + F64(length) * 4.0)
  points = [center]
    + stray(center, far, moves.0, hands.0, seed)
    + stray(far, center, moves.1, hands.1, seed +% 1)
    + [center]

  // On a phone, a round sign can cover a tile's center.
  links = town.roads.keys().filter(link => link.touches(start))
  for target in [Target.ground] + links.flat_map(link => [Target.road(link), :sign(link)]) {
    for tool in Road.all.map(road => Tool.road(road)) + [:bulldozer] {
      expect after_stroke(town, tool, points, target: target) == town
    }
  }
}

test "a drag that comes part of the way back covers what it would have if it had stopped there" {
  set_time_limit(120s)
  (out, back, hand) = (each(1, 40), each(1, 20), each(Hand.steady, Hand.left))
  home = layout.center(valley.home)
  for tile in 0..hex.tile_count {
    far = layout.center(tile)
    stop = home.toward(far, 0.46)
    if hex.distance(valley.home, tile) < 2 { continue }
    way_out = [home] + sweep(home, far, out)
    way_back = stray(far, stop, back, hand, 0)
    shorter =
      way_out.filter(point => point.distance(home) < stop.distance(home)) + [way_back[back - 1]]
    expect (tile, path_after(:road(:street), way_out + way_back))
      == (tile, path_after(:road(:street), shorter))
  }
}

// Presses on the first of these points, and goes straight to each of the others in turn.
fn through(corners: [Point], moves: Int) -> List<Point> {
  var points: List<Point> = [corners[0]]
  for corner in corners[1..] { points += sweep(points[points.size - 1], corner, moves) }
  points
}

test "a drag can be taken back around a corner, past its start, or before it goes another way" {
  moves = each(1, 3, 60)
  for (there_and_back, meant) in [
    ([(3, 4), (3, 8), (6, 8), (3, 8), (3, 4)], [(3, 4), (3, 4), (3, 4)]),
    ([(1, 6), (3, 6), (3, 8), (3, 6), (3, 6)], [(1, 6), (3, 6), (3, 6)]),
    ([(1, 6), (3, 6), (3, 8), (3, 6), (5, 6)], [(1, 6), (3, 6), (5, 6)]),
    ([(3, 6), (3, 8), (3, 6), (3, 8), (3, 6)], [(3, 6), (3, 6), (3, 6)]),
    ([(3, 6), (3, 8), (3, 8), (3, 2), (3, 2)], [(3, 6), (3, 6), (3, 2)]),
    ([(3, 6), (3, 8), (3, 8), (3, 2), (3, 6)], [(3, 6), (3, 6), (3, 6)]),
  ] {
    long = through(there_and_back.map(((x, y)) => layout.center(at(x, y))), moves)
    short = through(meant.map(((x, y)) => layout.center(at(x, y))), moves)
    expect (there_and_back, path_after(:road(:street), long))
      == (there_and_back, path_after(:road(:street), short))
  }
}

test "a drag can be taken back loosely through the same tiles, and then along a straight line" {
  moves = each(1, 3, 60)
  (start, corner) = (layout.center(at(3, 4)), layout.center(at(3, 6)))
  wide = layout.center(at(4, 6)).plus(0.0, 30.0)
  points = through([start, corner, layout.center(at(5, 6)), wide, corner, start], moves)
  expect path_after(:road(:street), points) == [at(3, 4)]
}

test "a drag from the middle of a road that comes back to where it began changes nothing" {
  moves = each(1, 10)
  for (from, to) in pieces() {
    (town, pressed) = (roads_around(from, to), layout.midpoint(from, to))
    for far in [layout.center(to), pressed.plus(0.0, 120.0)] {
      for tool in piece_tools {
        expect after_stroke(town, tool, through([pressed, far, pressed], moves)) == town
      }
    }
  }
}

test "every ring of three or four pieces that the valley can take is drawn, fast or slow" {
  set_time_limit(120s)
  (moves, miss) = (each(1, 20), each(0.0, 6.0))
  var dice = random.new(1)
  all = Set.of(pieces())
  for (first, second) in all {
    for third in hex.neighbors(second).filter(tile => tile != first and all.has((second, tile))) {
      for last in [third] + hex.neighbors(third).filter(tile => all.has((third, tile))) {
        if last == second or not all.has((last, first)) { continue }
        ring: List<Tile> = if last == third {
          [first, second, third, first]
        } else {
          [first, second, third, last, first]
        }

        corners = ring.map(tile => layout.center(tile).ahead(dice.float() * 360.0, miss))
        expect path_after(:road(:street), through(corners, moves)) == ring
      }
    }
  }
}

test "between tiles a drag's path stays as it is, even while the drag is coming back" {
  (start, far) = (layout.center(at(3, 6)), layout.center(at(6, 6)))
  var drag = carry_on([at(3, 6)], start)
  for point in sweep(start, far, 30) + [layout.midpoint(at(4, 6), at(5, 6))] { drag.move(point) }
  expect drag.path(:road(:street)) == [at(3, 6), at(4, 6), at(5, 6), at(6, 6)]
  drag.move(layout.center(at(4, 6)))
  expect drag.path(:road(:street)) == [at(3, 6), at(4, 6)]
}

test "a drag from a building takes hold of a hidden road only before it reaches another tile" {
  (school, behind, beside) = (at(5, 3), at(6, 2), at(4, 3))
  (town, roof) = (sketch.fine_town(2), layout.center(school).plus(21.0, -31.0))
  (along, aside) =
    ([roof, layout.center(school)], [roof, layout.center(beside), layout.center(school)])
  expect path_after(:bulldozer, along, town: town, target: :building(school)) == [behind, school]
  expect path_after(:bulldozer, aside, town: town, target: :building(school)) == []
}
