// These read each drawing from the page, so they follow any change to it.
import test_tabs { BrowserTab, css }
import ../player
import ../rules/hex { Tile }
import ../rules/roads { Link, Road }
import ../rules/town { Town }
import ./layout { Point }

with test_tabs

// Every road between the site and its neighbors that can be laid without a round sign.
fn ringed_town(place: Place, site: Tile) -> Town {
  var town = Town(year: 8)
  town.build(place, site)
  for from in hex.neighbors(site) {
    for to in hex.neighbors(from).filter(tile => hex.distance(tile, site) <= 1) {
      link = Link(from, to)
      gentle = Road.all.first_where(road => road.misfit(link) is none and road.steepness(link) <= 4)
      if gentle is some(road) { town.lay(link, road) }
    }
  }

  town
}

fn number(word: Str) -> F64 { word.to_float() else panic("that isn't a number") }

// Where each line or curve of a path ends.
fn corners(path: Str) -> List<Point> {
  words = path.words().list()
  var found = List<Point>(), here = Point { x: 0.0, y: 0.0 }, start = here
  for i, word in words {
    if word.to_float() is not none { continue }
    here = match word {
      "M" => Point { x: number(words[i + 1]), y: number(words[i + 2]) }
      "h" => here.plus(number(words[i + 1]), 0.0)
      "v" => here.plus(0.0, number(words[i + 1]))
      "m" | "l" => here.plus(number(words[i + 1]), number(words[i + 2]))
      "q" => here.plus(number(words[i + 3]), number(words[i + 4]))
      "a" => here.plus(number(words[i + 6]), number(words[i + 7]))
      "Z" => start
      else => panic("this test doesn't know that command")
    }

    if word is "M" | "m" { start = here }
    if not found.has(here) { found.push(here) }
  }

  found
}

// The corners of each plain path, and the middle of every other shape, such as a clock or a sail.
fn painted_points(tab: BrowserTab, site: Tile) -> List<Point> {
  drawing = "#map [data-place] .building"
  var points = List<Point>()
  for i in 1..=tab.count(css("{drawing} > path")) {
    path = tab.attribute(css("{drawing} > path:nth-of-type({i})"), "d") else panic("it's empty")
    for corner in corners(path) {
      points.push(layout.center(site).plus(corner.x, corner.y - 7.0))
    }
  }

  others = css("{drawing} > :not(path, g, .shadow), {drawing} > g > *")
  if tab.count(others) == 0 { return points }
  map = tab.bounding_box(css("#map"))
  scale = layout.width / map.width
  for box in tab.bounding_boxes(others) {
    points.push(Point {
      x: (box.x + box.width / 2.0 - map.x) * scale,
      y: (box.y + box.height / 2.0 - map.y) * scale,
    })
  }

  points
}

test "a click on any part of any building removes it, and no road" {
  set_time_limit(120s)
  place = each(Place.all)
  site = Town().sites_for(place).max_by(tile => ringed_town(place, tile).roads.size)
    else panic("every building has a site")

  town = ringed_town(place, site)
  tab = player.open_oldest_save(town)

  // In a large window, even a thin line is wider than a pixel.
  tab.resize(2560, 1500)
  tab.click("Remove")
  points = painted_points(tab, site)
  expect points.size >= 12
  for point in points {
    player.click_point(tab, point)
    left = (tab.count(css("#map [data-place]")), tab.count(css(".surface")))
    expect (point, left) == (point, (0, town.roads.size))
    tab.press("ctrl+z")
    expect tab.count(css("#map [data-place]")) == 1
  }
}
