// A double click that begins off the map never builds or removes on it.
import test_tabs { BrowserTab, css, wait }
import ../player {
  Pointer, click_all, click_here, click_tile, expect_trip, glance, let_go, point_at, spot, text_of,
  use_button,
}
import ../rules/sketch { fine_town }
import ./layout { Point }

with test_tabs

fn has_half_drawn_road(tab: BrowserTab) -> Bool { tab.count(css(".anchor")) > 0 }

fn top_of(tab: BrowserTab, selector: Str) -> F64 { tab.bounding_box(css(selector)).y }

fn middle_of(tab: BrowserTab, target: Str) -> Point {
  box = tab.bounding_box(target)
  Point { x: box.x + box.width / 2.0, y: box.y + box.height / 2.0 }
}

// Presses a point on the screen. A step that names a button might scroll to it first.
fn hold_screen(tab: BrowserTab, point: Point, using: Pointer = :mouse) {
  layers = ["dialog:not(.album)", "dialog", "html"].map(layer => css(layer))
  front = layers.first_where(layer => tab.count(layer) == 1) else panic("there's a page")
  box = tab.bounding_box(front)
  (x, y) = (point.x - box.x, point.y - box.y)
  if using == :finger { return tab.finger_down(front, x, y) }
  tab.point_at(front, x, y)
  tab.pointer_down()
}

test "a double click that closes How to play spares the Bakery, and Start again begins no road" {
  set_time_limit(120s)
  tab = player.open_oldest_save(fine_town(8))
  tab.click("Remove")
  point_at(tab, spot(2, 4).plus(0.0, -20.0))
  tab.press("?")
  expect tab.count(css(".help")) == 1
  click_here(tab)
  click_here(tab)
  expect tab.count(css(".help")) == 0 and glance(tab) == "37 coins, 19 pieces, 7 buildings"
  wait(1s)
  click_here(tab)
  expect glance(tab) == "37 coins, 19 pieces, 6 buildings"
    and tab.count(css("#map [data-place=bakery]")) == 0

  click_all(tab, ["Album", "Start a new town"])
  tab.double_click("Start again")
  expect glance(tab) == "12 coins, 4 pieces, 2 buildings" and not has_half_drawn_road(tab)
}

test "on a phone, a double click on Return to the present or Back to town leaves the town alone" {
  set_time_limit(120s)
  tab = player.open_after_fine_years(8)
  tab.resize(390, 844)
  click_all(tab, ["Album", "Go back to year 3", "Remove"])
  tab.scroll_by(css("#map"), 0.0, top_of(tab, "#map") + 30.0)
  hold_screen(tab, middle_of(tab, "Return to the present"))
  expect top_of(tab, "#map").round() == -30.0
  tab.pointer_up()
  click_here(tab)
  expect glance(tab) == "37 coins, 19 pieces, 7 buildings"
  expect_trip(tab, "8:18:06")

  tab.click("Street")
  tab.scroll_by("Street", 0.0, top_of(tab, "main") + 150.0)
  expect top_of(tab, "main").round() == -150.0
  tab.click("Finish the album")
  tab.double_click("Back to town")
  expect tab.count(css(".album")) == 0 and not has_half_drawn_road(tab)
}

test "the second half of a double click on Go back isn't a click on the map" {
  set_time_limit(120s)
  tab = player.open_after_fine_years(2)
  point_at(tab, spot(3, 6))
  tab.click("Album")
  tab.double_click("Go back to year 2")
  expect text_of(tab, "#visit p") == "Visiting year 2" and tab.count(css(".anchor")) == 0

  // A later click on the same spot counts.
  wait(600ms)
  click_here(tab)
  expect tab.count(css(".anchor")) == 1
}

test "a double click on Use this town makes one copy, and puts down the building in hand" {
  set_time_limit(120s)
  tab = player.open_and_finish_last_year()
  player.try_a_slower_site(tab)
  tab.click("Move Bakery")
  expect tab.count(css(".site")) > 0
  tab.click("Album")
  tab.double_click(use_button(8))
  expect glance(tab) == "37 coins, 19 pieces, 7 buildings" and tab.count(css(".site, .anchor")) == 0
  expect_trip(tab, "8:18:06")
  tab.click("Undo")
  expect glance(tab) == "36 coins, 20 pieces, 7 buildings"
  expect_trip(tab, "8:20:14")
}

test "a double click on a copy that changes nothing puts down a road, and starts no other" {
  set_time_limit(120s)
  tab = player.open_after_fine_years(2)
  click_tile(tab, 3, 6)
  expect tab.count(css(".anchor")) == 1
  tab.click("Album")
  tab.double_click(use_button(2))
  expect tab.count(css(".anchor")) == 0 and tab.is_disabled("Undo")

  // The button lay over the map, where a later click counts.
  wait(600ms)
  click_here(tab)
  expect tab.count(css(".anchor")) == 1
}

test "the second half of a double click doesn't press the verdict's button, which lay beneath" {
  set_time_limit(120s)
  tab = player.open_after_fine_years(4, present: fine_town(5))
  tab.resize(1440, 720)
  beneath = tab.bounding_box("On to year 6")
  tab.click("Album")
  above = tab.bounding_box(use_button(4))
  y = max(above.y, beneath.y) + 5.0
  expect above.overlaps(beneath) and y < min(above.y + above.height, beneath.y + beneath.height)
  tab.point_at(use_button(4), above.width / 2.0, y - above.y)
  tab.double_click(use_button(4))
  expect tab.has_text(css("#chapter"), "Year 5 of 8") and text_of(tab, "#star-count") == "★ 12"
  expect tab.is_visible("Build the Boatyard") and tab.count(css(".site")) == 0
}

// Each kind of thing that a click can take from over the map, or that brings the map under it.
type Cover = backdrop | dialog | second_dialog | banner | notice | panel

// Returns a point on the screen where a click will do that.
fn cover_map(tab: BrowserTab, cover: Cover) -> Point {
  if cover == :backdrop {
    tab.resize(2560, 1500)
    tab.click("Album")
    return Point { x: 400.0, y: 800.0 }
  }

  tab.resize(390, 330)
  label = match cover {
    :dialog => {
      tab.scroll_by(css("#map"), 0.0, top_of(tab, "#map") + 30.0)
      tab.press("?")
      "Back to town"
    }
    :second_dialog => {
      click_all(tab, ["Album", "Start a new town"])
      "Start again"
    }
    :banner => {
      click_all(tab, ["Album", "Go back to year 1"])
      tab.scroll_by(css("#map"), 0.0, top_of(tab, "#map") + 30.0)
      "Return to the present"
    }
    :notice => {
      tab.set_storage_full(true)
      player.drag(tab, [(3, 3), (4, 3), (4, 2)])
      "Dismiss"
    }
    else => {
      tab.hover("Move Nursery")
      tab.scroll_by("Move Nursery", 0.0, middle_of(tab, "Move Nursery").y - 165.0)
      "Move Nursery"
    }
  }

  middle_of(tab, label)
}

test "whatever the first half of a double click or tap does, the map takes only a later press" {
  set_time_limit(120s)
  (cover, using) = (each(Cover.all), each(Pointer.all))
  tab = player.open_after_fine_years(1)
  first = cover_map(tab, cover)
  wait(1s)
  hold_screen(tab, first, using: using)
  wait(300ms)
  let_go(tab, using: using)

  // The halves are never in quite the same place. The map marks a tile once it has taken a press.
  again = first.plus(if using == :finger { -20.0 } else { -3.0 }, 0.0)
  for (pause, is_taken) in [(300ms, false), (600ms, true)] {
    wait(pause)
    hold_screen(tab, again, using: using)
    expect (pause, tab.count(css(".anchor")) == 1) == (pause, is_taken)
    let_go(tab, using: using)
  }
}

test "a quick click elsewhere counts, and so do both halves of a double click on the map" {
  tab = player.open_game()
  tab.click("Remove")
  point_at(tab, spot(3, 4))
  tab.double_click(css("#map"))
  expect glance(tab) == "14 coins, 2 pieces, 1 building"
}

test "a quick click 20 pixels from the one that closed How to play counts, and one at 12 doesn't" {
  set_time_limit(120s)
  (pixels, is_taken) = each((20.0, true), (12.0, false))
  tab = player.open_oldest_save(fine_town(8))
  click_all(tab, ["Remove", "How to play"])
  (map, bakery) = (tab.bounding_box(css("#map")), spot(2, 4).plus(0.0, -12.0))
  scale = map.width / layout.width
  on_bakery = Point { x: map.x + bakery.x * scale, y: map.y + bakery.y * scale }
  for point in [on_bakery.plus(0.0 - pixels, 0.0), on_bakery] {
    hold_screen(tab, point)
    tab.pointer_up()
    expect tab.count(css(".help")) == 0
  }

  expect glance(tab) == "37 coins, 19 pieces, {if is_taken { 6 } else { 7 }} buildings"
  expect (tab.count(css("#map [data-place=bakery]")) == 0) == is_taken
  expect tab.is_enabled("Undo") == is_taken
}
