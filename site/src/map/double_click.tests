// A double click that begins off the map never builds or removes on it.
import test_tabs { BrowserTab, css, wait }
import ../player { click_all, glance, text_of }
import ../rules/sketch { at, fine_town, town_along }
import ./layout

with test_tabs

fn buildings(tab: BrowserTab) -> Int { tab.count(css("#map [data-place]")) }

fn has_half_drawn_road(tab: BrowserTab) -> Bool { tab.count(css(".anchor")) > 0 }

// Clicks wherever the pointer is, whatever has come to be there.
fn click_here(tab: BrowserTab) {
  tab.pointer_down()
  tab.pointer_up()
}

fn top_of(tab: BrowserTab, selector: Str) -> F64 { tab.bounding_box(css(selector)).y }

fn point_without_scrolling(tab: BrowserTab, target: Str) {
  box = tab.bounding_box(target)
  tab.point_at(css("main"), box.x + box.width / 2.0, box.y + box.height / 2.0 - top_of(tab, "main"))
}

test "a double click that closes How to play spares the Bakery, and Start again begins no road" {
  set_time_limit(120s)
  tab = player.open_town(town_along(8, fine_town(8).0))
  tab.click("Remove")
  player.point_at(tab, layout.center(at(2, 4)).plus(0.0, -20.0))
  tab.press("?")
  expect tab.count(css(".help")) == 1
  click_here(tab)
  click_here(tab)
  expect tab.count(css(".help")) == 0 and buildings(tab) == 7
  wait(1s)
  click_here(tab)
  expect buildings(tab) == 6 and tab.count(css("#map [data-place=bakery]")) == 0

  click_all(tab, ["Album", "Start a new town"])
  tab.double_click("Start again")
  expect glance(tab) == ("", "12 coins", 4) and not has_half_drawn_road(tab)
}

test "on a phone, a double click on Return to the present or Back to town leaves the town alone" {
  set_time_limit(120s)
  tab = player.open_after_fine_years(8)
  tab.resize(390, 844)
  click_all(tab, ["Album", "Go back to year 3", "Remove"])
  tab.scroll_by(css("#map"), 0.0, top_of(tab, "#map") + 30.0)
  point_without_scrolling(tab, "Return to the present")
  expect top_of(tab, "#map").round() == -30.0
  click_here(tab)
  click_here(tab)
  expect glance(tab) == ("", "37 coins", 19)
  expect text_of(tab, "#verdict h3") == "Everyone is there by 8:18:06"

  tab.click("Street")
  tab.scroll_by("Street", 0.0, top_of(tab, "main") + 150.0)
  expect top_of(tab, "main").round() == -150.0
  tab.click("Finish the album")
  tab.double_click("Back to town")
  expect tab.count(css(".album")) == 0 and not has_half_drawn_road(tab)
}
