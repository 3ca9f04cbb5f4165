import test_tabs { css }
import ./player {
  build, click_all, drag, expect_trip, glance, go_back, move, picture, open_game, stands_at,
  text_of, use_button, use_town, years_to_use,
}
import ./rules/sketch { fine_town }

with test_tabs

test "a copy replaces the present town, and is one step for Undo however often it's made" {
  set_time_limit(120s)
  tab = open_game()
  player.finish_first_town(tab)
  tab.click("On to year 2")
  drag(tab, [(3, 6), (4, 6)])
  build(tab, "High School", 7, 1)
  go_back(tab, 1)
  tab.click("Ramp")
  drag(tab, [(3, 2), (2, 1)])
  tab.click("Street")
  drag(tab, [(2, 1), (1, 1), (1, 2), (1, 3)])
  move(tab, "Windmill", 1, 1)
  click_all(tab, ["Put it in the album", "Back to town", "Return to the present", "Album"])
  expect glance(tab) == "20 coins, 8 pieces, 5 buildings" and years_to_use(tab) == [1]

  tab.click("Use this town")
  expect tab.count(css(".album")) == 0 and tab.count(css("dialog[open]")) == 0
  expect glance(tab) == "15 coins, 11 pieces, 4 buildings"
    and tab.has_text(css("#chapter"), "Year 2 of 8")
  expect text_of(tab, "#load") == "269 kg 7 aboard" and stands_at(tab, :windmill, 1, 1)
  expect tab.count(css("#map [data-place=high_school]")) == 0
  expect text_of(tab, "#verdict h3") == "They can't reach the High School"
  tab.click("Album")
  expect picture(tab, 1) == ("8:08:55 ★★★", 11) and text_of(tab, "#star-count") == "★ 3"

  click_all(tab, ["Use this town", "Undo"])
  expect glance(tab) == "20 coins, 8 pieces, 5 buildings"
  expect stands_at(tab, :windmill, 3, 0) and stands_at(tab, :high_school, 7, 1)
  tab.click("Redo")
  expect glance(tab) == "15 coins, 11 pieces, 4 buildings"
}

test "a copy on a visit is ridden in the visited year, and leaves the album and the present alone" {
  set_time_limit(120s)
  tab = player.open_after_fine_years(4, present: fine_town(5))
  go_back(tab, 3)
  use_town(tab, 4)
  expect glance(tab) == "Visiting year 3: 13 coins, 14 pieces, 7 buildings"
  expect text_of(tab, "#load") == "285 kg 7 aboard"
  expect tab.attribute(css("#map [data-place=music_school]"), "opacity") == "0.55"
  expect tab.count(css("#map [data-place][opacity='0.55']")) == 1
  expect_trip(tab, "8:12:49")
  expect text_of(tab, "#best") == "Your best is 8:11:14."

  tab.click("Album")
  expect picture(tab, 3) == ("8:11:14 ★★★", 12) and text_of(tab, "#star-count") == "★ 12"
  expect text_of(tab, "figure:nth-child(5) figcaption") == "Still to come"
  click_all(tab, ["Back to town", "Return to the present"])
  expect glance(tab) == "25 coins, 14 pieces, 6 buildings"
    and tab.has_text(css("#chapter"), "Year 5 of 8")
  expect_trip(tab, "8:11:27")
}

test "a copy survives a reload, and other tabs follow it" {
  set_time_limit(120s)
  tab = player.open_after_fine_years(4, present: fine_town(5))
  go_back(tab, 2)
  use_town(tab, 3)
  expect glance(tab) == "Visiting year 2: 10 coins, 12 pieces, 6 buildings"
  expect_trip(tab, "8:20:08")
  tab.reload()
  other = open_game()
  for seen in [tab, other] {
    expect glance(seen) == "Visiting year 2: 10 coins, 12 pieces, 6 buildings"
    expect_trip(seen, "8:20:08")
  }

  use_town(tab, 2)
  for seen in [tab, other] {
    expect glance(seen) == "Visiting year 2: 9 coins, 11 pieces, 5 buildings"
    expect_trip(seen, "8:12:35")
  }
}

test "a town that costs more than the year has can't be used, and its picture says why" {
  set_time_limit(120s)
  tab = player.open_after_fine_years(8)
  go_back(tab, 3)
  tab.click("Album")
  expect years_to_use(tab).filter(year => tab.is_disabled(use_button(year))) == [7]
  expect text_of(tab, ".too-dear") == "Its roads cost 36 coins, and year 3 has only 33."

  // The last year's town takes every coin.
  tab.click(use_button(8))
  tab.reload()
  expect glance(tab) == "Visiting year 3: 0 coins, 19 pieces, 7 buildings"
    and tab.count(css(".alert")) == 0
  go_back(tab, 1)
  tab.click("Album")
  expect years_to_use(tab).filter(year => tab.is_enabled(use_button(year))) == [1]
  expect tab.count(css(".too-dear")) == 7
}
