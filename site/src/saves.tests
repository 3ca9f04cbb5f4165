// Saved games: those that earlier versions wrote, which always have to open, and damaged ones.
import json
import test_tabs { BrowserTab, css }
import ./player {
  click_all, drag, expect_trip, finish_first_town, glance, go_back, move, open_game,
  open_oldest_save, picture, pictures, reload_with_save, save_key, stands_at, text_of, use_town,
  years_to_use,
}
import ./rules/sketch { fine_town, town_along }

with test_tabs

test "the town is still there after a reload" {
  tab = open_game()
  finish_first_town(tab)
  tab.reload()
  expect_trip(tab, "8:10:59")
}

const first_version = """
  \{"town":\{"year":2,"roads":[
  [\{"first":67,"second":81},"street"],[\{"first":54,"second":67},"street"],
  [\{"first":54,"second":55},"street"],[\{"first":55,"second":56},"street"],
  [\{"first":56,"second":57},"ramp"],[\{"first":44,"second":57},"street"],
  [\{"first":32,"second":44},"street"],[\{"first":19,"second":32},"bridge"],
  [\{"first":19,"second":20},"bridge"],[\{"first":20,"second":21},"ramp"],
  [\{"first":21,"second":22},"street"]],
  "sites":[["bakery",54],["nursery",56],["village_school",44],["high_school",20],["windmill",22]]},
  "times":[[1,659]]}
  """

test "a game that the first version saved opens as it was left" {
  tab = open_game()
  reload_with_save(tab, first_version)
  expect_trip(tab, "8:12:35")
  expect (text_of(tab, "#coins"), text_of(tab, "#star-count")) == ("9 coins", "★ 2")
}

// What the version before visits saved, just after going on to year 2 with the first town.
const older_save = """
  \{"town":\{"year":2,"roads":[
  [\{"first":68,"second":81},"street"],[\{"first":55,"second":68},"street"],
  [\{"first":41,"second":55},"street"],[\{"first":29,"second":41},"street"],
  [\{"first":16,"second":29},"street"],[\{"first":3,"second":16},"street"],
  [\{"first":40,"second":41},"street"]],
  "sites":[["nursery",55],["village_school",29],["windmill",3],["bakery",40]]},"times":[[1,659]]}
  """

test "an older save's year is visited from the lane, and gets a map once its time is equaled" {
  set_time_limit(120s)
  tab = open_game()
  reload_with_save(tab, older_save)
  tab.click("Album")
  expect glance(tab) == "21 coins, 7 pieces, 4 buildings" and text_of(tab, "#star-count") == "★ 2"
  expect text_of(tab, ".result") == "8:10:59 ★★☆" and tab.count(css(".miniature")) == 0

  tab.click("Go back to year 1")
  expect glance(tab) == "Visiting year 1: 12 coins, 4 pieces, 2 buildings"
  expect stands_at(tab, :nursery, 3, 4) and stands_at(tab, :village_school, 3, 2)
  expect tab.count(css("#verdict.works")) == 0
  expect not tab.is_visible("Put it in the album") and tab.is_visible("Return to the present")

  finish_first_town(tab)
  drag(tab, [(3, 0), (2, 0)])
  move(tab, "Windmill", 2, 0)
  tab.click("Put it in the album")
  expect text_of(tab, ".result") == "8:10:59 ★★☆" and tab.count(css(".miniature")) == 0
  click_all(tab, ["Back to town", "Undo", "Undo", "Put it in the album"])
  expect pictures(tab) == ("8:10:59 ★★☆", 7)
}

test "the lane of a later year has that year's riders and coins" {
  tab = open_oldest_save(fine_town(5), times: [659, 840, 781, 900])
  click_all(tab, ["Album", "Go back to year 4"])
  expect glance(tab) == "Visiting year 4: 34 coins, 4 pieces, 2 buildings"
  expect text_of(tab, "#load") == "301 kg 7 aboard"
}

test "a copy can fill a year that an older save has no town for, once it's put in the album" {
  set_time_limit(120s)
  tab = open_oldest_save(fine_town(4), times: [659, 1200, 1200])
  click_all(tab, ["On to year 5", "Album"])
  expect text_of(tab, "#star-count") == "★ 7" and years_to_use(tab) == [4]
  tab.click("Go back to year 3")
  expect glance(tab) == "Visiting year 3: 29 coins, 4 pieces, 2 buildings"
  use_town(tab, 4)
  expect glance(tab) == "Visiting year 3: 13 coins, 14 pieces, 7 buildings"
  expect_trip(tab, "8:12:49")

  go_back(tab, 3)
  tab.click("Album")
  expect glance(tab) == "Visiting year 3: 29 coins, 4 pieces, 2 buildings"
    and text_of(tab, "#star-count") == "★ 7"
  expect tab.count(css("figure:nth-child(3) .miniature")) == 0
  click_all(tab, ["Back to town", "Undo", "Put it in the album"])
  expect picture(tab, 3) == ("8:12:49 ★★★", 14) and picture(tab, 4) == ("8:13:43 ★★★", 14)
  expect text_of(tab, "#star-count") == "★ 9"
}

// What the version before copies saved, on a visit to year 1 that has just two streets.
const saved_on_a_visit = """
  \{"town":\{"year":2,"roads":[[\{"first":68,"second":81},"street"]],"sites":[["nursery",55]]},
  "times":[[1,659]],
  "towns":[[1,\{"year":1,"roads":[
  [\{"first":68,"second":81},"street"],[\{"first":55,"second":68},"street"],
  [\{"first":41,"second":55},"street"],[\{"first":29,"second":41},"street"],
  [\{"first":16,"second":29},"street"],[\{"first":3,"second":16},"street"],
  [\{"first":40,"second":41},"street"]],
  "sites":[["nursery",55],["village_school",29],["windmill",3],["bakery",40]]}]],
  "visit":\{"year":1,"roads":[
  [\{"first":80,"second":81},"street"],[\{"first":79,"second":80},"street"]],"sites":[]}}
  """

test "a game that was saved on a visit opens as it was left, and its album's town can be used" {
  tab = open_game()
  reload_with_save(tab, saved_on_a_visit)
  expect glance(tab) == "Visiting year 1: 14 coins, 2 pieces, 0 buildings"
  click_all(tab, ["Return to the present", "Album"])
  expect glance(tab) == "27 coins, 1 piece, 1 building" and pictures(tab) == ("8:10:59 ★★☆", 7)
  tab.click("Use this town")
  expect glance(tab) == "21 coins, 7 pieces, 4 buildings"
}

test "a saved town that breaks the rules gives way to a new game" {
  tab = open_oldest_save(town_along(2, "e e e e e"))
  expect tab.count(css(".surface.bridge")) == 2
  text = tab.stored(:local, save_key) else panic("nothing is saved")
  reload_with_save(tab, text.replace("bridge", "ramp"))
  expect tab.count(css(".surface")) == 4
}

test "a saved town that overspends, crowds its buildings or misplaces one isn't opened" {
  (good, bad) = each(
    (`"year":2`, `"year":1`),
    (`["nursery",56]`, `["nursery",68]`),
    (`["windmill",22]`, `["windmill",71]`),
  )

  tab = open_game()
  reload_with_save(tab, first_version.replace(good, bad))
  expect (text_of(tab, "#coins"), text_of(tab, "#star-count")) == ("12 coins", "★ 0")
}

const apology = "Your saved town couldn't be opened, so this is a new one."

test "a player whose save is damaged is told, until they build, and its text is kept" {
  damaged = first_version.first_bytes(100)
  tab = open_game()
  reload_with_save(tab, damaged)
  expect text_of(tab, ".alert") == apology
  drag(tab, [(3, 6), (4, 6)])
  expect tab.count(css(".alert")) == 0
  expect tab.stored(:local, "{save_key}.unread") == damaged
}

test "whatever is saved, the player gets their town or is told that they haven't" {
  set_time_limit(120s)
  tab = test_tabs.open_tab("/")
  expect tab.count(css(".alert")) == 0

  var texts: List<Text> = [first_version, "null", "[]"]
  for size in 1..first_version.size by 97 { texts.push(first_version.first_bytes(size)) }
  for (good, other) in [
    (`"year":2`, `"year":9`),
    (`"year":2`, `"year":1`),
    (`"ramp"`, `"tunnel"`),
    (`["nursery",56]`, `["nursery",68]`),
    (`[[1,659]]`, `[[9,659]]`),
    (`[[1,659]]`, `[[1,660]]`),
  ] {
    texts.push(first_version.replace(good, other))
  }

  for text in texts {
    reload_with_save(tab, text)
    is_theirs = text_of(tab, "#verdict h3") == "Everyone is there by 8:12:35"
    expect text_of(tab, ".alert") == if is_theirs { "" } else { apology }
  }
}

// Adds a field to the first version's save.
fn open_save_with(field: Str) -> BrowserTab {
  tab = open_game()
  reload_with_save(tab, first_version.replace(`"times"`, field + `,"times"`))
  tab
}

// Towns for the first year, which is the only one that has a time, and whether each may be opened.
const saved_towns: List<(Text, Bool)> = [
  (`{"year":1,"roads":[[{"first":67,"second":81},"street"]],"sites":[["nursery",56]]}`, true),
  (`{"year":1,"roads":[[{"first":67,"second":81},"bridge"]]}`, false),
  (`{"year":1,"sites":[["nursery",68]]}`, false),
  (`{"year":1,"sites":[["windmill",71]]}`, false),
  (json.encode(fine_town(2)).replace(`"year":2`, `"year":1`), false),
  (`{"year":2}`, false),
]

fn expect_opened(tab: BrowserTab, is_opened: Bool) {
  expect (text_of(tab, ".alert"), text_of(tab, "#star-count"))
    == if is_opened { ("", "★ 2") } else { (apology, "★ 0") }
}

test "the album's towns are checked as they're loaded" {
  (text, is_sound) = each(saved_towns)
  expect_opened(open_save_with(`"towns":[[1,` + text + "]]"), is_sound)
}

test "the town of a visit is checked as it's loaded" {
  (text, is_sound) = each(saved_towns)
  expect_opened(open_save_with(`"visit":` + text), is_sound)
}

test "a town in the album has to have a time" {
  expect_opened(open_save_with(`"towns":[[2,{"year":2}]]`), false)
}
