import json
import test_tabs { BrowserTab, css }
import ./player { drag, open_game, open_oldest_save, text_of }
import ./rules/sketch { fine_town, town_along }

with test_tabs

test "a whole drag is undone at once, and one that built nothing isn't a step" {
  tab = open_game()
  drag(tab, [(3, 6), (4, 6), (5, 6)])
  drag(tab, [(6, 6), (7, 6)])
  tab.click("Undo")
  expect text_of(tab, "#coins") == "12 coins" and tab.is_disabled("Undo")
  tab.click("Redo")
  expect text_of(tab, "#coins") == "10 coins" and tab.is_disabled("Redo")
}

test "the town is still there after a reload" {
  tab = open_game()
  player.finish_first_town(tab)
  tab.reload()
  expect text_of(tab, "#verdict h3") == "Everyone is there by 8:10:59"
}

test "two tabs build one town, even in the middle of a drag, and can't undo each other's work" {
  (one, other) = (open_game(), open_game())
  player.hold_along(one, [player.spot(3, 6), player.spot(4, 6)])
  drag(other, [(3, 6), (1, 6)])
  one.pointer_up()
  expect (text_of(one, "#coins"), text_of(other, "#coins")) == ("9 coins", "9 coins")
  expect other.is_disabled("Undo")
}

test "a saved town that breaks the rules gives way to a new game" {
  tab = open_oldest_save(town_along(2, "e e e e e"))
  expect tab.count(css(".surface.bridge")) == 2
  text = tab.stored(:local, player.save_key) else panic("nothing is saved")
  player.reload_with_save(tab, text.replace("bridge", "ramp"))
  expect tab.count(css(".surface")) == 4
}

const first_version = """
  \{"town":\{"year":2,"roads":[
  [\{"first":67,"second":81},"street"],[\{"first":54,"second":67},"street"],
  [\{"first":54,"second":55},"street"],[\{"first":55,"second":56},"street"],
  [\{"first":56,"second":57},"ramp"],[\{"first":44,"second":57},"street"],
  [\{"first":32,"second":44},"street"],[\{"first":19,"second":32},"bridge"],
  [\{"first":19,"second":20},"bridge"],[\{"first":20,"second":21},"ramp"],
  [\{"first":21,"second":22},"street"]],
  "sites":[["bakery",54],["nursery",56],["village_school",44],["high_school",20],["windmill",22]]},
  "times":[[1,659]]}
  """

test "a game that the first version saved opens as it was left" {
  tab = open_game()
  player.reload_with_save(tab, first_version)
  expect text_of(tab, "#verdict h3") == "Everyone is there by 8:12:35"
  expect (text_of(tab, "#coins"), text_of(tab, "#star-count")) == ("9 coins", "★ 2")
}

test "a saved town that overspends, crowds its buildings or misplaces one isn't opened" {
  (good, bad) = each(
    (`"year":2`, `"year":1`),
    (`["nursery",56]`, `["nursery",68]`),
    (`["windmill",22]`, `["windmill",71]`),
  )

  tab = open_game()
  player.reload_with_save(tab, first_version.replace(good, bad))
  expect (text_of(tab, "#coins"), text_of(tab, "#star-count")) == ("12 coins", "★ 0")
}

const apology = "Your saved town couldn't be opened, so this is a new one."

test "a player whose save is damaged is told, until they build, and its text is kept" {
  damaged = first_version.first_bytes(100)
  tab = open_game()
  player.reload_with_save(tab, damaged)
  expect text_of(tab, ".alert") == apology
  drag(tab, [(3, 6), (4, 6)])
  expect tab.count(css(".alert")) == 0
  expect tab.stored(:local, "{player.save_key}.unread") == damaged
}

test "whatever is saved, the player gets their town or is told that they haven't" {
  set_time_limit(120s)
  tab = test_tabs.open_tab("/")
  expect tab.count(css(".alert")) == 0

  var texts: List<Text> = [first_version, "null", "[]"]
  for size in 1..first_version.size by 97 { texts.push(first_version.first_bytes(size)) }
  for (good, other) in [
    (`"year":2`, `"year":9`),
    (`"year":2`, `"year":1`),
    (`"ramp"`, `"tunnel"`),
    (`["nursery",56]`, `["nursery",68]`),
    (`[[1,659]]`, `[[9,659]]`),
    (`[[1,659]]`, `[[1,660]]`),
  ] {
    texts.push(first_version.replace(good, other))
  }

  for text in texts {
    player.reload_with_save(tab, text)
    is_theirs = text_of(tab, "#verdict h3") == "Everyone is there by 8:12:35"
    expect text_of(tab, ".alert") == if is_theirs { "" } else { apology }
  }
}

// Adds a field to the first version's save.
fn open_save_with(field: Str) -> BrowserTab {
  tab = open_game()
  player.reload_with_save(tab, first_version.replace(`"times"`, field + `,"times"`))
  tab
}

// Towns for the first year, which is the only one that has a time, and whether each may be opened.
const saved_towns: List<(Text, Bool)> = [
  (`{"year":1,"roads":[[{"first":67,"second":81},"street"]],"sites":[["nursery",56]]}`, true),
  (`{"year":1,"roads":[[{"first":67,"second":81},"bridge"]]}`, false),
  (`{"year":1,"sites":[["nursery",68]]}`, false),
  (`{"year":1,"sites":[["windmill",71]]}`, false),
  (json.encode(fine_town(2)).replace(`"year":2`, `"year":1`), false),
  (`{"year":2}`, false),
]

fn expect_opened(tab: BrowserTab, is_opened: Bool) {
  expect (text_of(tab, ".alert"), text_of(tab, "#star-count"))
    == if is_opened { ("", "★ 2") } else { (apology, "★ 0") }
}

test "the album's towns are checked as they're loaded" {
  (text, is_sound) = each(saved_towns)
  expect_opened(open_save_with(`"towns":[[1,` + text + "]]"), is_sound)
}

test "so is the town of a visit" {
  (text, is_sound) = each(saved_towns)
  expect_opened(open_save_with(`"visit":` + text), is_sound)
}

test "a town in the album has to have a time" {
  expect_opened(open_save_with(`"towns":[[2,{"year":2}]]`), false)
}

// What the version before copies saved, on a visit to year 1 that has just two streets.
const saved_on_a_visit = """
  \{"town":\{"year":2,"roads":[[\{"first":68,"second":81},"street"]],"sites":[["nursery",55]]},
  "times":[[1,659]],
  "towns":[[1,\{"year":1,"roads":[
  [\{"first":68,"second":81},"street"],[\{"first":55,"second":68},"street"],
  [\{"first":41,"second":55},"street"],[\{"first":29,"second":41},"street"],
  [\{"first":16,"second":29},"street"],[\{"first":3,"second":16},"street"],
  [\{"first":40,"second":41},"street"]],
  "sites":[["nursery",55],["village_school",29],["windmill",3],["bakery",40]]}]],
  "visit":\{"year":1,"roads":[
  [\{"first":80,"second":81},"street"],[\{"first":79,"second":80},"street"]],"sites":[]}}
  """

test "a game that was saved on a visit opens as it was left, and its album's town can be used" {
  tab = open_game()
  player.reload_with_save(tab, saved_on_a_visit)
  expect player.glance(tab) == "Visiting year 1: 14 coins, 2 pieces, 0 buildings"
  player.click_all(tab, ["Return to the present", "Album"])
  expect player.glance(tab) == "27 coins, 1 piece, 1 building"
    and player.pictures(tab) == ("8:10:59 ★★☆", 7)
  tab.click("Use this town")
  expect player.glance(tab) == "21 coins, 7 pieces, 4 buildings"
}
