import test_tabs { css, wait }
import ./player { drag, finish_first_town, open_game, open_oldest_save, text_of }
import ./rules/sketch { fine_town }

with test_tabs

test "the load lightens at each stop, and more slopes and corners open up" {
  tab = open_game()
  finish_first_town(tab)
  for (time, load, open) in [
    ("134", "253 kg 7 aboard", ""),
    ("135", "229 kg 5 aboard", "6% hill"),
    ("320", "146 kg 2 aboard", "6% hill | Sharp turn | 8% hill"),
    ("483", "82 kg 1 aboard", "6% hill | Sharp turn | 8% hill | U-turn | 12% hill"),
  ] {
    tab.type("Time", time)
    expect text_of(tab, "#load") == load and text_of(tab, ".open .label") == open
  }

  expect text_of(tab, "#clock") == "8:08:03"
}

test "in the last year, the loads, limits and stops are that year's" {
  tab = open_oldest_save(fine_town(8))
  expect text_of(tab, ".load b") == "230 | 190 | 170 | 110 | 90"
  expect text_of(tab, "#stops strong")
    == "Bakery | Windmill | Music School | Observatory | Goat Farm | Circus | Boatyard"
  expect text_of(tab, "#stops .rider") == "Papa | Mama | Bea | Theo | Pip | Juno | Otto"

  times = tab.texts(css("#stops .time"))
  for stop, (load, open) in [
    ("283 kg 6 aboard", ""),
    ("219 kg 5 aboard", "6% hill"),
    ("164 kg 4 aboard", "6% hill | Sharp turn | 8% hill"),
    ("102 kg 3 aboard", "6% hill | Sharp turn | 8% hill | U-turn"),
    ("78 kg 2 aboard", "6% hill | Sharp turn | 8% hill | U-turn | 12% hill"),
  ] {
    parts = times[stop].split(':').list().filter_map(part => part.to_int())
    tab.type("Time", "{parts[1] * 60 + parts[2]}")
    expect text_of(tab, "#load") == load and text_of(tab, ".open .label") == open
  }

  // Theo has been left beside the observatory, which is at (871, 121).
  expect tab.attribute(css("#traffic .rider-theo"), "transform") == "translate(905.0 114.0)"
}

test "the map shows the route, with the bicycle on it and the children where they were dropped" {
  tab = open_game()
  finish_first_town(tab)
  expect tab.count(css(".route")) == 10
  expect tab.count(css(".route[d='M 286.0 478.0 L 325.0 421.0']")) == 1
  tab.type("Time", "320")
  expect tab.count(css("#traffic .wheel[transform='translate(286.0 225.0)']")) == 1
  expect tab.attribute(css("#traffic .rider-juno"), "transform") == "translate(320.0 357.0)"
}

test "they set off once the town works, can be paused, and end up home again" {
  set_time_limit(120s)
  tab = open_game()
  tab.set_frame_rate(5)
  finish_first_town(tab)
  wait(2s)
  tab.click("Pause")
  paused = text_of(tab, "#clock")
  wait(2s)
  expect text_of(tab, "#clock") == paused and paused != "8:00:00"
  tab.click("Ride")
  wait(20s)
  expect text_of(tab, "#clock") == "8:00:00" and tab.is_visible("Ride")
}

test "a ride that can't go on stays where it's stuck, until it's tried again" {
  tab = open_game()
  tab.set_frame_rate(5)
  tab.click("Ride")
  wait(15s)
  expect text_of(tab, "#clock") == "8:05:20" and tab.is_visible("Ride")
  tab.click("Ride")
  expect text_of(tab, "#load") == "253 kg 7 aboard"
}

test "digging up the road under them sends them home" {
  tab = open_game()
  tab.click("Ride")
  wait(500ms)
  tab.click("Remove")
  drag(tab, [(3, 6), (3, 5)])
  wait(500ms)
  expect text_of(tab, "#clock") == "8:00:00" and tab.is_disabled("Ride")
}
