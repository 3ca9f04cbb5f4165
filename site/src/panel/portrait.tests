import test_tabs { css }
import ../player { finish_first_town, open_game, open_oldest_save, text_of }
import ../rules/town { Town }

with test_tabs

test "the portrait has just those who are aboard, and tilts with the road" {
  tab = open_game()
  expect text_of(tab, ".portrait text") == "Mama | Theo 10 | Bea 8 | Otto 6 | Juno 3 | Pip 1 | Papa"
  finish_first_town(tab)
  tab.type("Time", "350")
  expect text_of(tab, ".portrait text") == "Mama | Papa"
  expect tab.attribute(css(".portrait .slope"), "style") == "rotate: -3.6deg;"
}

test "the children pedal once they're twelve" {
  tab = open_oldest_save(Town(year: 5))
  pedalers = Rider.all.filter(rider => tab.count(css(".rider-{rider.name} .pedaling")) == 2)
  expect pedalers == [:mama, :theo, :bea, :papa]
}
