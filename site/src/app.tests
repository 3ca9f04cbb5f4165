import test_tabs { css, open_tab }

with test_tabs

test "the valley is drawn" {
  tab = open_tab("/")
  expect tab.count(css("#map .top")) == 130
  expect (tab.count(css("#map .wheat")), tab.count(css("#map .sand"))) == (4, 3)
}
