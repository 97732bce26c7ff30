import test_tabs { css, open_tab, wait }

with test_tabs

test "the rat explores the stage by herself" {
  tab = open_tab("/")
  at_first = tab.attribute(css(".rat"), "transform")
  wait(3s)
  expect tab.attribute(css(".rat"), "transform") != at_first
}
