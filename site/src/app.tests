import test_tabs { css, open_tab, wait }

with test_tabs

test "a machine turns on the first screen" {
  tab = open_tab("/")
  expect tab.count(css(".wheel")) >= 8 and tab.count(css(".chalk-mark")) == 1
  before = tab.attribute(css(".arm"), "d")
  wait(1s)
  expect tab.attribute(css(".arm"), "d") != before
}
