import test_tabs { css, open_tab }

test "the map is drawn" with test_tabs {
  tab = open_tab("/")
  expect tab.count(css(".tile")) == 42
  expect tab.count(css(".station")) == 4
  expect tab.count(css(".car")) == 3
}
