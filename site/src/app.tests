import test_tabs { css, open_tab }

test "the page opens" with test_tabs {
  tab = open_tab("/")
  expect tab.count(css(".stop")) > 0
}
