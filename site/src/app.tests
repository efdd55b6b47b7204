import test_tabs { css, open_tab }

with test_tabs

test "the plan shows the town's streets and landmarks" {
  tab = open_tab("/")
  expect tab.count(css(".street")) == 107
  expect tab.texts(css(".street-name")).has("High Street")
  expect tab.texts(css(".landmark")).has("Beacon Hill")
}
