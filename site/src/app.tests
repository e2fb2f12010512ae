import test_tabs { css, open_tab }

with test_tabs

test "the first visit draws an example" {
  tab = open_tab("/")
  expect tab.texts(css(".dial .headline")) == ["Depth needed"]
  expect tab.texts(css(".dial .flaw text")) == ["1", "2", "3", "4", "5"]
  expect tab.count(css(".dial .group")) == 1 and tab.count(css(".dial .section")) == 1
}
