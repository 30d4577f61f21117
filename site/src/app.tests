import test_tabs { css, open_tab }

with test_tabs

test "the page opens on the first slab and its orders" {
  tab = open_tab("/")
  expect tab.texts(css("h2")) == ["1. Two Colors"]
  expect tab.count(css(".order")) == 2
}
