import test_tabs { css, open_tab }

with test_tabs

test "a slab shows a dark print for each step of its dance" {
  tab = open_tab("/")
  expect tab.count(css(".stroll .fossil.left")) == 4
    and tab.count(css(".stroll .fossil.right")) == 4
  expect tab.count(css(".lit")) == 0
}
