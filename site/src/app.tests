import test_tabs { css, open_tab, wait }

with test_tabs

test "the page opens on a cat" {
  tab = open_tab("/")
  wait(1s)
  expect tab.color_at(css("canvas"), 5.0, 5.0).a == 0
  expect tab.color_at(css("canvas"), 600.0, 300.0).a == 255
}
