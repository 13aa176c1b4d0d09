import test_tabs { css, open_tab, wait }

with test_tabs

test "the sky is gold and the sea is blue" {
  tab = open_tab("/")
  wait(100ms)
  expect tab.color_at(css(".sea"), 20.0, 20.0).r > 240
  expect tab.color_at(css(".sea"), 20.0, 640.0).b > 130
}
