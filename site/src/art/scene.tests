// Reads the sky, the water and the deck back from the page.
import test_tabs { wait }
import ../rules/vector { xy }
import ../testing/page { has_ink, open_show, sea }

with test_tabs

test "the sky is gold and the sea is blue" {
  tab = open_show()
  expect tab.color_at(sea(), 20.0, 20.0).r > 240
  expect [640.0, 646.0, 652.0].any(y => tab.color_at(sea(), 20.0, y).b > 130)
}

test "the pigs are drawn on deck, and a roll inks the open water gold" {
  set_time_limit(120s)
  tab = open_show()
  (from, to) = (xy(1100.0, 500.0), xy(1100.0, 690.0))
  expect has_ink(tab, ink.pink, xy(650.0, 400.0), xy(730.0, 400.0))
  expect not has_ink(tab, ink.gold, from, to)
  tab.click("Roll")
  wait(2500ms)
  expect has_ink(tab, ink.gold, from, to)
}
