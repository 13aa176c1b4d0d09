import test_tabs { BrowserTab, becomes_true, css, open_tab, wait }

with test_tabs

fn sea() -> Text { css(".sea") }

// Every frame has to be painted, so these tests have few of them.
fn open_show() -> BrowserTab {
  tab = open_tab("/")
  tab.set_frame_rate(4)
  wait(250ms)
  tab
}

fn status(tab: BrowserTab) -> Text { tab.texts(css(".navigator p")).join("") }

fn is_sand(tab: BrowserTab, x: F64, y: F64) -> Bool {
  color = tab.color_at(sea(), x, y)
  (color.r, color.g, color.b) == (0xfa, 0xd5, 0x77)
}

test "the sky is gold and the sea is blue" {
  tab = open_show()
  expect tab.color_at(sea(), 20.0, 20.0).r > 240
  expect [640.0, 646.0, 652.0].any(y => tab.color_at(sea(), 20.0, y).b > 130)
}

test "left alone, the navigator points at the island, and the canoe comes round and lands" {
  set_time_limit(120s)
  tab = open_show()
  expect tab.name_of(sea()) == "A crowded double canoe heads east. The island lies north-west."
  expect status(tab) == "The navigator feels for the island's echo."
  expect becomes_true(12s, () => status(tab) == "The navigator points north-west.")
  expect becomes_true(25s, () => status(tab) == "Landfall! 1 island found, eyes shut.")
  expect tab.name_of(sea())
    == "A crowded double canoe heads north-west. The island lies north-west."
}

test "the island goes where it's dragged, raising no swell, and is found there" {
  set_time_limit(120s)
  tab = open_show()
  expect is_sand(tab, 180.0, 255.0) and not is_sand(tab, 180.0, 655.0)
  tab.point_at(sea(), 180.0, 230.0)
  tab.pointer_down()
  tab.point_at(sea(), 180.0, 630.0)
  tab.pointer_up()
  tab.point_at(sea(), 1100.0, 300.0)
  wait(500ms)
  expect is_sand(tab, 180.0, 655.0) and not is_sand(tab, 180.0, 255.0)
  expect status(tab) == "The navigator feels for the island's echo."
  expect becomes_true(15s, () => status(tab) == "The navigator points south-west.")
}

test "the arrow keys move the island" {
  tab = open_show()
  for _ in 0..6 { tab.press("down") }
  expect tab.name_of(sea()).ends_with("The island lies west.")
}
