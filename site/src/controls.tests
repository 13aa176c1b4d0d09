// The arrow keys and the gloves. Hurry and Pause are in pace.tests.
import test_tabs { BrowserTab, css, wait }
import ./art/ink
import ./rules/vector { xy }
import ./testing/page {
  gloves_at_work, has_ink, hurry, is_sand, open_show, press_all, press_often, sea, sit_down,
}

with test_tabs

test "the arrow keys move the island" {
  tab = open_show()
  for _ in 0..6 { tab.press("down") }
  expect tab.name_of(sea()).ends_with("The island lies west.")
}

// The beach only comes this near to the side of the picture when the island is at the sea's edge.
fn is_at_edge(tab: BrowserTab, x: F64) -> Bool {
  has_ink(tab, ink.pale_gold, xy(x, 180.0), xy(x, 690.0))
}

const west = 28.0
const east = 1225.0

test "the arrow keys take the island past the canoe, to one edge of the sea and back" {
  set_time_limit(120s)
  tab = open_show()
  wait(500ms)
  press_often(tab, "down", each(0, 7))
  expect not is_at_edge(tab, east) and not is_at_edge(tab, west)
  press_often(tab, "right", 40)
  expect is_at_edge(tab, east)
  press_often(tab, "left", 40)
  expect is_at_edge(tab, west)
}

test "an arrow key moves a held island, and the hand takes it back as soon as it moves" {
  tab = open_show()
  wait(750ms)
  tab.point_at(sea(), 185.0, 231.0)
  tab.pointer_down()
  press_often(tab, "down", 8)
  expect tab.name_of(sea()).ends_with("The island lies west.")
  tab.point_at(sea(), 186.0, 231.0)
  wait(250ms)
  expect tab.name_of(sea()).ends_with("The island lies north-west.") and is_sand(tab, 181.0, 255.0)
}

test "a glove works for five seconds after the latest press of its key" {
  set_time_limit(120s)
  (is_pressed_again, end) = each((false, 6s), (true, 9s))
  sitting = sit_down()
  tab = sitting.tab
  sitting.until(1s)
  tab.press("1")
  sitting.until(4s)
  if is_pressed_again { tab.press("1") }
  while Clock.now() < sitting.opened + end - 250ms {
    expect tab.texts(css(".working b")) == ["Chop"]
    wait(250ms)
  }

  sitting.until(end + 500ms)
  expect gloves_at_work(tab) == 0
}

// Its palm is about here after half a second.
fn is_roll_glove_drawn(tab: BrowserTab) -> Bool {
  has_ink(tab, ink.paper, xy(1100.0, 535.0), xy(1160.0, 535.0))
}

test "Escape calls off every glove at once, and a paused show stays paused" {
  tab = open_show()
  press_all(tab, "1234")
  wait(500ms)
  tab.click("Pause")
  expect gloves_at_work(tab) == 4 and is_roll_glove_drawn(tab)
  tab.press("escape")
  expect gloves_at_work(tab) == 0
  wait(250ms)
  expect tab.is_visible("Play") and not is_roll_glove_drawn(tab)
}

test "in a dialog, Escape only closes the dialog, even if it's held" {
  tab = open_show()
  tab.press("1")
  tab.click(css(".programme-button"))
  tab.click("Start afresh")
  for dialogs in [1, 0] {
    tab.key_down("escape")
    if dialogs == 0 { tab.key_repeat("escape") }
    tab.key_up("escape")
    expect tab.count(css("dialog[open]")) == dialogs and gloves_at_work(tab) == 1
  }

  tab.press("escape")
  expect gloves_at_work(tab) == 0
}

test "in the Programme, the keys call no glove, move no island and leave Hurry on" {
  tab = open_show()
  wait(750ms)
  tab.press("h")
  tab.click(css(".programme-button"))
  press_often(tab, "down", 8)
  tab.press("1")
  tab.click("Close")
  expect gloves_at_work(tab) == 0 and hurry(tab) == :on
  expect tab.name_of(sea()).ends_with("The island lies north-west.")
}
