// Reads the title back from the page, as the canoe sails under it.
import test_tabs { BrowserTab, wait }
import ../testing/page { billed, ink_at, is_ashore, open_show, press_often, sea, status }

with test_tabs

// The red pixels of the title along one row, with their inks, while nothing is near it.
fn title_marks(tab: BrowserTab, y: F64) -> List<(Vector, Text)> {
  width = tab.bounding_box(sea()).width
  List
    .filled_by(200, step => xy(width * F64(step) / 200.0, y))
    .filter(it => {
      color = tab.color_at(sea(), it.x, it.y)
      color.r > 200 and color.g < 100
    })
    .map(it => (it, ink_at(tab, it.x, it.y)))
}

fn hidden_marks(tab: BrowserTab, marks: [(Vector, Text)]) -> Int {
  marks.count(((at, color)) => ink_at(tab, at.x, at.y) != color)
}

test "an undisturbed crossing keeps its time, and the sail doesn't hide the title" {
  set_time_limit(120s)
  tab = open_show()
  marks = title_marks(tab, 70.0)
  expect marks.size >= 40
  wait(9250ms)
  expect status(tab) == "The navigator feels for the island's echo."
  wait(1500ms)
  expect status(tab) == "The navigator points north-west."
  wait(17s)
  expect hidden_marks(tab, marks) == 0 and not is_ashore(tab)
  wait(2s)
  expect status(tab) == "Landfall! 1 island found, eyes shut."
}

test "on a phone, the title stays whole as the canoe sails up to an island on the horizon" {
  set_time_limit(120s)
  (width, height) = each((320, 568), (390, 568), (800, 402))
  tab = open_show()
  tab.resize(width, height)
  wait(250ms)
  marks = title_marks(tab, 0.13 * tab.bounding_box(sea()).height)
  expect marks.size >= 20
  press_often(tab, "up", 10)
  var looks = 0
  while not is_ashore(tab) {
    if billed(tab) == "" {
      expect hidden_marks(tab, marks) == 0
      looks += 1
    }

    wait(3s)
  }

  expect looks >= 5
}
