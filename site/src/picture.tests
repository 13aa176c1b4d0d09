// A show that stands still is painted again whenever it would look different.
import test_tabs { BrowserTab, css, wait }
import ./rules/vector { xy }
import ./testing/page { ink_at, is_sand, open_show, open_show_at, sea }

with test_tabs

test "an island that's carried while the show is paused is drawn where it goes" {
  tab = open_show()
  tab.point_at(sea(), 180.0, 230.0)
  tab.pointer_down()
  tab.press_in("Pause", "enter")
  tab.point_at(sea(), 180.0, 630.0)
  tab.pointer_up()
  wait(500ms)
  expect tab.is_visible("Play") and tab.name_of(sea()).ends_with("The island lies south-west.")
  expect is_sand(tab, 180.0, 655.0) and not is_sand(tab, 180.0, 255.0)
}

fn inks_all_over(tab: BrowserTab) -> List<Text> {
  List.filled_by(12 * 12, cell => {
    ink_at(tab, 20.0 + 37.0 * F64(cell % 12), 70.0 + 23.0 * F64(cell / 12))
  })
}

type Ending = hold | lift | interrupt

test "whatever a finger does during a pause, the picture is what a fresh painting would be" {
  set_time_limit(120s)
  start = each(xy(80.0, 112.0), xy(380.0, 310.0))
  tab = open_show_at(480, 515)
  tab.finger_down(sea(), start.x, start.y)
  expect tab.count(css(".carrying")) == (if start.x < 100.0 { 1 } else { 0 })
  wait(250ms)
  tab.finger_move(sea(), start.x + 60.0, start.y - 13.0)
  wait(250ms)
  tab.press_in("Pause", "enter")
  tab.finger_move(sea(), 60.0, 300.0)
  match each(Ending.all) {
    :hold => {}
    :lift => tab.finger_up()
    :interrupt => tab.cancel_touch()
  }

  wait(250ms)
  shown = inks_all_over(tab)

  // A wider sea moves nothing, and has to be painted.
  for width in [481, 480] {
    tab.resize(width, 515)
    wait(250ms)
  }

  expect tab.is_visible("Play") and inks_all_over(tab) == shown
}
