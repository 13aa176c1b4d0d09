// The banner, as the page shows it. playbill.tests follows it tick by tick.
import test_tabs { becomes_true, wait }
import ./testing/page { billed, open_show, press_all }

with test_tabs

test "a triumph reaches the banner ahead of a storm's acts, which then go on" {
  set_time_limit(120s)
  (storm, title, deadline) = each((1s, "One Calm Arm", 21s), (28s, "Landfall!", 34s))
  tab = open_show()
  wait(storm - 250ms)
  press_all(tab, "1234")
  wait(deadline - storm - 3s)
  expect billed(tab) != title and billed(tab) != ""
  expect becomes_true(3s, () => billed(tab) == title)
  wait(1250ms)
  expect billed(tab) == title
  wait(750ms)
  expect billed(tab) != title and billed(tab) != ""
}
