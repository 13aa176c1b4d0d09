// The navigator's line and the meter.
import test_tabs { wait }
import ./testing/page { bound_for, certainty, open_show, status, wait_to_land, wait_to_leave }

with test_tabs

test "the meter fills as the navigator listens, and stops while the show is paused" {
  tab = open_show()
  expect certainty(tab) == "0"

  // The echo takes about 2.8 seconds to settle into the hull, and 7.3 more to make sure of.
  wait(6250ms)
  tab.click("Pause")
  halfway = certainty(tab) else "none"
  expect 45 <= (halfway.to_int() else 0) <= 55
  wait(20s)
  expect certainty(tab) == halfway
  tab.click("Play")
  wait(5s)
  expect certainty(tab) == "100"
}

test "the navigator's line counts the islands that have been found" {
  set_time_limit(120s)
  tab = open_show()
  wait_to_land(tab)
  expect status(tab) == "Landfall! 1 island found, eyes shut."
  wait_to_leave(tab)
  wait_to_land(tab)
  expect bound_for(tab) == "Good Dog Atoll"
  expect status(tab) == "Landfall! 2 islands found, eyes shut."
}
