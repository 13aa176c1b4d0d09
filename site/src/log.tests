// The navigator's line and the meter.
import test_tabs { wait }
import ./testing/page { certainty, open_show }

with test_tabs

test "the meter fills as the navigator listens, and stops while the show is paused" {
  tab = open_show()
  expect certainty(tab) == "0"

  // The echo takes about 2.8 seconds to settle into the hull, and 7.3 more to make sure of.
  wait(6250ms)
  tab.click("Pause")
  halfway = certainty(tab) else "none"
  expect 45 <= (halfway.to_int() else 0) <= 55
  wait(20s)
  expect certainty(tab) == halfway
  tab.click("Play")
  wait(5s)
  expect certainty(tab) == "100"
}
