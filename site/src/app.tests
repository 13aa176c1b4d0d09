// The show from end to end. Each part's own tests are beside it, and share the helpers in testing/.
import test_tabs { becomes_true, css, wait }
import ./testing/page {
  billed, bound_for, is_ashore, landfall_lines, open_show, sea, sit_down, standing, status,
}

with test_tabs

test "left alone, the navigator points at the island, and the canoe comes round and lands" {
  set_time_limit(120s)
  tab = open_show()
  expect tab.name_of(sea()) == "A crowded double canoe heads east. The island lies north-west."
  expect status(tab) == "The navigator feels for the island's echo."
  expect becomes_true(12s, () => status(tab) == "The navigator points north-west.")
  expect becomes_true(2s, () => billed(tab) == "One Calm Arm")
  expect becomes_true(25s, () => status(tab) == "Landfall! 1 island found, eyes shut.")
  expect billed(tab) == "Landfall!"
  expect tab.name_of(sea())
    == "A crowded double canoe heads north-west. The island lies north-west."
}

test "README.md's example wins the first pennant" {
  set_time_limit(120s)
  sitting = sit_down()
  tab = sitting.tab
  expect tab.has_text(css("footer"), "Mount Matinee Make the coconuts jump, with nobody overboard.")
  sitting.until(3s)
  tab.point_at(sea(), 700.0, 620.0)
  tab.pointer_down()
  tab.pointer_up()
  expect becomes_true(2s, () => billed(tab) == "The Juggling Nuts")
  expect standing(tab) == "Booking open"
  sitting.until(9s)
  expect standing(tab) == "Booking met"
  sitting.until(27s)
  expect becomes_true(6s, () => is_ashore(tab))
  expect landfall_lines(tab)[1] == "Loud cheers! The pennant is won."
  expect becomes_true(6s, () => bound_for(tab) == "Good Dog Atoll")
}

test "mischief delays the answer, which is right once the sea has settled" {
  set_time_limit(120s)
  tab = open_show()
  tab.click("Chop")
  tab.press("2")
  expect becomes_true(8s, () => billed(tab) == "Ham and Eggs")
  tab.click("Roll")
  wait(8s)
  expect status(tab) == "The navigator waits out your uproar."
  expect becomes_true(15s, () => status(tab) == "The navigator points north-west.")
}

test "random use never breaks the page" {
  set_time_limit(240s)
  tab = open_show()
  tab.resize(480, 480)
  tab.run_random_steps(25)
}
