// Fingers and the mouse, in the water and on the island.
import test_tabs { BrowserTab, becomes_true, css, wait }
import ./testing/page {
  billed, is_ashore, is_sand, open_show, open_show_at, sea, sit_down, standing, status,
}

with test_tabs

// Drags the pointer along a path through the water for a second and a half.
fn trace_path(tab: BrowserTab, path: fn(F64) -> (F64, F64)) {
  tab.set_frame_rate(20)
  for step in 0..=30 {
    (x, y) = path(F64(step) / 20.0)
    tab.point_at(sea(), x, y)
    if step == 0 { tab.pointer_down() }
    wait(50ms)
  }

  tab.pointer_up()
  tab.set_frame_rate(4)
}

test "a quick scribble bounces the hens" {
  set_time_limit(120s)
  tab = open_show()
  expect billed(tab) == "Stir the Sea"
  trace_path(tab, t => (250.0 + 60.0 * (t * 22.0).sin(), 480.0))
  expect becomes_true(2s, () => billed(tab) == "The Flying Hendinis")
}

test "a slow drag, even through the banner, sends the pigs sliding" {
  set_time_limit(120s)
  tab = open_show()
  trace_path(tab, t => (500.0 + 150.0 * t, 620.0))
  expect becomes_true(3s, () => billed(tab) == "The Gliding Hams")
}

test "circles set the dogs spinning" {
  set_time_limit(120s)
  tab = open_show()
  trace_path(tab, t => (250.0 + 60.0 * (t * 8.0).cos(), 480.0 + 60.0 * (t * 8.0).sin()))
  expect becomes_true(2s, () => billed(tab) == "The Endless Tail")
}

test "a tap makes the coconuts jump, and the banner goes when they've done" {
  tab = open_show()
  tab.finger_down(sea(), 300.0, 480.0)
  tab.finger_up()
  expect becomes_true(2s, () => billed(tab) == "The Juggling Nuts")
  expect becomes_true(5s, () => billed(tab) == "")
}

test "on a phone, a tap that slips a little still makes the coconuts jump" {
  set_time_limit(120s)
  tab = open_show_at(390, 800)
  tab.finger_down(sea(), 60.0, 530.0)
  tab.finger_move(sea(), 60.0, 535.0)
  tab.finger_up()
  wait(2s)
  expect billed(tab) == "The Juggling Nuts"
}

test "on a phone on its side, a slow drag down the sea sends the pigs sliding" {
  set_time_limit(120s)
  tab = open_show_at(800, 340)
  trace_path(tab, t => (300.0, 55.0 + 140.0 * t))
  wait(1500ms)
  expect billed(tab) == "The Gliding Hams"
}

test "the island goes where it's dragged, raising no swell, and is found there" {
  set_time_limit(120s)
  tab = open_show()
  expect is_sand(tab, 180.0, 255.0) and not is_sand(tab, 180.0, 655.0)
  tab.point_at(sea(), 180.0, 230.0)
  tab.pointer_down()
  tab.point_at(sea(), 180.0, 630.0)
  tab.pointer_up()
  tab.point_at(sea(), 1100.0, 300.0)
  wait(500ms)
  expect is_sand(tab, 180.0, 655.0) and not is_sand(tab, 180.0, 255.0)
  expect status(tab) == "The navigator feels for the island's echo."
  expect becomes_true(15s, () => status(tab) == "The navigator points south-west.")
}

test "an island dropped off the bows is no landfall until the navigator points at it" {
  set_time_limit(120s)
  tab = open_show()
  wait(10750ms)
  tab.point_at(sea(), 180.0, 230.0)
  tab.pointer_down()
  tab.point_at(sea(), 1000.0, 430.0)
  tab.pointer_up()
  expect not becomes_true(5s, () => is_ashore(tab) or billed(tab) == "Landfall!")
  expect becomes_true(14s, () => status(tab) == "The navigator points east.")
  expect becomes_true(
    15s,
    () => status(tab) == "Landfall! 1 island found, eyes shut." and billed(tab) == "Landfall!",
  )
}

test "an island dragged past the bows stays in the hand" {
  set_time_limit(120s)
  tab = open_show()
  wait(19750ms)
  tab.set_frame_rate(20)
  tab.point_at(sea(), 180.0, 230.0)
  tab.pointer_down()
  for step in 1..=20 {
    tab.point_at(sea(), 180.0 + 46.0 * F64(step), 230.0 + 18.5 * F64(step))
    wait(50ms)
  }

  tab.pointer_up()
  tab.set_frame_rate(4)
  wait(250ms)
  expect not is_ashore(tab) and is_sand(tab, 1100.0, 625.0)
  expect tab.name_of(sea()).ends_with("The island lies south-east.")
  expect becomes_true(18s, () => status(tab) == "The navigator points south-east.")
}

type Hold = mouse | interrupted_touch

test "the canoe waits off a held island, and lands when it's let go" {
  set_time_limit(120s)
  hold = each(Hold.all)
  tab = open_show()
  wait(750ms)
  tab.point_at(sea(), 180.0, 230.0)
  if hold == :mouse { tab.pointer_down() } else { tab.finger_down(sea(), 180.0, 230.0) }
  expect not becomes_true(44s, () => is_ashore(tab))
  expect status(tab) == "The navigator points north-west." and tab.count(css(".carrying")) == 1
  if hold == :mouse { tab.pointer_up() } else { tab.cancel_touch() }
  expect becomes_true(2s, () => status(tab) == "Landfall! 1 island found, eyes shut.")
}

test "a touch that's interrupted lets go of the island" {
  tab = open_show()
  tab.finger_down(sea(), 180.0, 230.0)
  expect tab.count(css(".carrying")) == 1
  tab.cancel_touch()
  wait(500ms)
  expect tab.count(css(".carrying")) == 0 and is_sand(tab, 180.0, 255.0)
}

test "a click with Ctrl doesn't pick the island up" {
  tab = open_show()
  tab.key_down("ctrl")
  tab.point_at(sea(), 180.0, 230.0)
  tab.pointer_down()
  expect tab.count(css(".carrying")) == 0
}

test "at the beach, a click on the island is a knock, whose act is saved but meets no booking" {
  set_time_limit(120s)
  sitting = sit_down()
  tab = sitting.tab
  sitting.until(30s)
  tab.point_at(sea(), 185.0, 231.0)
  tab.pointer_down()
  expect is_ashore(tab) and tab.count(css(".carrying")) == 0
  tab.pointer_up()
  sitting.until(30500ms)
  expect billed(tab) == "Landfall!"
  expect becomes_true(1s, () => billed(tab) == "The Juggling Nuts")
  while is_ashore(tab) {
    expect standing(tab) == "Booking missed"
    wait(250ms)
  }

  expect tab.stored_keys(:local) == ["programme/jumping_coconuts"]
}
