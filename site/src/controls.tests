// Hurry, by the player's own clock.
import test_tabs { BrowserTab, becomes_true, css, wait }
import ./app { billed, open_show, sea, status }
import ./itinerary { bound_for, landfall_lines, standing }
import ./programme { reload, tap_the_water }

with test_tabs

// A tab, and when its page opened.
data Sitting { tab: BrowserTab, opened: Moment }

fn sit_down() -> Sitting {
  opened = Clock.now()
  Sitting { tab: open_show(), opened }
}

fn Sitting.until(self, time: Duration) { wait(@opened + time - Clock.now()) }

// The ticket's times may be a second out.
fn Sitting.expect_at(self, time: Duration, has_come: fn() -> Bool) {
  @until(time - 1s)
  expect not has_come()
  expect becomes_true(2s, () => has_come())
}

fn is_ashore(tab: BrowserTab) -> Bool { status(tab).starts_with("Landfall!") }

test "case 2: two seconds of Hurry save six, even if H is held down" {
  set_time_limit(120s)
  sitting = sit_down()
  tab = sitting.tab
  sitting.until(1s)
  tab.key_down("h")
  for _ in 0..each(0, 5) {
    wait(200ms)
    tab.key_repeat("h")
  }

  tab.key_up("h")
  sitting.until(3s)
  tab.press("h")
  expect billed(tab) == "Stir the Sea"
  sitting.expect_at(6s, () => billed(tab) == "One Calm Arm")
  sitting.expect_at(23s, () => is_ashore(tab))
  expect landfall_lines(tab)[1] == "A polite wave. No pennant was won."
}

test "a hurried landfall gets its six seconds at the beach, wherever in a frame it falls" {
  set_time_limit(120s)
  sitting = sit_down()
  tab = sitting.tab
  sitting.until(each(1000ms, 1250ms, 1500ms, 1750ms))
  tab.press("h")
  while not is_ashore(tab) { wait(250ms) }
  tab.press("h")
  wait(5750ms)
  expect is_ashore(tab)
  wait(250ms)
  expect not is_ashore(tab)
}
