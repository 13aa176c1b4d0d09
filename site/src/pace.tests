// Hurry and Pause, by the player's own clock.
import math { tau }
import test_tabs { BrowserTab, becomes_true, css, open_blank_tab, open_tab, wait }
import ./rules/vector { xy }
import ./testing/game { Game, desktop_game, step_of }
import ./testing/page {
  LoadedDice, Sitting, billed, bound_for, certainty, hurry, ink_at, is_ashore, is_sand,
  landfall_lines, loaded_seed, open_at, open_show, press_all, reload, sea, sit_down, standing,
  status, tap_the_water,
}

with test_tabs

// It comes about within a second of that time, either way.
fn Sitting.expect_at(self, time: Duration, has_come: fn() -> Bool) {
  @until(time - 1s)
  expect not has_come()
  expect becomes_true(2s, () => has_come())
}

test "Hurry brings the landfall and its pennant sooner, and ends there" {
  set_time_limit(120s)
  sitting = sit_down()
  tab = sitting.tab
  sitting.until(1s)
  tap_the_water(tab)
  sitting.until(17s)
  expect hurry(tab) == :off
  tab.click("Hurry")
  expect hurry(tab) == :on
  sitting.expect_at(20s, () => is_ashore(tab))
  expect landfall_lines(tab) == ["Mount Matinee, as indicated", "Loud cheers! The pennant is won."]
  expect hurry(tab) == :unavailable
  tab.press("h")
  expect hurry(tab) == :unavailable
  sitting.expect_at(26s, () => bound_for(tab) == "Good Dog Atoll")
  expect hurry(tab) == :off and tab.is_focused("Hurry")

  // An answer takes at least five seconds of readings.
  expect not becomes_true(5s, () => status(tab).contains("points"))
  tab.press("enter")
  expect hurry(tab) == :on
}

test "two seconds of Hurry save six, even if H is held down" {
  set_time_limit(120s)
  sitting = sit_down()
  tab = sitting.tab
  sitting.until(1s)
  tab.key_down("h")
  for _ in 0..each(0, 5) {
    wait(200ms)
    tab.key_repeat("h")
  }

  tab.key_up("h")
  sitting.until(3s)
  tab.press("h")
  expect billed(tab) == "Stir the Sea"
  sitting.expect_at(6s, () => billed(tab) == "One Calm Arm")
  sitting.expect_at(23s, () => is_ashore(tab))
  expect landfall_lines(tab)[1] == "A polite wave. No pennant was won."
}

// Left alone, the canoe has 12 seconds of its crossing to go by then.
fn hurry_at_17() -> Sitting {
  sitting = sit_down()
  sitting.until(17s)
  sitting.tab.press("h")
  sitting.until(18s)
  expect hurry(sitting.tab) == :on
  sitting
}

test "a tap turns Hurry off, and still wins the pennant" {
  set_time_limit(120s)
  sitting = hurry_at_17()
  tab = sitting.tab
  tap_the_water(tab)
  expect hurry(tab) == :off
  sitting.expect_at(19s, () => billed(tab) == "The Juggling Nuts")
  sitting.until(24s)
  expect standing(tab) == "Booking met"
  sitting.expect_at(26s, () => is_ashore(tab))
  expect landfall_lines(tab)[1] == "Loud cheers! The pennant is won."
}

fn expect_to_end_hurry(tab: BrowserTab, mischief: fn()) {
  tab.press("h")
  expect hurry(tab) == :on
  mischief()
  expect hurry(tab) == :off
}

test "a gesture's key or button, or an arrow key, turns Hurry off and takes effect" {
  set_time_limit(240s)
  tab = open_show()
  for index, label in ["Chop", "Roll", "Whirl", "Knock"] {
    for is_by_key in [true, false] {
      expect_to_end_hurry(tab, () => if is_by_key {
        tab.press("{index + 1}")
      } else {
        tab.click(label)
      })

      expect tab.texts(css(".working b")) == [label]
      tab.press("escape")
    }
  }

  for (key, place) in [
    ("down", "south-west"), ("right", "south-east"), ("up", "north-east"), ("left", "north-west"),
  ] {
    expect_to_end_hurry(tab, () => tab.press(key))
    for _ in 0..40 { tab.press(key) }
    expect tab.name_of(sea()).ends_with("The island lies {place}.")
  }
}

test "the mouse, Escape, a glove at work and a hand that was down all leave Hurry on" {
  set_time_limit(120s)
  tab = open_show()
  tab.press("3")
  tab.point_at(sea(), 180.0, 230.0)
  expect_to_end_hurry(tab, () => tab.pointer_down())
  tab.press("h")
  tab.point_at(sea(), 180.0, 630.0)
  tab.pointer_up()
  wait(500ms)
  expect tab.name_of(sea()).ends_with("The island lies south-west.")
  expect hurry(tab) == :on and tab.count(css(".working")) == 1
  tab.point_at(sea(), 900.0, 600.0)
  tab.right_click(sea())
  tab.press("escape")
  wait(250ms)
  expect hurry(tab) == :on and tab.count(css(".working")) == 0
}

test "Pause and the Programme stop a hurried show, which then goes on hurrying" {
  set_time_limit(120s)
  (stop, start) = each(("Pause", "Play"), ("Programme, 0 of 13 acts", "Close"))
  sitting = hurry_at_17()
  tab = sitting.tab
  stopped = waves(tab)
  tab.click(stop)
  if start == "Close" { tab.press("h") }
  sitting.until(28s)
  expect waves(tab) == stopped
  tab.click(start)
  expect hurry(tab) == :on
  sitting.expect_at(30s, () => is_ashore(tab))
}

fn waves(tab: BrowserTab) -> List<Text> {
  List.filled_by(40, step => ink_at(tab, 1200.0, 160.0 + 3.0 * F64(step)))
}

test "Hurry starts a paused show, but not at the beach" {
  set_time_limit(120s)
  sitting = sit_down()
  tab = sitting.tab
  sitting.until(17s)
  tab.click("Pause")
  sitting.until(27s)
  tab.click("Hurry")
  expect hurry(tab) == :on and tab.is_visible("Pause")
  sitting.expect_at(30s, () => is_ashore(tab))
  tab.click("Pause")
  tab.press("h")
  tab.press_in("Hurry", "enter")
  expect hurry(tab) == :unavailable and tab.is_visible("Play")
}

test "the press that turns Hurry off starts a paused show too" {
  tab = open_show()
  tab.press("h")
  tab.click("Pause")
  tab.press("h")
  expect hurry(tab) == :off and tab.is_visible("Pause")
}

test "H works as the capital that the Programme prints, but Ctrl+H is left to the browser" {
  tab = open_show()
  tab.press("ctrl+h")
  expect_to_end_hurry(tab, () => tab.press("shift+h"))
}

test "H does nothing in either dialog, nor if it's still held when they close" {
  tab = open_show()
  tab.click(css(".programme-button"))
  tab.click("Start afresh")
  tab.key_down("h")
  tab.click("Keep them")
  tab.click("Close")
  tab.key_repeat("h")
  tab.key_up("h")
  expect hurry(tab) == :off
}

test "Hurry belongs to its own tab, and isn't saved" {
  set_time_limit(120s)
  (one, other) = (open_show(), open_show())
  wait(500ms)
  one.press("h")
  wait(1s)
  expect hurry(one) == :on and hurry(other) == :off
  expect certainty(one) != "0" and certainty(other) == "0"
  expect one.stored_keys(:local).is_empty() and one.stored_keys(:session).is_empty()
  other.close()
  sitting = Sitting { tab: one, opened: Clock.now() }
  reload(one)
  expect hurry(one) == :off
  sitting.expect_at(29s, () => is_ashore(one))
}

test "a finger can press Hurry on a phone, either way up, and on a desktop" {
  tab = open_show()
  for (width, height) in [(320, 568), (568, 320), (800, 390), (1280, 800)] {
    tab.resize(width, height)
    expect_to_end_hurry(tab, () => tab.tap("Hurry"))
  }
}

test "a hurried landfall gets its six seconds at the beach, wherever in a frame it falls" {
  set_time_limit(120s)
  sitting = sit_down()
  tab = sitting.tab
  sitting.until(each(1000ms, 1250ms, 1500ms, 1750ms))
  tab.press("h")
  while not is_ashore(tab) { wait(250ms) }
  tab.press("h")
  wait(5750ms)
  expect is_ashore(tab)
  wait(250ms)
  expect not is_ashore(tab)
}

// The words, and the inks across the canoe and the water where its passengers fall.
fn sight_of(tab: BrowserTab) -> List<Text> {
  inks = List.filled_by(10 * 6, cell => {
    ink_at(tab, 480.0 + 41.0 * F64(cell % 10), 220.0 + 47.0 * F64(cell / 10))
  })

  [status(tab), billed(tab), standing(tab), certainty(tab) else "none"] + inks
}

// A plain model of Hurry's pace, which says how far a hurried tab should have got.
fn Game.hurry_for(edit self, beats: Int) {
  for _ in 0..beats {
    for _ in 0..4 {
      @tick()
      if @voyage.landfalls > 0 or @voyage.billing.is_being_read() { break }
    }
  }
}

// Runs as few frames as will bring a tab that isn't hurried to this very tick.
fn Sitting.catch_up(self, tick: Int) {
  for rate in [4, 20, 100] {
    @tab.set_frame_rate(rate)
    while Clock.now() + 1s / rate <= @opened + 1s * tick / 60 + 5ms { wait(1s / rate) }
  }
}

// What's seen at the same ticks of a stormy crossing, and then what it won.
fn stormy_crossing(is_hurried: Bool) -> List<List<Text>> {
  sitting = Sitting { opened: Clock.now(), tab: open_tab("/", browser: "{is_hurried}") }
  tab = sitting.tab
  tab.set_frame_rate(4)
  wait(250ms)
  var sights = List<List<Text>>(), twin = desktop_game(loaded_seed)
  twin.play(15)
  while not is_ashore(tab) {
    sights.push(sight_of(tab))
    if sights.size == 1 {
      press_all(tab, "1234")
      twin.demonstrate([:chop, :roll, :whirl, :knock])
    } else if sights.size == 11 {
      tab.press("left")
      twin.voyage.push_island(step_of(:left))
    } else if sights.size == 24 {
      tap_the_water(tab)
      twin.tap_the_water()
    }

    if is_hurried and hurry(tab) == :off { tab.press("h") }
    twin.hurry_for(45)
    if is_hurried { wait(750ms) } else { sitting.catch_up(twin.voyage.sea.tick) }
  }

  sights.push(landfall_lines(tab) + tab.stored_keys(:local).sorted())
  tab.close()
  sights
}

test "the same mischief makes the same crossing, hurried or not" with Random = LoadedDice {} {
  set_time_limit(300s)
  (usual, hurried) = (stormy_crossing(false), stormy_crossing(true))
  expect usual.size == hurried.size and usual.size >= 30
  for look, sight in usual { expect hurried[look] == sight }
  expect usual.last()?.has("pennant/mount_matinee") == true
}

test "a frame that comes late is hurried just as much" {
  set_time_limit(120s)
  (usual, hurried) = (open_tab("/"), open_tab("/"))
  for tab in [usual, hurried] { tab.set_frame_rate(1) }
  wait(2s)
  hurried.press("h")
  wait(6s)
  hurried.click("Pause")
  wait(18s)
  expect certainty(usual) != "0" and certainty(usual) != "100"
  expect certainty(hurried) == certainty(usual)
}

// A bill, and when the player saw it come and go.
data Reading { title: Text, start: Duration, end: Duration }

// Looks at the banner ten times a second until the landfall. Hurry stays as it is until then.
fn Sitting.read_bills(self) -> List<Reading> {
  var readings = List<Reading>()
  button = hurry(@tab)
  @tab.set_frame_rate(10)
  while not is_ashore(@tab) {
    expect hurry(@tab) == button
    (title, now) = (billed(@tab), Clock.now() - @opened)
    if readings.last()?.title != title { readings.push(Reading { title, start: now, end: now }) }
    readings[readings.size - 1].end = now + 100ms
    wait(100ms)
  }

  readings.filter(it => it.title != "" and it.title != "Stir the Sea")
}

fn Sitting.is_about(self, time: Duration, leeway: Duration = 1s) -> Bool {
  time - leeway <= Clock.now() - @opened <= time + leeway
}

test "a hurried One Calm Arm stays for two seconds, and the show then hurries again" {
  set_time_limit(120s)
  sitting = sit_down()
  sitting.until(1s)
  sitting.tab.press("h")
  [arm] = sitting.read_bills() else panic("an undisturbed crossing has one bill")
  expect arm.title == "One Calm Arm" and 3s <= arm.start <= 5s
  expect 2s <= arm.end - arm.start <= 2300ms
  expect sitting.is_about(9s)
}

fn bills_of_a_storm(keys: Str, landfall: Duration, leeway: Duration) -> List<Reading> {
  sitting = sit_down()
  sitting.until(1s)
  press_all(sitting.tab, keys)
  readings = sitting.read_bills()
  expect sitting.is_about(landfall, leeway: leeway)
  sitting.tab.close()
  readings
}

test "a hurried storm has the same bills, and each can be read" with Random = LoadedDice {} {
  set_time_limit(600s)
  hurried = bills_of_a_storm("1234h", 26s, 3s)
  expect hurried.size >= 10 and hurried.all(it => it.end - it.start >= 1600ms)
  expect hurried.map(it => it.title) == bills_of_a_storm("1234", 38s, 1s).map(it => it.title)
}

test "a gesture that's begun before Hurry raises its own rhythm, and no other" {
  set_time_limit(240s)
  (act, turns, corner) =
    each(("spinning_dogs", 1.0, xy(60.0, 60.0)), ("flying_hens", 5.0, xy(50.0, 0.0)))
  tab = open_at(:good_dog_atoll)
  wait(750ms)
  tab.set_frame_rate(20)
  for step in 0..=80 {
    angle = tau * turns * F64(step) / 20.0
    tab.point_at(sea(), 250.0 + corner.x * angle.cos(), 480.0 + corner.y * angle.sin())
    if step == 0 {
      tab.pointer_down()
      tab.press("h")
    }

    wait(50ms)
  }

  tab.pointer_up()
  tab.set_frame_rate(4)
  wait(1s)
  found = tab.stored_keys(:local)
  expect found.has("programme/{act}") and not found.any(key => key.contains("pig"))
  expect hurry(tab) == :on and (standing(tab) == "Booking open" or act == "flying_hens")
}

// Left alone, the canoe lands at 29 seconds.
test "Hurry waits for the last finger to leave the water, whether it lifts or is interrupted" {
  set_time_limit(120s)
  sitting = sit_down()
  tab = sitting.tab
  sitting.until(16s)
  for finger in [1, 2] {
    tab.finger_down(sea(), 200.0 * F64(finger), 650.0, finger: finger)
  }

  tab.press("h")
  tab.finger_up(finger: 1)
  sitting.until(23s)
  expect hurry(tab) == :on and not is_ashore(tab)
  if each(true, false) { tab.finger_up(finger: 2) } else { tab.cancel_touch() }
  expect becomes_true(4s, () => is_ashore(tab))
}

test "a hand that holds the island slows nothing" {
  set_time_limit(120s)
  sitting = sit_down()
  sitting.until(1s)
  sitting.tab.point_at(sea(), 180.0, 230.0)
  sitting.tab.pointer_down()
  sitting.tab.press("h")
  sitting.expect_at(4s, () => billed(sitting.tab) == "One Calm Arm")
}

test "with reduced motion, the show is a still poster until it's stirred" {
  tab = open_blank_tab()
  tab.set_reduced_motion(true)
  tab.visit("/")
  wait(100ms)
  expect tab.is_visible("Play") and is_sand(tab, 180.0, 255.0)
  tab.click("Chop")
  expect tab.is_visible("Pause")
}
