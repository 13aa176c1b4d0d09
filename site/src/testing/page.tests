// What the tests share for driving the page and reading it back.
import test_tabs { BrowserTab, becomes_true, css, open_blank_tab, open_tab, wait }
import ../art/ink
import ../rules/islands { Island }
import ../rules/vector { Vector }
import ./game { tapping_place }

// Opening the page. Each way takes a quarter of a second.

// Every frame has to be painted, so a test has few of them.
fn with_few_frames(tab: BrowserTab) -> BrowserTab {
  tab.set_frame_rate(4)
  wait(250ms)
  tab
}

pub fn open_show() -> BrowserTab { with_few_frames(open_tab("/")) }

// The page draws a different seed this way, so the passengers fall differently.
pub fn open_show_at(width: Int, height: Int) -> BrowserTab {
  tab = open_blank_tab()
  tab.resize(width, height)
  tab.visit("/")
  with_few_frames(tab)
}

pub fn reload(tab: BrowserTab) {
  tab.reload()
  _ = with_few_frames(tab)
}

// Players' browsers hold these keys, so an island that's renamed has to keep its own.
pub const pennant_keys: List<Text> = [
  "pennant/mount_matinee", "pennant/good_dog_atoll", "pennant/breakfast_bay", "pennant/hush_rock",
  "pennant/plunge_point", "pennant/big_top",
]

// The page opens with the earlier islands' pennants saved.
pub fn open_at(island: Island) -> BrowserTab {
  tab = open_show()
  for key in pennant_keys[..Int(island)] { tab.store(:local, key, "found") }
  reload(tab)
  tab
}

// A tab's random numbers are seeded from its test's, so with these dice every tab sails alike.
pub data LoadedDice {}

pub LoadedDice is Random {
  fn below(self, n: Int) -> Int { n / 3 }
  forward bytes
}

// The seed that the page then draws for its voyage, which a test needs to play a twin of it. It's
// up to the test browser, so a new toolchain may change it. To find it again, `trace` the seed in
// `show.begin`, and run a test that has these dice. Its report says "logged  seed = 198706".
pub const loaded_seed = 198_706

// Keeping time by the player's clock.

// A tab, and when its page opened.
pub data Sitting { tab: BrowserTab, opened: Moment }

pub fn sit_down() -> Sitting {
  opened = Clock.now()
  Sitting { tab: open_show(), opened }
}

pub fn Sitting.until(self, time: Duration) { wait(@opened + time - Clock.now()) }

// Reading the words and the buttons.

pub fn status(tab: BrowserTab) -> Text { tab.texts(css(".navigator p")).join("") }

pub fn billed(tab: BrowserTab) -> Text { tab.texts(css(".banner h2")).join("") }

pub fn certainty(tab: BrowserTab) -> Text? { tab.attribute(css("progress"), "value") }

pub fn is_ashore(tab: BrowserTab) -> Bool { status(tab).starts_with("Landfall!") }

pub fn bound_for(tab: BrowserTab) -> Text { tab.texts(css(".booking b")).join("") }

pub fn standing(tab: BrowserTab) -> Text { tab.texts(css(".standing")).join("") }

// The small lines of Landfall!, once it has the banner.
pub fn landfall_lines(tab: BrowserTab) -> List<Text> {
  expect becomes_true(2s, () => billed(tab) == "Landfall!")
  tab.texts(css(".placard p"))
}

pub fn gloves_at_work(tab: BrowserTab) -> Int { tab.count(css(".working")) }

pub type Button = off | on | unavailable

// This is what a screen reader is told, and the styles go by the same attributes.
pub fn hurry(tab: BrowserTab) -> Button {
  match (tab.attribute("Hurry", "aria-pressed") else "unsaid", tab.is_disabled("Hurry")) {
    ("false", false) => :off
    ("true", false) => :on
    ("false", true) => :unavailable
    else => panic("Hurry is neither on, off nor unavailable")
  }
}

// Reading the picture.

pub fn sea() -> Text { css(".sea") }

pub fn ink_at(tab: BrowserTab, x: F64, y: F64) -> Text {
  color = tab.color_at(sea(), x, y)
  "#{color.r.hex(2)}{color.g.hex(2)}{color.b.hex(2)}"
}

pub fn is_sand(tab: BrowserTab, x: F64, y: F64) -> Bool { ink_at(tab, x, y) == ink.pale_gold }

// Whether an ink shows anywhere along a line of pixels.
pub fn has_ink(tab: BrowserTab, color: Str, from: Vector, to: Vector) -> Bool {
  List
    .filled_by(25, step => from + (to - from) * (F64(step) / 24.0))
    .any(it => ink_at(tab, it.x, it.y) == color)
}

// Playing.

pub fn tap_the_water(tab: BrowserTab) {
  tab.finger_down(sea(), tapping_place.x, tapping_place.y)
  tab.finger_up()
}

pub fn press_all(tab: BrowserTab, keys: Str) {
  for key in keys.chars { tab.press("{key}") }
}

pub fn press_often(tab: BrowserTab, key: Str, times: Int) {
  for _ in 0..times { tab.press(key) }
  wait(250ms)
}

pub fn wait_to_land(tab: BrowserTab) { expect becomes_true(90s, () => is_ashore(tab)) }

pub fn wait_to_leave(tab: BrowserTab) { expect becomes_true(7s, () => not is_ashore(tab)) }

// A recipe for each booking, and the time that it may take, for a page that has just opened.
pub fn meet_the_booking(tab: BrowserTab, island: Island) {
  wait(750ms)
  time_left = match island {
    :mount_matinee => {
      tap_the_water(tab)
      wait(3s)
      3s
    }
    :good_dog_atoll => {
      press_all(tab, "34")
      16s
    }
    :breakfast_bay => {
      press_all(tab, "12")
      wait(2s)
      tab.press("escape")
      11s
    }
    :hush_rock => {
      wait(9250ms)
      tap_the_water(tab)
      wait(750ms)
      2s
    }
    :plunge_point => {
      for (digits, pause) in [("24", 3s), ("4", 7s), ("13", 4s), ("1", 0s)] {
        press_all(tab, digits)
        wait(pause)
      }

      17s
    }
    :big_top => {
      press_all(tab, "1234")
      wait(1250ms)
      tab.press("escape")
      9750ms
    }
  }

  expect standing(tab) == "Booking open"
  expect becomes_true(time_left, () => standing(tab) == "Booking met")
}

pub fn ask_to_start_afresh(tab: BrowserTab, answer: Str) {
  tab.click(css(".programme-button"))
  tab.click("Start afresh")
  if answer == "escape" { tab.press(answer) } else { tab.click(answer) }
  tab.click("Close")
}
