import test_tabs { BrowserTab, becomes_true, css, wait }
import ./art/ink
import ./rules/vector { Vector, toward, xy }
import ./testing/page {
  billed, certainty, has_ink, ink_at, is_ashore, is_sand, open_show, open_show_at, press_often, sea,
  status,
}

with test_tabs

test "the sky is gold and the sea is blue" {
  tab = open_show()
  expect tab.color_at(sea(), 20.0, 20.0).r > 240
  expect [640.0, 646.0, 652.0].any(y => tab.color_at(sea(), 20.0, y).b > 130)
}

test "left alone, the navigator points at the island, and the canoe comes round and lands" {
  set_time_limit(120s)
  tab = open_show()
  expect tab.name_of(sea()) == "A crowded double canoe heads east. The island lies north-west."
  expect status(tab) == "The navigator feels for the island's echo."
  expect becomes_true(12s, () => status(tab) == "The navigator points north-west.")
  expect becomes_true(2s, () => billed(tab) == "One Calm Arm")
  expect becomes_true(25s, () => status(tab) == "Landfall! 1 island found, eyes shut.")
  expect billed(tab) == "Landfall!"
  expect tab.name_of(sea())
    == "A crowded double canoe heads north-west. The island lies north-west."
}

test "mischief delays the answer, which is right once the sea has settled" {
  set_time_limit(120s)
  tab = open_show()
  tab.click("Chop")
  tab.press("2")
  expect becomes_true(8s, () => billed(tab) == "Ham and Eggs")
  tab.click("Roll")
  wait(8s)
  expect status(tab) == "The navigator waits out your uproar."
  expect becomes_true(15s, () => status(tab) == "The navigator points north-west.")
}

test "an island that's carried while the show is paused is drawn where it goes" {
  tab = open_show()
  tab.point_at(sea(), 180.0, 230.0)
  tab.pointer_down()
  tab.press_in("Pause", "enter")
  tab.point_at(sea(), 180.0, 630.0)
  tab.pointer_up()
  wait(500ms)
  expect tab.is_visible("Play") and tab.name_of(sea()).ends_with("The island lies south-west.")
  expect is_sand(tab, 180.0, 655.0) and not is_sand(tab, 180.0, 255.0)
}

fn inks_all_over(tab: BrowserTab) -> List<Text> {
  List.filled_by(12 * 12, cell => {
    ink_at(tab, 20.0 + 37.0 * F64(cell % 12), 70.0 + 23.0 * F64(cell / 12))
  })
}

type Ending = hold | lift | interrupt

test "whatever a finger does during a pause, the picture is what a fresh painting would be" {
  set_time_limit(120s)
  start = each(xy(80.0, 112.0), xy(380.0, 310.0))
  tab = open_show_at(480, 515)
  tab.finger_down(sea(), start.x, start.y)
  expect tab.count(css(".carrying")) == (if start.x < 100.0 { 1 } else { 0 })
  wait(250ms)
  tab.finger_move(sea(), start.x + 60.0, start.y - 13.0)
  wait(250ms)
  tab.press_in("Pause", "enter")
  tab.finger_move(sea(), 60.0, 300.0)
  match each(Ending.all) {
    :hold => {}
    :lift => tab.finger_up()
    :interrupt => tab.cancel_touch()
  }

  wait(250ms)
  shown = inks_all_over(tab)

  // A wider sea moves nothing, and has to be painted.
  for width in [481, 480] {
    tab.resize(width, 515)
    wait(250ms)
  }

  expect tab.is_visible("Play") and inks_all_over(tab) == shown
}

test "the page fits a phone, either way up" {
  tab = open_show()
  for (width, height) in [(390, 800), (320, 568), (800, 390)] {
    tab.resize(width, height)
    wait(250ms)
    pause = tab.bounding_box("Pause")
    expect not tab.overflows_horizontally(css("html")) and pause.y + pause.height <= F64(height)
  }
}

test "on the narrowest phone, Pause is on the same row as the other buttons" {
  tab = open_show_at(320, 568)
  expect tab.bounding_box("Pause").y == tab.bounding_box("Chop").y
}

test "the picture doesn't jump when the navigator's line gets shorter" {
  tab = open_show_at(1000, 600)
  before = tab.bounding_box(sea())
  tab.click("Knock")
  wait(500ms)
  expect status(tab) == "The navigator waits out your uproar."
  expect tab.bounding_box(sea()) == before
}

test "on a phone on its side, a bill doesn't hide the island" {
  set_time_limit(120s)
  tab = open_show_at(568, 320)
  tab.click("Knock")
  wait(3s)
  placard = tab.bounding_box(css(".placard"))
  expect billed(tab) == "The Juggling Nuts"
  expect has_ink(tab, ink.pale_gold, xy(36.0, 58.0), xy(60.0, 58.0))
  expect placard.y + placard.height < tab.bounding_box(sea()).y + 58.0
}

test "on a phone that's only watched, the invitation doesn't hide the second island" {
  set_time_limit(120s)
  tab = open_show_at(390, 835)
  wait(58s)
  (picture, placard) = (tab.bounding_box(sea()), tab.bounding_box(css(".placard")))
  expect billed(tab) == "Stir the Sea"
  expect has_ink(tab, ink.pale_gold, xy(20.0, 587.0), xy(100.0, 587.0))
  expect not (placard.y <= picture.y + 587.0 <= placard.y + placard.height)
}

test "in a narrower window the island stays in view, and the meter and the programme are kept" {
  set_time_limit(120s)
  tab = open_show()
  tab.finger_down(sea(), 300.0, 480.0)
  tab.finger_up()
  wait(7s)
  tab.click("Pause")
  before = certainty(tab)
  expect before != "0" and tab.is_visible("Programme, 1 of 13 acts")

  tab.resize(390, 800)
  wait(250ms)
  expect certainty(tab) == before and tab.is_visible("Programme, 1 of 13 acts")
  expect has_ink(tab, ink.pale_gold, xy(22.0, 200.0), xy(22.0, 320.0))
}

// The canoe is at about (735, 432) by then, and the island at (185, 231).
test "the course is drawn from the canoe toward the island, once the arm is up" {
  set_time_limit(120s)
  tab = open_show()
  (from, to) = (xy(430.0, 320.0), xy(330.0, 284.0))
  wait(9s)
  expect not has_ink(tab, ink.paper, from, to)
  wait(3s)
  expect has_ink(tab, ink.paper, from, to)
}

// How many degrees from `way` a finger is seen, going round a knuckle at a finger's length. Nothing
// else there is the color of skin, since the hand has a halo behind it.
fn finger_sightings(tab: BrowserTab, knuckle: Vector, way: Vector) -> List<Int> {
  List.filled_by(61, step => 2 * step - 60).filter(degrees => {
    tip = knuckle + toward(way.angle() + F64(degrees).to_radians()) * 17.0
    ink_at(tab, tip.x, tip.y) == ink.tan
  })
}

// The knuckles were read from screenshots. The canoe is at about (735, 432) in each.
test "the navigator's finger is drawn pointing from the canoe to the island, wherever that is" {
  set_time_limit(120s)
  (island, knuckle) = each(
    (xy(185.0, 231.0), xy(670.0, 424.0)),
    (xy(1100.0, 210.0), xy(733.0, 422.0)),
    (xy(1000.0, 630.0), xy(620.0, 361.0)),
    (xy(400.0, 630.0), xy(543.0, 335.0)),
  )
  way = island - xy(735.0, 432.0)
  tab = open_show()
  tab.point_at(sea(), 185.0, 231.0)
  tab.pointer_down()
  tab.point_at(sea(), island.x, island.y)
  tab.pointer_up()
  wait(8s)
  expect not finger_sightings(tab, knuckle, way).has(0)

  expect becomes_true(7s, () => billed(tab) == "One Calm Arm")
  sightings = finger_sightings(tab, knuckle, way)
  expect sightings.has(0) and sightings.all(degrees => degrees.abs() <= 8)
}

// These are measured from the middle of the face, on the first crossing's course.
const navigator_inks: List<(F64, F64, Text)> = [
  (-11.0, -2.0, ink.tan), (-6.0, -9.0, ink.tan), (-5.0, 4.0, ink.tan), (9.0, 1.0, ink.tan),
  (8.0, 12.0, ink.paper), (16.0, -5.0, ink.paper),
  // The arm's root, and the cape round it.
  (-21.0, -15.0, ink.tan), (-22.0, -6.0, ink.red), (-22.0, 1.0, ink.red), (-23.0, 5.0, ink.red),
]

// The faces were read from screenshots.
test "the navigator's whole face shows, and the arm rises from the navigator's own shoulder" {
  set_time_limit(120s)
  tab = open_show()
  for (delay, face) in [(18750ms, xy(853.0, 331.0)), (9s, xy(698.0, 295.0))] {
    wait(delay)
    expect navigator_inks.map(((x, y, _)) => (x, y, ink_at(tab, face.x + x, face.y + y)))
      == navigator_inks
  }
}

test "the pigs are drawn on deck, and a roll inks the open water gold" {
  set_time_limit(120s)
  tab = open_show()
  (from, to) = (xy(1100.0, 500.0), xy(1100.0, 690.0))
  expect has_ink(tab, ink.pink, xy(650.0, 400.0), xy(730.0, 400.0))
  expect not has_ink(tab, ink.gold, from, to)
  tab.click("Roll")
  wait(2500ms)
  expect has_ink(tab, ink.gold, from, to)
}

// Whether a pig sits in a pool of pale water, somewhere in the band of sea that starts at this row.
fn has_swimming_pig(tab: BrowserTab, top: F64) -> Bool {
  List
    .filled_by(20 * 5, cell => xy(520.0 + 20.0 * F64(cell % 20), top + 15.0 * F64(cell / 20)))
    .any(it => {
      ink_at(tab, it.x, it.y) == ink.pink and has_ink(tab, ink.pale_blue, it, it + xy(0.0, 48.0))
    })
}

const water_to_port = 150.0
const water_to_starboard = 560.0

test "pigs are drawn in the water on both sides of the canoe, and then all three back on deck" {
  set_time_limit(120s)
  tab = open_show()
  var unseen: List<F64> = [water_to_port, water_to_starboard]
  expect not unseen.any(side => has_swimming_pig(tab, side))
  tab.click("Roll")
  wait(4s)
  tab.click("Roll")
  expect becomes_true(5s, () => billed(tab) == "The Salt Pork Plunge")
  for _ in 0..6 {
    wait(500ms)
    unseen.retain(side => not has_swimming_pig(tab, side))
  }

  expect unseen.is_empty()

  expect becomes_true(10s, () => status(tab) == "The navigator feels for the island's echo.")
  wait(4s)
  expect not has_swimming_pig(tab, water_to_port) and not has_swimming_pig(tab, water_to_starboard)
  for berth in [xy(680.0, 350.0), xy(770.0, 392.0), xy(840.0, 358.0)] {
    expect has_ink(tab, ink.pink, berth - xy(12.0, 0.0), berth + xy(12.0, 0.0))
  }
}

test "on an upright phone, a coconut that goes over the bows bobs inside the picture" {
  set_time_limit(120s)
  tab = open_show_at(390, 879)
  edge = tab.bounding_box(sea()).width - 1.0
  var sightings = 0
  for look in 0..18 {
    if look % 8 == 0 { tab.click("Knock") }
    wait(500ms)
    expect not has_pool_off_the_bows(tab, edge)
    if has_pool_off_the_bows(tab, edge - 16.0) { sightings += 1 }
  }

  expect sightings > 0
}

fn has_pool_off_the_bows(tab: BrowserTab, x: F64) -> Bool {
  has_ink(tab, ink.pale_blue, xy(x, 400.0), xy(x, 496.0))
}

// The red pixels of the title along one row, with their inks, while nothing is near it.
fn title_marks(tab: BrowserTab, y: F64) -> List<(Vector, Text)> {
  width = tab.bounding_box(sea()).width
  List
    .filled_by(200, step => xy(width * F64(step) / 200.0, y))
    .filter(it => {
      color = tab.color_at(sea(), it.x, it.y)
      color.r > 200 and color.g < 100
    })
    .map(it => (it, ink_at(tab, it.x, it.y)))
}

fn hidden_marks(tab: BrowserTab, marks: [(Vector, Text)]) -> Int {
  marks.count(((at, color)) => ink_at(tab, at.x, at.y) != color)
}

test "an undisturbed crossing keeps its time, and the sail doesn't hide the title" {
  set_time_limit(120s)
  tab = open_show()
  marks = title_marks(tab, 70.0)
  expect marks.size >= 40
  wait(9250ms)
  expect status(tab) == "The navigator feels for the island's echo."
  wait(1500ms)
  expect status(tab) == "The navigator points north-west."
  wait(17s)
  expect hidden_marks(tab, marks) == 0 and not is_ashore(tab)
  wait(2s)
  expect status(tab) == "Landfall! 1 island found, eyes shut."
}

test "on a phone, the title stays whole as the canoe sails up to an island on the horizon" {
  set_time_limit(120s)
  (width, height) = each((320, 568), (390, 568), (800, 402))
  tab = open_show()
  tab.resize(width, height)
  wait(250ms)
  marks = title_marks(tab, 0.13 * tab.bounding_box(sea()).height)
  expect marks.size >= 20
  press_often(tab, "up", 10)
  var looks = 0
  while not is_ashore(tab) {
    if billed(tab) == "" {
      expect hidden_marks(tab, marks) == 0
      looks += 1
    }

    wait(3s)
  }

  expect looks >= 5
}

test "random use never breaks the page" {
  set_time_limit(240s)
  tab = open_show()
  tab.resize(480, 480)
  tab.run_random_steps(25)
}
