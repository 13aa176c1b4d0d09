// What the page's words do to the picture, on every size of screen.
import json
import test_tabs { BrowserTab, becomes_true, css, wait }
import ./art/ink
import ./rules/islands { Island }
import ./rules/vector { xy }
import ./testing/page {
  billed, certainty, has_ink, ink_at, landfall_lines, meet_the_booking, open_at, open_show,
  open_show_at, press_all, reload, sea, standing, status, wait_to_land,
}

with test_tabs

// A window on each side of every width at which the styles change. larger-type.mjs reads these too.
const edges_text: Str = embed "../../test/width-edges.json"
const edges = json.try_decode<List<(Int, Int)>>(edges_text) else panic("it's a list of sizes")

// Those, phones both ways up, and desktops.
const screens: List<(Int, Int)> = (
  edges + [
    (320, 480), (320, 568), (340, 600), (360, 560), (390, 664), (390, 844), (568, 320), (667, 331),
    (800, 390), (844, 390), (960, 520), (1000, 600), (1920, 1080),
  ]
).sorted()

const styles: Str = embed "../style.css"

test "the windows at the edges are on each side of just the widths that the styles name" {
  queries = styles.lines().filter(line => line.trim().starts_with("@media")).join(" ")
  words = queries.replace("(", " ").replace(")", " ")
  named = words.split(' ').list().filter_map(word => word.strip_suffix("px")?.to_int())
  expect Set.of(named).size == edges.size / 2
  for pair in edges.chunks(2) {
    (below, above) = (pair[0].0, pair[1].0)
    expect below + 1 == above and (named.has(below) or named.has(above))
  }
}

// No time passes here.
fn on_every_screen(tab: BrowserTab, look: fn()) {
  first = tab.bounding_box(css("main"))
  for (width, height) in screens {
    tab.resize(width, height)
    look()
  }

  tab.resize(first.width.to_int_clamped(), first.height.to_int_clamped())
}

fn picture_heights(tab: BrowserTab) -> List<F64> {
  var heights = List<F64>()
  on_every_screen(tab, () => {
    (picture, line) = (tab.bounding_box(sea()), tab.bounding_box(css(".navigator p")))
    meter = tab.bounding_box(css("progress"))
    expect picture.y + picture.height + 7.0 <= line.y and line.y + line.height <= meter.y
    expect meter.y + meter.height <= tab.bounding_box(css("main")).height
    expect not tab.overflows_horizontally(css("html, .navigator p"))
    heights.push(picture.height)
  })

  heights
}

test "the page fits a phone, either way up" {
  tab = open_show()
  for (width, height) in [(390, 800), (320, 568), (800, 390)] {
    tab.resize(width, height)
    wait(250ms)
    pause = tab.bounding_box("Pause")
    expect not tab.overflows_horizontally(css("html")) and pause.y + pause.height <= F64(height)
  }
}

test "in a narrower window the island stays in view, and the meter and the programme are kept" {
  set_time_limit(120s)
  tab = open_show()
  tab.finger_down(sea(), 300.0, 480.0)
  tab.finger_up()
  wait(7s)
  tab.click("Pause")
  before = certainty(tab)
  expect before != "0" and tab.is_visible("Programme, 1 of 13 acts")

  tab.resize(390, 800)
  wait(250ms)
  expect certainty(tab) == before and tab.is_visible("Programme, 1 of 13 acts")
  expect has_ink(tab, ink.pale_gold, xy(22.0, 200.0), xy(22.0, 320.0))
}

test "whatever the navigator is doing, its line fits, and the picture keeps its size" {
  set_time_limit(240s)
  tab = open_show_at(390, 568)
  heights = picture_heights(tab)
  tab.click("Knock")
  for words in ["uproar", "points", "Landfall"] {
    expect becomes_true(40s, () => status(tab).contains(words))
    expect picture_heights(tab) == heights
  }
}

// The words are whole, and in a strip of their own between the picture and the controls.
fn expect_a_legible_booking(tab: BrowserTab) {
  boxes = tab.bounding_boxes(css(".sea, .booking, .booking p, .navigator p, .gestures"))
  [picture, strip, request, state, line, buttons] = boxes else panic("a booking has two parts")
  expect picture.y + picture.height + 7.0 <= strip.y
    and strip.y + strip.height <= min(line.y, buttons.y)
  expect not request.overlaps(state)
    and not tab.overflows_horizontally(css("html, .booking, .booking p"))
  for words in [request, state] {
    expect strip.y <= words.y and words.y + words.height <= strip.y + strip.height
    expect strip.x <= words.x and words.x + words.width <= strip.x + strip.width
  }
}

test "each booking can be read whole, open, met or spoiled, and the picture keeps its size" {
  set_time_limit(600s)
  island = each(Island.all)
  first = open_show()
  heights = picture_heights(first)
  first.close()

  tab = open_at(island)
  expect picture_heights(tab) == heights
  on_every_screen(tab, () => expect_a_legible_booking(tab))
  if island != :hush_rock {
    press_all(tab, "1234")
    expect becomes_true(10s, () => standing(tab).contains("spoiled"))
    on_every_screen(tab, () => expect_a_legible_booking(tab))
    expect picture_heights(tab) == heights
  }

  // The small screens have moved the island, and the bookings' recipes count on its first place.
  reload(tab)
  meet_the_booking(tab, island)
  on_every_screen(tab, () => expect_a_legible_booking(tab))
  expect picture_heights(tab) == heights
}

fn expect_seven_whole_buttons_in_company(tab: BrowserTab, width: Int, height: Int) {
  tab.resize(width, height)
  buttons = tab.bounding_boxes(css("footer button"))
  expect buttons.size == 7 and not tab.overflows_horizontally(css("html, footer, footer button"))
  for button in buttons {
    expect 0.0 <= button.x and button.x + button.width <= F64(width) and button.width >= 24.0
    expect 0.0 <= button.y and button.y + button.height <= F64(height)
    expect buttons.count(other => other.y == button.y) > 1
    expect buttons.count(other => other.overlaps(button)) == 1
  }

  hurry = tab.bounding_box("Hurry")
  expect hurry.width >= 44.0 and hurry.height >= 44.0

  // Each label and picture is inside its button's border.
  for part in tab.bounding_boxes(css("footer button > *")) {
    expect buttons.any(it => it.x + 2.0 <= part.x and part.x + part.width <= it.x + it.width - 2.0)
  }
}

test "from 320 pixels wide, no button is alone on a row or cut off" {
  set_time_limit(240s)
  tab = open_show_at(390, 568)
  for (width, height) in screens { expect_seven_whole_buttons_in_company(tab, width, height) }
  for width in 320..480 by 2 { expect_seven_whole_buttons_in_company(tab, width, 568) }
  for width in 480..1280 by 20 { expect_seven_whole_buttons_in_company(tab, width, 568) }
}

// The height that the frame and the footer take at the usual type. A narrower footer has more rows.
table height_outside_picture(width: Int) -> F64 {
  0..=525    => 169.0
  526..=620  => 136.0
  621..=1100 => 104.0
  else       => 92.0
}

fn expect_hurry_to_be_in_nobodys_way(tab: BrowserTab) {
  on_every_screen(tab, () => {
    (page, hurry) = (tab.bounding_box(css("main")), tab.bounding_box("Hurry"))
    (width, height) = (page.width.to_int_clamped(), page.height.to_int_clamped())
    expect tab.bounding_box(sea()).height == page.height - height_outside_picture(width)
    expect tab.bounding_boxes(css("footer button")).all(button => button.y == hurry.y)
    expect not tab.bounding_boxes(css(".stage, .booking, .navigator")).any(it => it.overlaps(hurry))
    expect_seven_whole_buttons_in_company(tab, width, height)
    expect_a_legible_booking(tab)
  })

  _ = picture_heights(tab)
}

test "off, on or unavailable, Hurry covers nothing, and the footer keeps its height" {
  set_time_limit(240s)
  tab = open_show_at(390, 568)
  expect_hurry_to_be_in_nobodys_way(tab)
  tab.press("h")
  expect tab.attribute("Hurry", "aria-pressed") == "true"
  expect_hurry_to_be_in_nobodys_way(tab)
  wait_to_land(tab)
  expect tab.is_disabled("Hurry")
  expect_hurry_to_be_in_nobodys_way(tab)
}

fn expect_a_legible_bill_in_the_sky(tab: BrowserTab) {
  boxes = tab.bounding_boxes(css(".sea, .placard, .placard :is(.lead, .lettering, .boast)"))
  [picture, placard, lead, title, boast] = boxes else panic("a bill has three lines")
  expect picture.y <= placard.y and placard.y + placard.height <= picture.y + 0.2 * picture.height
  expect title.height >= 16.0
  for line in [lead, title, boast] {
    expect placard.y <= line.y and line.y + line.height <= placard.y + placard.height
    expect placard.x <= line.x and line.x + line.width <= placard.x + placard.width
  }
}

test "the bills of all 13 acts and both triumphs fit in the sky" {
  set_time_limit(600s)
  tab = open_show_at(390, 568)

  // A placard is measured at its full size if it doesn't unfurl.
  tab.set_reduced_motion(true)
  var measured = Set<Text>()
  while measured.size < 15 {
    if not tab.is_visible("Programme, 13 of 13 acts") { press_all(tab, "1234") }

    wait(1500ms)
    if billed(tab) == "" or measured.has(billed(tab)) { continue }
    measured.add(billed(tab))
    on_every_screen(tab, () => expect_a_legible_bill_in_the_sky(tab))
  }
}

test "each island's Landfall! fits in the sky, and so does each verdict" {
  set_time_limit(600s)
  (island, is_met) = each(
    (Island.mount_matinee, true),
    (Island.good_dog_atoll, false),
    (Island.breakfast_bay, false),
    (Island.hush_rock, true),
    (Island.plunge_point, false),
    (Island.big_top, true),
  )
  tab = open_at(island)
  tab.set_reduced_motion(true)

  // Another tab has won this one, so its verdict is an encore.
  tab.store(:local, "pennant/hush_rock", "found")
  if is_met { meet_the_booking(tab, island) }
  wait_to_land(tab)
  expect landfall_lines(tab)[0].starts_with(island.title)
  on_every_screen(tab, () => {
    expect_a_legible_bill_in_the_sky(tab)
    expect_a_legible_booking(tab)
  })
}

test "on a phone on its side, a bill doesn't hide the island" {
  set_time_limit(120s)
  tab = open_show_at(568, 320)
  tab.click("Knock")
  wait(3s)
  placard = tab.bounding_box(css(".placard"))
  expect billed(tab) == "The Juggling Nuts"
  expect has_ink(tab, ink.pale_gold, xy(36.0, 58.0), xy(60.0, 58.0))
  expect placard.y + placard.height < tab.bounding_box(sea()).y + 58.0
}

// The inks of the reef, the beach, the deck, the hulls and the crew. A calm sea has none of them.
const solid_inks: List<Text> = [ink.pale_blue, ink.pale_gold, ink.brown, ink.tan]

test "however long the show is only watched, the invitation hides nothing but sky or open water" {
  set_time_limit(240s)
  (width, height) = each((390, 664), (667, 331))
  tab = open_show_at(width, height)
  var looks = 0
  for _ in 0..12 {
    wait(6s)
    if billed(tab) != "Stir the Sea" { continue }
    looks += 1
    (picture, placard) = (tab.bounding_box(sea()), tab.bounding_box(css(".placard")))
    if placard.y + placard.height <= picture.y + 0.2 * picture.height { continue }
    for cell in 0..30 * 4 {
      x = placard.x - picture.x + placard.width * F64(cell % 30) / 29.0
      y = placard.y - picture.y + placard.height * F64(cell / 30) / 3.0
      expect not solid_inks.has(ink_at(tab, x, y))
    }
  }

  expect looks >= 7
  expect becomes_true(10s, () => billed(tab) == "Stir the Sea")
  tab.set_reduced_motion(true)
  on_every_screen(tab, () => expect_a_legible_bill_in_the_sky(tab))
}

test "on a phone that's only watched, the invitation doesn't hide the second island" {
  set_time_limit(120s)
  tab = open_show_at(390, 835)
  wait(58s)
  (picture, placard) = (tab.bounding_box(sea()), tab.bounding_box(css(".placard")))
  expect billed(tab) == "Stir the Sea"
  expect has_ink(tab, ink.pale_gold, xy(20.0, 587.0), xy(100.0, 587.0))
  expect not (placard.y <= picture.y + 587.0 <= placard.y + placard.height)
}
