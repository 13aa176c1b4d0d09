// The tour, as the page plays it. rules/tour.tests tries its rules on many more voyages.
import test_tabs { BrowserTab, becomes_true, css, open_tab, wait }
import ./art/ink
import ./rules/islands { Island }
import ./rules/vector { Vector, xy }
import ./testing/page {
  ask_to_start_afresh, bound_for, certainty, has_ink, ink_at, is_ashore, landfall_lines,
  meet_the_booking, open_at, open_show, open_show_at, pennant_keys, press_all, reload, sea,
  standing, status, tap_the_water, wait_to_land, wait_to_leave,
}

with test_tabs

fn saved_pennants(tab: BrowserTab) -> List<Text> {
  tab.stored_keys(:local).filter(key => key.starts_with("pennant/"))
}

const pennant_inks: List<Text> = [
  ink.pink,
  ink.white,
  ink.orange,
  ink.pale_blue,
  ink.green,
  ink.pale_gold,
]

// Lines of pixels through all six pennants, as the page opens and at an undisturbed landfall.
const opening_stern = (xy(426.0, 274.0), xy(384.0, 400.0))
const landed_stern = (xy(690.0, 471.0), xy(802.0, 338.0))

// The pennants that are seen on the canoe, which a screen reader has to count the same.
fn flying(tab: BrowserTab, stern: (Vector, Vector)) -> List<Island> {
  seen = Island.all.filter(it => has_ink(tab, pennant_inks[Int(it)], stern.0, stern.1))
  words = if seen.is_empty() { "flying" } else { "flying {seen.size} pennant" }
  expect tab.name_of(sea()).contains(words) == not seen.is_empty()
  seen
}

fn won_in_programme(tab: BrowserTab) -> List<Text> {
  tab.click(css(".programme-button"))
  (titles, prizes) = (tab.texts(css(".islands h3")), tab.texts(css(".islands .prize")))
  tab.click("Close")
  expect titles == Island.all.map(it => Text(it.title))
  Island.all.filter(it => prizes[Int(it)] == "Pennant won").map(it => Text(it.title))
}

test "the page opens on the first island without a pennant, and says so to a screen reader too" {
  set_time_limit(120s)
  tab = open_show()
  for index, words in [
    "Mount Matinee Make the coconuts jump, with nobody overboard.",
    "Good Dog Atoll Get a coconut on a dog, with no hen or pig in any act.",
    "Breakfast Bay Get a hen on a pig, with nobody overboard.",
    "Hush Rock Have any act going on just as the arm finishes rising.",
    "Plunge Point Dunk all four kinds in one performance, with nobody riding.",
    "Big Top Stir up all four kinds at once, with nobody overboard.",
  ] {
    expect tab.texts(css("[role=status] p")) == [words, "Booking open"]
    tab.store(:local, pennant_keys[index], "found")
    reload(tab)
  }

  expect bound_for(tab) == "Mount Matinee"
}

test "each pennant flies as soon as it's saved, and not after a fresh start, even in a pause" {
  set_time_limit(120s)
  tab = open_show()
  tab.click("Pause")
  for index, key in pennant_keys {
    expect flying(tab, opening_stern) == Island.all[..index]
    tab.store(:local, key, "found")
    wait(250ms)
  }

  expect flying(tab, opening_stern) == Island.all
  ask_to_start_afresh(tab, "Forget them")
  wait(250ms)
  expect flying(tab, opening_stern).is_empty() and tab.is_visible("Play")
}

test "each island is drawn differently from every other, and all are dragged alike" {
  set_time_limit(240s)
  var portraits = List<List<Text>>()
  for island in Island.all {
    tab = open_at(island)
    tab.point_at(sea(), 185.0, 150.0)
    tab.pointer_down()
    tab.point_at(sea(), 185.0, 550.0)
    tab.pointer_up()
    wait(250ms)
    expect ink_at(tab, 180.0, 655.0) == ink.pale_gold
    portrait = List.filled_by(10 * 6, cell => {
      ink_at(tab, 115.0 + 16.0 * F64(cell % 10), 545.0 + 12.0 * F64(cell / 10))
    })

    for other in portraits {
      expect List.filled_by(60, cell => cell).count(cell => portrait[cell] != other[cell]) >= 25
    }

    portraits.push(portrait)
    tab.close()
  }
}

// Whether the person at the west end of Hush Rock's beach has a hand up, and a frond.
fn audience_signs(tab: BrowserTab) -> (Bool, Bool) {
  (
    has_ink(tab, ink.tan, xy(119.0, 208.0), xy(133.0, 208.0)),
    has_ink(tab, ink.green, xy(92.0, 189.0), xy(136.0, 189.0)),
  )
}

test "the audience waits on the beach, and then cheers a met booking, or else waves" {
  set_time_limit(240s)
  is_met = each(false, true)
  tab = open_at(:hush_rock)
  if is_met { meet_the_booking(tab, :hush_rock) }
  expect has_ink(tab, ink.tan, xy(106.0, 222.0), xy(120.0, 222.0))
  expect audience_signs(tab) == (false, false)
  wait_to_land(tab)

  // The fireworks have cleared by then.
  wait(4500ms)
  expect audience_signs(tab) == (true, is_met)
}

test "the page says what has spoiled a performance" {
  set_time_limit(120s)
  (island, digits, culprit) = each(
    (Island.good_dog_atoll, "1", "a hen or a pig"),
    (Island.plunge_point, "12", "someone riding"),
  )
  tab = open_at(island)
  press_all(tab, digits)
  expect becomes_true(6s, () => standing(tab) == "Performance spoiled by {culprit}")
}

test "left alone, the tour names each island in turn, and no pennant is ever won" {
  set_time_limit(600s)
  tab = open_show_at(390, 568)
  for title in [
    "Mount Matinee", "Good Dog Atoll", "Breakfast Bay", "Hush Rock", "Plunge Point", "Big Top",
  ] {
    expect bound_for(tab) == title and standing(tab) == "Booking open"
    wait_to_land(tab)
    expect landfall_lines(tab) == ["{title}, as indicated", "A polite wave. No pennant was won."]
    expect standing(tab) == "Booking missed"
    wait_to_leave(tab)
  }

  expect bound_for(tab) == "Mount Matinee" and saved_pennants(tab).is_empty()
}

test "a met booking is lost by a reload, but the pennant that its landfall wins is kept" {
  set_time_limit(240s)
  tab = open_show()
  meet_the_booking(tab, :mount_matinee)
  reload(tab)
  expect bound_for(tab) == "Mount Matinee" and standing(tab) == "Booking open"
  expect flying(tab, opening_stern).is_empty()

  meet_the_booking(tab, :mount_matinee)
  wait(20s)
  expect saved_pennants(tab).is_empty()
  wait_to_land(tab)
  expect landfall_lines(tab) == ["Mount Matinee, as indicated", "Loud cheers! The pennant is won."]
  expect saved_pennants(tab) == pennant_keys[..1] and flying(tab, landed_stern) == [:mount_matinee]
  expect won_in_programme(tab) == ["Mount Matinee"]
  reload(tab)
  expect flying(tab, opening_stern) == [:mount_matinee]
  expect bound_for(tab) == "Good Dog Atoll" and standing(tab) == "Booking open"
}

test "a spoiled booking opens again, and a met one stays met" {
  set_time_limit(240s)
  tab = open_show()
  wait(750ms)
  press_all(tab, "1234")
  wait(9s)
  expect standing(tab) == "Performance spoiled by someone overboard"
  wait(8s)
  expect standing(tab) == "Booking open"
  tap_the_water(tab)
  wait(6s)
  expect standing(tab) == "Booking met"
  wait(1s)
  press_all(tab, "1234")
  expect not becomes_true(19s, () => standing(tab) != "Booking met")
  wait_to_land(tab)
  expect saved_pennants(tab) == pennant_keys[..1]
}

fn has_garland(tab: BrowserTab) -> Bool {
  pennant_inks.all(color => has_ink(tab, color, xy(900.0, 632.0), xy(1200.0, 632.0)))
}

test "the sixth pennant brings the finale, and a seventh met booking only cheers" {
  set_time_limit(240s)
  tab = open_at(:big_top)
  meet_the_booking(tab, :big_top)
  wait_to_land(tab)
  expect landfall_lines(tab) == ["Big Top, as indicated", "The sixth pennant is won! Grand finale!"]
  wait(2s)
  expect has_garland(tab) and tab.name_of(sea()).contains("flying 6 pennants")
  wait_to_leave(tab)
  expect not has_garland(tab)
  expect bound_for(tab) == "Mount Matinee" and saved_pennants(tab).size == 6

  meet_the_booking(tab, :mount_matinee)
  wait_to_land(tab)
  expect landfall_lines(tab)[1] == "Cheers again! Its pennant already flies."
  wait(2s)
  expect not has_garland(tab)
  wait_to_leave(tab)
  expect bound_for(tab) == "Good Dog Atoll" and saved_pennants(tab).size == 6
}

test "another tab's pennant changes neither the island under way nor its booking" {
  set_time_limit(240s)
  (paused, other) = (open_show(), open_show())
  paused.click("Pause")
  meet_the_booking(other, :mount_matinee)
  expect won_in_programme(paused).is_empty()
  wait_to_land(other)
  expect won_in_programme(paused) == ["Mount Matinee"]
  expect bound_for(paused) == "Mount Matinee" and standing(paused) == "Booking open"
  wait_to_leave(other)
  expect bound_for(other) == "Good Dog Atoll" and bound_for(paused) == "Mount Matinee"
}

test "a fresh start at sea forgets the pennants, but not the island or its met booking" {
  set_time_limit(240s)
  tab = open_at(:good_dog_atoll)
  meet_the_booking(tab, :good_dog_atoll)
  ask_to_start_afresh(tab, "Keep them")
  expect saved_pennants(tab) == pennant_keys[..1]
  ask_to_start_afresh(tab, "Forget them")
  wait(1s)
  expect saved_pennants(tab).is_empty()
  expect bound_for(tab) == "Good Dog Atoll" and standing(tab) == "Booking met"
  wait_to_land(tab)
  wait_to_leave(tab)
  expect won_in_programme(tab) == ["Good Dog Atoll"]
  expect saved_pennants(tab) == pennant_keys[1..2] and bound_for(tab) == "Breakfast Bay"
  reload(tab)
  expect bound_for(tab) == "Mount Matinee"
}

test "with nonsense saved or the storage full, a pennant still flies for that visit" {
  set_time_limit(240s)
  is_full = each(false, true)
  tab = open_show()
  for index, key in pennant_keys {
    if not is_full {
      tab.store(:local, key, ["", "\{\"", "true", "[1]", "null", "won"][index])
    }
  }

  tab.set_storage_full(is_full)
  reload(tab)
  expect bound_for(tab) == "Mount Matinee" and flying(tab, opening_stern).is_empty()
  meet_the_booking(tab, :mount_matinee)
  wait_to_land(tab)
  expect flying(tab, landed_stern) == [:mount_matinee]
  wait_to_leave(tab)
  expect bound_for(tab) == "Good Dog Atoll" and flying(tab, landed_stern) == [:mount_matinee]
  reload(tab)
  expect bound_for(tab) == (if is_full { "Mount Matinee" } else { "Good Dog Atoll" })
}

test "a landfall saves its pennant even if a fresh start went unheard, and does so only once" {
  set_time_limit(240s)
  tab = open_show()
  tab.store(:local, pennant_keys[0], "found")
  meet_the_booking(tab, :mount_matinee)
  tab.store(:local, pennant_keys[0], none, is_heard: false)
  wait_to_land(tab)
  expect saved_pennants(tab) == pennant_keys[..1]
  ask_to_start_afresh(tab, "Forget them")
  wait_to_leave(tab)
  expect saved_pennants(tab).is_empty()
}

// What the navigator is doing, and a row of the waves that the sail passes through. The pennants
// are below that row, and so are the passengers, since each tab has its own seed.
fn reading_of(tab: BrowserTab) -> (Text, Text?, List<Text>) {
  inks = List.filled_by(12, step => ink_at(tab, 350.0 + 45.0 * F64(step), 175.0))
  (status(tab), certainty(tab), inks)
}

test "the same mischief makes the same voyage, whatever the island, the booking or the pennants" {
  set_time_limit(240s)

  // The two browsers share no storage.
  (first, last) = (open_tab("/", browser: "one"), open_tab("/", browser: "other"))
  for key in pennant_keys[..5] { last.store(:local, key, "found") }
  for tab in [first, last] {
    tab.reload()
    tab.set_frame_rate(4)
  }

  wait(1s)
  for tab in [first, last] { tap_the_water(tab) }
  while not is_ashore(first) {
    expect reading_of(first) == reading_of(last)
    wait(1s)
  }

  expect landfall_lines(first)
    == ["Mount Matinee, as indicated", "Loud cheers! The pennant is won."]
  expect landfall_lines(last) == ["Big Top, as indicated", "A polite wave. No pennant was won."]
}
