import test_tabs { BrowserTab, becomes_true, css, wait }
import ./testing/page {
  ask_to_start_afresh, billed, certainty, open_show, open_show_at, reload, tap_the_water,
}

with test_tabs

fn tally_of(tab: BrowserTab) -> Text { tab.texts(css(".programme-button small")).join("") }

fn named_in(tab: BrowserTab) -> List<Text> {
  tab.click(css(".programme-button"))
  titles = tab.texts(css(".acts li:not(.unseen) h3"))
  tab.click("Close")
  expect tally_of(tab) == "{titles.size} of 13 acts"
  titles
}

const nuts = "The Juggling Nuts"
const hendinis = "The Flying Hendinis"

test "the programme names the acts that have been seen, and hints at the rest" {
  tab = open_show()
  tab.click("Programme, 0 of 13 acts")
  expect tab.count(css("li.unseen")) == 13
  tab.click("Close")
  tab.click("Whirl")
  wait(3s)
  tab.click("Programme, 1 of 13 acts")
  expect tab.texts(css(".acts li:not(.unseen) h3")) == ["The Endless Tail"]
  expect tab.is_visible("Tap the water once.") and tab.count(css("li.unseen")) == 12

  // The show waits for the reader.
  wait(30s)
  tab.press("escape")
  expect billed(tab) == "The Endless Tail"
}

test "a found act outlasts a reload, and is billed only when it happens again" {
  set_time_limit(120s)
  tab = open_show()
  tap_the_water(tab)
  wait(8s)
  expect tally_of(tab) == "1 of 13 acts"

  reload(tab)
  expect named_in(tab) == [nuts] and certainty(tab) == "0"
  wait(1s)
  expect billed(tab) == "Stir the Sea"
  tap_the_water(tab)
  expect becomes_true(2s, () => billed(tab) == nuts)
  expect tally_of(tab) == "1 of 13 acts"
}

test "two tabs that find acts at the same time share one list" {
  set_time_limit(120s)
  (one, other) = (open_show(), open_show())
  tap_the_water(one)
  other.press("1")
  wait(2s)
  expect billed(one) == nuts and billed(other) == hendinis
  expect named_in(one) == [hendinis, nuts] and named_in(other) == [hendinis, nuts]

  for tab in [one, other] { reload(tab) }
  expect named_in(one) == [hendinis, nuts] and named_in(other) == [hendinis, nuts]
}

test "a tab that slept through another's save undoes nothing" {
  set_time_limit(120s)
  tab = open_show()
  tab.store(:local, "programme/flying_hens", "found", is_heard: false)
  tap_the_water(tab)
  wait(2s)
  expect named_in(tab) == [hendinis, nuts]
}

test "with nonsense saved in its place, the list starts empty" {
  set_time_limit(120s)
  tab = open_show()
  for act in Act.all {
    tab.store(:local, "programme/{act.name}", ["", "\{\"", "true", "[1]", "null"][Int(act) % 5])
  }

  tab.store(:local, "programme/no_such_act", "found")
  reload(tab)
  expect tally_of(tab) == "0 of 13 acts"
  tap_the_water(tab)
  wait(2s)
  expect tally_of(tab) == "1 of 13 acts"
  reload(tab)
  expect named_in(tab) == [nuts]
}

test "with the storage full, this visit's acts still count, and one is saved once there's room" {
  set_time_limit(120s)
  tab = open_show()
  tab.set_storage_full(true)
  reload(tab)
  expect tally_of(tab) == "0 of 13 acts"
  tap_the_water(tab)
  wait(5s)
  expect named_in(tab) == [nuts] and tab.stored_keys(:local).is_empty()

  tab.set_storage_full(false)
  tab.store(:local, "programme/flying_hens", "found")
  expect named_in(tab) == [hendinis, nuts]
  tap_the_water(tab)
  wait(2s)
  reload(tab)
  expect named_in(tab) == [hendinis, nuts]
}

test "Start afresh asks first, and then empties the list for good" {
  set_time_limit(120s)
  tab = open_show()
  tap_the_water(tab)
  wait(8s)
  for refusal in ["Keep them", "escape"] {
    ask_to_start_afresh(tab, refusal)
    expect named_in(tab) == [nuts]
  }

  ask_to_start_afresh(tab, "Forget them")
  wait(1s)
  expect named_in(tab).is_empty()
  reload(tab)
  expect named_in(tab).is_empty()
}

test "Start afresh leaves the voyage and the banner alone, and the act can be found again" {
  set_time_limit(120s)
  tab = open_show()
  tab.set_storage_full(each(false, true))
  wait(5s)
  tap_the_water(tab)
  wait(3s)
  before = certainty(tab)
  expect billed(tab) == nuts and named_in(tab) == [nuts] and before != "0"
  ask_to_start_afresh(tab, "Forget them")
  expect certainty(tab) == before

  // Its bill is still up, which finds nothing.
  wait(250ms)
  expect billed(tab) == nuts and named_in(tab).is_empty()
  tap_the_water(tab)
  wait(1500ms)
  expect named_in(tab) == [nuts]
}

test "Start afresh empties every tab's list, even with the storage full" {
  set_time_limit(120s)
  (one, other) = (open_show(), open_show())
  tap_the_water(one)
  wait(4s)
  expect named_in(other) == [nuts]
  other.set_storage_full(true)
  ask_to_start_afresh(other, "Forget them")
  other.set_storage_full(false)
  one.press("1")
  wait(2s)
  expect named_in(one) == [hendinis] and named_in(other) == [hendinis]
}

test "a tab that slept through Start afresh catches up, and saves the act when it's found again" {
  set_time_limit(120s)
  tab = open_show()
  tab.store(:local, "programme/jumping_coconuts", "found")
  tab.hide()
  tab.store(:local, "programme/jumping_coconuts", none, is_heard: false)
  tab.show()
  expect named_in(tab).is_empty()
  tap_the_water(tab)
  wait(2s)
  reload(tab)
  expect named_in(tab) == [nuts]
}

// Players' browsers hold these names, so an act that's renamed has to keep its key.
const saved_names: List<Text> = [
  "flying_hens", "sliding_pigs", "spinning_dogs", "jumping_coconuts", "hen_overboard",
  "pig_overboard", "dog_overboard", "coconut_overboard", "hen_on_pig", "dog_on_pig",
  "coconut_on_dog", "tower", "pandemonium",
]

test "each of the 13 acts is read back from its own key" {
  set_time_limit(120s)
  tab = open_show()
  for index, name in saved_names {
    tab.store(:local, "programme/{name}", "found")
    expect named_in(tab) == Act.all[..=index].map(act => playbill.for_act(act).title)
  }
}

test "the Programme counts the acts that are found, until the whole show has been seen" {
  tab = open_show()
  for name in saved_names {
    if name != "pandemonium" { tab.store(:local, "programme/{name}", "found") }
  }

  tab.click(css(".programme-button"))
  expect tab.texts(css(".programme > .boast")).last()
    == "You have brought about 12 of 13 acts. Each kind of passenger has its own rhythm."
  expect tab.texts(css(".unseen .boast")) == ["Get all four rhythms going at once."]

  tab.store(:local, "programme/pandemonium", "found")
  expect tab.texts(css(".programme > .boast")).last()
    == "You have seen the whole show. The company would like a lie-down too."
  expect tab.count(css(".unseen")) == 0
}

test "on the narrowest phone, the words about the keys and Start afresh can both be reached" {
  set_time_limit(120s)
  tab = open_show_at(320, 568)
  for name in saved_names { tab.store(:local, "programme/{name}", "found") }
  expect tally_of(tab) == "13 of 13 acts"
  expect not tab.overflows_horizontally(css("html, footer button"))

  tab.click(css(".programme-button"))
  expect tab.texts(css(".keys")) == [
    "Keys 1 to 4 raise the swells, Escape calls off the gloves, the arrow keys move the island, and H hurries a crossing.",
  ]
  expect is_on_the_phone(tab, css(".keys")) and not tab.overflows_horizontally(css("dialog"))
  tab.scroll_by(css("dialog"), 0.0, 5000.0)
  expect is_on_the_phone(tab, "Start afresh")
  tab.click("Start afresh")
  expect is_on_the_phone(tab, "Keep them") and is_on_the_phone(tab, "Forget them")
  tab.click("Forget them")
  expect tab.count(css("li.unseen")) == 13
}

fn is_on_the_phone(tab: BrowserTab, target: Str) -> Bool {
  box = tab.bounding_box(target)
  0.0 <= box.x and box.x + box.width <= 320.0 and 0.0 <= box.y and box.y + box.height <= 568.0
}

test "the Programme gives each island's booking and pennant, and asks before it forgets them" {
  set_time_limit(120s)
  tab = open_show_at(320, 568)
  tab.click(css(".programme-button"))
  expect tab.texts(css(".islands .boast")) == Island.all.map(it => Text(playbill.request(it)))
  expect tab.texts(css(".prize")) == List.filled(6, "No pennant yet")
  expect not tab.overflows_horizontally(css("dialog, .islands li")) and not has_pink_pennant(tab)

  for name in ["mount_matinee", "hush_rock"] { tab.store(:local, "pennant/{name}", "found") }
  expect tab.texts(css(".won h3")) == ["Mount Matinee", "Hush Rock"] and has_pink_pennant(tab)
  expect tab.has_text(css("dialog"), "You have won 2 of 6 pennants.")

  tab.click("Start afresh")
  expect tab.has_text(css("dialog.confirm"), "every pennant that you've won will be forgotten")
  tab.click("Forget them")
  expect tab.count(css(".won")) == 0 and not has_pink_pennant(tab)
}

fn has_pink_pennant(tab: BrowserTab) -> Bool {
  tab.color_at(css(".islands li:first-child canvas"), 14.0, 10.0).r == 0xf7
}
