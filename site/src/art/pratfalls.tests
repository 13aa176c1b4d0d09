// Reads swimmers back from the page. Who falls where depends on the page's seed, but the canoe's
// pose doesn't, so a twin of the voyage says where the water and the berths are.
import test_tabs { BrowserTab, becomes_true, wait }
import ../rules/deck
import ../rules/species { Species }
import ../testing/game { Game, desktop, desktop_game }
import ../testing/page { billed, has_ink, ink_at, open_show, open_show_at, sea, status }

with test_tabs

// The page and its twin both play on.
fn pass(edit twin: Game, quarter_seconds: Int) {
  wait(250ms * quarter_seconds)
  twin.play(15 * quarter_seconds)
}

fn pixel(twin: Game, spot: Vector, height: F64) -> Vector {
  desktop.origin() + Pose(twin.voyage).at(spot.x, spot.y, height) * desktop.zoom()
}

// Whether any of the inks shows in the box that reaches a corner's way from its middle.
fn sees(tab: BrowserTab, inks: [Text], middle: Vector, corner: (Int, Int)) -> Bool {
  for down in -corner.1..=corner.1 by 2 {
    for across in -corner.0..=corner.0 by 2 {
      if inks.has(ink_at(tab, middle.x + F64(across), middle.y + F64(down))) { return true }
    }
  }

  false
}

// Hens and dogs come in these two coats, and the sea has neither ink.
const coats: List<Text> = [ink.white, ink.orange]

// Swimmers flounder along these lines, which have nothing of the canoe behind them.
const open_water: List<Vector> = List.filled_by(13, step => xy(25.0 * F64(step) - 150.0, 282.0))
  + [xy(-350.0, -20.0), xy(-350.0, 0.0), xy(-350.0, 20.0)]
  + [xy(350.0, -20.0), xy(350.0, 0.0), xy(350.0, 20.0)]

fn sees_swimmer_at(tab: BrowserTab, twin: Game, spot: Vector) -> Bool {
  waterline = pixel(twin, spot, -deck.height)
  sees(tab, [ink.pale_blue], waterline + xy(0.0, 5.0), (0, 0))
    and sees(tab, coats, waterline - xy(0.0, 8.0), (12, 4))
}

fn swimmers_seen(tab: BrowserTab, twin: Game) -> List<Vector> {
  open_water.filter(spot => sees_swimmer_at(tab, twin, spot))
}

// A hen is known by her comb, and a dog by his saddle. Each comes to rest a step from its berth.
fn sees_at_berth(tab: BrowserTab, twin: Game, passenger: Passenger) -> Bool {
  feet = pixel(twin, passenger.berth, 0.0)
  if passenger.species == :hen {
    sees(tab, [ink.red], feet - xy(0.0, 41.0), (26, 10))
  } else {
    back = feet - xy(0.0, 26.0)
    sees(tab, coats, back, (8, 6)) and sees(tab, [ink.brown], back, (16, 8))
  }
}

test "hens and dogs are seen in the water, and afterwards every one of them on deck" {
  set_time_limit(240s)
  (species, button, flock) = each((Species.hen, "Chop", 7), (:dog, "Whirl", 3))
  tab = open_show()
  var twin = desktop_game(0), has_seen_one = false
  twin.play(15)
  pass(edit twin, 3)
  expect swimmers_seen(tab, twin).is_empty()
  for second in 0..24 {
    if second % 4 == 0 and second < 20 {
      tab.click(button)
      twin.demonstrate([species.rhythm])
    }

    // A splash is white too, but doesn't stay for half a second.
    swimmers = if has_seen_one { [] } else { swimmers_seen(tab, twin) }
    pass(edit twin, 2)
    if swimmers.any(spot => sees_swimmer_at(tab, twin, spot)) { has_seen_one = true }
    pass(edit twin, 2)
  }

  expect has_seen_one

  // The sail's red has swung clear of the deck by then. A hen that's pecking, or is behind a sailor
  // or the navigator's halo, has to show at a later look.
  pass(edit twin, 4 * 9)
  var unseen = twin.voyage.troupe.passengers.filter(it => it.species == species)
  expect unseen.size == flock and swimmers_seen(tab, twin).is_empty()
  for _ in 0..4 {
    unseen.retain(it => not sees_at_berth(tab, twin, it))
    if not unseen.is_empty() { pass(edit twin, 6) }
  }

  expect unseen.size == 0
}

// Whether a pig sits in a pool of pale water, somewhere in the band of sea that starts at this row.
fn has_swimming_pig(tab: BrowserTab, top: F64) -> Bool {
  List
    .filled_by(20 * 5, cell => xy(520.0 + 20.0 * F64(cell % 20), top + 15.0 * F64(cell / 20)))
    .any(it => {
      ink_at(tab, it.x, it.y) == ink.pink and has_ink(tab, ink.pale_blue, it, it + xy(0.0, 48.0))
    })
}

const water_to_port = 150.0
const water_to_starboard = 560.0

test "pigs are drawn in the water on both sides of the canoe, and then all three back on deck" {
  set_time_limit(120s)
  tab = open_show()
  var unseen: List<F64> = [water_to_port, water_to_starboard]
  expect not unseen.any(side => has_swimming_pig(tab, side))
  tab.click("Roll")
  wait(4s)
  tab.click("Roll")
  expect becomes_true(5s, () => billed(tab) == "The Salt Pork Plunge")
  for _ in 0..6 {
    wait(500ms)
    unseen.retain(side => not has_swimming_pig(tab, side))
  }

  expect unseen.is_empty()

  expect becomes_true(10s, () => status(tab) == "The navigator feels for the island's echo.")
  wait(4s)
  expect not has_swimming_pig(tab, water_to_port) and not has_swimming_pig(tab, water_to_starboard)
  for berth in [xy(680.0, 350.0), xy(770.0, 392.0), xy(840.0, 358.0)] {
    expect has_ink(tab, ink.pink, berth - xy(12.0, 0.0), berth + xy(12.0, 0.0))
  }
}

test "on an upright phone, a coconut that goes over the bows bobs inside the picture" {
  set_time_limit(120s)
  tab = open_show_at(390, 879)
  edge = tab.bounding_box(sea()).width - 1.0
  var sightings = 0
  for look in 0..18 {
    if look % 8 == 0 { tab.click("Knock") }
    wait(500ms)
    expect not has_pool_off_the_bows(tab, edge)
    if has_pool_off_the_bows(tab, edge - 16.0) { sightings += 1 }
  }

  expect sightings > 0
}

fn has_pool_off_the_bows(tab: BrowserTab, x: F64) -> Bool {
  has_ink(tab, ink.pale_blue, xy(x, 400.0), xy(x, 496.0))
}
