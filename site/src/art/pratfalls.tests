// Reads swimmers back from the page. Who falls where depends on the page's seed, but the canoe's
// pose doesn't, so a twin of the voyage says where the water and the berths are.
import test_tabs { BrowserTab, wait }
import ../app { ink_at, open_show }
import ../rules/deck
import ../rules/hands { Hands }
import ../rules/species { Species }
import ../rules/voyage { Voyage }
import ./camera { Camera }

with test_tabs

const screen = Camera { width: 1254.0, height: 708.0 }

type Watch { tab: BrowserTab, twin: Voyage = Voyage(screen.chart(), 0), hands: Hands = Hands() }

fn Watch.pass(edit self, quarter_seconds: Int) {
  wait(250ms * quarter_seconds)
  for _ in 0..15 * quarter_seconds { @hands.play_tick(edit @twin) }
}

fn Watch.pixel(self, spot: Vector, height: F64) -> Vector {
  screen.origin() + Pose(@twin).at(spot.x, spot.y, height) * screen.zoom()
}

// Whether any of the inks shows in the box that reaches a corner's way from its middle.
fn Watch.sees(self, inks: [Text], middle: Vector, corner: (Int, Int)) -> Bool {
  for down in -corner.1..=corner.1 by 2 {
    for across in -corner.0..=corner.0 by 2 {
      if inks.has(ink_at(@tab, middle.x + F64(across), middle.y + F64(down))) { return true }
    }
  }

  false
}

// Hens and dogs come in these two coats, and the sea has neither ink.
const coats: List<Text> = [ink.white, ink.orange]

// Swimmers flounder along these lines, which have nothing of the canoe behind them.
const open_water: List<Vector> = List.filled_by(13, step => xy(25.0 * F64(step) - 150.0, 282.0))
  + [xy(-350.0, -20.0), xy(-350.0, 0.0), xy(-350.0, 20.0)]
  + [xy(350.0, -20.0), xy(350.0, 0.0), xy(350.0, 20.0)]

fn Watch.sees_swimmer_at(self, spot: Vector) -> Bool {
  waterline = @pixel(spot, -deck.height)
  @sees([ink.pale_blue], waterline + xy(0.0, 5.0), (0, 0))
    and @sees(coats, waterline - xy(0.0, 8.0), (12, 4))
}

fn Watch.swimmers(self) -> List<Vector> { open_water.filter(spot => @sees_swimmer_at(spot)) }

// A hen is known by her comb, and a dog by his saddle. Each comes to rest a step from its berth.
fn Watch.sees_at_berth(self, passenger: Passenger) -> Bool {
  feet = @pixel(passenger.berth, 0.0)
  if passenger.species == :hen {
    @sees([ink.red], feet - xy(0.0, 41.0), (26, 10))
  } else {
    back = feet - xy(0.0, 26.0)
    @sees(coats, back, (8, 6)) and @sees([ink.brown], back, (16, 8))
  }
}

test "hens and dogs are seen in the water, and afterwards every one of them on deck" {
  set_time_limit(240s)
  (species, button, flock) = each((Species.hen, "Chop", 7), (:dog, "Whirl", 3))
  var watch = Watch { tab: open_show() }, has_seen_one = false
  for _ in 0..15 { watch.hands.play_tick(edit watch.twin) }
  watch.pass(3)
  expect watch.swimmers().is_empty()
  for second in 0..24 {
    if second % 4 == 0 and second < 20 {
      watch.tab.click(button)
      watch.hands.demonstrate(species.rhythm, watch.twin)
    }

    // A splash is white too, but doesn't stay for half a second.
    swimmers = if has_seen_one { [] } else { watch.swimmers() }
    watch.pass(2)
    if swimmers.any(spot => watch.sees_swimmer_at(spot)) { has_seen_one = true }
    watch.pass(2)
  }

  expect has_seen_one

  // The sail's red has swung clear of the deck by then. A hen that's pecking, or is behind a sailor
  // or the navigator's halo, has to show at a later look.
  watch.pass(4 * 9)
  var unseen = watch.twin.troupe.passengers.filter(it => it.species == species)
  expect unseen.size == flock and watch.swimmers().is_empty()
  for _ in 0..4 {
    unseen.retain(it => not watch.sees_at_berth(it))
    if not unseen.is_empty() { watch.pass(6) }
  }

  expect unseen.size == 0
}
