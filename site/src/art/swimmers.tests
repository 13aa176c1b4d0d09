// Where swimmers are drawn when the island is near.
import math { tau }
import random
import test_tabs { css, wait }
import ../app { has_ink, ink_at, open_show }
import ../controls { LoadedDice, loaded_seed }
import ../rules/hands { Hands }
import ../rules/vector { toward, xy }
import ../rules/waves { Rhythm }
import ./camera { Camera }
import ./ink

const desktop = Camera { width: 1254.0, height: 708.0 }

// Whether any of the six islands may have ink at a point, measured from its middle. That's the reef
// with its foam, and all that stands above it.
fn is_on_island(point: Vector) -> Bool {
  xy(point.x / 116.0, (point.y - 4.0) / 60.0).length() <= 1.0
    or (point.y + 50.0).abs() <= 54.0 and point.x.abs() <= 118.0
}

// On the deck or either hull. The spot is measured from the canoe.
fn is_on_canoe(spot: Vector) -> Bool {
  (along, across) = (spot.x.abs(), spot.y.abs())
  (along < 198.0 and across < 122.0)
    or (across - 122.0).abs() < 38.0 * (1.0 - (along / 275.0).powi(4))
}

// Behind the triangle of the sail's foot and its two tips, or behind the deck or a hull.
fn is_hidden(point: Vector, pose: Pose) -> Bool {
  offset = point - pose.at(180.0, 0.0, 0.0)
  spread = max((pose.heading.x * 12.0).tanh().abs(), 0.3) * pose.facing()
  (x, y) = (offset.x / spread, offset.y)
  (x <= 10.0 and y <= 1.1 * x and y >= -262.0 - 0.38 * x and x >= -142.0)
    or is_on_canoe(pose.water_at(point + xy(0.0, 32.0)))
}

type Game {
  voyage: Voyage,
  hands: Hands = Hands(),
  swimmers: Swimmers = Swimmers(),
  swims: Int = 0,
  ticks_in_sight: Map<Int, Int> = Map(),
}

// Each swimmer is in sight for half a second or more, and is never on the canoe. Neither the middle
// of a swimmer, nor the top of its back, nor the rim of its pool is on the island.
fn Game.tick(edit self) {
  @hands.play_tick(edit @voyage)
  @swimmers.follow(@voyage)
  for index, swimmer in @swimmers.as_seen(@voyage) {
    if not swimmer.is_wet() {
      if @ticks_in_sight.swap_remove(index) is some(ticks) { expect ticks >= 30 }
      continue
    }

    feet = Pose(@voyage).feet_of(swimmer)
    @ticks_in_sight.get_or_insert(index, 0) += if is_hidden(feet - xy(0.0, 8.0), Pose(@voyage)) {
      0
    } else {
      1
    }

    expect not is_on_canoe(Pose(@voyage).water_at(feet))
    middle = feet - project(@voyage.island, 0.0)
    (across, down) = (swimmer.species.radius + 15.0, 0.3 * swimmer.species.radius + 6.0)
    for (x, y) in [
      (0.0, 0.0),
      (0.0, -0.6 * swimmer.species.back),
      (across, 0.0),
      (-across, 0.0),
      (0.0, down),
    ] {
      expect not is_on_island(middle + xy(x, y))
    }

    @swims += 1
  }
}

fn Game.play_until(edit self, second: Int) {
  while @voyage.sea.tick < 60 * second { @tick() }
}

fn Game.expect_landfall_at(edit self, second: Int) {
  @play_until(second - 1)
  expect @voyage.landfalls == 0
  @play_until(second + 1)
  expect @voyage.landfalls == 1
}

test "a roll just before the landfall puts the same pigs overboard, and none on the beach" {
  set_time_limit(120s)
  var dry_voyages = List<Int>()
  for seed in 0..20 {
    var game = Game { voyage: Voyage(desktop.chart(), seed) }, is_billed = false
    game.play_until(26)
    game.hands.demonstrate(:roll, game.voyage)
    game.expect_landfall_at(30)
    while game.voyage.sea.tick < 45 * 60 {
      game.tick()
      if game.voyage.billing.act_on_banner() == :pig_overboard { is_billed = true }
    }

    if not is_billed { dry_voyages.push(seed) }
  }

  expect dry_voyages == [17, 18]
}

test "a knock just before the landfall puts no coconut on the beach" {
  set_time_limit(120s)
  var game = Game { voyage: Voyage(desktop.chart(), each(0..20)) }
  game.play_until(27)
  game.hands.demonstrate(:knock, game.voyage)
  game.play_until(45)
}

test "an island to the south has no pig on it or behind it" {
  set_time_limit(120s)
  var game = Game { voyage: Voyage(desktop.chart(), each(0..20)) }
  game.play_until(1)
  for _ in 0..20 { game.voyage.push_island(xy(0.0, 45.0)) }
  game.play_until(30)
  game.hands.demonstrate(:roll, game.voyage)
  game.expect_landfall_at(34)
  game.play_until(48)
  expect game.swims > 0
}

fn any_screen(edit rng: random.Rng) -> Camera {
  Camera { width: 290.0 + 1600.0 * rng.float(), height: 150.0 + 900.0 * rng.float() }
}

// The island is dropped close by on any side, so the canoe turns and lands with swimmers out.
test "on any screen and any course, wherever the island lies, nobody swims on it or behind it" (
  seed: u32,
) {
  set_time_limit(120s)
  var rng = random.new(seed)
  var game = Game { voyage: Voyage(any_screen(edit rng).chart(), seed) }
  for _ in 0..4 {
    if rng.chance(0.3) { game.voyage.resize(any_screen(edit rng).chart()) }
    way = toward(tau * rng.float()) * (300.0 + 250.0 * rng.float())
    game.voyage.move_island(game.voyage.canoe.position + way)
    for _ in 0..rng.below(15 * 60) { game.tick() }
    for _ in 0..8 * 60 {
      for rhythm in Rhythm.all { game.hands.demonstrate(rhythm, game.voyage) }
      game.tick()
    }
  }

  expect game.swims > 0
}

test "the page draws a pig that's kept off the island in the water beside it"
    with test_tabs, Random = LoadedDice {} {
  set_time_limit(240s)
  (downs, roll) = each((0, 26), (20, 30))
  tab = open_show()
  var game = Game { voyage: Voyage(desktop.chart(), loaded_seed) }, sightings = 0
  wait(750ms)
  game.play_until(1)
  for _ in 0..downs {
    tab.press("down")
    game.voyage.push_island(xy(0.0, 45.0))
  }

  for second in 2..=roll + 12 {
    wait(1s)
    game.play_until(second)
    if second == roll {
      tab.press("2")
      game.hands.demonstrate(:roll, game.voyage)
    }

    for index, pig in game.swimmers.as_seen(game.voyage) {
      if not pig.is_wet() or game.swimmers.swings.get(index) == 0.0 { continue }
      feet = desktop.origin() + Pose(game.voyage).feet_of(pig) * desktop.zoom()
      expect ink_at(tab, feet.x, feet.y + 8.0) == ink.pale_blue
      expect has_ink(tab, ink.pink, feet - xy(25.0, 10.0), feet + xy(25.0, -10.0))
      sightings += 1
    }
  }

  expect sightings > 0
}

// The Programme paints each island as the sea does, on a clear canvas of 250 by 190.
test "none of the six islands is drawn outside the outline that these tests use" with test_tabs {
  set_time_limit(120s)
  tab = open_show()
  tab.click(css(".programme-button"))
  for stop in 1..=6 {
    canvas = css(".islands li:nth-child({stop}) canvas")
    scale = tab.bounding_box(canvas).width / 250.0
    expect tab.color_at(canvas, 125.0 * scale, 122.0 * scale).a == 255
    for degrees in 0..360 by 6 {
      step = toward(F64(degrees).to_radians()) * 3.0
      var point = step
      while is_on_island(point) { point += step }
      expect tab.color_at(canvas, (125.0 + point.x) * scale, (122.0 + point.y) * scale).a == 0
    }
  }
}
