// Where swimmers are drawn when the island is near.
import math { tau }
import random
import test_tabs { css }
import ../app { open_show }
import ../rules/hands { Hands }
import ../rules/vector { Vector, toward, xy }
import ../rules/voyage { Voyage }
import ../rules/waves { Rhythm }
import ./camera { Camera, project }
import ./pose { Pose }

const desktop = Camera { width: 1254.0, height: 708.0 }

// Whether any of the six islands may have ink at a point, measured from its middle. That's the reef
// with its foam, and all that stands above it.
fn is_on_island(point: Vector) -> Bool {
  xy(point.x / 116.0, (point.y - 4.0) / 60.0).length() <= 1.0
    or (point.y + 50.0).abs() <= 54.0 and point.x.abs() <= 118.0
}

type Game { voyage: Voyage, hands: Hands = Hands(), swims: Int = 0 }

// Neither the middle of a swimmer, nor the top of its back, nor the rim of its pool is on the
// island.
fn Game.tick(edit self) {
  @hands.play_tick(edit @voyage)
  for swimmer in @voyage.troupe.passengers.filter(it => it.is_wet()) {
    middle = Pose(@voyage).feet_of(swimmer) - project(@voyage.island, 0.0)
    (across, down) = (swimmer.species.radius + 15.0, 0.3 * swimmer.species.radius + 6.0)
    for (x, y) in [
      (0.0, 0.0),
      (0.0, -0.6 * swimmer.species.back),
      (across, 0.0),
      (-across, 0.0),
      (0.0, down),
    ] {
      expect not is_on_island(middle + xy(x, y))
    }

    @swims += 1
  }
}

fn Game.play_until(edit self, second: Int) {
  while @voyage.sea.tick < 60 * second { @tick() }
}

fn Game.expect_landfall_at(edit self, second: Int) {
  @play_until(second - 1)
  expect @voyage.landfalls == 0
  @play_until(second + 1)
  expect @voyage.landfalls == 1
}

test "a roll just before the landfall puts the same pigs overboard, and none on the beach" {
  set_time_limit(120s)
  var dry_voyages = List<Int>()
  for seed in 0..20 {
    var game = Game { voyage: Voyage(desktop.chart(), seed) }, is_billed = false
    game.play_until(26)
    game.hands.demonstrate(:roll, game.voyage)
    game.expect_landfall_at(30)
    while game.voyage.sea.tick < 45 * 60 {
      game.tick()
      if game.voyage.billing.act_on_banner() == :pig_overboard { is_billed = true }
    }

    if not is_billed { dry_voyages.push(seed) }
  }

  expect dry_voyages == [17, 18]
}

test "a knock just before the landfall puts no coconut on the beach" {
  set_time_limit(120s)
  var game = Game { voyage: Voyage(desktop.chart(), each(0..20)) }
  game.play_until(27)
  game.hands.demonstrate(:knock, game.voyage)
  game.play_until(45)
}

test "an island to the south has no pig on it or behind it" {
  set_time_limit(120s)
  var game = Game { voyage: Voyage(desktop.chart(), each(0..20)) }
  game.play_until(1)
  for _ in 0..20 { game.voyage.push_island(xy(0.0, 45.0)) }
  game.play_until(30)
  game.hands.demonstrate(:roll, game.voyage)
  game.expect_landfall_at(34)
  game.play_until(48)
  expect game.swims > 0
}

fn any_screen(edit rng: random.Rng) -> Camera {
  Camera { width: 290.0 + 1600.0 * rng.float(), height: 150.0 + 900.0 * rng.float() }
}

// The island is dropped close by on any side, so the canoe turns and lands with swimmers out.
test "on any screen and any course, wherever the island lies, nobody swims on it or behind it" (
  seed: u32,
) {
  set_time_limit(120s)
  var rng = random.new(seed)
  var game = Game { voyage: Voyage(any_screen(edit rng).chart(), seed) }
  for _ in 0..4 {
    if rng.chance(0.3) { game.voyage.resize(any_screen(edit rng).chart()) }
    way = toward(tau * rng.float()) * (300.0 + 250.0 * rng.float())
    game.voyage.move_island(game.voyage.canoe.position + way)
    for _ in 0..rng.below(15 * 60) { game.tick() }
    for _ in 0..8 * 60 {
      for rhythm in Rhythm.all { game.hands.demonstrate(rhythm, game.voyage) }
      game.tick()
    }
  }

  expect game.swims > 0
}

// The Programme paints each island as the sea does, on a clear canvas of 250 by 190.
test "none of the six islands is drawn outside the outline that these tests use" with test_tabs {
  set_time_limit(120s)
  tab = open_show()
  tab.click(css(".programme-button"))
  for stop in 1..=6 {
    canvas = css(".islands li:nth-child({stop}) canvas")
    scale = tab.bounding_box(canvas).width / 250.0
    expect tab.color_at(canvas, 125.0 * scale, 122.0 * scale).a == 255
    for degrees in 0..360 by 6 {
      step = toward(F64(degrees).to_radians()) * 3.0
      var point = step
      while is_on_island(point) { point += step }
      expect tab.color_at(canvas, (125.0 + point.x) * scale, (122.0 + point.y) * scale).a == 0
    }
  }
}
