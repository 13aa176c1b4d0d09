// Where swimmers are drawn when the island is near.
import ../rules/hands { Hands }
import ../rules/vector { Vector, xy }
import ../rules/voyage { Voyage }
import ./camera { Camera, project }
import ./pose { Pose }

const desktop = Camera { width: 1254.0, height: 708.0 }

// Whether any of the six islands may have ink at a point, measured from its middle. That's the reef
// with its foam, and all that stands above it.
fn is_on_island(point: Vector) -> Bool {
  xy(point.x / 116.0, (point.y - 4.0) / 60.0).length() <= 1.0
    or (point.y + 50.0).abs() <= 54.0 and point.x.abs() <= 112.0
}

type Game { voyage: Voyage, hands: Hands = Hands(), swims: Int = 0 }

// Neither the middle of a swimmer, nor the top of its back, nor the rim of its pool is on the
// island.
fn Game.tick(edit self) {
  @hands.play_tick(edit @voyage)
  for swimmer in @voyage.troupe.passengers.filter(it => it.is_wet()) {
    middle = Pose(@voyage).feet_of(swimmer) - project(@voyage.island, 0.0)
    (across, down) = (swimmer.species.radius + 15.0, 0.3 * swimmer.species.radius + 6.0)
    for (x, y) in [
      (0.0, 0.0),
      (0.0, -0.6 * swimmer.species.back),
      (across, 0.0),
      (-across, 0.0),
      (0.0, down),
    ] {
      expect not is_on_island(middle + xy(x, y))
    }

    @swims += 1
  }
}

fn Game.play_until(edit self, second: Int) {
  while @voyage.sea.tick < 60 * second { @tick() }
}

fn Game.expect_landfall_at(edit self, second: Int) {
  @play_until(second - 1)
  expect @voyage.landfalls == 0
  @play_until(second + 1)
  expect @voyage.landfalls == 1
}

test "a roll just before the landfall puts the same pigs overboard, and none on the beach" {
  set_time_limit(120s)
  var dry_voyages = List<Int>()
  for seed in 0..20 {
    var game = Game { voyage: Voyage(desktop.chart(), seed) }, is_billed = false
    game.play_until(26)
    game.hands.demonstrate(:roll, game.voyage)
    game.expect_landfall_at(30)
    while game.voyage.sea.tick < 45 * 60 {
      game.tick()
      if game.voyage.billing.act_on_banner() == :pig_overboard { is_billed = true }
    }

    if not is_billed { dry_voyages.push(seed) }
  }

  expect dry_voyages == [17, 18]
}

test "a knock just before the landfall puts no coconut on the beach" {
  set_time_limit(120s)
  var game = Game { voyage: Voyage(desktop.chart(), each(0..20)) }
  game.play_until(27)
  game.hands.demonstrate(:knock, game.voyage)
  game.play_until(45)
}

test "an island to the south has no pig on it or behind it" {
  set_time_limit(120s)
  var game = Game { voyage: Voyage(desktop.chart(), each(0..20)) }
  game.play_until(1)
  for _ in 0..20 { game.voyage.push_island(xy(0.0, 45.0)) }
  game.play_until(30)
  game.hands.demonstrate(:roll, game.voyage)
  game.expect_landfall_at(34)
  game.play_until(48)
  expect game.swims > 0
}
