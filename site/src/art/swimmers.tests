// Where swimmers are drawn, and what they keep clear of.
import math { tau }
import random
import test_tabs { css, wait }
import ../rules/vector { toward, xy }
import ../rules/waves { Rhythm }
import ../testing/game { Game, any_screen, desktop, desktop_game, step_of }
import ../testing/page { LoadedDice, has_ink, ink_at, loaded_seed, open_show }
import ./ink

// Whether any of the six islands may have ink at a point, measured from its middle. That's the reef
// with its foam, and all that stands above it.
fn is_on_island(point: Vector) -> Bool {
  xy(point.x / 116.0, (point.y - 4.0) / 60.0).length() <= 1.0
    or (point.y + 50.0).abs() <= 54.0 and point.x.abs() <= 118.0
}

// On the deck or either hull. The spot is measured from the canoe.
fn is_on_canoe(spot: Vector) -> Bool {
  (along, across) = (spot.x.abs(), spot.y.abs())
  (along < 198.0 and across < 122.0)
    or (across - 122.0).abs() < 38.0 * (1.0 - (along / 275.0).powi(4))
}

// Behind the triangle of the sail's foot and its two tips, or behind the deck or a hull.
fn is_hidden(point: Vector, pose: Pose) -> Bool {
  offset = point - pose.at(180.0, 0.0, 0.0)
  spread = max((pose.heading.x * 12.0).tanh().abs(), 0.3) * pose.facing()
  (x, y) = (offset.x / spread, offset.y)
  (x <= 10.0 and y <= 1.1 * x and y >= -262.0 - 0.38 * x and x >= -142.0)
    or is_on_canoe(pose.water_at(point + xy(0.0, 32.0)))
}

// Watches a game's swimmers at every tick.
type Lifeguard {
  swimmers: Swimmers = Swimmers(),
  swims: Int = 0,
  ticks_in_sight: Map<Int, Int> = Map(),
}

// Each swimmer is in sight for half a second or more, and is never on the canoe. Neither the middle
// of a swimmer, nor the top of its back, nor the rim of its pool is on the island.
fn Lifeguard.watch_tick(edit self, edit game: Game) {
  game.tick()
  @swimmers.follow(game.voyage)
  placements = @swimmers.placements(game.voyage)
  for index, swimmer in game.voyage.troupe.passengers {
    if not swimmer.is_wet() {
      if @ticks_in_sight.swap_remove(index) is some(ticks) { expect ticks >= 30 }
      continue
    }

    (pose, feet) = (Pose(game.voyage), placements[index].feet)
    is_seen = not is_hidden(feet - xy(0.0, 8.0), pose)
    @ticks_in_sight.get_or_insert(index, 0) += if is_seen { 1 } else { 0 }
    expect not is_on_canoe(pose.water_at(feet))
    middle = feet - project(game.voyage.island, 0.0)
    (across, down) = (swimmer.species.radius + 15.0, 0.3 * swimmer.species.radius + 6.0)
    for (x, y) in [
      (0.0, 0.0),
      (0.0, -0.6 * swimmer.species.back),
      (across, 0.0),
      (-across, 0.0),
      (0.0, down),
    ] {
      expect not is_on_island(middle + xy(x, y))
    }

    @swims += 1
  }
}

fn Lifeguard.watch_until(edit self, edit game: Game, second: Int) {
  while game.voyage.sea.tick < 60 * second { @watch_tick(edit game) }
}

fn Lifeguard.expect_landfall_at(edit self, edit game: Game, second: Int) {
  @watch_until(edit game, second - 1)
  expect game.voyage.landfalls == 0
  @watch_until(edit game, second + 1)
  expect game.voyage.landfalls == 1
}

test "a roll just before the landfall puts the same pigs overboard, and none on the beach" {
  set_time_limit(120s)
  var dry_voyages = List<Int>()
  for seed in 0..20 {
    var game = desktop_game(seed), lifeguard = Lifeguard {}, is_billed = false
    lifeguard.watch_until(edit game, 26)
    game.demonstrate([:roll])
    lifeguard.expect_landfall_at(edit game, 30)
    while game.voyage.sea.tick < 45 * 60 {
      lifeguard.watch_tick(edit game)
      if game.voyage.billing.act_on_banner() == :pig_overboard { is_billed = true }
    }

    if not is_billed { dry_voyages.push(seed) }
  }

  expect dry_voyages == [17, 18]
}

test "a knock just before the landfall puts no coconut on the beach" {
  set_time_limit(120s)
  var game = desktop_game(each(0..20)), lifeguard = Lifeguard {}
  lifeguard.watch_until(edit game, 27)
  game.demonstrate([:knock])
  lifeguard.watch_until(edit game, 45)
}

test "an island to the south has no pig on it or behind it" {
  set_time_limit(120s)
  var game = desktop_game(each(0..20)), lifeguard = Lifeguard {}
  lifeguard.watch_until(edit game, 1)
  for _ in 0..20 { game.voyage.push_island(step_of(:down)) }
  lifeguard.watch_until(edit game, 30)
  game.demonstrate([:roll])
  lifeguard.expect_landfall_at(edit game, 34)
  lifeguard.watch_until(edit game, 48)
  expect lifeguard.swims > 0
}

// The island is dropped close by on any side, so the canoe turns and lands with swimmers out.
test "on any screen and any course, wherever the island lies, nobody swims on it or behind it" (
  seed: u32,
) {
  set_time_limit(120s)
  var rng = random.new(seed)
  var game = Game(Voyage(any_screen(edit rng, shortest: 150.0).chart(), seed))
  var lifeguard = Lifeguard {}
  for _ in 0..4 {
    if rng.chance(0.3) {
      game.voyage.resize(any_screen(edit rng, shortest: 150.0).chart())
    }

    way = toward(tau * rng.float()) * (300.0 + 250.0 * rng.float())
    game.voyage.move_island(game.voyage.canoe.position + way)
    for _ in 0..rng.below(15 * 60) { lifeguard.watch_tick(edit game) }
    for _ in 0..8 * 60 {
      game.demonstrate(Rhythm.all)
      lifeguard.watch_tick(edit game)
    }
  }

  expect lifeguard.swims > 0
}

test "on any screen and any course, each swimmer's pool is between the frame and the horizon" (
  seed: u32,
) {
  set_time_limit(120s)
  var rng = random.new(seed)
  screen = any_screen(edit rng)
  var game = Game(Voyage(screen.chart(), seed)), swimmers = Swimmers(), sightings = 0
  game.play(rng.below(120 * 60))
  for _ in 0..15 * 60 {
    game.demonstrate(Rhythm.all)
    game.tick()
    swimmers.follow(game.voyage)
    for index, placement in swimmers.placements(game.voyage) {
      swimmer = game.voyage.troupe.passengers[index]
      if not swimmer.is_wet() { continue }
      pixel = screen.origin() + placement.feet * screen.zoom()
      margin = xy(swimmer.species.radius + 21.0, 21.0) * screen.zoom()
      expect margin.x <= pixel.x <= screen.width - margin.x
      expect 0.2 * screen.height + margin.y <= pixel.y <= screen.height - margin.y
      sightings += 1
    }
  }

  expect sightings > 0
}

test "the page draws a pig that's kept off the island in the water beside it"
    with test_tabs, Random = LoadedDice {} {
  set_time_limit(240s)
  (downs, roll) = each((0, 26), (20, 30))
  tab = open_show()
  var game = desktop_game(loaded_seed), lifeguard = Lifeguard {}, sightings = 0
  wait(750ms)
  lifeguard.watch_until(edit game, 1)
  for _ in 0..downs {
    tab.press("down")
    game.voyage.push_island(step_of(:down))
  }

  for second in 2..=roll + 12 {
    wait(1s)
    lifeguard.watch_until(edit game, second)
    if second == roll {
      tab.press("2")
      game.demonstrate([:roll])
    }

    for index, placement in lifeguard.swimmers.placements(game.voyage) {
      pig = game.voyage.troupe.passengers[index]
      if not pig.is_wet() or lifeguard.swimmers.swings.get(index) == 0.0 { continue }
      feet = desktop.origin() + placement.feet * desktop.zoom()
      expect ink_at(tab, feet.x, feet.y + 8.0) == ink.pale_blue
      expect has_ink(tab, ink.pink, feet - xy(25.0, 10.0), feet + xy(25.0, -10.0))
      sightings += 1
    }
  }

  expect sightings > 0
}

// The Programme paints each island as the sea does, on a clear canvas of 250 by 190.
test "none of the six islands is drawn outside the outline that these tests use" with test_tabs {
  set_time_limit(120s)
  tab = open_show()
  tab.click(css(".programme-button"))
  for stop in 1..=6 {
    canvas = css(".islands li:nth-child({stop}) canvas")
    scale = tab.bounding_box(canvas).width / 250.0
    expect tab.color_at(canvas, 125.0 * scale, 122.0 * scale).a == 255
    for degrees in 0..360 by 6 {
      step = toward(F64(degrees).to_radians()) * 3.0
      var point = step
      while is_on_island(point) { point += step }
      expect tab.color_at(canvas, (125.0 + point.x) * scale, (122.0 + point.y) * scale).a == 0
    }
  }
}
