// The tour, in voyages that are played as the page plays them in a window of 1280 by 800.
import math { tau }
import random
import ../testing/game { Game, desktop_game }
import ./acts { Act }
import ./booking { Standing, model_is_pleased, model_spoiler }
import ./vector { toward, xy }
import ./waves { Rhythm }

fn game_at(island: Island, seed: Int) -> Game {
  desktop_game(seed, pennants: Island.all[..Int(island)])
}

// Plays on to that second of the voyage, and says how the booking stands.
fn Game.until(edit self, second: F64) -> Standing {
  while F64(@voyage.sea.tick) < second * 60.0 { @tick() }
  @tour.booking.standing()
}

fn Game.tap(edit self, second: F64) {
  _ = @until(second)
  @tap_the_water()
}

fn Game.press(edit self, second: F64, keys: [Int]) {
  _ = @until(second)
  for key in keys {
    @hands.demonstrate([Rhythm.chop, :roll, :whirl, :knock][key - 1], @voyage)
  }
}

fn Game.escape(edit self, second: F64) {
  _ = @until(second)
  @hands.call_off_gloves()
}

fn Game.land(edit self) -> Verdict? {
  while @voyage.leg is :at_sea(_) { @tick() }
  @tour.verdict
}

fn Game.leave(edit self) -> Island {
  while @voyage.leg is :landed(_) { @tick() }
  @tour.island()
}

fn Game.is_about(self, second: F64) -> Bool { @voyage.sea.time().is_near(second, 1.0) }

// Who falls where is down to chance, so a recipe only has to work in 95 voyages of 100.
fn expect_nearly_always(does_it: fn(Int) -> Bool) {
  expect List.filled_by(100, seed => seed).count(seed => does_it(seed)) >= 95
}

test "left alone, the tour goes round all six islands and wins nothing" {
  var game = desktop_game(each(0..3))
  expect game.tour.island() == :mount_matinee and game.until(1.0) == :open
  expect game.land() == :no_pennant and game.is_about(30.0)
  for island in Island.all[1..] + [Island.mount_matinee] {
    expect game.leave() == island and game.land() == :no_pennant
  }

  expect game.pennants.is_empty()
}

test "one tap meets Mount Matinee's booking, and the landfall wins its pennant" {
  var game = desktop_game(each(0..10))
  game.tap(1.0)
  expect game.until(4.0) == :open and game.until(7.0) == :met and game.pennants.is_empty()
  expect game.land() == :pennant and game.is_about(30.0) and game.pennants == [:mount_matinee]
  expect game.leave() == :good_dog_atoll and game.tour.booking.standing() == :open
}

test "a storm spoils one performance, but not the next, nor a booking that's met" {
  set_time_limit(120s)
  expect_nearly_always(seed => {
    var game = desktop_game(seed)
    game.press(1.0, [1, 2, 3, 4])
    was_spoiled = game.until(10.0) == :spoiled(:overboard) and game.until(18.0) == :open
    game.tap(18.0)
    expect game.until(24.0) == :met
    game.press(25.0, [1, 2, 3, 4])
    expect game.until(33.0) == :met and game.land() == :pennant
    was_spoiled and game.is_about(45.0)
  })
}

test "a storm of all four gloves, left to run, wins nothing, at any island" {
  set_time_limit(120s)
  island = each(Island.all)
  expect_nearly_always(seed => {
    var game = game_at(island, seed)
    game.press(1.0, [1, 2, 3, 4])
    game.land() == :no_pennant
  })
}

test "Good Dog Atoll doesn't mind a dog overboard" {
  var game = game_at(:good_dog_atoll, each(0..10))
  game.press(1.0, [3, 4])
  expect game.until(17.0) == :met and game.found.has(:dog_overboard)
}

test "a chop and a roll meet Breakfast Bay's booking if they're called off, and else spoil it" {
  set_time_limit(120s)
  expect_nearly_always(seed => {
    var called_off = game_at(:breakfast_bay, seed)
    called_off.press(1.0, [1, 2])
    var left_on = copy called_off
    called_off.escape(3.0)
    expect called_off.until(14.0) == :met
    left_on.until(10.0) == :spoiled(:overboard) and left_on.until(20.0) == :open
  })
}

test "Hush Rock takes a tap just as the arm is about to rise" {
  seed = each(0..10)
  var timely = game_at(:hush_rock, seed), early = game_at(:hush_rock, seed)
  timely.tap(10.25)
  while timely.voyage.arm.lift < 1.0 {
    expect timely.tour.booking.standing() == :open
    timely.tick()
  }

  expect timely.is_about(12.0) and timely.tour.booking.standing() == :met
  early.tap(1.0)
  expect early.land() == :no_pennant
}

// In 58 voyages of 1,000 every hen or every coconut stays aboard, and so in six of these 100.
test "Plunge Point takes the rhythms two at a time, whenever all four kinds fall in" {
  set_time_limit(120s)
  var successes = 0
  for seed in 0..100 {
    var game = game_at(:plunge_point, seed)
    game.press(1.0, [2, 4])
    game.press(4.0, [4])
    game.press(11.0, [1, 3])
    game.press(15.0, [1])
    is_met = game.until(32.0) == :met
    expect is_met == islands.dives.all(dive => game.found.has(dive))
    if is_met { successes += 1 }
  }

  expect successes >= 94
}

fn short_storm_at_big_top(seed: Int) -> Game {
  var game = game_at(:big_top, seed)
  game.press(1.0, [1, 2, 3, 4])
  game.escape(2.25)
  _ = game.until(12.0)
  game
}

test "Big Top takes a short storm" {
  set_time_limit(120s)
  expect_nearly_always(seed => short_storm_at_big_top(seed).tour.booking.is_met)
}

test "the sixth pennant brings the finale, once, and then no island is skipped" {
  var game = short_storm_at_big_top(0)
  expect game.land() == :finale and game.is_about(34.0) and game.pennants.size == 6
  expect game.leave() == :mount_matinee
  game.tap(game.voyage.sea.time() + 1.0)
  expect game.land() == :encore and game.pennants.size == 6 and game.leave() == :good_dog_atoll
  expect Tour(game.pennants).island() == :mount_matinee
}

test "the last island without a pennant follows itself" {
  var game = desktop_game(0, pennants: Island.all.filter(it => it != :breakfast_bay))
  expect game.tour.island() == :breakfast_bay
  expect game.land() == :no_pennant and game.leave() == :breakfast_bay
}

test "a tap at the beach counts for nothing, unless the coconuts are still up as the canoe leaves" {
  (delay, verdict) = each((0.5, Verdict.no_pennant), (5.5, Verdict.finale))
  var game = desktop_game(0, pennants: Island.all[1..])
  expect game.land() == :no_pennant
  game.tap(game.voyage.sea.time() + delay)
  expect game.leave() == :mount_matinee and game.pennants.size == 5 and game.land() == verdict
}

test "an arm that's still up from the last island doesn't please Hush Rock" {
  var game = game_at(:breakfast_bay, 0)
  _ = game.land()
  game.tap(game.voyage.sea.time() + 5.0)
  expect game.leave() == :hush_rock and game.voyage.arm.lift == 1.0
  expect not acts.happening(game.voyage.troupe.passengers).is_empty()
  expect game.land() == :no_pennant
}

test "a performance that the landfall cuts short is judged, and wins" {
  var game = desktop_game(0)
  game.tap(27.5)
  while game.voyage.leg is :at_sea(_) {
    expect game.tour.booking.standing() == :open
    game.tick()
  }

  expect game.tour.verdict == :pennant
}

// A plain model of a crossing, written from README.md's rules. It notes when each act was going on,
// and works everything out afresh from that.
data Crossing { island: Island, sightings: List<(Int, Act)> = [], arm_rises: List<Int> = [] }

fn Crossing.standing(self, now: Int, has_landed: Bool) -> Standing {
  if @island == :hush_rock {
    return if @sightings.any(((tick, _)) => @arm_rises.has(tick)) { :met } else { :open }
  }

  var performance = List<Act>()
  for index, (tick, act) in @sightings {
    performance.push(act)
    is_over = if @sightings.get(index + 1) is some((next, _)) {
      next - tick > 180
    } else {
      has_landed or now - tick >= 180
    }

    if is_over and model_is_pleased(@island, performance) { return :met }
    if is_over { performance = [] }
  }

  model_spoiler(@island, performance).map(it => Standing.spoiled(it)) else :open
}

fn island_after(island: Island, pennants: [Island]) -> Island {
  var place = (Int(island) + 1) % 6
  while pennants.size < 6 and pennants.has(Island.all[place]) { place = (place + 1) % 6 }
  Island.all[place]
}

// Storms are often cut short, taps favor a rising arm, and other tabs win and forget pennants.
fn Game.meddle(edit self, edit rng: random.Rng) {
  if rng.chance(0.001) {
    for rhythm in Rhythm.all {
      if rng.chance(0.6) { @hands.demonstrate(rhythm, @voyage) }
    }
  }

  if rng.chance(0.01) { @hands.call_off_gloves() }
  if rng.chance(if 0.0 < @voyage.arm.lift < 0.5 { 0.01 } else { 0.0005 }) {
    @voyage.stir(:knock, toward(tau * rng.float()) * 400.0)
  }

  if rng.chance(0.0003) { @voyage.move_island(toward(tau * rng.float()) * 600.0) }
  if rng.chance(0.001) { @voyage.move_island(@voyage.canoe.to_sea(xy(400.0, 0.0))) }
  if rng.chance(0.001) { @pennants = any_pennants(edit rng) }
}

fn any_pennants(edit rng: random.Rng) -> List<Island> {
  share = [0.0, 0.5, 0.85, 1.0][rng.below(4)]
  Island.all.filter(_ => rng.chance(share))
}

test "whatever the mischief and whatever other tabs do, the tour agrees with a plain model" (
  seed: u32,
) {
  set_time_limit(120s)
  var rng = random.new(seed)
  var game = desktop_game(seed, pennants: any_pennants(edit rng))
  var crossing = Crossing { island: island_after(:big_top, game.pennants) }
  for now in 0..200 * 60 {
    game.meddle(edit rng)
    (was_at_sea, was_raised) = (game.voyage.leg is :at_sea(_), game.voyage.arm.lift == 1.0)
    var pennants = copy game.pennants
    game.tick()
    is_at_sea = game.voyage.leg is :at_sea(_)
    if is_at_sea and not was_at_sea {
      crossing = Crossing { island: island_after(crossing.island, pennants) }
    }

    if is_at_sea or was_at_sea {
      for act in Set.of(acts.happening(game.voyage.troupe.passengers)) {
        crossing.sightings.push((now, act))
      }
    }

    if was_at_sea and not was_raised and game.voyage.arm.lift == 1.0 {
      crossing.arm_rises.push(now)
    }

    if was_at_sea and not is_at_sea {
      is_met = crossing.standing(now, true) == :met
      is_new = is_met and not pennants.has(crossing.island)
      if is_new { pennants.push(crossing.island) }
      expect (game.tour.verdict != :no_pennant) == is_met
      expect (game.tour.verdict == :encore) == (is_met and not is_new)
      expect (game.tour.verdict == :finale) == (is_new and pennants.size == 6)
    }

    expect game.tour.island() == crossing.island and game.pennants == pennants
    if now % 20 == 0 {
      expect game.tour.booking.standing() == crossing.standing(now, not is_at_sea)
    }
  }
}
