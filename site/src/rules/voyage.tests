import ../testing/game { Arrow, Bytes, chart_of, new_voyage, point_within, step_of }
import ./bearing
import ./vector { toward }

pub fn voyage_with(canoe: Canoe) -> Voyage { Voyage { ..new_voyage(), canoe } }

fn Voyage.point(self, bytes: Bytes) -> Vector { point_within(@chart.corner, bytes) }

// How many degrees the arm is from the island, if it's raised.
fn Voyage.error(self) -> F64? {
  answer = bearing.to_angle(try @navigator.answer())
  turn_between(answer, (@island - @canoe.position).angle()).abs().to_degrees()
}

// The seconds that pass before it's done, or none if that's over the limit.
fn Voyage.run_until(edit self, limit: Int, is_done: fn(Voyage) -> Bool) -> Int? {
  for tick in 0..limit * 60 {
    @advance()
    if is_done(self) { return tick / 60 }
  }

  none
}

test "left alone, the navigator points, the canoe comes round and lands, and a new leg begins" {
  var voyage = new_voyage()
  expect voyage.run_until(20, it => it.error() is not none) == 10
  expect (voyage.error() else 180.0) < 1.0 and voyage.canoe.heading.is_near(0.2, 0.001)
  expect voyage.run_until(40, it => it.landfalls == 1) is not none

  beach = voyage.island
  voyage.move_island(xy(500.0, 300.0))
  voyage.push_island(xy(45.0, 0.0))
  expect voyage.island == beach
  expect voyage.run_until(7, it => it.leg is :at_sea(_)) is not none
  expect voyage.island.distance_to(voyage.canoe.position) > 500.0 and voyage.error() is none
}

test "the canoe reaches any island on any chart" (size: Bytes, island: Bytes) {
  set_time_limit(120s)
  var voyage = Voyage(chart_of(size), 1)
  voyage.move_island(voyage.point(island))
  expect voyage.run_until(120, it => it.landfalls == 1 or (it.error() else 0.0) > 2.0) is not none
  expect voyage.landfalls == 1
}

type Upset = stir(Rhythm, Bytes) | move_island(Bytes) | wait(u8)

test "after any mischief, a settled sea gives the right answer" (upsets: List<Upset>) {
  set_time_limit(120s)
  var voyage = new_voyage()
  for upset in upsets {
    match upset {
      :stir(rhythm, at) => voyage.stir(rhythm, voyage.point(at))
      :move_island(to) => voyage.move_island(voyage.point(to))
      :wait(ticks) => for _ in 0..ticks { voyage.advance() }
    }
  }

  for _ in 0..6 * 60 { voyage.advance() }
  expect voyage.run_until(15, it => (it.error() else 180.0) < 1.0) is not none
}

// The cosine of the angle between the arm, as it's drawn, and the way to the island.
fn Voyage.aim(self) -> F64 {
  toward(@arm.angle).dot((@island - @canoe.position).with_length(1.0))
}

// A drop alongside is so many degrees to starboard of the bows.
type Shift = drop(Bytes) | drop_alongside(i8) | press(Arrow, times: u8) | resize(Bytes)

fn Voyage.shift(edit self, shift: Shift) {
  match shift {
    :drop(to) => @move_island(@point(to))
    :drop_alongside(degrees) =>
      @move_island(@canoe.to_sea(toward(F64(degrees).to_radians()) * 300.0))
    :press(arrow, times) => for _ in 0..times { @push_island(step_of(arrow)) }
    :resize(size) => @resize(chart_of(size))
  }
}

type Shifts = List<(Shift, u8)> where it.size <= 6

test "however the island is moved under a raised arm, a landfall comes, with the arm on it" (
  size: Bytes,
  shifts: Shifts,
) {
  set_time_limit(120s)
  var voyage = Voyage(chart_of(size), 1)
  expect voyage.run_until(30, it => it.arm.lift == 1.0) is not none
  for (shift, pause) in shifts {
    if voyage.landfalls == 0 { voyage.shift(shift) }
    for _ in 0..2 * Int(pause) {
      if voyage.landfalls == 0 { voyage.advance() }
    }
  }

  expect voyage.landfalls == 1 or voyage.run_until(150, it => it.landfalls == 1) is not none
  expect voyage.error() is some(degrees) and degrees <= 6.0
  expect voyage.arm.lift == 1.0 and voyage.aim() >= 6.0.to_radians().cos()
  expect 369.99 < voyage.island.distance_to(voyage.canoe.position) < 372.0
}

test "stirring never makes the navigator point the wrong way" (stirs: List<(Rhythm, Bytes, u8)>) {
  set_time_limit(120s)
  var voyage = new_voyage()
  for (rhythm, at, pause) in stirs {
    voyage.stir(rhythm, voyage.point(at))
    for _ in 0..2 * Int(pause) {
      voyage.advance()
      expect (voyage.error() else 0.0) < 6.0
    }
  }
}

test "the arm stays on the island when a roll catches the canoe at the edge of the chart" {
  var voyage = new_voyage()
  voyage.move_island(xy(-520.0, 350.0))
  for _ in 0..1830 { voyage.advance() }
  expect voyage.canoe.position.y == voyage.chart.canoe_room().y and voyage.error() is not none
  for tick in 0..6 * 60 {
    if tick % 20 == 0 { voyage.stir(:roll, xy(-630.0, 0.0)) }
    voyage.advance()
    expect (voyage.error() else 0.0) < 6.0
  }
}

test "the answer waits for as long as the mischief lasts" {
  rhythm = each(Rhythm.all)
  var voyage = new_voyage()
  for tick in 0..30 * 60 {
    if tick % 20 == 0 { voyage.stir(rhythm, xy(300.0, 300.0)) }
    voyage.advance()
    expect voyage.error() is none
  }

  expect voyage.run_until(15, it => it.error() is not none) is not none
}

test "the navigator learns that the island has moved only when its echo arrives" {
  var moved = new_voyage()
  for _ in 0..12 * 60 { moved.advance() }
  var unmoved = copy moved
  moved.move_island(xy(-500.0, 340.0))
  for _ in 0..2 * 60 {
    moved.advance()
    unmoved.advance()
  }

  expect moved.navigator == unmoved.navigator and moved.error() is not none
  expect moved.run_until(2, it => it.error() is none) is not none
}

// Stray swells leave long faint tails, which are the hardest to tell from the echo.
test "an occasional swell never turns the arm far from the island" {
  set_time_limit(120s)
  seed = each(0..10)
  var voyage = new_voyage(seed: seed), rng = random.new(seed), ticks_pointing = 0
  for _ in 0..90 * 60 {
    at = (u8(rng.below(256)), u8(rng.below(256)))
    if rng.chance(0.002) { voyage.stir(Rhythm.all[rng.below(4)], voyage.point(at)) }
    voyage.advance()
    if voyage.error() is some(degrees) {
      expect degrees < 6.0
      ticks_pointing += 1
    }
  }

  expect ticks_pointing > 0
}
