// Whole games, played through the hands as the page plays them, and watched at every tick.
import random
import ../testing/game { Arrow, Bytes, Game, chart_of, point_within, step_of }
import ./chart { Chart }
import ./deck
import ./vector { Vector, toward, xy }
import ./voyage { Voyage }
import ./waves { Rhythm }

type Finger = first | second | third

type Prank =
  | touch(Finger, at: Bytes)
  | touch_island(Finger)
  | drag(Finger, to: Bytes, ticks: u8)
  | lift(Finger)
  | interrupt(Finger)
  | glove(Rhythm)
  | press(Arrow, times: u8)
  | resize(Bytes)
  | wait(tenths: u8)

// Where each finger is, while it's down.
type Fingers = Map<Finger, Vector>

fn Game.point(self, bytes: Bytes) -> Vector { point_within(@voyage.chart.corner, bytes) }

// This doesn't use `turn_between`, since the rules do.
fn Game.degrees_off_island(self, angle: F64) -> F64 {
  way = (@voyage.island - @voyage.canoe.position).with_length(1.0)
  toward(angle).dot(way).clamp(-1.0, 1.0).acos().to_degrees()
}

fn Game.check(self) {
  voyage = @voyage
  expect voyage.island.is_within(voyage.chart.island_room())
  expect voyage.canoe.position.is_within(voyage.chart.canoe_room())
  expect voyage.island.distance_to(voyage.canoe.position) > 369.99
  expect not (@hands.is_carrying() and voyage.leg is :landed(_))
  for passenger in voyage.troupe.passengers {
    expect passenger.place is :overboard(_) or passenger.body.spot.is_within(deck.rail)
    expect not (passenger.is_wet() and passenger.body.spot.is_within(deck.side))
  }
}

fn Game.checked_tick(edit self) {
  landfalls = @voyage.landfalls
  @tick()
  @check()
  expect @hands.gloves.all((_, glove) => glove.stroke.position.is_within(@voyage.chart.corner))
  if @voyage.landfalls == landfalls { return }

  expect @voyage.arm.lift == 1.0 and @degrees_off_island(@voyage.arm.angle) < 6.0001
  expect @degrees_off_island(@voyage.canoe.heading) < 11.5
  expect @voyage.island.distance_to(@voyage.canoe.position) < 372.0
}

fn Game.touch(edit self, finger: Finger, point: Vector, edit fingers: Fingers) {
  if fingers.has(finger) { return }
  fingers[finger] = point
  @hands.press(Int(finger), point, @voyage)
}

fn Game.play_prank(edit self, prank: Prank, edit fingers: Fingers) {
  match prank {
    :touch(finger, at) => @touch(finger, @point(at), edit fingers)
    :touch_island(finger) => @touch(finger, @voyage.island, edit fingers)
    :drag(finger, to, ticks) => if fingers.get(finger) is some(start) {
      end = @point(to)
      for step in 0..=Int(ticks) {
        point = start + (end - start) * (F64(step + 1) / (F64(ticks) + 1.0))
        @hands.move(Int(finger), point, edit @voyage)
        @checked_tick()
      }

      fingers[finger] = end
    }
    :lift(finger) => {
      _ = fingers.swap_remove(finger)
      @hands.lift(Int(finger), edit @voyage)
    }
    :interrupt(finger) => {
      _ = fingers.swap_remove(finger)
      @hands.cancel(Int(finger))
    }
    :glove(rhythm) => @hands.demonstrate(rhythm, @voyage)
    :press(arrow, times) => for _ in 0..times { @voyage.push_island(step_of(arrow)) }
    :resize(size) => @voyage.resize(chart_of(size))
    :wait(tenths) => for _ in 0..6 * Int(tenths) { @checked_tick() }
  }

  @check()
}

// Plays out a crossing and its shore leave. Once the seconds of grace are over, the arm has to be
// up and on the island at every tick.
fn Game.finish_crossing(edit self, grace: Int) {
  var ticks = 0
  while @voyage.leg is :at_sea(_) {
    @checked_tick()
    ticks += 1
    expect ticks < 180 * 60
    if ticks > grace * 60 {
      expect @voyage.arm.lift == 1.0
      expect @degrees_off_island(@voyage.arm.angle) < 1.0
    }
  }

  while @voyage.leg is :landed(_) { @checked_tick() }
}

fn Game.leave_alone(edit self) {
  for finger in Finger.all { @hands.lift(Int(finger), edit @voyage) }
  found = @voyage.landfalls - (if @voyage.leg is :landed(_) { 1 } else { 0 })

  // The gloves go on for 5 seconds and their swells for 6, which is also time for a new echo to
  // cross the largest chart. The navigator then needs 9, and the arm about 1 to rise.
  for _ in 0..3 { @finish_crossing(21) }
  expect @voyage.landfalls == found + 3
  expect @voyage.troupe.passengers.count(it => it.place is :on_deck and it.body.height == 0.0) == 21
  expect @voyage.sea.swells.is_empty() and @voyage.billing.act_on_banner() is none
}

type Pranks = List<Prank> where it.size <= 24

test "after any mix of mischief on any chart, the arm stays right, and three landfalls follow" (
  size: Bytes,
  seed: u8,
  pranks: Pranks,
) {
  set_time_limit(120s)
  var game = Game(Voyage(chart_of(size), seed)), fingers = Fingers()
  for prank in pranks { game.play_prank(prank, edit fingers) }
  game.leave_alone()
}

fn any_bytes(edit rng: random.Rng) -> Bytes { (u8(rng.below(256)), u8(rng.below(256))) }

fn any_prank(edit rng: random.Rng) -> Prank {
  finger = Finger.all[rng.below(3)]
  match rng.below(13) {
    0 => :touch(finger, any_bytes(edit rng))
    1 => :touch_island(finger)
    2 | 3 => :drag(finger, any_bytes(edit rng), u8(rng.below(120)))
    4 | 5 => :lift(finger)
    6 => :interrupt(finger)
    7 => :glove(Rhythm.all[rng.below(4)])
    8 => :press(Arrow.all[rng.below(4)], u8(1 + rng.below(12)))
    9 => :resize(any_bytes(edit rng))
    else => :wait(u8(rng.below(if rng.chance(0.5) { 20 } else { 256 })))
  }
}

// Generated lists are mostly short, and their numbers small, so few of them get past a landfall.
test "the same holds after a long game, with mischief both at sea and at the beach" (seed: u32) {
  set_time_limit(120s)
  var rng = random.new(seed)
  var game = Game(Voyage(chart_of(any_bytes(edit rng)), seed)), fingers = Fingers()
  for _ in 0..60 { game.play_prank(any_prank(edit rng), edit fingers) }
  game.leave_alone()
}

test "on any chart and any crossing, stirring never turns the raised arm six degrees off" (
  seed: u32,
) {
  set_time_limit(120s)
  var rng = random.new(seed)
  var game = Game(Voyage(chart_of(any_bytes(edit rng)), seed)), fingers = Fingers()
  game.voyage.move_island(game.point(any_bytes(edit rng)))
  for _ in 0..150 * 60 {
    rhythm = Rhythm.all[rng.below(4)]
    if rng.chance(0.0005) { game.play_prank(:glove(rhythm), edit fingers) }
    if rng.chance(0.001) { game.voyage.stir(rhythm, game.point(any_bytes(edit rng))) }
    game.checked_tick()
    if game.voyage.navigator.answer() is not none {
      expect game.degrees_off_island(game.voyage.arm.angle) < 6.0
    }
  }
}

test "the echo carries from one corner of the largest chart to the other" {
  set_time_limit(120s)
  var game = Game(Voyage(Chart(xy(9000.0, 9000.0)), 1)), fingers = Fingers()
  game.play_prank(:touch_island(:first), edit fingers)
  game.play_prank(:drag(:first, (0, 0), 0), edit fingers)
  for _ in 0..90 * 60 { game.checked_tick() }
  game.play_prank(:drag(:first, (255, 255), 0), edit fingers)
  expect game.voyage.island.distance_to(game.voyage.canoe.position) > 2150.0
  game.leave_alone()
}
