// What the banner says, tick by tick, in voyages that are played as the page plays them.
import math { tau }
import random
import ./rules/hands { Hands }
import ./rules/vector { toward, xy }
import ./rules/waves { Rhythm }
import ./testing/game { desktop }

// The tour only changes Landfall!'s small lines, so these tests leave it where it starts.
const any_tour = Tour([])
const any_landfall = landfall(any_tour)

// A bill is up from its start until just before its end.
data Showing { bill: Bill, start: Int, end: Int }

// The acts are in the order in which they first happened.
data Diary {
  showings: List<Showing> = [],
  acts: List<Act> = [],
  arm_rose: Int? = none,
  landed: Int? = none,
}

// A minute's voyage, with all four keys pressed at one second of it, or never.
fn diary_of(seed: Int, storm: Int?) -> Diary {
  var voyage = Voyage(desktop.chart(), seed), hands = Hands(), diary = Diary {}
  for tick in 0..60 * 60 {
    if storm is some(second) and tick == second * 60 {
      for rhythm in Rhythm.all { hands.demonstrate(rhythm, voyage) }
    }

    hands.play_tick(edit voyage)
    for act in acts.happening(voyage.troupe.passengers) {
      if not diary.acts.has(act) { diary.acts.push(act) }
    }

    if voyage.arm.lift == 1.0 and diary.arm_rose is none { diary.arm_rose = tick }
    if voyage.landfalls == 1 and diary.landed is none { diary.landed = tick }
    if for_voyage(voyage, any_tour, true) is some(shown) { diary.note(shown, tick) }
  }

  diary
}

fn Diary.note(edit self, shown: Bill, tick: Int) {
  if @showings.last() is some(last) and last.bill == shown and last.end == tick {
    @showings[@showings.size - 1].end += 1
  } else {
    @showings.push(Showing { bill: shown, start: tick, end: tick + 1 })
  }
}

fn Diary.expect_every_act_in_order(self) {
  turns = @showings.filter(it => not it.bill.is_triumph)
  expect @acts.size >= 10 and turns.all(it => it.end - it.start >= 100)

  // An accident that comes afresh gets a second turn.
  var first_turns = List<Bill>()
  for turn in turns {
    if not first_turns.has(turn.bill) { first_turns.push(turn.bill) }
  }

  expect first_turns == @acts.map(for_act)
}

test "after a storm at 1 second, One Calm Arm goes ahead of the acts that are waiting" {
  set_time_limit(120s)
  diary = diary_of(each(0..10), 1)
  expect diary.arm_rose is some(tick) and 18 * 60 < tick < 20 * 60
  expect diary.showings.any(it => {
    it.bill == answer and it.start <= 21 * 60 and it.end - it.start >= 100
  })

  diary.expect_every_act_in_order()
}

test "after a storm at 28 seconds, Landfall! goes ahead of the acts that are waiting" {
  set_time_limit(120s)
  diary = diary_of(each(0..10), 28)
  expect diary.landed is some(tick) and 31 * 60 < tick < 33 * 60
  expect diary.showings.any(it => {
    it.bill == any_landfall and it.start <= 34 * 60 and it.end - it.start >= 100
  })

  diary.expect_every_act_in_order()
}

test "left alone, One Calm Arm is up from 12 to 15 seconds, and Landfall! from 29 to 35" {
  expect diary_of(0, none).showings[..2] == [
    Showing { bill: answer, start: 706, end: 923 },
    Showing { bill: any_landfall, start: 1754, end: 2114 },
  ]
}

test "five rolls and chops bill Tower of Poultry, and a stack reaches four riders and no more" {
  set_time_limit(120s)
  var tallest = 0
  for seed in 0..10 {
    var voyage = Voyage(desktop.chart(), seed), hands = Hands(), is_billed = false
    for tick in 0..30 * 60 {
      if tick % (4 * 60) == 60 and tick < 20 * 60 {
        for rhythm in [Rhythm.roll, :chop] { hands.demonstrate(rhythm, voyage) }
      }

      hands.play_tick(edit voyage)
      if for_voyage(voyage, any_tour, true)?.title == "Tower of Poultry" { is_billed = true }
      carriers = voyage.troupe.passengers.filter_map(it => it.carrier())
      for carrier in carriers { tallest = max(tallest, carriers.count(it => it == carrier)) }
    }

    expect is_billed
  }

  expect tallest == 4
}

// A plain model of the banner, written from README.md's rules.
type Ringmaster {
  shown: Bill? = none,
  ticks_shown: Int = 0,
  due: Bill? = none,
  waiting: List<Act> = [],
  last_seen: Map<Act, Int> = Map(),
}

fn Ringmaster.watch(edit self, was_at_sea: Bool, was_raised: Bool, voyage: Voyage) {
  (is_at_sea, is_raised) = (voyage.leg is :at_sea(_), voyage.arm.lift == 1.0)
  if @shown == answer and not (is_at_sea and is_raised) { @shown = none }
  if @shown == any_landfall and is_at_sea { @shown = none }
  if @due == answer and not is_raised { @due = none }
  if was_at_sea and is_raised and not was_raised { @due = answer }
  if was_at_sea and not is_at_sea { @due = any_landfall }
  if @shown is none { @call_next() }

  for act in acts.happening(voyage.troupe.passengers) {
    is_encore = @last_seen.get(act) is some(then) and voyage.sea.tick - then <= 180
    if not is_encore and not @waiting.has(act) { @waiting.push(act) }
    @last_seen[act] = voyage.sea.tick
    if @shown is none { @call_next() }
  }

  lingers = if @shown == answer {
    voyage.arm.seconds_up < 5.0
  } else {
    @shown == any_landfall or @ticks_shown < 220
  }

  if @ticks_shown < 100 or (lingers and @due is none and @waiting.is_empty()) {
    @ticks_shown += 1
  } else {
    @call_next()
  }
}

fn Ringmaster.call_next(edit self) {
  @shown = @due.take()
  if @shown is none and not @waiting.is_empty() { @shown = for_act(@waiting.remove(0)) }
  @ticks_shown = 0
}

// Storms come at any time, and the island is sometimes dropped anywhere, or just off the bows.
fn make_mischief(edit hands: Hands, edit voyage: Voyage, edit rng: random.Rng) {
  if rng.chance(0.0008) {
    for rhythm in Rhythm.all {
      if rng.chance(0.7) { hands.demonstrate(rhythm, voyage) }
    }
  }

  if rng.chance(0.0008) { voyage.stir(:knock, voyage.canoe.position) }
  if rng.chance(0.0003) { voyage.move_island(toward(tau * rng.float()) * 600.0) }
  if rng.chance(0.0005) { voyage.move_island(voyage.canoe.to_sea(xy(400.0, 0.0))) }
}

test "whatever the mischief, the banner is the ringmaster's, and no landfall goes unbilled" (
  seed: u32,
) {
  set_time_limit(120s)
  var rng = random.new(seed), voyage = Voyage(desktop.chart(), seed), hands = Hands()
  var ringmaster = Ringmaster {}, landfalls_billed = Set<Int>()
  for _ in 0..150 * 60 {
    make_mischief(edit hands, edit voyage, edit rng)
    (was_at_sea, was_raised) = (voyage.leg is :at_sea(_), voyage.arm.lift == 1.0)
    hands.play_tick(edit voyage)
    shown = for_voyage(voyage, any_tour, true)
    if shown == answer { expect voyage.arm.lift == 1.0 and voyage.leg is :at_sea(_) }
    if shown == any_landfall {
      expect voyage.leg is :landed(_)
      landfalls_billed.add(voyage.landfalls)
    }

    if voyage.leg is :landed(since) and voyage.sea.tick - since >= 2 * 60 {
      expect landfalls_billed.has(voyage.landfalls)
    }

    ringmaster.watch(was_at_sea, was_raised, voyage)
    expect shown == ringmaster.shown
  }
}
