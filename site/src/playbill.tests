// What the banner says, tick by tick, in voyages that are played as the page plays them.
import ./art/camera { Camera }
import ./rules/hands { Hands }
import ./rules/waves { Rhythm }

// The picture in a window of 1280 by 800.
const desktop = Camera { width: 1254.0, height: 709.0 }

// A bill is up from its start until just before its end.
data Showing { bill: Bill, start: Int, end: Int }

// The acts are in the order in which they first happened.
data Diary {
  showings: List<Showing> = [],
  acts: Set<Act> = Set(),
  arm_rose: Int? = none,
  landed: Int? = none,
}

// A minute's voyage, with all four keys pressed at one second of it, or never.
fn diary_of(seed: Int, storm: Int?) -> Diary {
  var voyage = Voyage(desktop.chart(), seed), hands = Hands(), diary = Diary {}
  for tick in 0..60 * 60 {
    if storm is some(second) and tick == second * 60 {
      for rhythm in Rhythm.all { hands.demonstrate(rhythm, voyage) }
    }

    hands.play_tick(edit voyage)
    for act in acts.happening(voyage.troupe.passengers) { diary.acts.add(act) }
    if voyage.arm.lift == 1.0 and diary.arm_rose is none { diary.arm_rose = tick }
    if voyage.landfalls == 1 and diary.landed is none { diary.landed = tick }
    if for_voyage(voyage, true) is some(shown) { diary.note(shown, tick) }
  }

  diary
}

fn Diary.note(edit self, shown: Bill, tick: Int) {
  if @showings.last() is some(last) and last.bill == shown and last.end == tick {
    @showings[@showings.size - 1].end += 1
  } else {
    @showings.push(Showing { bill: shown, start: tick, end: tick + 1 })
  }
}

fn Diary.expect_every_act_in_order(self) {
  turns = @showings.filter(it => not it.bill.is_triumph)
  expect @acts.size >= 10 and turns.all(it => it.end - it.start >= 100)
  var billed = List<Bill>()
  for act in @acts { billed.push(for_act(act)) }
  expect turns.map(it => it.bill) == billed
}

test "after a storm at 1 second, One Calm Arm goes ahead of the acts that are waiting" {
  set_time_limit(120s)
  diary = diary_of(each(0..10), 1)
  expect diary.arm_rose is some(tick) and 18 * 60 < tick < 20 * 60
  expect diary.showings.any(it => {
    it.bill == answer and it.start <= 21 * 60 and it.end - it.start >= 100
  })

  diary.expect_every_act_in_order()
}

test "after a storm at 28 seconds, Landfall! goes ahead of the acts that are waiting" {
  set_time_limit(120s)
  diary = diary_of(each(0..10), 28)
  expect diary.landed is some(tick) and 31 * 60 < tick < 33 * 60
  expect diary.showings.any(it => {
    it.bill == landfall and it.start <= 34 * 60 and it.end - it.start >= 100
  })

  diary.expect_every_act_in_order()
}

test "left alone, One Calm Arm is up from 12 to 15 seconds, and Landfall! from 29 to 35" {
  expect diary_of(0, none).showings[..2] == [
    Showing { bill: answer, start: 708, end: 925 },
    Showing { bill: landfall, start: 1755, end: 2115 },
  ]
}
