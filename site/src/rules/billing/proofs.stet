// Over any run of ticks that keep the laws, every bill gets its turn, and time to be read.
part of billing

// An act that has a turn coming reaches the banner within 101 ticks for each one that's queued, and
// is read there for 100. At worst, both triumphs go ahead of each, which makes it 303.
pub proof fn every_turn_comes(history: [Billing], act: Act) {
  require history.size > 0 and history.size > longest_wait(history, history[0].queue.size)
  require history[0].has_a_turn_coming(act)
  require every tick in 1..history.size { moves_on(history[tick - 1], history[tick]) }
  claim any start in 0..longest_wait(history, history[0].queue.size) {
    is_shown_from(history, act, start)
  }

  queue = history[0].queue
  place = if queue[1..].find(act) is some(index) { index + 1 } else { 0 }
  start = turn_start(history, 0, place)
  stays_up(history, start, 99)
  prove is_shown_from(history, act, start)
}

spec fn longest_wait(history: [Billing], acts: Int) -> Int {
  if every tick in 0..history.size { not history[tick].is_triumph_up() } {
    101 * acts
  } else {
    303 * acts
  }
}

spec fn is_shown_from(history: [Billing], act: Act, start: Int) -> Bool {
  0 <= start <= history.size - 100 and every tick in start..start + 100 {
    history[tick].act_on_banner() == act and history[tick].is_being_read()
  }
}

// The tick at which the act that's now at this place in the queue reaches the banner.
spec fn turn_start(history: [Billing], now: Int, place: Int) -> Int {
  require 0 <= now < history.size and 0 <= place < history[now].queue.size

  spec is_held_up = history[now].is_triumph_up()
  spec delay = if not is_held_up {
    0
  } else if history[now].triumph == :landfall {
    101
  } else {
    202
  }

  spec latest =
    now + max(delay + longest_wait(history, place) - min(history[now].ticks_on_banner, 100), 0)

  require latest < history.size
  require every tick in 1..history.size { moves_on(history[tick - 1], history[tick]) }
  require place > 0 or is_held_up or history[now].ticks_on_banner <= 1

  claim now <= result <= latest
  claim history[result].act_on_banner() == history[now].queue[place]
    and history[result].ticks_on_banner <= 1

  decreases history.size - now

  if history[now].is_triumph_up() { return turn_start(history, now + 1, place) }
  if place == 0 { return now }
  turn_start(
    history,
    now + 1,
    if history[now + 1].ticks_on_banner == 0 { place - 1 } else { place },
  )
}

proof fn stays_up(history: [Billing], start: Int, ticks: Int) {
  require 0 <= ticks < 100 and 0 <= start < history.size - ticks
  require history[start].act_on_banner() is not none and history[start].ticks_on_banner <= 1
  require every tick in 1..history.size { moves_on(history[tick - 1], history[tick]) }
  claim every tick in start..=start + ticks {
    history[tick].act_on_banner() == history[start].act_on_banner()
      and history[tick].is_being_read()
  }

  claim history[start + ticks].ticks_on_banner <= ticks + 1

  if ticks > 0 { stays_up(history, start, ticks - 1) }
}

// A triumph that comes at tick 1, and stays true, is on the banner by tick 102 and is read for 100.
pub proof fn every_triumph_comes(history: [Billing], triumph: Triumph, lingers: [Bool]) {
  require history.size == 202 and lingers.size == 202
  require history[0].triumph != triumph and history[0].triumph != :landfall
  require goes_on_with(history, triumph, lingers)
  claim any start in 1..=102 { is_triumph_up_from(history, start, 100) }

  start = triumph_start(history, triumph, lingers, 1)
  triumph_stays_up(history, triumph, lingers, start, 99)
}

spec fn goes_on_with(history: [Billing], triumph: Triumph, lingers: [Bool]) -> Bool {
  history.size == lingers.size and every tick in 1..history.size {
    moves_on(history[tick - 1], history[tick])
      and honors(history[tick - 1], history[tick], triumph, lingers[tick])
  }
}

spec fn is_triumph_up_from(history: [Billing], start: Int, ticks: Int) -> Bool {
  0 <= start <= history.size - ticks and every tick in start..start + ticks {
    history[tick].is_triumph_up() and history[tick].is_being_read()
  }
}

spec fn triumph_start(history: [Billing], triumph: Triumph, lingers: [Bool], now: Int) -> Int {
  require 0 <= now < history.size and goes_on_with(history, triumph, lingers)

  spec is_due = history[now].triumph_turn == :due
  spec latest = if is_due { now + 101 - min(history[now].ticks_on_banner, 100) } else { now }

  require latest < history.size and history[now].triumph == triumph
  require is_due or (history[now].is_triumph_up() and history[now].ticks_on_banner <= 1)

  claim now <= result <= latest and history[result].triumph == triumph
  claim history[result].is_triumph_up() and history[result].ticks_on_banner <= 1

  decreases history.size - now

  if history[now].is_triumph_up() { now } else { triumph_start(history, triumph, lingers, now + 1) }
}

proof fn triumph_stays_up(
  history: [Billing],
  triumph: Triumph,
  lingers: [Bool],
  start: Int,
  ticks: Int,
) {
  require 0 <= ticks < 100 and 0 <= start < history.size - ticks
  require goes_on_with(history, triumph, lingers) and history[start].triumph == triumph
  require history[start].is_triumph_up() and history[start].ticks_on_banner <= 1
  claim is_triumph_up_from(history, start, ticks + 1) and history[start + ticks].triumph == triumph
  claim history[start + ticks].ticks_on_banner <= ticks + 1

  if ticks > 0 {
    triumph_stays_up(history, triumph, lingers, start, ticks - 1)
  }
}
