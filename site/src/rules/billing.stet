// There's one banner and often several accidents, so acts take their turn on it.
import ./acts { Act }

// An act is billed for longer if no other is waiting.
const shortest_turn = 100
const longest_turn = 220

// An accident that comes again within this many ticks is part of the same act.
const encore_gap = 180

pub type Billing {
  // The first of these is on the banner.
  queue: List<Act> = [],
  ticks_on_banner: Int = 0,
  last_seen: Map<Act, Int> = Map(),
}
  claim @ticks_on_banner >= 0
  claim if @queue.is_empty() { @ticks_on_banner == 0 }

pub fn Billing.new() -> Billing { Billing {} }
pub fn Billing.on_banner(self) -> Act? { @queue.first() }
pub fn Billing.has_seen(self, act: Act) -> Bool { @last_seen.has(act) }

fn Billing.is_new(self, act: Act, now: Int) -> Bool {
  then = @last_seen.get(act) else return true
  now - then > encore_gap
}

// The act that's on the banner isn't waiting, since its turn may be all but over.
fn Billing.is_waiting(self, act: Act) -> Bool { @queue.size > 1 and @queue[1..].has(act) }

spec fn Billing.has_a_turn_coming(self, act: Act) -> Bool {
  @is_waiting(act) or (@on_banner() == act and @ticks_on_banner <= 1)
}

// From one tick to the next, the queue keeps its order. The banner's act grows a tick older, or
// gives way after 100 ticks. It has to then if another is waiting, and otherwise after 220.
pub spec fn moves_on(before: Billing, after: Billing) -> Bool {
  opaque
  if before.queue.is_empty() { return true }
  if after.ticks_on_banner == 0 {
    before.ticks_on_banner >= 100 and begins_with(after.queue, before.queue[1..])
  } else {
    after.ticks_on_banner == before.ticks_on_banner + 1
      and after.ticks_on_banner <= (if after.queue.size > 1 { 100 } else { 220 })
      and begins_with(after.queue, before.queue)
  }
}

spec fn begins_with(queue: [Act], front: [Act]) -> Bool {
  front.size <= queue.size and every place in 0..front.size { queue[place] == front[place] }
}

// Each accident is noted, and has a turn coming unless it was also seen in the last three seconds.
// No other act is noted or joins the queue.
pub spec fn takes_in(before: Billing, after: Billing, accidents: [Act], now: Int) -> Bool {
  opaque
  every act: Act {
    sighting = if accidents.has(act) { some(now) } else { before.last_seen.get(act) }
    is_queued_rightly = if accidents.has(act) and not before.saw_lately(act, now) {
      after.has_a_turn_coming(act)
    } else {
      after.queue.count(it => it == act) <= before.queue.count(it => it == act)
    }

    after.last_seen.get(act) == sighting and is_queued_rightly
  }
}

spec fn Billing.saw_lately(self, act: Act, now: Int) -> Bool {
  @last_seen.get(act) is some(then) and now - then <= 180
}

pub fn Billing.play_tick(edit self, accidents: [Act], now: Int) {
  claim takes_in(old self, self, accidents, now)
  claim moves_on(old self, self)

  for at, act in accidents {
    invariant takes_in(old self, self, accidents[..at], now)
    invariant begins_with(@queue, old @queue) and @ticks_on_banner == old @ticks_on_banner
    invariant every noticed in accidents[..at] {
      if not (old self).saw_lately(noticed, now) { @is_waiting(noticed) or @ticks_on_banner == 0 }
    }

    @notice(act, now)
  }

  @advance()
}

fn Billing.notice(edit self, act: Act, now: Int) {
  // A new accident gets a whole turn, and no act loses its place or is forgotten.
  claim if old @is_new(act, now) { @has_a_turn_coming(act) }
  claim @queue == old @queue or (@queue == old @queue + [act] and not old @is_waiting(act))
  claim every other: Act {
    @has_seen(other) == (other == act or (old self).has_seen(other))
  }

  if @is_new(act, now) and not @is_waiting(act) { @queue.push(act) }
  @last_seen[act] = now
}

fn Billing.advance(edit self) {
  // An act only leaves the queue from the banner, after time enough to read it. It can't stay long.
  claim @queue == old @queue or (old @ticks_on_banner >= 100 and @queue[..] == (old @queue)[1..])
  claim if not @queue.is_empty() and @queue == old @queue {
    @ticks_on_banner == old @ticks_on_banner + 1 and @ticks_on_banner <= 220
  } else {
    @ticks_on_banner == 0
  }

  turn = if @queue.size > 1 { shortest_turn } else { longest_turn }
  if @queue.is_empty() {
    @ticks_on_banner = 0
  } else if @ticks_on_banner < turn {
    @ticks_on_banner += 1
  } else {
    _ = @queue.remove(0)
    @ticks_on_banner = 0
  }
}

// An act that has a turn coming reaches the banner within 101 ticks for each one that's queued, and
// stays there for 100.
pub proof fn every_turn_comes(history: [Billing], act: Act) {
  require history.size > 0 and history.size > 101 * history[0].queue.size
  require history[0].has_a_turn_coming(act)
  require every tick in 1..history.size { moves_on(history[tick - 1], history[tick]) }
  claim any start in 0..101 * history[0].queue.size { is_shown_from(history, act, start) }

  queue = history[0].queue
  place = if queue[1..].find(act) is some(index) { index + 1 } else { 0 }
  start = turn_start(history, 0, place)
  stays_up(history, start, 99)
  prove is_shown_from(history, act, start)
}

spec fn is_shown_from(history: [Billing], act: Act, start: Int) -> Bool {
  0 <= start <= history.size - 100
    and every tick in start..start + 100 { history[tick].on_banner() == act }
}

// The tick at which the act that's now at this place in the queue reaches the banner.
spec fn turn_start(history: [Billing], now: Int, place: Int) -> Int {
  require 0 <= now < history.size and 0 <= place < history[now].queue.size

  spec latest = now + max(101 * place - min(history[now].ticks_on_banner, 100), 0)

  require latest < history.size
  require every tick in 1..history.size { moves_on(history[tick - 1], history[tick]) }
  require place > 0 or history[now].ticks_on_banner <= 1

  claim now <= result <= latest
  claim history[result].on_banner() == history[now].queue[place]
    and history[result].ticks_on_banner <= 1

  decreases history.size - now

  if place == 0 { return now }
  turn_start(
    history,
    now + 1,
    if history[now + 1].ticks_on_banner == 0 { place - 1 } else { place },
  )
}

proof fn stays_up(history: [Billing], start: Int, ticks: Int) {
  require 0 <= ticks < 100 and 0 <= start < history.size - ticks
  require not history[start].queue.is_empty() and history[start].ticks_on_banner <= 1
  require every tick in 1..history.size { moves_on(history[tick - 1], history[tick]) }
  claim every tick in start..=start + ticks {
    history[tick].on_banner() == history[start].on_banner()
  }

  claim history[start + ticks].ticks_on_banner <= ticks + 1

  if ticks > 0 { stays_up(history, start, ticks - 1) }
}

test "two accidents at once are billed in turn, and once each however long they last" {
  var billing = Billing(), banners = List<Act?>()
  for now in 0..600 {
    billing.notice(:flying_hens, now)
    billing.notice(:tower, now)
    banners.push(billing.on_banner())
    billing.advance()
  }

  expect banners[..101].all(it => it == :flying_hens) and banners[101..322].all(it => it == :tower)
  expect banners[322..].all(it => it is none)

  billing.notice(:tower, 800)
  expect billing.on_banner() == :tower
}

test "an accident that comes afresh, just as its last bill is ending, gets a turn of its own" {
  var billing = Billing(), ticks_billed = 0
  again = each(181, 200, 220, 221)
  for now in 0..600 {
    if now == 0 or now == again { billing.notice(:tower, now) }
    billing.advance()
    if now >= again and billing.on_banner() == :tower { ticks_billed += 1 }
  }

  expect ticks_billed >= 100
}
