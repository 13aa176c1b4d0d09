// There's one banner and often several accidents, so acts take their turn on it. The navigator's
// triumphs go ahead of any that are waiting.
import ./acts { Act }

// A bill stays up for longer if no other is waiting.
const shortest_turn = 100
const longest_turn = 220

// An accident that comes again within this many ticks is part of the same act.
const encore_gap = 180

pub type Triumph = calm_arm | landfall

// A triumph gets one turn on the banner, which is over at once if it stops being true.
type Turn = due | up | over

pub type Billing {
  // The first of these is on the banner, unless the triumph is.
  queue: List<Act> = [],
  ticks_on_banner: Int = 0,
  last_seen: Map<Act, Int> = Map(),
  triumph: Triumph? = none,
  triumph_turn: Turn = :over,
}
  claim @ticks_on_banner >= 0
  claim if @queue.is_empty() and @triumph_turn != :up { @ticks_on_banner == 0 }
  // A triumph only ever waits for an act that's on the banner.
  claim if @triumph_turn == :due { not @queue.is_empty() }
  claim if @triumph is none { @triumph_turn == :over }

pub fn Billing.new() -> Billing { Billing {} }
pub fn Billing.is_triumph_up(self) -> Bool { @triumph_turn == :up }
pub fn Billing.has_seen(self, act: Act) -> Bool { @last_seen.has(act) }

pub fn Billing.act_on_banner(self) -> Act? {
  if @is_triumph_up() { none } else { @queue.first() }
}

// A bill is up, and is still in the time that it's given for reading.
pub fn Billing.is_being_read(self) -> Bool {
  (@is_triumph_up() or @act_on_banner() is not none) and @ticks_on_banner <= shortest_turn
}

fn Billing.is_new(self, act: Act, now: Int) -> Bool {
  then = @last_seen.get(act) else return true
  now - then > encore_gap
}

// The act that's on the banner isn't waiting, since its turn may be all but over.
fn Billing.is_waiting(self, act: Act) -> Bool {
  if @is_triumph_up() { @queue.has(act) } else { @queue.size > 1 and @queue[1..].has(act) }
}

spec fn Billing.has_a_turn_coming(self, act: Act) -> Bool {
  @is_waiting(act) or (@act_on_banner() == act and @ticks_on_banner <= 1)
}

// From one tick to the next, the queue keeps its order. The banner's act grows a tick older, or
// gives way after 100 ticks. It has to then if any bill is waiting, and otherwise after 220. A
// triumph holds up the queue for 100 ticks at most, and only a landfall can follow it directly.
pub spec fn moves_on(before: Billing, after: Billing) -> Bool {
  opaque
  if before.queue.is_empty() { return true }
  if before.is_triumph_up() {
    is_timed_rightly = if not after.is_triumph_up() {
      after.ticks_on_banner <= 1
    } else if after.triumph == before.triumph {
      after.ticks_on_banner == before.ticks_on_banner + 1 and after.ticks_on_banner <= 100
    } else {
      after.triumph == :landfall
    }

    is_timed_rightly and begins_with(after.queue, before.queue)
  } else if after.ticks_on_banner == 0 {
    before.ticks_on_banner >= 100
      and after.triumph_turn != :due
      and begins_with(after.queue, before.queue[1..])
  } else {
    is_pressed = after.queue.size > 1 or after.triumph_turn == :due
    after.ticks_on_banner == before.ticks_on_banner + 1
      and after.ticks_on_banner <= (if is_pressed { 100 } else { 220 })
      and not after.is_triumph_up()
      and begins_with(after.queue, before.queue)
  }
}

// A new triumph takes the banner, or waits for the act that has it. It stays for 100 ticks, and
// then while it lingers and no act is waiting. One that's no longer true is dropped.
pub spec fn honors(before: Billing, after: Billing, triumph: Triumph?, lingers: Bool) -> Bool {
  opaque
  is_next = (after.triumph_turn == :due and before.act_on_banner() is not none)
    or (after.triumph_turn == :up and after.ticks_on_banner <= 1)
  is_billed_rightly = if triumph != before.triumph {
    if triumph is none or before.triumph == :landfall {
      after.triumph_turn == :over
    } else {
      is_next
    }
  } else if before.triumph_turn == :due {
    is_next
  } else if before.is_triumph_up()
      and (before.ticks_on_banner < 100 or (lingers and after.queue.is_empty())) {
    after.is_triumph_up() and after.ticks_on_banner == before.ticks_on_banner + 1
  } else {
    after.triumph_turn == :over
  }

  after.triumph == triumph and is_billed_rightly
}

spec fn begins_with(queue: [Act], front: [Act]) -> Bool {
  front.size <= queue.size and every place in 0..front.size { queue[place] == front[place] }
}

// Each accident is noted, and has a turn coming unless it was also seen in the last three seconds.
// No other act is noted or joins the queue.
pub spec fn takes_in(before: Billing, after: Billing, accidents: [Act], now: Int) -> Bool {
  opaque
  every act: Act {
    sighting = if accidents.has(act) { some(now) } else { before.last_seen.get(act) }
    is_queued_rightly = if accidents.has(act) and not before.saw_lately(act, now) {
      after.has_a_turn_coming(act)
    } else {
      after.queue.count(it => it == act) <= before.queue.count(it => it == act)
    }

    after.last_seen.get(act) == sighting and is_queued_rightly
  }
}

spec fn Billing.saw_lately(self, act: Act, now: Int) -> Bool {
  @last_seen.get(act) is some(then) and now - then <= 180
}

// The triumph is whichever is true now. While it lingers, it can keep a banner that no act wants.
pub fn Billing.play_tick(edit self, accidents: [Act], now: Int, triumph: Triumph?, lingers: Bool) {
  claim takes_in(old self, self, accidents, now)
  claim moves_on(old self, self)
  claim honors(old self, self, triumph, lingers)

  @hear_of(triumph)
  spec heard = self
  for at, act in accidents {
    invariant takes_in(old self, self, accidents[..at], now)
    invariant begins_with(@queue, old @queue) and @ticks_on_banner == heard.ticks_on_banner
    invariant @triumph == triumph and @triumph_turn == heard.triumph_turn
    invariant every noticed in accidents[..at] {
      if not (old self).saw_lately(noticed, now) { @is_waiting(noticed) or @ticks_on_banner == 0 }
    }

    @notice(act, now)
  }

  @advance(lingers: lingers)
}

fn Billing.hear_of(edit self, triumph: Triumph?) {
  if triumph == @triumph { return }
  is_banner_free = @act_on_banner() is none

  // The arm is still up as the canoe leaves an island, and that's no news.
  is_news = triumph is not none and @triumph != :landfall
  @triumph = triumph
  @triumph_turn = if not is_news { :over } else if is_banner_free { :up } else { :due }
  if is_banner_free { @ticks_on_banner = 0 }
}

fn Billing.notice(edit self, act: Act, now: Int) {
  // A new accident gets a whole turn, and no act loses its place or is forgotten.
  claim if old @is_new(act, now) { @has_a_turn_coming(act) }
  claim @queue == old @queue or (@queue == old @queue + [act] and not old @is_waiting(act))
  claim every other: Act {
    @has_seen(other) == (other == act or (old self).has_seen(other))
  }

  if @is_new(act, now) and not @is_waiting(act) { @queue.push(act) }
  @last_seen[act] = now
}

fn Billing.advance(edit self, lingers: Bool = false) {
  // An act only leaves the queue from the banner, after time enough to read it. It can't stay long.
  claim @queue == old @queue
    or (not old @is_triumph_up()
      and old @ticks_on_banner >= 100
      and @queue[..] == (old @queue)[1..])
  claim if not old @is_triumph_up() {
    if not @queue.is_empty() and @queue == old @queue {
      @ticks_on_banner == old @ticks_on_banner + 1 and @ticks_on_banner <= 220
    } else {
      @ticks_on_banner == 0
    }
  }

  if @is_triumph_up() {
    if @ticks_on_banner < shortest_turn or (lingers and @queue.is_empty()) {
      @ticks_on_banner += 1
    } else {
      @triumph_turn = :over
      @ticks_on_banner = 0
    }

    return
  }

  turn = if @queue.size > 1 or @triumph_turn == :due { shortest_turn } else { longest_turn }
  if @queue.is_empty() {
    @ticks_on_banner = 0
  } else if @ticks_on_banner < turn {
    @ticks_on_banner += 1
  } else {
    _ = @queue.remove(0)
    @ticks_on_banner = 0
    if @triumph_turn == :due { @triumph_turn = :up }
  }
}

// An act that has a turn coming reaches the banner within 101 ticks for each one that's queued, and
// is read there for 100. At worst, both triumphs go ahead of each, which makes it 303.
pub proof fn every_turn_comes(history: [Billing], act: Act) {
  require history.size > 0 and history.size > longest_wait(history, history[0].queue.size)
  require history[0].has_a_turn_coming(act)
  require every tick in 1..history.size { moves_on(history[tick - 1], history[tick]) }
  claim any start in 0..longest_wait(history, history[0].queue.size) {
    is_shown_from(history, act, start)
  }

  queue = history[0].queue
  place = if queue[1..].find(act) is some(index) { index + 1 } else { 0 }
  start = turn_start(history, 0, place)
  stays_up(history, start, 99)
  prove is_shown_from(history, act, start)
}

spec fn longest_wait(history: [Billing], acts: Int) -> Int {
  if every tick in 0..history.size { not history[tick].is_triumph_up() } {
    101 * acts
  } else {
    303 * acts
  }
}

spec fn is_shown_from(history: [Billing], act: Act, start: Int) -> Bool {
  0 <= start <= history.size - 100 and every tick in start..start + 100 {
    history[tick].act_on_banner() == act and history[tick].is_being_read()
  }
}

// The tick at which the act that's now at this place in the queue reaches the banner.
spec fn turn_start(history: [Billing], now: Int, place: Int) -> Int {
  require 0 <= now < history.size and 0 <= place < history[now].queue.size

  spec is_held_up = history[now].is_triumph_up()
  spec delay = if not is_held_up {
    0
  } else if history[now].triumph == :landfall {
    101
  } else {
    202
  }

  spec latest =
    now + max(delay + longest_wait(history, place) - min(history[now].ticks_on_banner, 100), 0)

  require latest < history.size
  require every tick in 1..history.size { moves_on(history[tick - 1], history[tick]) }
  require place > 0 or is_held_up or history[now].ticks_on_banner <= 1

  claim now <= result <= latest
  claim history[result].act_on_banner() == history[now].queue[place]
    and history[result].ticks_on_banner <= 1

  decreases history.size - now

  if history[now].is_triumph_up() { return turn_start(history, now + 1, place) }
  if place == 0 { return now }
  turn_start(
    history,
    now + 1,
    if history[now + 1].ticks_on_banner == 0 { place - 1 } else { place },
  )
}

proof fn stays_up(history: [Billing], start: Int, ticks: Int) {
  require 0 <= ticks < 100 and 0 <= start < history.size - ticks
  require history[start].act_on_banner() is not none and history[start].ticks_on_banner <= 1
  require every tick in 1..history.size { moves_on(history[tick - 1], history[tick]) }
  claim every tick in start..=start + ticks {
    history[tick].act_on_banner() == history[start].act_on_banner()
      and history[tick].is_being_read()
  }

  claim history[start + ticks].ticks_on_banner <= ticks + 1

  if ticks > 0 { stays_up(history, start, ticks - 1) }
}

// A triumph that comes at tick 1, and stays true, is on the banner by tick 102 and is read for 100.
pub proof fn every_triumph_comes(history: [Billing], triumph: Triumph, lingers: [Bool]) {
  require history.size == 202 and lingers.size == 202
  require history[0].triumph != triumph and history[0].triumph != :landfall
  require goes_on_with(history, triumph, lingers)
  claim any start in 1..=102 { is_triumph_up_from(history, start, 100) }

  start = triumph_start(history, triumph, lingers, 1)
  triumph_stays_up(history, triumph, lingers, start, 99)
}

spec fn goes_on_with(history: [Billing], triumph: Triumph, lingers: [Bool]) -> Bool {
  history.size == lingers.size and every tick in 1..history.size {
    moves_on(history[tick - 1], history[tick])
      and honors(history[tick - 1], history[tick], triumph, lingers[tick])
  }
}

spec fn is_triumph_up_from(history: [Billing], start: Int, ticks: Int) -> Bool {
  0 <= start <= history.size - ticks and every tick in start..start + ticks {
    history[tick].is_triumph_up() and history[tick].is_being_read()
  }
}

spec fn triumph_start(history: [Billing], triumph: Triumph, lingers: [Bool], now: Int) -> Int {
  require 0 <= now < history.size and goes_on_with(history, triumph, lingers)

  spec is_due = history[now].triumph_turn == :due
  spec latest = if is_due { now + 101 - min(history[now].ticks_on_banner, 100) } else { now }

  require latest < history.size and history[now].triumph == triumph
  require is_due or (history[now].is_triumph_up() and history[now].ticks_on_banner <= 1)

  claim now <= result <= latest and history[result].triumph == triumph
  claim history[result].is_triumph_up() and history[result].ticks_on_banner <= 1

  decreases history.size - now

  if history[now].is_triumph_up() { now } else { triumph_start(history, triumph, lingers, now + 1) }
}

proof fn triumph_stays_up(
  history: [Billing],
  triumph: Triumph,
  lingers: [Bool],
  start: Int,
  ticks: Int,
) {
  require 0 <= ticks < 100 and 0 <= start < history.size - ticks
  require goes_on_with(history, triumph, lingers) and history[start].triumph == triumph
  require history[start].is_triumph_up() and history[start].ticks_on_banner <= 1
  claim is_triumph_up_from(history, start, ticks + 1) and history[start + ticks].triumph == triumph
  claim history[start + ticks].ticks_on_banner <= ticks + 1

  if ticks > 0 {
    triumph_stays_up(history, triumph, lingers, start, ticks - 1)
  }
}

test "two accidents at once are billed in turn, and once each however long they last" {
  var billing = Billing(), banners = List<Act?>()
  for now in 0..600 {
    billing.notice(:flying_hens, now)
    billing.notice(:tower, now)
    banners.push(billing.act_on_banner())
    billing.advance()
  }

  expect banners[..101].all(it => it == :flying_hens) and banners[101..322].all(it => it == :tower)
  expect banners[322..].all(it => it is none)

  billing.notice(:tower, 800)
  expect billing.act_on_banner() == :tower
}

test "an accident that comes afresh, just as its last bill is ending, gets a turn of its own" {
  var billing = Billing(), ticks_billed = 0
  again = each(181, 200, 220, 221)
  for now in 0..600 {
    if now == 0 or now == again { billing.notice(:tower, now) }
    billing.advance()
    if now >= again and billing.act_on_banner() == :tower { ticks_billed += 1 }
  }

  expect ticks_billed >= 100
}

test "One Calm Arm loses its turn, shown or not, if the arm sinks or a landfall comes" {
  (change, next) = (each(50, 150), each(none, some(Triumph.landfall)))
  var billing = Billing(), banners = List<(Act?, Bool)>()
  for now in 0..400 {
    accidents: List<Act> = if now == 0 { [:flying_hens, :tower] } else { [] }
    triumph = if now < 10 { none } else if now < change { some(Triumph.calm_arm) } else { next }
    billing.play_tick(accidents, now, triumph, true)
    banners.push((billing.act_on_banner(), billing.is_triumph_up()))
  }

  resumed = max(change, 100) + (if next is none { 0 } else if change < 100 { 101 } else { 100 })
  expect banners[..100].all(it => it == (some(Act.flying_hens), false))
  expect banners[100..resumed].all(it => it == (none, true))
  expect banners[resumed..resumed + 100].all(it => it == (some(Act.tower), false))
}
