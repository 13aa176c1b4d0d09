// There's one banner and often several accidents, so acts take their turn on it.
import ./acts { Act }

// An act is billed for longer if no other is waiting.
const shortest_turn = 100
const longest_turn = 220

// An accident that comes again within this many ticks is part of the same act.
const encore_gap = 180

pub type Billing {
  // The first of these is on the banner.
  queue: List<Act> = [],
  ticks_on_banner: Int = 0,
  last_seen: Map<Act, Int> = Map(),
}
  claim @ticks_on_banner >= 0
  claim if @queue.is_empty() { @ticks_on_banner == 0 }

pub fn Billing.new() -> Billing { Billing {} }
pub fn Billing.on_banner(self) -> Act? { @queue.first() }
pub fn Billing.has_seen(self, act: Act) -> Bool { @last_seen.has(act) }

fn Billing.is_new(self, act: Act, now: Int) -> Bool {
  then = @last_seen.get(act) else return true
  now - then > encore_gap
}

// The act that's on the banner isn't waiting, since its turn may be all but over.
fn Billing.is_waiting(self, act: Act) -> Bool { @queue.size > 1 and @queue[1..].has(act) }

spec fn Billing.has_a_turn_coming(self, act: Act) -> Bool {
  @is_waiting(act) or (@on_banner() == act and @ticks_on_banner <= 1)
}

pub fn Billing.notice(edit self, act: Act, now: Int) {
  // A new accident gets a whole turn, and no act loses its place or is forgotten.
  claim if old @is_new(act, now) { @has_a_turn_coming(act) }
  claim @queue == old @queue or (@queue == old @queue + [act] and not old @is_waiting(act))
  claim every other: Act {
    @has_seen(other) == (other == act or (old self).has_seen(other))
  }

  if @is_new(act, now) and not @is_waiting(act) { @queue.push(act) }
  @last_seen[act] = now
}

pub fn Billing.advance(edit self) {
  // An act only leaves the queue from the banner, after time enough to read it. It can't stay long.
  claim @queue == old @queue or (old @ticks_on_banner >= 100 and @queue[..] == (old @queue)[1..])
  claim if not @queue.is_empty() and @queue == old @queue {
    @ticks_on_banner == old @ticks_on_banner + 1 and @ticks_on_banner <= 220
  } else {
    @ticks_on_banner == 0
  }

  turn = if @queue.size > 1 { shortest_turn } else { longest_turn }
  if @queue.is_empty() {
    @ticks_on_banner = 0
  } else if @ticks_on_banner < turn {
    @ticks_on_banner += 1
  } else {
    _ = @queue.remove(0)
    @ticks_on_banner = 0
  }
}

test "two accidents at once are billed in turn, and once each however long they last" {
  var billing = Billing(), banners = List<Act?>()
  for now in 0..600 {
    billing.notice(:flying_hens, now)
    billing.notice(:tower, now)
    banners.push(billing.on_banner())
    billing.advance()
  }

  expect banners[..101].all(it => it == :flying_hens) and banners[101..322].all(it => it == :tower)
  expect banners[322..].all(it => it is none)

  billing.notice(:tower, 800)
  expect billing.on_banner() == :tower
}

test "an accident that comes afresh, just as its last bill is ending, gets a turn of its own" {
  var billing = Billing(), ticks_billed = 0
  again = each(181, 200, 220, 221)
  for now in 0..600 {
    if now == 0 or now == again { billing.notice(:tower, now) }
    billing.advance()
    if now >= again and billing.on_banner() == :tower { ticks_billed += 1 }
  }

  expect ticks_billed >= 100
}
