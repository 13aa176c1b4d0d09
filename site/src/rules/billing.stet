// There's one banner and often several accidents, so acts take their turn on it.
import ./acts { Act }

// An act is billed for longer if no other is waiting.
const shortest_turn = 100
const longest_turn = 220

// An accident that comes again within this many ticks is part of the same act.
const encore_gap = 180

pub type Billing {
  // The first of these is on the banner.
  queue: List<Act> = [],
  ticks_on_banner: Int = 0,
  last_seen: Map<Act, Int> = Map(),
}

pub fn Billing.new() -> Billing { Billing {} }
pub fn Billing.on_banner(self) -> Act? { @queue.first() }
pub fn Billing.has_seen(self, act: Act) -> Bool { @last_seen.has(act) }

fn Billing.is_new(self, act: Act, now: Int) -> Bool {
  then = @last_seen.get(act) else return true
  now - then > encore_gap
}

pub fn Billing.notice(edit self, act: Act, now: Int) {
  // A new accident joins the queue, and no act loses its place or is forgotten.
  claim if old @is_new(act, now) { @queue.has(act) }
  claim @queue == old @queue or (@queue == old @queue + [act] and not old @queue.has(act))
  claim every other: Act {
    @has_seen(other) == (other == act or (old self).has_seen(other))
  }

  if @is_new(act, now) and not @queue.has(act) { @queue.push(act) }
  @last_seen[act] = now
}

pub fn Billing.advance(edit self) {
  // An act only leaves the queue from the banner, after time enough to read it. It can't stay long.
  claim @queue == old @queue or (old @ticks_on_banner >= 100 and @queue[..] == (old @queue)[1..])
  claim if not @queue.is_empty() and @queue == old @queue {
    @ticks_on_banner == old @ticks_on_banner + 1 and @ticks_on_banner <= 220
  } else {
    @ticks_on_banner == 0
  }

  turn = if @queue.size > 1 { shortest_turn } else { longest_turn }
  if @queue.is_empty() {
    @ticks_on_banner = 0
  } else if @ticks_on_banner < turn {
    @ticks_on_banner += 1
  } else {
    _ = @queue.remove(0)
    @ticks_on_banner = 0
  }
}

test "two accidents at once are billed in turn, and once each however long they last" {
  var billing = Billing(), banners = List<Act?>()
  for now in 0..600 {
    billing.notice(:flying_hens, now)
    billing.notice(:tower, now)
    banners.push(billing.on_banner())
    billing.advance()
  }

  expect banners[..101].all(it => it == :flying_hens) and banners[101..322].all(it => it == :tower)
  expect banners[322..].all(it => it is none)

  billing.notice(:tower, 800)
  expect billing.on_banner() == :tower
}
