// There's one banner and often several accidents, so acts take their turn on it. The navigator's
// triumphs go ahead of any that are waiting.
import ./acts { Act }

// The laws say what one tick may do to the queue, and the proofs follow it over many. Neither runs.
part billing/tick_laws, billing/proofs

// A bill stays up for longer if no other is waiting.
const shortest_turn = 100
const longest_turn = 220

// An accident that comes again within this many ticks is part of the same act.
const encore_gap = 180

pub type Triumph = calm_arm | landfall

// A triumph gets one turn on the banner, which is over at once if it stops being true.
type Turn = due | up | over

pub type Billing {
  // The first of these is on the banner, unless the triumph is.
  queue: List<Act> = [],
  ticks_on_banner: Int = 0,
  // The tick at which each act last happened, to tell an encore from a new accident.
  last_seen: Map<Act, Int> = Map(),
  triumph: Triumph? = none,
  triumph_turn: Turn = :over,
}
  claim @ticks_on_banner >= 0
  claim if @queue.is_empty() and @triumph_turn != :up { @ticks_on_banner == 0 }
  // A triumph only ever waits for an act that's on the banner.
  claim if @triumph_turn == :due { not @queue.is_empty() }
  claim if @triumph is none { @triumph_turn == :over }

pub fn Billing.new() -> Billing { Billing {} }
pub fn Billing.is_triumph_up(self) -> Bool { @triumph_turn == :up }

pub fn Billing.act_on_banner(self) -> Act? {
  if @is_triumph_up() { none } else { @queue.first() }
}

// A bill is up, and is still in the time that it's given for reading.
pub fn Billing.is_being_read(self) -> Bool {
  (@is_triumph_up() or @act_on_banner() is not none) and @ticks_on_banner <= shortest_turn
}

// The triumph is whichever is true now. While it lingers, it can keep a banner that no act wants.
pub fn Billing.play_tick(edit self, accidents: [Act], now: Int, triumph: Triumph?, lingers: Bool) {
  claim takes_in(old self, self, accidents, now)
  claim moves_on(old self, self)
  claim honors(old self, self, triumph, lingers)

  @hear_of(triumph)
  spec heard = self
  for at, act in accidents {
    invariant takes_in(old self, self, accidents[..at], now)
    invariant begins_with(@queue, old @queue) and @ticks_on_banner == heard.ticks_on_banner
    invariant @triumph == triumph and @triumph_turn == heard.triumph_turn
    invariant every noticed in accidents[..at] {
      if not (old self).saw_lately(noticed, now) { @is_waiting(noticed) or @ticks_on_banner == 0 }
    }

    @notice(act, now)
  }

  @advance(lingers)
}

fn Billing.hear_of(edit self, triumph: Triumph?) {
  if triumph == @triumph { return }
  is_banner_free = @act_on_banner() is none

  // The arm is still up as the canoe leaves an island, and that's no news.
  is_news = triumph is not none and @triumph != :landfall
  @triumph = triumph
  @triumph_turn = if not is_news { :over } else if is_banner_free { :up } else { :due }
  if is_banner_free { @ticks_on_banner = 0 }
}

fn Billing.notice(edit self, act: Act, now: Int) {
  // A new accident gets a whole turn, and no act loses its place.
  claim if not old @saw_lately(act, now) { @has_a_turn_coming(act) }
  claim @queue == old @queue or (@queue == old @queue + [act] and not old @is_waiting(act))

  if @is_new(act, now) and not @is_waiting(act) { @queue.push(act) }
  @last_seen[act] = now
}

fn Billing.is_new(self, act: Act, now: Int) -> Bool {
  then = @last_seen.get(act) else return true
  now - then > encore_gap
}

// The act that's on the banner isn't waiting, since its turn may be all but over.
fn Billing.is_waiting(self, act: Act) -> Bool {
  if @is_triumph_up() { @queue.has(act) } else { @queue.size > 1 and @queue[1..].has(act) }
}

fn Billing.advance(edit self, lingers: Bool) {
  // An act only leaves the queue from the banner, after time enough to read it. It can't stay long.
  claim @queue == old @queue
    or (not old @is_triumph_up()
      and old @ticks_on_banner >= 100
      and @queue[..] == (old @queue)[1..])
  claim if not old @is_triumph_up() {
    if not @queue.is_empty() and @queue == old @queue {
      @ticks_on_banner == old @ticks_on_banner + 1 and @ticks_on_banner <= 220
    } else {
      @ticks_on_banner == 0
    }
  }

  if @is_triumph_up() {
    if @ticks_on_banner < shortest_turn or (lingers and @queue.is_empty()) {
      @ticks_on_banner += 1
    } else {
      @triumph_turn = :over
      @ticks_on_banner = 0
    }

    return
  }

  turn = if @queue.size > 1 or @triumph_turn == :due { shortest_turn } else { longest_turn }
  if @queue.is_empty() {
    @ticks_on_banner = 0
  } else if @ticks_on_banner < turn {
    @ticks_on_banner += 1
  } else {
    _ = @queue.remove(0)
    @ticks_on_banner = 0
    if @triumph_turn == :due { @triumph_turn = :up }
  }
}
