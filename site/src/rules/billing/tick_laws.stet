// What one tick may do to the billing. `Billing.play_tick` claims to keep these laws.
part of billing

// Each accident is noted, and has a turn coming unless it was also seen in the last three seconds.
// No other act is noted or joins the queue.
pub spec fn takes_in(before: Billing, after: Billing, accidents: [Act], now: Int) -> Bool {
  opaque
  every act: Act {
    sighting = if accidents.has(act) { some(now) } else { before.last_seen.get(act) }
    is_queued_rightly = if accidents.has(act) and not before.saw_lately(act, now) {
      after.has_a_turn_coming(act)
    } else {
      after.queue.count(it => it == act) <= before.queue.count(it => it == act)
    }

    after.last_seen.get(act) == sighting and is_queued_rightly
  }
}

spec fn Billing.saw_lately(self, act: Act, now: Int) -> Bool {
  @last_seen.get(act) is some(then) and now - then <= 180
}

spec fn Billing.has_a_turn_coming(self, act: Act) -> Bool {
  @is_waiting(act) or (@act_on_banner() == act and @ticks_on_banner <= 1)
}

// From one tick to the next, the queue keeps its order. The banner's act grows a tick older, or
// gives way after 100 ticks. It has to then if any bill is waiting, and otherwise after 220. A
// triumph holds up the queue for 100 ticks at most, and only a landfall can follow it directly.
pub spec fn moves_on(before: Billing, after: Billing) -> Bool {
  opaque
  if before.queue.is_empty() { return true }
  if before.is_triumph_up() {
    is_timed_rightly = if not after.is_triumph_up() {
      after.ticks_on_banner <= 1
    } else if after.triumph == before.triumph {
      after.ticks_on_banner == before.ticks_on_banner + 1 and after.ticks_on_banner <= 100
    } else {
      after.triumph == :landfall
    }

    is_timed_rightly and begins_with(after.queue, before.queue)
  } else if after.ticks_on_banner == 0 {
    before.ticks_on_banner >= 100
      and after.triumph_turn != :due
      and begins_with(after.queue, before.queue[1..])
  } else {
    is_pressed = after.queue.size > 1 or after.triumph_turn == :due
    after.ticks_on_banner == before.ticks_on_banner + 1
      and after.ticks_on_banner <= (if is_pressed { 100 } else { 220 })
      and not after.is_triumph_up()
      and begins_with(after.queue, before.queue)
  }
}

spec fn begins_with(queue: [Act], front: [Act]) -> Bool {
  front.size <= queue.size and every place in 0..front.size { queue[place] == front[place] }
}

// A new triumph takes the banner, or waits for the act that has it. It stays for 100 ticks, and
// then while it lingers and no act is waiting. One that's no longer true is dropped.
pub spec fn honors(before: Billing, after: Billing, triumph: Triumph?, lingers: Bool) -> Bool {
  opaque
  is_next = (after.triumph_turn == :due and before.act_on_banner() is not none)
    or (after.triumph_turn == :up and after.ticks_on_banner <= 1)
  is_billed_rightly = if triumph != before.triumph {
    if triumph is none or before.triumph == :landfall {
      after.triumph_turn == :over
    } else {
      is_next
    }
  } else if before.triumph_turn == :due {
    is_next
  } else if before.is_triumph_up()
      and (before.ticks_on_banner < 100 or (lingers and after.queue.is_empty())) {
    after.is_triumph_up() and after.ticks_on_banner == before.ticks_on_banner + 1
  } else {
    after.triumph_turn == :over
  }

  after.triumph == triumph and is_billed_rightly
}
