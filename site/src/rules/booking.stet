// How an island's booking stands, over one crossing.
import ./acts { Act }
import ./islands { Island, Spoiler, fills_the_bill, what_spoils }

// A performance is over after this many ticks with no act.
const interval = 180

pub type Standing = open | spoiled(Spoiler) | met

pub type Booking {
  pub readonly island: Island,
  pub readonly is_met: Bool = false,
  // The acts of the performance so far. There are none between performances.
  performance: List<Act> = [],
  quiet_ticks: Int = 0,
}
  claim 0 <= @quiet_ticks < 180

pub fn Booking.new(island: Island) -> Booking {
  claim result.island == island and not result.is_met and result.performance.is_empty()

  Booking { island }
}

pub fn Booking.standing(self) -> Standing {
  claim (result == :met) == @is_met
  claim every spoiler: Spoiler {
    (result == :spoiled(spoiler)) == (not @is_met and what_spoils(@island, @performance) == spoiler)
  }

  if @is_met { return :met }
  if @island.spoiler_in(@performance) is some(spoiler) { :spoiled(spoiler) } else { :open }
}

// A performance gathers acts until it's over, and is judged then. Only that meets a booking, or at
// Hush Rock an act as the arm finishes rising, and a booking that's met stays met.
pub spec fn goes_on(
  before: Booking,
  after: Booking,
  acts: [Act],
  has_arm_just_risen: Bool,
  is_landfall: Bool,
) -> Bool {
  opaque
  so_far = before.performance + acts
  quiet_ticks = if acts.is_empty() { before.quiet_ticks + 1 } else { 0 }
  is_over = quiet_ticks == 180 or is_landfall
  is_earned = if before.island == :hush_rock {
    has_arm_just_risen and not acts.is_empty()
  } else {
    is_over and fills_the_bill(before.island, so_far)
  }

  after.island == before.island
    and after.is_met == (before.is_met or is_earned)
    and after.quiet_ticks == (if is_over { 0 } else { quiet_ticks })
    and every act: Act {
      after.performance.has(act) == (so_far.has(act) and not is_over)
    }
}

// One tick of the crossing, with the acts that are going on.
pub fn Booking.play_tick(edit self, acts: [Act], has_arm_just_risen: Bool, is_landfall: Bool) {
  claim goes_on(old self, self, acts, has_arm_just_risen, is_landfall)

  if @island == :hush_rock and has_arm_just_risen and not acts.is_empty() { @is_met = true }
  for at, act in acts {
    invariant every seen: Act {
      @performance.has(seen) == (old @performance + acts[..at]).has(seen)
    }

    if not @performance.has(act) { @performance.push(act) }
  }

  @quiet_ticks = if acts.is_empty() { @quiet_ticks + 1 } else { 0 }
  if @quiet_ticks == interval or is_landfall {
    if @island.is_pleased_by(@performance) { @is_met = true }
    @performance = []
    @quiet_ticks = 0
  }
}
