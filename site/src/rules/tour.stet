// Which island the canoe is bound for, and what it wins there. The tour only watches the voyage.
import ./acts
import ./booking { Booking, goes_on }
import ./hands { Hands }
import ./islands { Island }
import ./laws { makes_landfall }
import ./voyage { Voyage }

// An encore is a met booking whose pennant was won already.
pub type Verdict = no_pennant | pennant | encore | finale

pub type Tour {
  pub readonly booking: Booking,
  // There's a verdict for as long as the canoe is at the beach.
  pub readonly verdict: Verdict? = none,
  was_arm_raised: Bool = false,
}

pub fn Tour.new(pennants: [Island]) -> Tour {
  claim comes_first(result.island(), 0, pennants)
  claim identical(result.booking, Booking(result.island()))
  claim result.verdict is none and not result.was_arm_raised

  Tour { booking: Booking(first_to_win(0, pennants)) }
}

pub fn Tour.island(self) -> Island { @booking.island }

// Hears of the tick that the voyage has just played, and returns the pennant that it has earned.
pub fn Tour.follow(edit self, voyage: Voyage, pennants: [Island]) -> Island? {
  claim is_in_step(self, voyage)
  claim follows(old self, self, voyage, pennants)
  claim result
    == (if (old @verdict) is none and @verdict is not none and @booking.is_met {
      some(@island())
    } else {
      none
    })

  (was_ashore, is_ashore) = (@verdict is not none, voyage.leg is :landed(_))
  has_arm_just_risen = voyage.arm.lift == 1.0 and not @was_arm_raised and not was_ashore
  @was_arm_raised = voyage.arm.lift == 1.0
  if was_ashore and is_ashore { return none }
  if was_ashore {
    @booking = Booking(first_to_win(Int(@island()) + 1, pennants))
    @verdict = none
  }

  @booking.play_tick(acts.happening(voyage.troupe.passengers), has_arm_just_risen, is_ashore)
  if not is_ashore { return none }

  @verdict = verdict_on(@booking, pennants)
  if @booking.is_met { @island() } else { none }
}

// The first island without a pennant, going round from this place in the list. With all six won,
// it's the one at that place.
fn first_to_win(place: Int, pennants: [Island]) -> Island {
  proved require 0 <= place <= 6
  claim comes_first(result, place, pennants)

  round = Island.all[place..] + Island.all[..place]
  round.first_where(island => not pennants.has(island)) else round[0]
}

fn verdict_on(booking: Booking, pennants: [Island]) -> Verdict {
  claim is_fair(result, booking, pennants)

  if not booking.is_met { return :no_pennant }
  if pennants.has(booking.island) { return :encore }
  if Island.all.all(it => it == booking.island or pennants.has(it)) { :finale } else { :pennant }
}

// The tour has heard of the voyage's latest tick.
spec fn is_in_step(tour: Tour, voyage: Voyage) -> Bool {
  (tour.verdict is not none) == (voyage.leg is :landed(_))
    and tour.was_arm_raised == (voyage.arm.lift == 1.0)
}

// At sea the booking hears of every act, and the pennants don't come into it. At the beach nothing
// changes, and the next crossing starts clean.
spec fn follows(before: Tour, after: Tour, voyage: Voyage, pennants: [Island]) -> Bool {
  (deck, is_ashore) = (acts.happening(voyage.troupe.passengers), voyage.leg is :landed(_))
  if before.verdict is none {
    has_arm_just_risen = voyage.arm.lift == 1.0 and not before.was_arm_raised
    goes_on(before.booking, after.booking, deck, has_arm_just_risen, is_ashore)
      and if after.verdict is some(verdict) { is_fair(verdict, after.booking, pennants) }
  } else if is_ashore {
    identical(after.booking, before.booking) and after.verdict == before.verdict
  } else {
    comes_first(after.island(), Int(before.island()) + 1, pennants)
      and goes_on(Booking(after.island()), after.booking, deck, false, false)
      and not after.booking.is_met
  }
}

// Going round from that place, only islands with a pennant are skipped, and none if all have one.
spec fn comes_first(island: Island, place: Int, pennants: [Island]) -> Bool {
  opaque
  if every it: Island { pennants.has(it) } { return steps_to(island, place) == 0 }
  not pennants.has(island) and every other: Island {
    pennants.has(other) or steps_to(other, place) >= steps_to(island, place)
  }
}

spec fn steps_to(island: Island, place: Int) -> Int { (Int(island) + 6 - place) % 6 }

spec fn is_fair(verdict: Verdict, booking: Booking, pennants: [Island]) -> Bool {
  is_the_last = every it: Island { pennants.has(it) == (it != booking.island) }
  (verdict == :no_pennant) == (not booking.is_met)
    and (verdict == :encore) == (booking.is_met and pennants.has(booking.island))
    and (verdict == :finale) == (booking.is_met and is_the_last)
}

// Play any tick, with any hands in the sea and any pennants held. It earns a pennant just when the
// canoe lands with the booking met, and that's the pennant of the island that it was bound for.
pub fn is_earned_by_landing(
  hands: Hands,
  voyage: Voyage,
  tour: Tour,
  pennants: [Island],
) -> ProofOnly<Bool> {
  claim if is_in_step(tour, voyage) { result }

  var later_hands = copy hands, later_voyage = copy voyage, later_tour = copy tour
  later_hands.play_tick(edit later_voyage)
  earned = later_tour.follow(later_voyage, pennants)
  proof_only(
    if makes_landfall(voyage, later_voyage) and later_tour.booking.is_met {
      earned == tour.island()
    } else {
      earned is none
    }
  )
}
