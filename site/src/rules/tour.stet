// Which island the canoe is bound for, and what it wins there. The tour only watches the voyage.
import ./acts
import ./booking { Booking }
import ./islands { Island }
import ./voyage { Voyage }

// An encore is a met booking whose pennant was won already.
pub type Verdict = no_pennant | pennant | encore | finale

pub type Tour {
  pub readonly booking: Booking,
  // There's a verdict for as long as the canoe is at the beach.
  pub readonly verdict: Verdict? = none,
  was_arm_raised: Bool = false,
}

pub fn Tour.new(pennants: [Island]) -> Tour { Tour { booking: Booking(first_to_win(0, pennants)) } }

pub fn Tour.island(self) -> Island { @booking.island }

// Hears of the tick that the voyage has just played, and returns the pennant that it has earned.
pub fn Tour.follow(edit self, voyage: Voyage, pennants: [Island]) -> Island? {
  (was_ashore, is_ashore) = (@verdict is not none, voyage.leg is :landed(_))
  has_arm_just_risen = voyage.arm.lift == 1.0 and not @was_arm_raised and not was_ashore
  @was_arm_raised = voyage.arm.lift == 1.0
  if was_ashore and is_ashore { return none }
  if was_ashore {
    @booking = Booking(first_to_win(Int(@island()) + 1, pennants))
    @verdict = none
  }

  @booking.play_tick(acts.happening(voyage.troupe.passengers), has_arm_just_risen, is_ashore)
  if not is_ashore { return none }

  @verdict = verdict_on(@booking, pennants)
  if @booking.is_met { @island() } else { none }
}

// The first island without a pennant, going round from this place in the list. With all six won,
// it's the one at that place.
fn first_to_win(place: Int, pennants: [Island]) -> Island {
  round = Island.all[place..] + Island.all[..place]
  round.first_where(island => not pennants.has(island)) else round[0]
}

fn verdict_on(booking: Booking, pennants: [Island]) -> Verdict {
  if not booking.is_met { return :no_pennant }
  if pennants.has(booking.island) { return :encore }
  if Island.all.all(it => it == booking.island or pennants.has(it)) { :finale } else { :pennant }
}
