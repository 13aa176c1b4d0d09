// What a voyage may do from one moment to the next. Nothing here runs: voyage.stet and hands.stet
// claim to keep these laws.
import ./acts
import ./arm
import ./bearing { Bearing }
import ./billing
import ./canoe { Canoe }
import ./feeling { feel }
import ./hull
import ./navigator { Navigator, sure }
import ./sea
import ./troupe { are_looked_after, keep_their_own_rhythms }
import ./vector { turn_between }
import ./voyage { Voyage }

// Between ticks, nobody on board is touched, no time passes, and the echo stays as it is. The canoe
// may be somewhere else, since a window that shrinks has to keep it in view.
pub spec fn leaves_everyone_alone(before: Voyage, after: Voyage) -> Bool {
  after.navigator == before.navigator
    and identical(after.arm, before.arm)
    and identical(after.troupe, before.troupe)
    and identical(after.billing, before.billing)
    and identical(after.canoe, Canoe { ..before.canoe, position: after.canoe.position })
    and after.leg == before.leg
    and after.landfalls == before.landfalls
    and after.sea.tick == before.sea.tick
    and identical(after.sea.echoes, before.sea.echoes)
}

// A hand can raise swells and move the island, and that's all.
pub spec fn is_only_mischief(before: Voyage, after: Voyage) -> Bool {
  leaves_everyone_alone(before, after)
    and identical(after.canoe, before.canoe)
    and identical(after.chart, before.chart)
}

// Time passes for the sea, and a tick never stirs it. The island only adds its echo.
pub spec fn sea_runs_on(before: Voyage, after: Voyage) -> Bool {
  identical(after.sea, sea.a_tick_later(before.sea, before.island))
    and after.sea.tick == before.sea.tick + 1
    and after.sea.last_stirred == before.sea.last_stirred
}

// The hull is moved by the water that's under it, and by nothing else.
pub spec fn hull_follows_water(before: Voyage, after: Voyage) -> Bool {
  water = after.sea.motion_at(before.canoe.position)
  identical(after.canoe.motion, hull.ride(before.canoe.motion, water))
}

// The navigator goes only by the hull's motion, and forgets the old island on leaving it.
pub spec fn navigator_follows_hull(before: Voyage, after: Voyage) -> Bool {
  if puts_to_sea(before, after) { return after.navigator == Navigator() }
  after.navigator == before.navigator.after(feel(after.canoe.motion))
}

// The navigator's answer in the tick between two voyages.
spec fn answer_after(before: Voyage, after: Voyage) -> Bearing? {
  before.navigator.after(feel(after.canoe.motion)).answer()
}

// The arm goes only by that answer.
pub spec fn arm_follows_navigator(before: Voyage, after: Voyage) -> Bool {
  answer = answer_after(before, after)
  identical(after.arm, arm.after_following(before.arm, answer))
    and arm.follows(before.arm, after.arm, answer)
}

// So does the helm. At the beach, the canoe lies still.
pub spec fn crew_follow_navigator(before: Voyage, after: Voyage) -> Bool {
  if before.leg is :at_sea(_) {
    obeys(canoe.after_steering(before.canoe, answer_after(before, after)), after)
  } else {
    identical(after.canoe, Canoe { ..before.canoe, motion: after.canoe.motion })
  }
}

// The canoe turns just as the helm says. It stays put or goes the way that it's heading, as far as
// the chart allows. Only the beach, or doubt at the chart's edge, takes anything off its speed.
pub spec fn obeys(helm: Canoe, voyage: Voyage) -> Bool {
  opaque
  room = voyage.chart.canoe_room()
  is_eased = voyage.navigator.certainty < sure and not helm.next_position().is_within(room)
  speed = if is_eased { min(helm.speed, canoe.idling_speed) } else { helm.speed }
  ahead = Canoe { ..helm, speed }.next_position().kept_within(room)
  is_clear = ahead.distance_to(voyage.island) >= 370.0
  identical(voyage.canoe.heading, helm.heading)
    and identical(voyage.canoe.position, if is_clear { ahead } else { helm.position })
    and (is_as_indicated(voyage)
      or (identical(voyage.canoe.speed, speed) and identical(voyage.canoe.turning, helm.turning)))
}

// Each passenger answers to its own rhythm, as that runs under the place where it's standing.
pub spec fn passengers_follow_swells(before: Voyage, after: Voyage) -> Bool {
  afloat = Canoe { ..before.canoe, motion: after.canoe.motion }
  keep_their_own_rhythms(before.troupe, after.troupe, after.sea, afloat)
}

// At sea or ashore, the rescues go on, and so does the billing, which hears of every accident
// and every triumph.
pub spec fn show_goes_on(before: Voyage, after: Voyage) -> Bool {
  accidents = acts.happening(after.troupe.passengers)
  are_looked_after(before.troupe, after.troupe)
    and billing.takes_in(before.billing, after.billing, accidents, after.sea.tick)
    and billing.moves_on(before.billing, after.billing)
    and billing.honors(before.billing, after.billing, after.triumph(), after.does_triumph_linger())
}

// No tick moves the island, until the canoe puts to sea for the next one.
pub spec fn island_stays_put(before: Voyage, after: Voyage) -> Bool {
  identical(after.island, before.island) or puts_to_sea(before, after)
}

spec fn puts_to_sea(before: Voyage, after: Voyage) -> Bool {
  before.leg is :landed(_) and after.leg is :at_sea(_)
}

// A crossing ends as soon as it has earned a landfall and the island is free, and counts once.
pub spec fn lands_when_due(before: Voyage, after: Voyage, is_island_held: Bool) -> Bool {
  if before.leg is :at_sea(_) and is_as_indicated(after) and not is_island_held {
    after.leg == :landed(after.sea.tick) and after.landfalls == before.landfalls + 1
  } else {
    not makes_landfall(before, after)
  }
}

// The next crossing begins six seconds after a landfall.
pub spec fn shore_leave_ends(before: Voyage, after: Voyage) -> Bool {
  :landed(since) = before.leg else return true
  after.leg == if after.sea.tick - since >= 360 { :at_sea(after.sea.tick) } else { before.leg }
}

// The fireworks and the bill go by the leg, and the count goes by `landfalls`.
pub spec fn makes_landfall(before: Voyage, after: Voyage) -> Bool {
  after.landfalls != before.landfalls or (after.leg != before.leg and after.leg is :landed(_))
}

// The arm is right up, and what it shows is the navigator's own answer.
pub spec fn shows_the_answer(voyage: Voyage) -> Bool {
  voyage.arm.lift == 1.0
    and voyage.navigator.answer() is some(answer)
    and identical(voyage.arm.angle, bearing.to_angle(answer))
}

// The bows are at the beach, and the arm shows an answer that's within six degrees of the island.
pub spec fn is_as_indicated(voyage: Voyage) -> Bool {
  offset = voyage.island - voyage.canoe.position
  offset.length() < 372.0
    and turn_between(voyage.canoe.heading, offset.angle()).abs() < 0.2
    and shows_the_answer(voyage)
    and turn_between(voyage.arm.angle, offset.angle()).abs().to_degrees() <= 6.0
}
