// The whole scene, a tick at a time.
import random { Rng }
import ./acts
import ./arm { Arm }
import ./bearing { Bearing }
import ./billing { Billing }
import ./canoe { Canoe }
import ./chart { Chart, landing_distance }
import ./feeling { feel }
import ./hull
import ./navigator { Navigator, sure }
import ./sea { Sea }
import ./ticks { ticks_per_second }
import ./troupe { Troupe, are_looked_after }
import ./vector { Vector, turn_between, xy }
import ./waves { Rhythm }

pub const shore_leave = 6 * ticks_per_second

pub type Leg = at_sea(since: Int) | landed(since: Int)

pub type Voyage {
  pub readonly chart: Chart,
  pub readonly island: Vector,
  pub readonly canoe: Canoe,
  pub readonly sea: Sea = Sea(),
  pub readonly navigator: Navigator = Navigator(),
  pub readonly arm: Arm = Arm {},
  pub readonly troupe: Troupe = Troupe(),
  pub readonly billing: Billing = Billing(),
  pub readonly leg: Leg = :at_sea(0),
  pub readonly landfalls: Int = 0,
  rng: Rng,
}
  // However the island got where it is, the navigator is only applauded for pointing at it.
  claim every method {
    if makes_landfall(old self, self) { is_as_indicated(self) }
  }

// The fireworks and the bill go by the leg, and the count goes by `landfalls`.
pub spec fn makes_landfall(before: Voyage, after: Voyage) -> Bool {
  after.landfalls != before.landfalls or (after.leg != before.leg and after.leg is :landed(_))
}

// The arm is right up, and what it shows is the navigator's own answer.
spec fn shows_the_answer(voyage: Voyage) -> Bool {
  voyage.arm.lift == 1.0
    and voyage.navigator.answer() is some(answer)
    and identical(voyage.arm.angle, bearing.to_angle(answer))
}

// The bows are at the beach, and the arm shows an answer that's within six degrees of the island.
spec fn is_as_indicated(voyage: Voyage) -> Bool {
  offset = voyage.island - voyage.canoe.position
  offset.length() < 372.0
    and turn_between(voyage.canoe.heading, offset.angle()).abs() < 0.2
    and shows_the_answer(voyage)
    and turn_between(voyage.arm.angle, offset.angle()).abs().to_degrees() <= 6.0
}

// The canoe starts with its stern to the island, so that it has to come round.
pub fn Voyage.new(chart: Chart, seed: Int) -> Voyage {
  canoe = Canoe { position: xy(chart.canoe_room().x * 0.2, 0.0), heading: 0.2 }
  island = chart.place_island(chart.island_room() * -0.85, canoe.position)
  Voyage { chart, island, canoe, rng: random.new(seed) }
}

pub fn Voyage.stir(edit self, rhythm: Rhythm, origin: Vector) { @sea.stir(rhythm, origin) }

// The island can be held by its peak too, which stands in front of the water to the north.
pub fn Voyage.can_lift_island_at(self, point: Vector) -> Bool {
  @leg is :at_sea(_) and point.distance_to(@island - xy(0.0, 30.0)) < 120.0
}

pub fn Voyage.move_island(edit self, wanted: Vector) {
  // Nobody on board is told.
  claim identical(self, Voyage { ..old self, island: @island })

  if @leg is :at_sea(_) { @island = @chart.place_island(wanted, @canoe.position) }
}

pub fn Voyage.push_island(edit self, step: Vector) {
  claim identical(self, Voyage { ..old self, island: @island })

  if @leg is :at_sea(_) { @island = @chart.push_island(@island, step, @canoe.position) }
}

pub fn Voyage.resize(edit self, chart: Chart) {
  @chart = chart
  @canoe.position = @canoe.position.kept_within(chart.canoe_room())
  @island = chart.place_island(@island, @canoe.position)
}

// The navigator's answer in the tick between two voyages.
spec fn answer_after(before: Voyage, after: Voyage) -> Bearing? {
  before.navigator.after(feel(after.canoe.motion)).answer()
}

// The canoe turns just as the helm says. It stays put or goes the way that it's heading, as far as
// the chart allows. Only the beach, or doubt at the chart's edge, takes anything off its speed.
spec fn obeys(helm: Canoe, voyage: Voyage) -> Bool {
  opaque
  room = voyage.chart.canoe_room()
  is_eased = voyage.navigator.certainty < sure and not helm.next_position().is_within(room)
  speed = if is_eased { min(helm.speed, canoe.idling_speed) } else { helm.speed }
  ahead = Canoe { ..helm, speed }.next_position().kept_within(room)
  is_clear = ahead.distance_to(voyage.island) >= 370.0
  identical(voyage.canoe.heading, helm.heading)
    and identical(voyage.canoe.position, if is_clear { ahead } else { helm.position })
    and (is_as_indicated(voyage)
      or (identical(voyage.canoe.speed, speed) and identical(voyage.canoe.turning, helm.turning)))
}

pub fn Voyage.advance(edit self, is_island_held: Bool = false) {
  // The hull is moved by the water that's under it, and by nothing else.
  claim identical(@canoe.motion, hull.ride(old @canoe.motion, @sea.motion_at(old @canoe.position)))

  // Time passes for the sea, and a tick never stirs it. The island only adds its echo.
  claim identical(@sea, sea.a_tick_later(old @sea, old @island))
  claim @sea.tick == old @sea.tick + 1 and @sea.last_stirred == old @sea.last_stirred

  // The navigator goes only by the hull's motion, and forgets the old island after a landfall.
  claim if old @leg is :landed(_) and @leg is :at_sea(_) {
    @navigator == Navigator()
  } else {
    @navigator == (old @navigator).after(feel(@canoe.motion))
  }

  // The arm goes only by the navigator's answer.
  claim identical(@arm, arm.after_following(old @arm, answer_after(old self, self)))
  claim arm.follows(old @arm, @arm, answer_after(old self, self))

  // So does the helm. At the beach, the canoe lies still.
  claim if old @leg is :at_sea(_) {
    obeys(canoe.after_steering(old @canoe, answer_after(old self, self)), self)
  } else {
    identical(@canoe, Canoe { ..old @canoe, motion: @canoe.motion })
  }

  // The next crossing begins six seconds after a landfall.
  claim if old @leg is :landed(since) { (@leg is :at_sea(_)) == (@sea.tick - since >= 360) }

  // Rescues go on at every tick, at sea or ashore.
  claim are_looked_after(old @troupe, @troupe)

  // So does the billing, which hears of every accident.
  claim billing.takes_in(old @billing, @billing, acts.happening(@troupe.passengers), @sea.tick)
  claim billing.moves_on(old @billing, @billing)

  claim if is_island_held { not makes_landfall(old self, self) }

  @sea.advance(@island)
  @canoe.float_on(@sea)
  @navigator = @navigator.after(feel(@canoe.motion))
  @arm.follow(@navigator.answer())
  @troupe.advance(@sea, @canoe, edit @rng)
  @billing.play_tick(acts.happening(@troupe.passengers), @sea.tick)
  match @leg {
    :at_sea(_) => @sail(is_island_held)
    :landed(since) => if @sea.tick - since >= shore_leave { @put_to_sea() }
  }
}

fn Voyage.sail(edit self, is_island_held: Bool) {
  proved require if @arm.lift == 1.0 { shows_the_answer(self) }
  claim obeys(canoe.after_steering(old @canoe, @navigator.answer()), self) by {
    unfold obeys(canoe.after_steering(old @canoe, @navigator.answer()), self)
  }

  claim identical(self, Voyage { ..old self, canoe: @canoe, leg: @leg, landfalls: @landfalls })
  claim identical(@canoe.motion, old @canoe.motion)
  claim if is_island_held { not makes_landfall(old self, self) }

  @canoe.steer(@navigator.answer())

  // The edge of the chart sets the canoe sideways, which a navigator in doubt can't correct for.
  room = @chart.canoe_room()
  if @navigator.certainty < sure and not @canoe.next_position().is_within(room) {
    @canoe.ease_off()
  }

  next = @canoe.next_position().kept_within(room)
  if next.distance_to(@island) >= landing_distance { @canoe.position = next }
  if not @has_arrived() { return }

  // The crew rest their paddles off the beach until the island is let go.
  @canoe.speed = 0.0
  if is_island_held { return }

  @leg = :landed(@sea.tick)
  @landfalls += 1
  @canoe.turning = 0.0
}

// Drifting up to the island doesn't count. The navigator has to have brought the canoe in.
fn Voyage.has_arrived(self) -> Bool {
  offset = @island - @canoe.position
  @arm.points_along(offset.angle())
    and offset.length() < landing_distance + 2.0
    and turn_between(@canoe.heading, offset.angle()).abs() < 0.2
}

fn Voyage.put_to_sea(edit self) {
  claim identical(self, Voyage {
    ..old self,
    navigator: Navigator(),
    leg: :at_sea(@sea.tick),
    island: @island,
    rng: @rng,
  })

  @island = @chart.far_shore(@canoe.position, edit @rng)
  @navigator = Navigator()
  @leg = :at_sea(@sea.tick)
}

// Put the island anywhere else, and hold it or not. Unless the hull then moves differently, a tick
// leaves the navigator, the arm and the heading just as they would have been.
pub fn nobody_peeks(voyage: Voyage, elsewhere: Vector, is_held: Bool) -> ProofOnly<Bool> {
  claim result

  var plain = copy voyage, teased = Voyage { ..voyage, island: elsewhere }
  plain.advance()
  teased.advance(is_island_held: is_held)
  proof_only(
    if identical(plain.canoe.motion, teased.canoe.motion) {
      plain.navigator == teased.navigator
        and identical(plain.arm, teased.arm)
        and identical(plain.canoe.heading, teased.canoe.heading)
    }
  )
}
