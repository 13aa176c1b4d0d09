// The whole scene, a tick at a time.
import random { Rng }
import ./acts
import ./arm { Arm }
import ./billing { Billing, Triumph }
import ./canoe { Canoe }
import ./chart { Chart, landing_distance }
import ./feeling { feel }
import ./laws { is_as_indicated, makes_landfall, obeys, shows_the_answer }
import ./navigator { Navigator, sure }
import ./sea { Sea }
import ./ticks { ticks_per_second }
import ./troupe { Troupe }
import ./vector { Vector, turn_between, xy }
import ./waves { Rhythm }

pub const shore_leave = 6 * ticks_per_second

pub type Leg = at_sea(since: Int) | landed(since: Int)

pub type Voyage {
  pub readonly chart: Chart,
  pub readonly island: Vector,
  pub readonly canoe: Canoe,
  pub readonly sea: Sea = Sea(),
  pub readonly navigator: Navigator = Navigator(),
  pub readonly arm: Arm = Arm {},
  pub readonly troupe: Troupe = Troupe(),
  pub readonly billing: Billing = Billing(),
  pub readonly leg: Leg = :at_sea(0),
  pub readonly landfalls: Int = 0,
  rng: Rng,
}
  // However the island got where it is, the navigator is only applauded for pointing at it.
  claim every method {
    if makes_landfall(old self, self) { is_as_indicated(self) }
  }
  // Whatever is done from outside reaches those on board only through the ticks that follow.
  claim every pub method except [advance] { laws.leaves_everyone_alone(old self, self) }

// The canoe starts with its stern to the island, so that it has to come round.
pub fn Voyage.new(chart: Chart, seed: Int) -> Voyage {
  // The navigator gets no head start.
  claim result.navigator == Navigator() and result.arm.lift == 0.0
  claim result.leg == :at_sea(0) and result.landfalls == 0

  canoe = Canoe { position: xy(chart.canoe_room().x * 0.2, 0.0), heading: 0.2 }
  island = chart.place_island(chart.island_room() * -0.85, canoe.position)
  Voyage { chart, island, canoe, rng: random.new(seed) }
}

pub fn Voyage.stir(edit self, rhythm: Rhythm, origin: Vector) {
  claim identical(self, Voyage { ..old self, sea: @sea })
  claim sea.takes_a_stir(old @sea, @sea, rhythm, origin)

  @sea.stir(rhythm, origin)
}

// The island can be held by its peak too, which stands in front of the water to the north.
pub fn Voyage.can_lift_island_at(self, point: Vector) -> Bool {
  @leg is :at_sea(_) and point.distance_to(@island - xy(0.0, 30.0)) < 120.0
}

pub fn Voyage.move_island(edit self, wanted: Vector) {
  // Nobody on board is told.
  claim identical(self, Voyage { ..old self, island: @island })

  if @leg is :at_sea(_) { @island = @chart.place_island(wanted, @canoe.position) }
}

pub fn Voyage.push_island(edit self, step: Vector) {
  claim identical(self, Voyage { ..old self, island: @island })

  if @leg is :at_sea(_) { @island = @chart.push_island(@island, step, @canoe.position) }
}

pub fn Voyage.resize(edit self, chart: Chart) {
  // The waves run on, and the canoe is only moved as far as it takes to stay on the chart.
  claim identical(@sea, old @sea) and identical(@chart, chart)
  claim identical(@canoe.position, (old @canoe.position).kept_within(chart.canoe_room()))

  @chart = chart
  @canoe.position = @canoe.position.kept_within(chart.canoe_room())
  @island = chart.place_island(@island, @canoe.position)
}

pub fn Voyage.advance(edit self, is_island_held: Bool = false) {
  claim laws.sea_runs_on(old self, self)
  claim laws.hull_follows_water(old self, self)
  claim laws.navigator_follows_hull(old self, self)
  claim laws.arm_follows_navigator(old self, self)
  claim laws.crew_follow_navigator(old self, self)
  claim laws.passengers_follow_swells(old self, self)
  claim laws.show_goes_on(old self, self)
  claim laws.island_stays_put(old self, self)
  claim laws.lands_when_due(old self, self, is_island_held)
  claim laws.shore_leave_ends(old self, self)
  claim if is_island_held { not makes_landfall(old self, self) }

  @sea.advance(@island)
  @canoe.float_on(@sea)
  @navigator = @navigator.after(feel(@canoe.motion))
  @arm.follow(@navigator.answer())
  @troupe.advance(@sea, @canoe, edit @rng)
  match @leg {
    :at_sea(_) => @sail(is_island_held)
    :landed(since) => if @sea.tick - since >= shore_leave { @put_to_sea() }
  }

  // The billing comes last, so that it hears of this tick's landfall.
  spec unbilled = self
  accidents = acts.happening(@troupe.passengers)
  @billing.play_tick(accidents, @sea.tick, @triumph(), @does_triumph_linger())
  prove is_as_indicated(self) == is_as_indicated(unbilled)
  prove every helm: Canoe { obeys(helm, self) == obeys(helm, unbilled) }
}

// What the navigator can truthfully be billed for.
pub fn Voyage.triumph(self) -> Triumph? {
  if @leg is :landed(_) { :landfall } else if @arm.lift == 1.0 { :calm_arm } else { none }
}

// A landfall is worth billing for the whole shore leave, and the arm for its first five seconds.
pub fn Voyage.does_triumph_linger(self) -> Bool { @leg is :landed(_) or @arm.seconds_up < 5.0 }

fn Voyage.sail(edit self, is_island_held: Bool) {
  proved require @leg is :at_sea(_)
  proved require if @arm.lift == 1.0 { shows_the_answer(self) }
  claim obeys(canoe.after_steering(old @canoe, @navigator.answer()), self)
  claim identical(self, Voyage { ..old self, canoe: @canoe, leg: @leg, landfalls: @landfalls })
  claim identical(@canoe.motion, old @canoe.motion)
  claim laws.lands_when_due(old self, self, is_island_held)

  @canoe.steer(@navigator.answer())
  spec helm = canoe.after_steering(old @canoe, @navigator.answer())
  prove identical(@canoe, Canoe { ..helm, motion: @canoe.motion })
  prove identical(@canoe.next_position(), helm.next_position())

  // The edge of the chart sets the canoe sideways, which a navigator in doubt can't correct for.
  room = @chart.canoe_room()
  if @navigator.certainty < sure and not @canoe.next_position().is_within(room) {
    @canoe.ease_off()
  }

  next = @canoe.next_position().kept_within(room)
  if next.distance_to(@island) >= landing_distance { @canoe.position = next }
  if not @has_arrived() { return }

  // The crew rest their paddles off the beach until the island is let go.
  @canoe.speed = 0.0
  if is_island_held { return }

  @leg = :landed(@sea.tick)
  @landfalls += 1
  @canoe.turning = 0.0
}

// Drifting up to the island doesn't count. The navigator has to have brought the canoe in.
fn Voyage.has_arrived(self) -> Bool {
  offset = @island - @canoe.position
  @arm.points_along(offset.angle())
    and offset.length() < landing_distance + 2.0
    and turn_between(@canoe.heading, offset.angle()).abs() < 0.2
}

fn Voyage.put_to_sea(edit self) {
  claim identical(self, Voyage {
    ..old self,
    navigator: Navigator(),
    leg: :at_sea(@sea.tick),
    island: @island,
    rng: @rng,
  })

  @island = @chart.far_shore(@canoe.position, edit @rng)
  @navigator = Navigator()
  @leg = :at_sea(@sea.tick)
}

// Put the island anywhere else, and hold it or not. Unless the hull then moves differently, a tick
// leaves the navigator, the arm and the heading just as they would have been.
pub fn nobody_peeks(voyage: Voyage, elsewhere: Vector, is_held: Bool) -> ProofOnly<Bool> {
  claim result

  var plain = copy voyage, teased = Voyage { ..voyage, island: elsewhere }
  plain.advance()
  teased.advance(is_island_held: is_held)
  proof_only(
    if identical(plain.canoe.motion, teased.canoe.motion) {
      plain.navigator == teased.navigator
        and identical(plain.arm, teased.arm)
        and identical(plain.canoe.heading, teased.canoe.heading)
    }
  )
}
