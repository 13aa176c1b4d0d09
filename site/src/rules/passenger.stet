import random { Rng }
import ./body { Body }
import ./deck
import ./dunking { Dunking }
import ./species { Species }
import ./stacking { Perch }
import ./ticks { tick_seconds }
import ./vector { Vector }

// A rhythm that's weaker than this goes unnoticed.
const rousing_strength = 0.2
const seconds_to_calm = 4.0

pub type Place = on_deck | perched(Perch) | overboard(Dunking)

pub data Passenger {
  species: Species,
  berth: Vector,
  body: Body,
  place: Place = :on_deck,
  is_roused: Bool = false,
  // This builds from 0 to 1 while its rhythm lasts.
  frenzy: F64 = 0.0,
}

// What the sea is doing to one passenger. The strength is that of its own rhythm.
pub data Jolt { strength: F64, tilt: Vector }

pub fn Passenger.new(species: Species, berth: Vector) -> Passenger {
  Passenger { species, berth, body: Body { spot: berth, gaze: -berth } }
}

pub fn Passenger.tier(self) -> Int {
  if @place is :perched(perch) { perch.tier } else { 0 }
}

// Who's at the bottom of the stack that it's riding on, as an index into the troupe.
pub fn Passenger.carrier(self) -> Int? {
  if @place is :perched(perch) { perch.carrier } else { none }
}

pub fn Passenger.is_wet(self) -> Bool { @place is :overboard(dunking) and dunking.is_wet() }

// From one tick to the next, it's the same passenger. If it was overboard, it's now a tick nearer
// to the end of its 300, or else standing at its berth.
pub spec fn is_looked_after(before: Passenger, after: Passenger) -> Bool {
  if after.species != before.species or not identical(after.berth, before.berth) { return false }
  :overboard(was) = before.place else return true
  if after.place is :overboard(now) { return now.elapsed == was.elapsed + 1 }
  after.place is :on_deck and identical(after.body.spot, before.berth)
}

// It's on its own feet on the deck, with no frenzy left to work off.
pub spec fn is_at_ease(passenger: Passenger) -> Bool {
  passenger.place is :on_deck and passenger.frenzy == 0.0 and not passenger.body.is_airborne()
}

// Only the strength of its own rhythm rouses a passenger. Until then, one that's at ease can't be
// thrown into the air, onto another's back or over the side.
pub spec fn answers_to(strength: F64, before: Passenger, after: Passenger) -> Bool {
  after.is_roused == (strength > 0.2)
    and (after.is_roused or not is_at_ease(before) or is_at_ease(after))
}

pub fn Passenger.advance(edit self, jolt: Jolt, company: [Passenger], edit rng: Rng) {
  claim is_looked_after(old self, self)
  claim answers_to(jolt.strength, old self, self)

  // It only joins a stack that has room.
  claim if @carrier() is some(carrier) and old @carrier() != carrier {
    stacking.riders_on(carrier, company) < 4
  }

  @is_roused = jolt.strength > rousing_strength
  change = if @is_roused { 1.0 / @species.temper } else { -1.0 / seconds_to_calm }
  @frenzy = (@frenzy + change * tick_seconds).clamp(0.0, 1.0)
  match @place {
    :on_deck => @tumble(jolt.tilt, company, edit rng)
    :perched(perch) => @ride(company[perch.carrier], perch, edit rng)
    :overboard(dunking) => @be_rescued(dunking)
  }
}

fn Passenger.tumble(edit self, tilt: Vector, company: [Passenger], edit rng: Rng) {
  if not @body.is_airborne() {
    @make_room(company)
    if @is_roused {
      @body.perform(@species, @frenzy, tilt, edit rng)
    } else {
      @body.amble_to(@berth)
    }
  }

  @body.move()
  if not @body.spot.is_within(deck.rail) {
    @hit_rail(edit rng)
  } else if @frenzy > 0.0 and @body.is_airborne() {
    @aim_for_a_back(company)
  }
}

fn Passenger.hit_rail(edit self, edit rng: Rng) {
  if @frenzy > 0.8 and @body.velocity.length() > 40.0 and rng.chance(0.35) {
    @place = :overboard(Dunking { exit: @body.spot, exit_height: @body.height })
  }

  @body.bounce_off_rail()
}

fn Passenger.aim_for_a_back(edit self, company: [Passenger]) {
  perch = stacking.nearest_perch(self, company) else return
  way = company[perch.carrier].body.spot - @body.spot
  @body.velocity += (way * 7.0 - @body.velocity) * 0.15
  if @body.climb < 0.0 and way.length() < 30.0 and @body.height.is_near(perch.height, 12.0) {
    @place = :perched(perch)
  }
}

fn Passenger.ride(edit self, carrier: Passenger, perch: Perch, edit rng: Rng) {
  if not stacking.can_carry(carrier) {
    @place = :on_deck
    @body.leap(120.0, edit rng)
    return
  }

  // The higher tiers lag further behind, so that a tower leans as it travels.
  spot = @body.spot + (carrier.body.spot - @body.spot) / (1.0 + 1.6 * F64(perch.tier))
  @body = Body { spot, height: carrier.body.height + perch.height, gaze: carrier.body.gaze }
}

// The smaller of two gives way more. The company includes this passenger, which does no harm, since
// there's no way to step away from itself.
fn Passenger.make_room(edit self, company: [Passenger]) {
  var step = Vector {}
  for other in company {
    if other.place is not :on_deck or other.body.is_airborne() { continue }
    away = @body.spot - other.body.spot
    reach = @species.radius + other.species.radius
    overlap = reach - away.length()
    if overlap > 0.0 {
      step += away.with_length(0.4 * overlap * (other.species.radius / reach).powi(2))
    }
  }

  @body.spot += step
}

fn Passenger.be_rescued(edit self, trip: Dunking) {
  if dunking.Elapsed.of(trip.elapsed + 1) is some(elapsed) {
    next = Dunking { ..trip, elapsed }
    @body = next.body_on(next.straight_route(), @berth)
    @place = :overboard(next)
  } else {
    @body = Body { spot: @berth, gaze: @body.gaze }
    @place = :on_deck
    @frenzy = 0.0
  }
}
