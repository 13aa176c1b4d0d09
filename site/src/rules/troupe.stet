// All of the animals and the coconuts.
import random { Rng }
import ./canoe { Canoe }
import ./passenger { Jolt, Passenger, answers_to, is_looked_after }
import ./sea { Sea }
import ./species { Species }
import ./stacking { riders_on }
import ./vector { xy }

const berths: List<(Species, F64, F64)> = [
  (:pig, -92.0, -22.0), (:pig, 8.0, 34.0), (:pig, 72.0, -36.0),
  (:dog, -22.0, -48.0), (:dog, 96.0, 44.0), (:dog, -112.0, 52.0),
  (:hen, -138.0, -62.0), (:hen, -52.0, 66.0), (:hen, -40.0, 8.0), (:hen, 22.0, -68.0),
  (:hen, 52.0, 70.0), (:hen, 128.0, 4.0), (:hen, 52.0, 8.0),
  (:coconut, -144.0, -8.0), (:coconut, -142.0, 14.0), (:coconut, 144.0, 72.0),
  (:coconut, 144.0, 50.0),
  (:coconut, 123.0, 73.0), (:coconut, -20.0, 73.0), (:coconut, -78.0, -72.0),
  (:coconut, -100.0, -72.0),
]

pub type Troupe { pub readonly passengers: List<Passenger> }
  // Nobody ever carries more than four riders.
  claim every carrier: Int { riders_on(carrier, @passengers) <= 4 }

pub fn Troupe.new() -> Troupe {
  Troupe { passengers: berths.map(((species, x, y)) => Passenger(species, xy(x, y))) }
}

pub spec fn are_looked_after(before: Troupe, after: Troupe) -> Bool {
  after.passengers.size == before.passengers.size and every i in 0..before.passengers.size {
    is_looked_after(before.passengers[i], after.passengers[i])
  }
}

pub spec fn keep_their_own_rhythms(before: Troupe, after: Troupe, sea: Sea, canoe: Canoe) -> Bool {
  opaque
  after.passengers.size == before.passengers.size and every i in 0..before.passengers.size {
    was = before.passengers[i]
    strength = sea.strength_of(was.species.rhythm, canoe.to_sea(was.body.spot))
    answers_to(strength, was, after.passengers[i])
  }
}

pub fn Troupe.advance(edit self, sea: Sea, canoe: Canoe, edit rng: Rng) {
  claim are_looked_after(old self, self)
  claim keep_their_own_rhythms(old self, self, sea, canoe)

  tilt = canoe.deck_tilt()
  for index in 0..@passengers.size {
    var passenger = @passengers[index]
    strength = sea.strength_of(passenger.species.rhythm, canoe.to_sea(passenger.body.spot))
    passenger.advance(Jolt { strength, tilt }, @passengers, edit rng)
    @passengers[index] = passenger
  }
}

// Follow any passenger who's overboard for five seconds of ticks, and you'll see it back on deck.
pub proof fn everyone_gets_back_on(history: [Passenger]) {
  require history.size > 300 and history[0].place is :overboard(_)
  require every tick in 1..history.size { is_looked_after(history[tick - 1], history[tick]) }
  claim any tick in 1..=300 { history[tick].place is :on_deck }

  comes_nearer(history, 300)
}

proof fn comes_nearer(history: [Passenger], ticks: Int) {
  require 0 <= ticks < history.size and history[0].place is :overboard(_)
  require every tick in 1..history.size { is_looked_after(history[tick - 1], history[tick]) }
  claim (history[ticks].place is :overboard(dunking) and dunking.elapsed >= ticks)
    or any tick in 1..=ticks { history[tick].place is :on_deck }

  if ticks > 0 { comes_nearer(history, ticks - 1) }
}
