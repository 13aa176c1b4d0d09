// When two rhythms run together, one kind of passenger can come down on top of another.
import ./passenger { Passenger }
import ./species { Species }

const most_riders = 4

// The carrier is an index into the troupe. The tier counts from 1, for the one on its back.
pub data Perch { carrier: Int, tier: Int, height: F64 }

table can_ride(rider: Species, carrier: Species) -> Bool {
  :hen or :dog | :pig => true
  :coconut     | :dog => true
  _            | _    => false
}

pub spec fn riders_on(carrier: Int, company: [Passenger]) -> Int {
  company.count(it => it.carrier() == carrier)
}

// The top of the nearest stack that this rider could land on.
pub fn nearest_perch(rider: Passenger, company: [Passenger]) -> Perch? {
  claim if result is some(perch) { riders_on(perch.carrier, company) < 4 }

  var nearest: Perch? = none, shortest = 110.0
  for index, carrier in company {
    if not (can_ride(rider.species, carrier.species) and carrier.is_roused and can_carry(carrier)) {
      continue
    }

    distance = carrier.body.spot.distance_to(rider.body.spot)
    perch = top_of(index, company)
    if distance < shortest and perch.tier <= most_riders {
      nearest = perch
      shortest = distance
    }
  }

  nearest
}

// A stack stands until its carrier calms down or leaves the deck, and then falls all at once.
pub fn can_carry(carrier: Passenger) -> Bool { carrier.place is :on_deck and carrier.frenzy > 0.0 }

fn top_of(carrier: Int, company: [Passenger]) -> Perch {
  claim result.carrier == carrier and result.tier == riders_on(carrier, company) + 1

  var top = Perch { carrier, tier: 1, height: company[carrier].species.back }
  for rider in company {
    if rider.place is :perched(perch) and perch.carrier == carrier {
      top.tier += 1
      top.height += rider.species.back
    }
  }

  top
}
