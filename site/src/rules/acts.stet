// Every accident is an act. This file spots them, and playbill.stet has their names.
import ./passenger { Passenger }
import ./species { Species }

pub type Act =
  | flying_hens
  | sliding_pigs
  | spinning_dogs
  | jumping_coconuts
  | hen_overboard
  | pig_overboard
  | dog_overboard
  | coconut_overboard
  | hen_on_pig
  | dog_on_pig
  | coconut_on_dog
  | tower
  | pandemonium

table solo(species: Species) -> Act {
  :hen     => :flying_hens
  :pig     => :sliding_pigs
  :dog     => :spinning_dogs
  :coconut => :jumping_coconuts
}

table dive(species: Species) -> Act {
  :hen     => :hen_overboard
  :pig     => :pig_overboard
  :dog     => :dog_overboard
  :coconut => :coconut_overboard
}

table balance(rider: Species) -> Act? {
  :hen     => :hen_on_pig
  :dog     => :dog_on_pig
  :coconut => :coconut_on_dog
  :pig     => none
}

fn act_of(passenger: Passenger) -> Act? {
  is_thrown = passenger.body.height > 20.0 or passenger.body.velocity.length() > 90.0
  match passenger.place {
    :on_deck if passenger.is_roused and is_thrown => solo(passenger.species)
    :perched(_) => balance(passenger.species)
    :overboard(dunking) if dunking.is_wet() => dive(passenger.species)
    else => none
  }
}

fn hens_on(carrier: Int, company: [Passenger]) -> Int {
  company.count(it => it.species == :hen and it.carrier() == carrier)
}

spec fn has_rider(company: [Passenger], kind: Species) -> Bool {
  company.any(it => it.species == kind and it.place is :perched(_))
}

// The acts that are going on at this moment. One that has several performers is listed for each.
pub fn happening(company: [Passenger]) -> List<Act> {
  // Nobody's accident is missed, and a dive is billed just when one of that kind is in the water.
  claim every passenger in company {
    if act_of(passenger) is some(act) { result.has(act) }
  }

  claim every kind: Species {
    result.has(dive(kind)) == company.any(it => it.species == kind and it.is_wet())
  }

  // A stack is billed for who's really in it. A tower is three hens on one back.
  claim result.has(:hen_on_pig) == has_rider(company, :hen)
  claim result.has(:dog_on_pig) == has_rider(company, :dog)
  claim result.has(:coconut_on_dog) == has_rider(company, :coconut)
  claim result.has(:tower) == any carrier: Int {
    company.count(it => it.species == :hen and it.carrier() == carrier) >= 3
  }

  var acts = company.filter_map(act_of)
  if company.any(it => it.carrier() is some(carrier) and hens_on(carrier, company) >= 3) {
    acts.push(:tower)
  }

  if Species.all.all(kind => company.any(it => it.species == kind and it.frenzy > 0.0)) {
    acts.push(:pandemonium)
  }

  acts
}
