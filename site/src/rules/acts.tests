import math { tau }
import ../testing/game { Game, new_voyage }
import ./dunking { Dunking }
import ./passenger { Place }
import ./stacking { Perch }
import ./vector { xy }
import ./waves { Rhythm }

fn performer(species: Species, place: Place) -> Passenger {
  Passenger { ..Passenger(species, xy(0.0, 0.0)), place, frenzy: 0.5 }
}

// The acts of a pig that has these riders, from the bottom up.
fn acts_of_stack(riders: [Species]) -> Set<Act> {
  var company: List<Passenger> = [performer(:pig, :on_deck)]
  for below, rider in riders {
    company.push(performer(rider, :perched(Perch { carrier: 0, tier: below + 1, height: 0.0 })))
  }

  Set.of(happening(company))
}

test "two hens on a pig are no tower, and three are" {
  expect acts_of_stack(List.filled(each(1, 2), Species.hen)) == Set.of([Act.hen_on_pig])
  expect acts_of_stack(List.filled(each(3, 4), Species.hen)) == Set.of([Act.hen_on_pig, :tower])
}

test "a hen on top of two dogs is no tower of poultry" {
  expect acts_of_stack([:dog, :dog, :hen]) == Set.of([Act.dog_on_pig, :hen_on_pig])
}

test "a dive is an act from the splash until the passenger is lifted out" {
  (elapsed, is_act) = each((49, false), (50, true), (249, true), (250, false))
  pig = performer(:pig, :overboard(Dunking { exit: xy(0.0, 76.0), exit_height: 0.0, elapsed }))
  expect happening([pig]).has(:pig_overboard) == is_act
}

test "pandemonium takes all four kinds" {
  var company = Species.all.map(kind => performer(kind, :on_deck))
  expect happening(company) == [:pandemonium]
  company[each(0..4)].frenzy = 0.0
  expect happening(company).is_empty()
}

fn acts_from(rhythms: [Rhythm], seed: Int) -> Set<Act> {
  var game = Game(new_voyage(seed: seed))
  for _ in 0..20 * 60 {
    game.demonstrate(rhythms)
    game.tick()
  }

  game.found
}

test "every act can be brought about, and none happens in a calm" {
  set_time_limit(120s)
  seed = each(0..3)
  expect acts_from([], seed).size == 0
  expect acts_from([:chop], seed) == Set.of([Act.flying_hens, :hen_overboard])
  expect acts_from([:roll], seed) == Set.of([Act.sliding_pigs, :pig_overboard])
  expect acts_from([:whirl], seed) == Set.of([Act.spinning_dogs, :dog_overboard])
  expect acts_from([:knock], seed) == Set.of([Act.jumping_coconuts, :coconut_overboard])
  expect acts_from([:whirl, :roll], seed).has(:dog_on_pig)
  expect acts_from([:whirl, :knock], seed).has(:coconut_on_dog)
  expect acts_from(Rhythm.all, seed).has(:pandemonium)

  both = acts_from([:chop, :roll], seed)
  expect both.has(:hen_on_pig) and both.has(:tower) and not both.has(:pandemonium)
}

test "one hand can stack hens on pigs, with a slow drag and then a scribble" {
  var game = Game(new_voyage(seed: each(0..5)))
  game.hands.press(1, xy(-300.0, 300.0), game.voyage)
  for tick in 0..300 {
    time = F64(tick) / 60.0
    x = if time < 2.0 { 150.0 * time - 300.0 } else { 60.0 * (tau * 4.0 * time).sin() }
    game.hands.move(1, xy(x, 300.0), edit game.voyage)
    game.tick()
  }

  expect game.found.has(:hen_on_pig)
}

test "a roll gets through to the pigs while four fingers scribble" {
  var game = Game(new_voyage())
  for finger in 0..4 { game.hands.press(finger, xy(0.0, 300.0), game.voyage) }
  for tick in 0..20 * 60 {
    x = 60.0 * (tau * 4.0 * F64(tick) / 60.0).sin()
    for finger in 0..4 {
      game.hands.move(finger, xy(x, 300.0 + 30.0 * F64(finger)), edit game.voyage)
    }

    if tick == 7 * 60 { game.demonstrate([:roll]) }
    game.tick()
  }

  expect game.found.has(:sliding_pigs) and game.found.has(:hen_on_pig)
}

test "in a storm of all four rhythms, every accident that's seen gets its time on the banner" {
  set_time_limit(120s)
  var game = Game(new_voyage(seed: each(0..3)))
  var ticks_billed = Map<Act, Int>()
  for tick in 0..60 * 60 {
    if tick < 15 * 60 { game.demonstrate(Rhythm.all) }
    game.tick()
    if game.voyage.billing.act_on_banner() is some(act) { ticks_billed.get_or_insert(act, 0) += 1 }
  }

  expect game.found.size >= 11 and Set.of(ticks_billed.keys()) == game.found
  expect ticks_billed.all((_, ticks) => ticks >= 100)
    and game.voyage.billing.act_on_banner() is none
}
