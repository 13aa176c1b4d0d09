import ../testing/game { new_voyage }
import ./deck
import ./hands { Hands }
import ./voyage { Voyage }
import ./waves { Rhythm }

// Keeps some rhythms going, and shows each passenger to `watch` at each tick.
fn play(edit voyage: Voyage, rhythms: [Rhythm], seconds: Int, watch: fn(Passenger)) {
  var hands = Hands()
  for _ in 0..seconds * 60 {
    for rhythm in rhythms { hands.demonstrate(rhythm, voyage) }
    hands.play_tick(edit voyage)
    for passenger in voyage.troupe.passengers { watch(passenger) }
  }
}

expect Troupe().passengers.all(passenger => passenger.berth.is_within(deck.rail))

test "each rhythm throws its own kind about and overboard, and no other" {
  (rhythm, species) =
    each((Rhythm.chop, Species.hen), (:roll, :pig), (:whirl, :dog), (:knock, :coconut))
  var voyage = new_voyage(seed: each(0..5)), thrown = Set<Species>(), soaked = Set<Species>()
  play(edit voyage, [rhythm], 20, it => {
    if it.body.height > 0.0 or it.body.velocity.length() > 50.0 { thrown.add(it.species) }
    if it.is_wet() { soaked.add(it.species) }
  })

  expect thrown == Set.of([species]) and soaked == Set.of([species])
}

// Who stood on whom while these rhythms ran.
fn stacks_from(rhythms: [Rhythm], seed: Int) -> Set<(Species, Species)> {
  var voyage = new_voyage(seed: seed), stacks = Set<(Species, Species)>()
  play(edit voyage, rhythms, 12, it => {
    if it.place is :perched(perch) { stacks.add((it.species, berths[perch.carrier].0)) }
  })

  stacks
}

test "it takes both of their rhythms to stack one kind on another" {
  seed = each(0..5)
  expect stacks_from([:chop, :roll], seed) == Set.of([(Species.hen, Species.pig)])
  expect stacks_from([:whirl, :roll], seed) == Set.of([(Species.dog, Species.pig)])
  expect stacks_from([:knock, :whirl], seed) == Set.of([(Species.coconut, Species.dog)])
  expect Rhythm.all.all(rhythm => stacks_from([rhythm], seed).is_empty())
}

test "after any storm, all 21 are standing on deck again" (seed: u8, rhythms: List<Rhythm>) {
  set_time_limit(120s)
  var voyage = new_voyage(seed: seed), strays = 0
  play(edit voyage, rhythms, 10, it => {
    if it.place is not :overboard(_) and not it.body.spot.is_within(deck.rail) { strays += 1 }
    if it.is_wet() and it.body.spot.is_within(deck.side) { strays += 1 }
  })

  expect strays == 0

  for _ in 0..15 * 60 { voyage.advance() }
  expect voyage.troupe.passengers.count(it => it.place is :on_deck and it.body.height == 0.0) == 21
}
