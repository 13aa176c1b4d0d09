// How fast the show runs: paused, at its usual pace, or hurried.
import ./rules/hands { Hands }
import ./rules/voyage { Voyage }
import ./show

const hurried_ticks_per_beat = 4

pub var is_paused = false
pub var is_hurrying = false

pub fn set_paused(is_wanted: Bool) { @is_paused = is_wanted }

pub fn toggle_hurry() {
  claim if show.is_ashore {
    @is_hurrying == old @is_hurrying and @is_paused == old @is_paused
  } else {
    @is_hurrying != old @is_hurrying and not @is_paused
  }

  if show.is_ashore { return }
  @is_hurrying = not @is_hurrying
  @is_paused = false
}

pub fn run_as_usual() {
  @is_paused = false
  @is_hurrying = false
}

// A beat is a sixtieth of a second by the player's clock. It plays one tick, or four with Hurry on.
pub fn play_beat() {
  claim if not old @is_hurrying { show.play_tick.calls.size == 1 }
  claim if old @is_hurrying {
    show.play_tick.calls.size == 4
      or (1 <= show.play_tick.calls.size < 4 and last ends_the_beat returned true)
  }

  // Each tick of a bill's reading time ends its beat, so 100 of them take the player 100 beats.
  claim before Hands.play_tick(_, voyage) {
    not voyage.billing.is_being_read() or Hands.play_tick never called
  }

  // A hand moves by the player's clock, so the sea feels it once in a beat, whatever it's doing.
  claim before Hands.play_tick(hands, _) {
    hands.strokes.is_empty() or Hands.play_tick never called
  }

  // The beach ends Hurry, and never gets a second tick out of a beat.
  claim if show.is_ashore { not @is_hurrying }
  claim before show.play_tick() { not show.is_ashore or show.play_tick never called }

  ticks = if @is_hurrying { hurried_ticks_per_beat } else { 1 }
  for played in 0..ticks {
    invariant show.play_tick.calls.size == played and (played == 0 or not show.is_ashore)

    show.play_tick()
    if show.voyage.leg is :landed(_) { @is_hurrying = false }
    if ends_the_beat(show.voyage, show.hands) { return }
  }
}

// Three things cut a hurried beat short, since they go by the player's own clock: the time at the
// beach, a bill that's being read, and a hand in the water. A glove goes by the show's clock.
fn ends_the_beat(voyage: Voyage, hands: Hands) -> Bool {
  claim result
    == (voyage.leg is :landed(_) or voyage.billing.is_being_read() or hands.strokes.size > 0)

  voyage.leg is :landed(_) or voyage.billing.is_being_read() or not hands.strokes.is_empty()
}
