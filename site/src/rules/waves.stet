// The two kinds of wave: the swells that a hand raises, and the echo that land sends back. Each is
// a ring that spreads from where it began.
import math { tau }
import ./ticks { seconds, ticks_per_second }
import ./vector { Vector }

// A period is the seconds between crests, and a length is the seconds that a swell takes to pass.
pub table Rhythm | period: F64 | length: F64 | speed: F64 | height: F64 {
  knock          | 0.3         | 0.45        | 520.0      | 30.0
  chop           | 0.4         | 0.8         | 360.0      | 19.0
  whirl          | 0.8         | 1.2         | 330.0      | 22.0
  roll           | 2.0         | 2.4         | 300.0      | 30.0
}

pub const swell_life = 6 * ticks_per_second

pub data Swell { rhythm: Rhythm, origin: Vector, born: Int }

// How much of the swell is this far from its origin at this time, from 0 to 1.
pub fn Swell.strength(self, distance: F64, time: F64) -> F64 {
  age = time - seconds(@born)
  passed = (age - distance / @rhythm.speed) / @rhythm.length
  if passed <= 0.0 or passed >= 1.0 { return 0.0 }

  hump = 4.0 * passed * (1.0 - passed)
  spent = min(age / seconds(swell_life), 1.0)
  hump * hump * (1.0 - spent * spent)
}

// Crests keep time with the clock and not with the swell's birth, so that the swells from one
// stroke build each other up.
pub fn Swell.height(self, distance: F64, time: F64) -> F64 {
  strength = @strength(distance, time)
  if strength == 0.0 { return 0.0 }

  phase = tau * (time - distance / @rhythm.speed) / @rhythm.period
  @rhythm.height * strength * phase.sin() / (1.0 + distance / 700.0)
}

pub const echo_interval = 72
pub const echo_life = 12 * ticks_per_second
pub const echo_speed = 240.0
pub const echo_height = 3.0

// One ring of the echo. It keeps its origin when the island moves, so news of a move takes time to
// cross the water.
pub data Echo { origin: Vector, born: Int }

// Each ring is one smooth hump that ends as the next begins, so together they make a steady wave.
pub fn Echo.height(self, distance: F64, time: F64) -> F64 {
  passed = (time - seconds(@born) - distance / echo_speed) / seconds(echo_interval)
  if passed <= 0.0 or passed >= 1.0 { return 0.0 }
  echo_height * (1.0 - (tau * passed).cos())
}
