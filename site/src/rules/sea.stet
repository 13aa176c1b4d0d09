// The sea is the sum of the waves that are crossing it.
import ./motion { Motion }
import ./ticks { seconds }
import ./vector { Vector, xy }
import ./waves { Echo, Rhythm, Swell, echo_interval, echo_life, swell_life }

// This is room for all four gloves and a hand to stir at once.
const full_sea = 96

// Even a full sea takes this many of each rhythm, so that one can't shut out another.
const fair_share = 24

const tallest_swell = 60.0

pub type Sea {
  pub readonly tick: Int = 0,
  pub readonly last_stirred: Int = 0,
  pub readonly swells: List<Swell> = [],
  pub readonly echoes: List<Echo> = [],
}
  claim @last_stirred <= @tick
  claim every swell in @swells { @tick - swell_life < swell.born <= @last_stirred }

// However it was stirred, a sea that's left alone for six seconds has only the echo in it.
pub proof fn settles(sea: Sea) {
  claim if sea.tick - sea.last_stirred >= 360 { sea.swells.is_empty() }
}

pub fn Sea.new() -> Sea { Sea {} }
pub fn Sea.time(self) -> F64 { seconds(@tick) }

// A stir adds its swell and takes none away. Only a crowd of its own rhythm can shut it out.
pub spec fn takes_a_stir(before: Sea, after: Sea, rhythm: Rhythm, origin: Vector) -> Bool {
  is_crowded = before.swells.count(swell => swell.rhythm == rhythm) >= 24
  identical(after.swells, before.swells + [Swell { rhythm, origin, born: before.tick }])
    or (is_crowded and identical(after, before))
}

// A full sea turns the newest swell away. Dropping its oldest would stop any from reaching the
// canoe.
pub fn Sea.stir(edit self, rhythm: Rhythm, origin: Vector) {
  claim takes_a_stir(old self, self, rhythm, origin)

  has_its_share = @swells.count(swell => swell.rhythm == rhythm) >= fair_share
  if @swells.size >= full_sea and has_its_share { return }
  @last_stirred = @tick
  @swells.push(Swell { rhythm, origin, born: @tick })
}

pub fn Sea.advance(edit self, island: Vector) {
  claim @tick == old @tick + 1 and @last_stirred == old @last_stirred

  // The island starts new rings, and has no hold on those that have left it.
  claim every echo in @echoes {
    identical(echo, Echo { origin: island, born: old @tick })
      or any earlier in old @echoes { identical(echo, earlier) }
  }

  claim every earlier in old @echoes {
    @tick - earlier.born >= 720 or any echo in @echoes { identical(echo, earlier) }
  }

  claim if old @tick % 72 == 0 {
    any echo in @echoes { identical(echo, Echo { origin: island, born: old @tick }) }
  }

  if @tick % echo_interval == 0 { @echoes.push(Echo { origin: island, born: @tick }) }
  now = @tick + 1
  @swells.retain(swell => now - swell.born < swell_life)
  @echoes.retain(echo => now - echo.born < echo_life)
  @tick = now
}

// A claim can't make a call that edits, so it names this one.
pub spec fn a_tick_later(sea: Sea, island: Vector) -> Sea {
  var later = sea
  later.advance(island)
  later
}

// How strongly one rhythm is running at a point, where 1 is the middle of one fresh swell.
pub fn Sea.strength_of(self, rhythm: Rhythm, point: Vector) -> F64 {
  claim if every swell in @swells { swell.rhythm != rhythm } { result == 0.0 }

  var total = 0.0
  for swell in @swells {
    if swell.rhythm == rhythm {
      total += swell.strength(swell.origin.distance_to(point), @time())
    }
  }

  total
}

pub fn Sea.height_at(self, point: Vector) -> F64 { @height_when(point, @time()) }

fn Sea.height_when(self, point: Vector, time: F64) -> F64 {
  var stirred = 0.0, echoed = 0.0
  for swell in @swells {
    stirred += swell.height(swell.origin.distance_to(point), time)
  }

  for echo in @echoes { echoed += echo.height(echo.origin.distance_to(point), time) }

  // Swells that pile up level off smoothly.
  excess = stirred / tallest_swell
  stirred / (1.0 + excess * excess).sqrt() + echoed
}

pub fn Sea.motion_at(self, point: Vector) -> Motion {
  instant = 0.001
  heave = @height_at(point)
  Motion {
    heave,
    rise: (heave - @height_when(point, @time() - instant)) / instant,
    tilt: xy(@climb_across(point, xy(0.5, 0.0)), @climb_across(point, xy(0.0, 0.5))),
  }
}

fn Sea.climb_across(self, point: Vector, half_step: Vector) -> F64 {
  @height_at(point + half_step) - @height_at(point - half_step)
}

// A sea knows where each echo began, and its motion mustn't give that away. Two seas that have the
// same surface, now and a millisecond ago, move alike.
pub proof fn only_the_surface_is_felt(a: Sea, b: Sea, point: Vector) {
  require every place: Vector { identical(a.height_at(place), b.height_at(place)) }
  require identical(a.height_when(point, a.time() - 0.001), b.height_when(point, b.time() - 0.001))
  claim identical(a.motion_at(point), b.motion_at(point))
}
