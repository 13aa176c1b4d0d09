import math { tau }
import random
import ../rules/hands { Hands }
import ../rules/vector { toward }
import ../rules/voyage { Voyage }
import ../rules/waves { Rhythm }
import ../testing/game { any_screen }

// The rhythms that a pointer raises, on a path that's given in pixels from the middle of the sea.
fn Camera.rhythms_from(self, ticks: Int, path: fn(F64) -> Vector) -> Set<Rhythm> {
  var voyage = Voyage(@chart(), 1), hands = Hands()
  hands.press(1, @to_sea(@origin() + path(0.0)), voyage, scale: @hand_scale())
  for tick in 1..=ticks {
    hands.move(1, @to_sea(@origin() + path(F64(tick) / 60.0)), edit voyage)
    hands.play_tick(edit voyage)
  }

  hands.lift(1, edit voyage)
  Set.of(voyage.sea.swells.map(swell => swell.rhythm))
}

test "the same gesture raises the same rhythm, on any screen and in any direction" (seed: u32) {
  set_time_limit(120s)
  var rng = random.new(seed)
  screen = any_screen(edit rng)
  (way, vigor) = (toward(tau * rng.float()), rng.float())

  tap = screen.rhythms_from(6, t => way * (10.0 * vigor * t / 0.1))
  drag = screen.rhythms_from(60, t => way * ((80.0 + 320.0 * vigor) * t))
  scribble = screen.rhythms_from(120, t => way * ((30.0 + 90.0 * vigor) * (tau * 3.5 * t).sin()))
  circles = screen.rhythms_from(120, t => (way.turned(tau * (1.0 + vigor) * t) - way) * 60.0)
  expect tap == Set.of([Rhythm.knock])
  expect drag == Set.of([Rhythm.roll])
  expect scribble == Set.of([Rhythm.chop])
  expect circles == Set.of([Rhythm.whirl])
}
