import math { tau }
import ./vector { toward, xy }

// The swells from three seconds along a path. The pointer gives whole pixels, at a rate that
// depends on the device.
fn swells_from(ticks_per_report: Int, path: fn(F64) -> Vector) -> List<Rhythm> {
  var stroke = Stroke(path(0.0)), swells = List<Rhythm>()
  for tick in 1..=180 {
    point = path(seconds(tick))
    if tick % ticks_per_report == 0 { stroke.position = xy(point.x.round(), point.y.round()) }
    if stroke.advance() is some(rhythm) { swells.push(rhythm) }
  }

  swells
}

fn are_all(swells: [Rhythm], rhythm: Rhythm) -> Bool {
  swells.size >= 5 and swells.all(swell => swell == rhythm)
}

test "a quick scribble is a chop, however small" {
  reach = each(20.0, 60.0, 250.0)
  expect are_all(swells_from(each(1, 2, 4), t => xy(reach * (tau * 3.5 * t).sin(), 8.0 * t)), :chop)
}

test "a slow drag is a roll, straight or to and fro" {
  rate = each(1, 2, 4)
  speed = each(50.0, 200.0, 400.0)
  expect are_all(swells_from(rate, t => toward(0.4) * (speed * t)), :roll)
  expect are_all(swells_from(rate, t => xy(140.0 * (tau * 0.45 * t).sin(), 0.0)), :roll)
}

test "circles are a whirl, either way round" {
  turns = each(0.8, -1.5, 2.5)
  radius = each(40.0, 130.0)
  expect are_all(swells_from(each(1, 2, 4), t => toward(tau * turns * t) * radius), :whirl)
}

test "a hand at rest raises nothing until it lifts" {
  expect swells_from(1, _ => Vector {}).is_empty()
  expect Stroke(Vector {}).parting_swell() == :knock
}

test "a hand that stops in the water lets the sea settle" {
  expect swells_from(1, t => xy(200.0 * min(t, 0.6), 0.0)) == [:roll]
}

test "a flick between two ticks is a chop" {
  var stroke = Stroke(Vector {})
  stroke.position = xy(90.0, 0.0)
  expect stroke.parting_swell() == :chop
}
