import ./sea { Sea }
import ./vector { Vector, toward, xy }
import ./waves { Rhythm }

// What a hull at rest feels over one beat of the echo, six seconds in.
fn one_beat(island: Vector, mischief: Rhythm? = none) -> List<Feeling> {
  var sea = Sea(), motion = Motion {}, feelings = List<Feeling>()
  for tick in 0..360 + 72 {
    if mischief is some(rhythm) and tick % 20 == 0 { sea.stir(rhythm, xy(100.0, 300.0)) }
    sea.advance(island)
    motion = hull.ride(motion, sea.motion_at(Vector {}))
    if tick >= 360 { feelings.push(feel(motion)) }
  }

  feelings
}

test "in a settled sea, the hull gives the island's bearing" (truth: Bearing, further: u8) {
  feelings = one_beat(toward(bearing.to_angle(truth)) * (350.0 + 2.0 * F64(further)))
  expect feelings.all(feeling => feeling == :slack or feeling == :echo(truth))
  expect feelings.count(feeling => feeling == :echo(truth)) >= 46
}

test "every rhythm drowns the echo" {
  feelings = one_beat(xy(-500.0, 0.0), mischief: each(Rhythm.all))
  expect feelings.count(feeling => feeling == :confusion) >= 68
}

expect feel(Motion {}) == :confusion
