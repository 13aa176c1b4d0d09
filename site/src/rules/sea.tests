const far_island = xy(9000.0, 0.0)

fn run(edit sea: Sea, ticks: Int, island: Vector = far_island) {
  for _ in 0..ticks { sea.advance(island) }
}

test "a swell takes time to arrive, and then passes" {
  var sea = Sea()
  point = xy(360.0, 0.0)
  sea.stir(:chop, Vector {})
  run(edit sea, 59)
  expect sea.strength_of(:chop, point) == 0.0 and sea.height_at(point) == 0.0
  run(edit sea, 25)
  expect sea.strength_of(:chop, point) > 0.9 and sea.strength_of(:roll, point) == 0.0
  run(edit sea, 25)
  expect sea.strength_of(:chop, point) == 0.0
}

test "a storm has a limit, and dies away" {
  var sea = Sea(), tallest = 0.0
  for _ in 0..500 { sea.stir(:roll, Vector {}) }
  expect sea.swells.size == 96
  for _ in 0..360 {
    run(edit sea, 1)
    tallest = max(tallest, sea.height_at(xy(50.0, 0.0)).abs())
  }

  expect 55.0 < tallest < 60.0
  expect sea.swells.is_empty()
}

test "a sea that's full of one rhythm takes 24 of each other, and no more" {
  var sea = Sea()
  for rhythm in Rhythm.all {
    for _ in 0..500 { sea.stir(rhythm, Vector {}) }
  }

  expect sea.swells.size == 96 + 3 * 24
}

test "water that the echo is lifting slopes up toward the island" {
  var sea = Sea()
  run(edit sea, 120 + 18, island: xy(0.0, -480.0))
  motion = sea.motion_at(Vector {})
  expect motion.heave.is_near(3.0, 0.01) and motion.rise > 15.0
  expect motion.tilt.y < -0.06 and motion.tilt.x.abs() < 1e-9
}

test "the water's motion is that of the surface that's drawn" (x: i8, y: i8, ticks: u8) {
  var sea = Sea()
  island = xy(-400.0, 200.0)
  run(edit sea, 200, island: island)
  for rhythm in Rhythm.all { sea.stir(rhythm, xy(300.0, 100.0 * F64(Int(rhythm)))) }
  run(edit sea, ticks, island: island)

  point = xy(F64(x), F64(y))
  motion = sea.motion_at(point)
  expect motion.heave == sea.height_at(point)

  soon = sea.height_when(point, sea.time() + 1e-6)
  expect motion.rise.is_near((soon - motion.heave) / 1e-6, 6.0)
  for way in [xy(1.0, 0.0), xy(0.6, -0.8)] {
    slope = (sea.height_at(point + way * 1e-4) - motion.heave) / 1e-4
    expect motion.tilt.dot(way).is_near(slope, 0.002)
  }
}
