import ../testing/game { desktop }

test "the water that's drawn at a spot is found at that spot" (seed: u8) {
  var voyage = Voyage(desktop.chart(), seed)
  voyage.stir(:roll, xy(300.0, 200.0))
  for _ in 0..seed { voyage.advance() }
  drawn = Pose(voyage).at(310.0, -90.0, -deck.height)
  expect Pose(voyage).water_at(drawn).distance_to(xy(310.0, -90.0)) < 1e-6
}
