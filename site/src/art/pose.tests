import random
import ../rules/hands { Hands }
import ../rules/waves { Rhythm }
import ../testing/game { any_screen, desktop }
import ./swimmers { Swimmers }

test "on any screen and any course, each swimmer's pool is between the frame and the horizon" (
  seed: u32,
) {
  set_time_limit(120s)
  var rng = random.new(seed)
  screen = any_screen(edit rng)
  var voyage = Voyage(screen.chart(), seed), hands = Hands(), swimmers = Swimmers(), sightings = 0
  for _ in 0..rng.below(120 * 60) { hands.play_tick(edit voyage) }
  for _ in 0..15 * 60 {
    for rhythm in Rhythm.all { hands.demonstrate(rhythm, voyage) }
    hands.play_tick(edit voyage)
    swimmers.follow(voyage)
    for swimmer in swimmers.as_seen(voyage).filter(it => it.is_wet()) {
      pixel = screen.origin() + Pose(voyage).feet_of(swimmer) * screen.zoom()
      pool = xy(swimmer.species.radius + 21.0, 21.0) * screen.zoom()
      expect pool.x <= pixel.x <= screen.width - pool.x
      expect 0.2 * screen.height + pool.y <= pixel.y <= screen.height - pool.y
      sightings += 1
    }
  }

  expect sightings > 0
}

test "the water that's drawn at a spot is found at that spot" (seed: u8) {
  var voyage = Voyage(desktop.chart(), seed)
  voyage.stir(:roll, xy(300.0, 200.0))
  for _ in 0..seed { voyage.advance() }
  drawn = Pose(voyage).at(310.0, -90.0, -deck.height)
  expect Pose(voyage).water_at(drawn).distance_to(xy(310.0, -90.0)) < 1e-6
}
