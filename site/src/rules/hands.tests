import ../testing/game { new_voyage }
import ./chart { Chart }

test "each glove raises its own rhythm and no other, and then leaves" {
  rhythm = each(Rhythm.all)
  var voyage = new_voyage(), hands = Hands()
  hands.demonstrate(rhythm, voyage)
  for _ in 0..300 { hands.advance(edit voyage) }
  expect voyage.sea.swells.size >= 6 and voyage.sea.swells.all(swell => swell.rhythm == rhythm)
  expect hands.gloves.is_empty()
}

test "gloves that are called off stir no more, and their swells run on" {
  var voyage = new_voyage(), hands = Hands()
  for rhythm in Rhythm.all { hands.demonstrate(rhythm, voyage) }
  for _ in 0..120 { hands.play_tick(edit voyage) }
  last_stirred = voyage.sea.last_stirred
  hands.call_off_gloves()
  for _ in 0..60 { hands.play_tick(edit voyage) }
  expect voyage.sea.last_stirred == last_stirred
  expect Rhythm.all.all(rhythm => voyage.sea.swells.any(swell => swell.rhythm == rhythm))
}

test "a glove that's at work when the phone is turned upright goes on in the picture" {
  rhythm = each(Rhythm.all)
  var voyage = Voyage(Chart(xy(1000.0, 424.0)), 1), hands = Hands()
  hands.demonstrate(rhythm, voyage)
  for _ in 0..each(10, 33, 50) { hands.play_tick(edit voyage) }
  voyage.resize(Chart(xy(350.0, 780.0)))
  for _ in 0..240 { hands.play_tick(edit voyage) }
  expect voyage.sea.swells.all(swell => swell.rhythm == rhythm)
  expect voyage.sea.swells.count(swell => swell.origin.is_within(voyage.chart.corner)) >= 4
}

test "one finger carries the island while another, which came down on it too, taps the water" {
  var voyage = new_voyage(), hands = Hands()
  start = voyage.island
  hands.press(1, start + xy(30.0, 0.0), voyage)
  hands.press(2, start, voyage)
  hands.move(1, xy(-400.0, 200.0), edit voyage)
  hands.move(2, start + xy(1.0, 0.0), edit voyage)
  hands.lift(2, edit voyage)
  expect voyage.island.distance_to(xy(-430.0, 200.0)) < 1e-9 and hands.is_carrying()

  hands.lift(1, edit voyage)
  expect voyage.sea.swells.map(swell => swell.rhythm) == [:knock] and not hands.is_carrying()
}

test "a touch that's canceled raises nothing" {
  var voyage = new_voyage(), hands = Hands()
  hands.press(1, xy(300.0, 300.0), voyage)
  hands.cancel(1)
  hands.lift(1, edit voyage)
  expect voyage.sea.swells.is_empty()
}

type Route = List<(i8, i8, u8)> where it.size <= 6

test "wherever the island is carried, the canoe waits off it until it's let go" (route: Route) {
  set_time_limit(120s)
  var voyage = new_voyage(), hands = Hands()
  for _ in 0..20 * 60 { hands.play_tick(edit voyage) }
  hands.press(1, voyage.island, voyage)
  for (x, y, pause) in route {
    point = xy(4.0 * F64(x), 2.7 * F64(y))
    hands.move(1, point, edit voyage)
    expect voyage.island == point or point.distance_to(voyage.canoe.position) < 370.0
    for _ in 0..pause { hands.play_tick(edit voyage) }
  }

  for _ in 0..70 * 60 { hands.play_tick(edit voyage) }
  expect hands.is_carrying() and voyage.landfalls == 0
  expect 369.99 < voyage.island.distance_to(voyage.canoe.position) < 372.0

  hands.lift(1, edit voyage)
  hands.play_tick(edit voyage)
  expect voyage.landfalls == 1
}
