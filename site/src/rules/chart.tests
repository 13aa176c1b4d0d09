fn point(pair: (i16, i16)) -> Vector { xy(F64(pair.0), F64(pair.1)) }

test "the island stays on the chart and off the canoe" (
  size: (i16, i16),
  canoe: (i16, i16),
  wanted: (i16, i16),
) {
  chart = Chart(point(size))
  afloat = point(canoe).kept_within(chart.canoe_room())
  island = chart.place_island(point(wanted), afloat)
  expect island.is_within(chart.island_room())
  expect island.distance_to(afloat) > 369.99
}

test "an island that's dropped on the canoe goes to the nearest side" {
  chart = Chart(xy(640.0, 430.0))
  expect chart.place_island(xy(-90.0, 0.0), Vector {}).distance_to(xy(-370.0, 0.0)) < 0.01
  expect chart.place_island(xy(400.0, 50.0), Vector {}) == xy(400.0, 50.0)
}
