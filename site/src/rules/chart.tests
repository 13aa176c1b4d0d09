import ../testing/game { Bytes, chart_of, point_within }

fn point(pair: (i16, i16)) -> Vector { xy(F64(pair.0), F64(pair.1)) }

test "the island stays on the chart and off the canoe" (
  size: (i16, i16),
  canoe: (i16, i16),
  wanted: (i16, i16),
) {
  chart = Chart(point(size))
  afloat = point(canoe).kept_within(chart.canoe_room())
  island = chart.place_island(point(wanted), afloat)
  expect island.is_within(chart.island_room())
  expect island.distance_to(afloat) > 369.99
}

test "an island that's dropped on the canoe goes to the nearest side" {
  chart = Chart(xy(640.0, 430.0))
  expect chart.place_island(xy(-90.0, 0.0), Vector {}).distance_to(xy(-370.0, 0.0)) < 0.01
  expect chart.place_island(xy(400.0, 50.0), Vector {}) == xy(400.0, 50.0)
}

// How far there's room for the island in one direction, by trying a grid of places.
fn furthest_room(chart: Chart, canoe: Vector, way: Vector) -> F64 {
  var furthest = -1e9
  for across in 0..=255 {
    for down in 0..=255 {
      spot = point_within(chart.island_room(), (u8(across), u8(down)))
      if spot.distance_to(canoe) >= 370.0 { furthest = max(furthest, spot.dot(way)) }
    }
  }

  furthest
}

test "each push gains a whole step, or all the room that's left, and keeps clear of the canoe" (
  size: Bytes,
  canoe_at: Bytes,
  island_at: Bytes,
) {
  set_time_limit(120s)
  chart = chart_of(size)
  canoe = point_within(chart.canoe_room(), canoe_at)
  for way in [xy(1.0, 0.0), xy(-1.0, 0.0), xy(0.0, 1.0), xy(0.0, -1.0)] {
    furthest = furthest_room(chart, canoe, way)
    var island = chart.place_island(point_within(chart.corner, island_at), canoe)
    for _ in 0..50 {
      ahead = (island + way * 45.0).kept_within(chart.island_room())
      island = chart.push_island(island, way * 45.0, canoe)
      expect island.is_within(chart.island_room()) and island.distance_to(canoe) > 369.99
      expect island.dot(way) > min(ahead.dot(way), furthest) - 0.01
      if ahead.distance_to(canoe) >= 370.0 { expect island == ahead }
    }
  }
}

test "a push goes round the canoe, or past it where the sea is too narrow" {
  chart = Chart(xy(640.0, 430.0))
  (east, canoe) = (xy(45.0, 0.0), Vector {})
  expect chart.push_island(xy(-341.0, 150.0), east, canoe) == xy(-296.0, 222.0)
  expect chart.push_island(xy(-130.0, 350.0), east, canoe) == xy(120.0, 350.0)
}

test "a push stops short of a canoe that fills the end of a narrow sea" {
  chart = Chart(xy(330.0, 730.0))
  (south, canoe) = (xy(0.0, 45.0), xy(2.0, 400.0))
  expect chart.push_island(xy(-220.0, each(80.0, 104.0)), south, canoe) == xy(-220.0, 104.0)
}
