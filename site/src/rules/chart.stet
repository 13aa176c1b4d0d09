// The stretch of sea that's in view, with its middle at the origin, and where things may go in it.
import math { tau }
import random { Rng }
import ./vector { Vector, toward, xy }

// From the middle of the canoe to the middle of the island, when the bows touch the beach.
pub const landing_distance = 370.0

// The smallest chart has room for the island wherever the canoe is, and the echo lives long enough
// to cross the largest.
const smallest = xy(330.0, 420.0)
const largest = xy(1100.0, 900.0)

pub type Chart { pub readonly corner: Vector }

pub fn Chart.new(corner: Vector) -> Chart {
  Chart { corner: xy(max(corner.x, smallest.x), max(corner.y, smallest.y)).kept_within(largest) }
}

// These margins differ by less than the landing distance, so the canoe can reach any island.
pub fn Chart.canoe_room(self) -> Vector { @corner - xy(300.0, 330.0) }
pub fn Chart.island_room(self) -> Vector { @corner - xy(110.0, 80.0) }

// The nearest place to the wanted one that's on the chart and clear of the canoe.
pub fn Chart.place_island(self, wanted: Vector, canoe: Vector) -> Vector {
  room = @island_room()
  inside = wanted.kept_within(room)
  if inside.distance_to(canoe) >= landing_distance { return inside }

  var best = xy(room.x.copysign(-canoe.x), room.y.copysign(-canoe.y))
  for degrees in 0..360 {
    spot = canoe + toward(F64(degrees).to_radians()) * landing_distance
    if spot.is_within(room) and spot.distance_to(inside) < best.distance_to(inside) { best = spot }
  }

  best
}

// Where one step north, south, east or west takes the island.
pub fn Chart.push_island(self, island: Vector, step: Vector, canoe: Vector) -> Vector {
  @place_island(island + step, canoe)
}

// Somewhere on the edge of the chart that makes for a good long crossing.
pub fn Chart.far_shore(self, canoe: Vector, edit rng: Rng) -> Vector {
  var best = canoe
  for _ in 0..8 {
    spot = (toward(rng.float() * tau) * @corner.length()).kept_within(@island_room())
    if spot.distance_to(canoe) > best.distance_to(canoe) { best = spot }
  }

  @place_island(best, canoe)
}
