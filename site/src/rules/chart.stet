// The stretch of sea that's in view, with its middle at the origin, and where things may go in it.
import math { tau }
import random { Rng }
import ./vector { Vector, toward, xy }

// From the middle of the canoe to the middle of the island, when the bows touch the beach.
pub const landing_distance = 370.0

// The smallest chart has room for the island wherever the canoe is, and the echo lives long enough
// to cross the largest.
const smallest = xy(330.0, 420.0)
const largest = xy(1100.0, 900.0)

pub type Chart { pub readonly corner: Vector }

pub fn Chart.new(corner: Vector) -> Chart {
  Chart { corner: xy(max(corner.x, smallest.x), max(corner.y, smallest.y)).kept_within(largest) }
}

// These margins differ by less than the landing distance, so the canoe can reach any island.
pub fn Chart.canoe_room(self) -> Vector { @corner - xy(300.0, 330.0) }
pub fn Chart.island_room(self) -> Vector { @corner - xy(110.0, 80.0) }

// The nearest place to the wanted one that's on the chart and clear of the canoe.
pub fn Chart.place_island(self, wanted: Vector, canoe: Vector) -> Vector {
  room = @island_room()
  inside = wanted.kept_within(room)
  if inside.distance_to(canoe) >= landing_distance { return inside }

  var best = xy(room.x.copysign(-canoe.x), room.y.copysign(-canoe.y))
  for degrees in 0..360 {
    spot = canoe + toward(F64(degrees).to_radians()) * landing_distance
    if spot.is_within(room) and spot.distance_to(inside) < best.distance_to(inside) { best = spot }
  }

  best
}

// Where one step north, south, east or west takes the island. If the canoe is in the way, the
// nearest clear place may be no further on, so gaining ground comes before staying near.
pub fn Chart.push_island(self, island: Vector, step: Vector, canoe: Vector) -> Vector {
  room = @island_room()
  wanted = (island + step).kept_within(room)
  if wanted.distance_to(canoe) >= landing_distance { return wanted }

  // It can go round the canoe or straight past it, or else past it along an edge of the chart.
  var best = island
  for spot in [wanted, room, -room].flat_map(point => just_clear_of(canoe, point)) {
    if spot.is_within(room) and miss(spot, wanted, step) < miss(best, wanted, step) { best = spot }
  }

  best
}

// How far short of the wanted place a push falls, and then how far from it.
fn miss(spot: Vector, wanted: Vector, step: Vector) -> (F64, F64) {
  (max((wanted - spot).dot(step), 0.0), spot.distance_to(wanted))
}

// The places at landing distance from the canoe that are due north, south, east or west of a point.
fn just_clear_of(canoe: Vector, point: Vector) -> List<Vector> {
  offsets_across(point.x - canoe.x).map(y => xy(point.x, canoe.y + y))
    + offsets_across(point.y - canoe.y).map(x => xy(canoe.x + x, point.y))
}

// The offsets that make up the landing distance, at right angles to this one.
fn offsets_across(offset: F64) -> List<F64> {
  if offset.abs() > landing_distance { return [] }
  across = (landing_distance * landing_distance - offset * offset).sqrt()
  [-across, across]
}

// Somewhere on the edge of the chart that makes for a good long crossing.
pub fn Chart.far_shore(self, canoe: Vector, edit rng: Rng) -> Vector {
  var best = canoe
  for _ in 0..8 {
    spot = (toward(rng.float() * tau) * @corner.length()).kept_within(@island_room())
    if spot.distance_to(canoe) > best.distance_to(canoe) { best = spot }
  }

  @place_island(best, canoe)
}
