// Keeps whoever is overboard in open water and in sight, by swinging its trip round the canoe. Like
// the tour, this only watches the voyage, so the island can't change what happens.
import math { pi }
import ../rules/deck
import ../rules/dunking { Dunking, Stage }
import ../rules/passenger { Passenger }
import ../rules/vector { Vector, xy }
import ../rules/voyage { Voyage }
import ./camera { project }
import ./island
import ./pose { Pose }
import ./sail

// A swimmer likes this much water between its pool and the island, and swims for it at this many
// radians a tick, which is faster than the canoe can turn.
const wide_berth = 25.0
const stroke = 0.012

// How far the canoe reaches from its middle, at each ten degrees from its keel to its beam.
const outline: List<F64> = [240.0, 245.0, 315.0, 320.0, 268.0, 225.0, 199.0, 183.0, 175.0, 172.0]

// The angle by which each trip has been swung, by the passenger's index in the troupe.
pub type Swimmers { swings: Map<Int, F64> = Map() }

pub fn Swimmers.new() -> Swimmers { Swimmers {} }

// Hears of the tick that the voyage has just played.
pub fn Swimmers.follow(edit self, voyage: Voyage) {
  for index, passenger in voyage.troupe.passengers {
    if passenger.place is :overboard(dunking) {
      @swings[index] = next_swing(@swings.get(index) else 0.0, passenger, dunking, voyage)
    } else {
      _ = @swings.swap_remove(index)
    }
  }
}

// The whole troupe, with each passenger where it's to be drawn.
pub fn Swimmers.as_seen(self, voyage: Voyage) -> List<Passenger> {
  var passengers = voyage.troupe.passengers
  for index, swing in @swings {
    if passengers[index].place is :overboard(dunking) {
      passengers[index] = swung_passenger(passengers[index], dunking, swing)
    }
  }

  passengers
}

fn next_swing(swing: F64, passenger: Passenger, dunking: Dunking, voyage: Voyage) -> F64 {
  if dunking.stage() == :boarding { return swing }
  (pose, shore) = (Pose(voyage), project(voyage.island, 0.0))
  pool = passenger.species.radius + 22.0
  splash = Dunking { ..dunking, elapsed: Stage.floundering.start }
  goal = nearest(swing, it => {
    feet = pose.feet_of(swung_passenger(passenger, splash, it))
    island.distance_from(feet - shore) >= pool + wide_berth and is_in_sight(feet, pose)
  })

  // A dive can be aimed anywhere as it begins. After that, it only jumps if it can't swim clear.
  next = if dunking.elapsed == 0 { goal } else { goal.clamp(swing - stroke, swing + stroke) }
  if not dunking.is_wet() { return next }
  nearest(next, it => {
    feet = pose.feet_of(swung_passenger(passenger, dunking, it))
    island.distance_from(feet - shore) >= pool and is_off_the_canoe(feet, pose)
  })
}

// The island is never so near as to take up every side of the canoe.
fn nearest(swing: F64, is_good: fn(F64) -> Bool) -> F64 {
  for strokes in 0..(pi / stroke).to_int_clamped() {
    turn = stroke * F64(strokes)
    if is_good(swing + turn) { return swing + turn }
    if is_good(swing - turn) { return swing - turn }
  }

  swing
}

// The frame can cut a dive short on a hull.
fn is_off_the_canoe(feet: Vector, pose: Pose) -> Bool {
  spot = pose.water_at(feet)
  spot.length() >= reach_toward(spot)
}

// A hull hides the water that's just behind it.
fn is_in_sight(feet: Vector, pose: Pose) -> Bool {
  is_off_the_canoe(feet, pose)
    and is_off_the_canoe(feet + xy(0.0, deck.height), pose)
    and not sail.covers(pose, feet)
}

fn swung_passenger(passenger: Passenger, dunking: Dunking, swing: F64) -> Passenger {
  (far, near) = (swung(dunking.far_water(), swing), swung(dunking.near_water(), swing))
  Passenger { ..passenger, body: dunking.body_by_way_of(far, near, passenger.berth) }
}

// A spot stays as far out from the canoe as it was.
fn swung(spot: Vector, swing: F64) -> Vector {
  turned = spot.turned(swing)
  turned.with_length(spot.length() + reach_toward(turned) - reach_toward(spot))
}

fn reach_toward(spot: Vector) -> F64 {
  tens = spot.y.abs().atan2(spot.x.abs()).to_degrees() / 10.0
  below = tens.to_int_clamped(0, outline.size - 2)
  outline[below] + (outline[below + 1] - outline[below]) * (tens - F64(below))
}
