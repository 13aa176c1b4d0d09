// Decides where in the picture each passenger is. One that's overboard has its route swung round
// the canoe, to keep it in open water and in sight. Like the tour, this only watches the voyage, so
// the island can't change what happens.
import math { pi }
import ../rules/body { Body }
import ../rules/deck
import ../rules/dunking { Dunking, Route, Stage }
import ../rules/passenger { Passenger }
import ../rules/species { Species }
import ../rules/vector { Vector, xy }
import ../rules/voyage { Voyage }
import ./camera { project }
import ./hulls
import ./island
import ./pool
import ./pose { Pose }
import ./sail

// A swimmer likes this much water between its pool and the island.
const wide_berth = 25.0

// How many radians a route swings in a tick, which is faster than the canoe can turn. A search for
// a clear route goes by the same steps.
const swing_step = 0.012

// Where a passenger is drawn. Its body is measured from the canoe, and its feet are in the picture.
pub data Placement { body: Body, feet: Vector }

// The angle by which each route has been swung, by the passenger's index in the troupe.
pub type Swimmers { swings: Map<Int, F64> = Map() }

pub fn Swimmers.new() -> Swimmers { Swimmers {} }

// Hears of the tick that the voyage has just played.
pub fn Swimmers.follow(edit self, voyage: Voyage) {
  for index, passenger in voyage.troupe.passengers {
    if passenger.place is :overboard(dunking) {
      @swings[index] = next_swing(@swings.get(index) else 0.0, passenger, dunking, voyage)
    } else {
      _ = @swings.swap_remove(index)
    }
  }
}

// One for each of the troupe, in its order. The drawing moves nobody any further.
pub fn Swimmers.placements(self, voyage: Voyage) -> List<Placement> {
  setting = Setting(voyage)
  List.filled_by(voyage.troupe.passengers.size, index => {
    passenger = voyage.troupe.passengers[index]
    if passenger.place is :overboard(dunking) {
      setting.place_swimmer(passenger, dunking, @swings.get(index) else 0.0)
    } else {
      setting.place(passenger.species, passenger.body)
    }
  })
}

// Where the canoe, the island and the corner of the sea are in the picture.
type Setting { pose: Pose, shore: Vector, sea_corner: Vector }

fn Setting.new(voyage: Voyage) -> Setting {
  Setting {
    pose: Pose(voyage),
    shore: project(voyage.island, 0.0),
    sea_corner: project(voyage.chart.corner, 0.0),
  }
}

fn Setting.place_swimmer(self, swimmer: Passenger, dunking: Dunking, swing: F64) -> Placement {
  straight = dunking.straight_route()
  route = Route { far: swung(straight.far, swing), near: swung(straight.near, swing) }
  @place(swimmer.species, dunking.body_on(route, swimmer.berth))
}

// A spot stays as far out from the canoe as it was.
fn swung(spot: Vector, swing: F64) -> Vector {
  turned = spot.turned(swing)
  turned.with_length(spot.length() + hulls.reach_toward(turned) - hulls.reach_toward(spot))
}

// A dive falls short where it would end beyond the frame or the horizon, with room for its pool.
fn Setting.place(self, species: Species, body: Body) -> Placement {
  room = @sea_corner - pool.corner(species)
  water = @pose.at(body.spot.x, body.spot.y, -deck.height).kept_within(room)
  Placement { body, feet: water - xy(0.0, deck.height + body.height) }
}

// A dive can be aimed anywhere as it begins. After that the swimmer makes for good water a step at
// a time, and only jumps if it would be aground.
fn next_swing(swing: F64, swimmer: Passenger, dunking: Dunking, voyage: Voyage) -> F64 {
  if dunking.stage() == :boarding { return swing }
  setting = Setting(voyage)
  goal = nearest(swing, it => setting.is_good_for_a_splash(swimmer, dunking, it))
  next = if dunking.elapsed == 0 {
    goal
  } else {
    goal.clamp(swing - swing_step, swing + swing_step)
  }

  if not dunking.is_wet() { return next }
  nearest(next, it => setting.is_afloat(swimmer, dunking, it))
}

// What a swimmer would like: the far end of its route is in sight, and well clear of the island.
fn Setting.is_good_for_a_splash(self, swimmer: Passenger, dunking: Dunking, swing: F64) -> Bool {
  splash = Dunking { ..dunking, elapsed: Stage.floundering.start }
  feet = @place_swimmer(swimmer, splash, swing).feet
  @is_off_the_island(feet, pool.corner(swimmer.species).x + wide_berth) and @is_in_sight(feet)
}

// What a swimmer needs: where it is now, it's on neither the island nor the canoe.
fn Setting.is_afloat(self, swimmer: Passenger, dunking: Dunking, swing: F64) -> Bool {
  feet = @place_swimmer(swimmer, dunking, swing).feet
  @is_off_the_island(feet, pool.corner(swimmer.species).x) and @is_off_the_canoe(feet)
}

fn Setting.is_off_the_island(self, feet: Vector, clearance: F64) -> Bool {
  island.distance_from(feet - @shore) >= clearance
}

// The frame can cut a dive short on a hull.
fn Setting.is_off_the_canoe(self, feet: Vector) -> Bool {
  spot = @pose.water_at(feet)
  spot.length() >= hulls.reach_toward(spot)
}

// A hull hides the water that's just behind it.
fn Setting.is_in_sight(self, feet: Vector) -> Bool {
  @is_off_the_canoe(feet)
    and @is_off_the_canoe(feet + xy(0.0, deck.height))
    and not sail.covers(@pose, feet)
}

// The island is never so near as to take up every side of the canoe.
fn nearest(swing: F64, is_good: fn(F64) -> Bool) -> F64 {
  for steps in 0..(pi / swing_step).to_int_clamped() {
    turn = swing_step * F64(steps)
    if is_good(swing + turn) { return swing + turn }
    if is_good(swing - turn) { return swing - turn }
  }

  swing
}
