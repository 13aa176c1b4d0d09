// A trip over the side and back. The crew have a line on everyone, so the whole trip is measured
// from the canoe, and nothing that the sea does can lengthen it. This file times the trip, along
// whatever route it's given. art/swimmers.stet chooses the route that's drawn.
import ./body { Body }
import ./deck
import ./vector { Vector, xy }

pub const duration = 300

pub table Stage | start: Int | end: Int {
  falling       | 0          | 50
  floundering   | 50         | 150
  hauled        | 150        | 250
  boarding      | 250        | duration
}

pub type Elapsed = Int where 0 <= it < duration

pub data Dunking { exit: Vector, exit_height: F64, elapsed: Elapsed = 0 }

// A swimmer splashes down in the far water, and is lifted aboard from the near.
pub data Route { far: Vector, near: Vector }

pub fn Dunking.stage(self) -> Stage {
  Stage.all.first_where(it => @elapsed < it.end) else :boarding
}

pub fn Dunking.is_wet(self) -> Bool { @stage() is :floundering | :hauled }

// How far it is through its stage, from 0 to 1.
pub fn Dunking.progress(self) -> F64 {
  F64(@elapsed - @stage().start) / F64(@stage().end - @stage().start)
}

// The water that's this far out from the canoe, on the side that it left by.
fn Dunking.water(self, out: F64) -> Vector {
  if @exit.y.abs() >= deck.rail.y {
    xy(@exit.x, (deck.side.y + out).copysign(@exit.y))
  } else {
    xy((deck.side.x + out).copysign(@exit.x), @exit.y * 0.4)
  }
}

// The rules go by this route, for which swells a swimmer feels. It knows nothing of the island.
pub fn Dunking.straight_route(self) -> Route { Route { far: @water(110.0), near: @water(20.0) } }

pub fn Dunking.body_on(self, route: Route, berth: Vector) -> Body {
  (far, near) = (route.far, route.near)
  wet = -deck.height
  match @stage() {
    :falling => @travel(@exit, @exit_height, far, wet, 100.0)
    :floundering => Body { spot: far, height: wet, gaze: near - far }
    :hauled => @travel(far, wet, near, wet, 0.0)
    :boarding => @travel(near, wet, berth, 0.0, 110.0)
  }
}

fn Dunking.travel(
  self,
  from: Vector,
  from_height: F64,
  to: Vector,
  to_height: F64,
  arc: F64,
) -> Body {
  part = @progress()
  Body {
    spot: from + (to - from) * part,
    height: from_height + (to_height - from_height) * part + 4.0 * arc * part * (1.0 - part),
    gaze: to - from,
  }
}
