// A trip over the side and back. The crew have a line on everyone, so the whole trip is measured
// from the canoe, and nothing that the sea does can lengthen it.
import ./body { Body }
import ./deck
import ./vector { Vector, xy }

pub const duration = 300

pub table Stage | start: Int | end: Int {
  falling       | 0          | 50
  floundering   | 50         | 150
  hauled        | 150        | 250
  boarding      | 250        | duration
}

pub type Elapsed = Int where 0 <= it < duration

pub data Dunking { exit: Vector, exit_height: F64, elapsed: Elapsed = 0 }

pub fn Dunking.stage(self) -> Stage {
  Stage.all.first_where(it => @elapsed < it.end) else :boarding
}

pub fn Dunking.is_wet(self) -> Bool { @stage() is :floundering | :hauled }

// How far it is through its stage, from 0 to 1.
pub fn Dunking.progress(self) -> F64 {
  F64(@elapsed - @stage().start) / F64(@stage().end - @stage().start)
}

// The water that's this far out from the canoe, on the side that it left by.
fn Dunking.water(self, out: F64) -> Vector {
  if @exit.y.abs() >= deck.rail.y {
    xy(@exit.x, (deck.side.y + out).copysign(@exit.y))
  } else {
    xy((deck.side.x + out).copysign(@exit.x), @exit.y * 0.4)
  }
}

// It splashes down in the one, and is lifted aboard from the other.
pub fn Dunking.far_water(self) -> Vector { @water(110.0) }
pub fn Dunking.near_water(self) -> Vector { @water(20.0) }

pub fn Dunking.body(self, berth: Vector) -> Body {
  @body_by_way_of(@far_water(), @near_water(), berth)
}

pub fn Dunking.body_by_way_of(self, far: Vector, near: Vector, berth: Vector) -> Body {
  wet = -deck.height
  match @stage() {
    :falling => @travel(@exit, @exit_height, far, wet, 100.0)
    :floundering => Body { spot: far, height: wet, gaze: near - far }
    :hauled => @travel(far, wet, near, wet, 0.0)
    :boarding => @travel(near, wet, berth, 0.0, 110.0)
  }
}

fn Dunking.travel(
  self,
  from: Vector,
  from_height: F64,
  to: Vector,
  to_height: F64,
  arc: F64,
) -> Body {
  part = @progress()
  Body {
    spot: from + (to - from) * part,
    height: from_height + (to_height - from_height) * part + 4.0 * arc * part * (1.0 - part),
    gaze: to - from,
  }
}
