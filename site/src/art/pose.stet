import ../rules/deck
import ../rules/vector { Vector, toward, xy }
import ../rules/voyage { Voyage }
import ./camera { project, relief }

// Where the canoe's deck is in the picture, as it heaves, pitches, rolls and turns.
pub data Pose { middle: Vector, forward: Vector, starboard: Vector, heading: Vector }

pub fn Pose.new(voyage: Voyage) -> Pose {
  canoe = voyage.canoe
  heading = toward(canoe.heading)
  abeam = xy(-heading.y, heading.x)
  tilt = (canoe.motion.tilt * 0.5).at_most(0.2)
  Pose {
    middle: project(canoe.position, canoe.motion.heave * relief + deck.height),
    forward: project(heading, tilt.dot(heading)),
    starboard: project(abeam, tilt.dot(abeam)),
    heading,
  }
}

// A place on board, with its height measured from the deck.
pub fn Pose.at(self, along: F64, across: F64, up: F64) -> Vector {
  @middle + @forward * along + @starboard * across - xy(0.0, up)
}

// The spot, measured from the canoe, whose water is at a point of the picture.
pub fn Pose.water_at(self, point: Vector) -> Vector {
  offset = point - @at(0.0, 0.0, -deck.height)
  xy(offset.cross(@starboard), @forward.cross(offset)) / @forward.cross(@starboard)
}

// Things that are nearer to the viewer are drawn later.
pub fn Pose.nearness(self, spot: Vector) -> F64 { spot.x * @heading.y + spot.y * @heading.x }

// 1 if the bows are to the right in the picture, and -1 if they're to the left.
pub fn Pose.facing(self) -> F64 {
  if @heading.x < 0.0 { -1.0 } else { 1.0 }
}
