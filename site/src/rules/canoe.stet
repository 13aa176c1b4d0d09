import ./bearing { Bearing }
import ./hull
import ./motion { Motion }
import ./sea { Sea }
import ./ticks { tick_seconds }
import ./vector { Vector, toward, turn_between }

pub const idling_speed = 4.0
pub const sailing_speed = 20.0
const fastest_turn = 0.6

pub data Canoe {
  position: Vector,
  heading: F64,
  speed: F64 = idling_speed,
  turning: F64 = 0.0,
  motion: Motion = Motion {},
}

// On board, x runs toward the bows and y to starboard.
pub fn Canoe.to_sea(self, spot: Vector) -> Vector { @position + spot.turned(@heading) }
pub fn Canoe.deck_tilt(self) -> Vector { @motion.tilt.turned(-@heading) }

pub fn Canoe.float_on(edit self, sea: Sea) {
  @motion = hull.ride(@motion, sea.motion_at(@position))
}

// The crew steer by the navigator's arm alone. While it's down, they ease the sail and hold on.
pub fn Canoe.steer(edit self, arm: Bearing?) {
  var turning = 0.0, speed = idling_speed
  if arm is some(course) {
    error = turn_between(@heading, bearing.to_angle(course))
    turning = error.clamp(-fastest_turn, fastest_turn)
    speed = max(idling_speed, sailing_speed * error.cos())
  }

  @turning += (turning - @turning) * 0.04
  @speed += (speed - @speed) * 0.02
  @heading += @turning * tick_seconds
}

// What the helm does. The hull's motion is left out, since the crew mustn't steer by that either.
pub spec fn after_steering(canoe: Canoe, arm: Bearing?) -> Canoe {
  opaque
  var later = Canoe { ..canoe, motion: Motion {} }
  later.steer(arm)
  later
}

pub fn Canoe.ease_off(edit self) { @speed = min(@speed, idling_speed) }

pub fn Canoe.next_position(self) -> Vector {
  @position + toward(@heading) * (@speed * tick_seconds)
}
