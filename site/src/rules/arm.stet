import ./bearing { Bearing }
import ./ticks { tick_seconds }

// The navigator's arm, which is never in a hurry. Its lift goes from 0 at rest to 1.
pub data Arm { lift: F64 = 0.0, angle: F64 = 0.0, seconds_up: F64 = 0.0 }

pub fn Arm.follow(edit self, answer: Bearing?) {
  @seconds_up = if @lift == 0.0 { 0.0 } else { @seconds_up + tick_seconds }
  if answer is some(course) {
    @angle = bearing.to_angle(course)
    @lift = min(@lift + tick_seconds / 1.4, 1.0)
  } else {
    @lift = max(@lift - tick_seconds, 0.0)
  }
}
