import ./bearing { Bearing }
import ./ticks { tick_seconds }
import ./vector { turn_between }

// From 0 at rest to 1 when it's right up.
pub type Lift = F64 where 0.0 <= it <= 1.0

// The navigator's arm, which is never in a hurry.
pub data Arm { lift: Lift = 0.0, angle: F64 = 0.0, seconds_up: F64 = 0.0 }

// With an answer, the arm lies along it and rises. With none, it sinks without turning.
pub spec fn follows(before: Arm, after: Arm, answer: Bearing?) -> Bool {
  if answer is some(course) {
    identical(after.angle, bearing.to_angle(course))
      and (after.lift == 1.0 or after.lift > before.lift + 0.01)
  } else {
    identical(after.angle, before.angle) and (after.lift == 0.0 or after.lift < before.lift - 0.01)
  }
}

pub spec fn after_following(arm: Arm, answer: Bearing?) -> Arm {
  var later = arm
  later.follow(answer)
  later
}

pub fn Arm.follow(edit self, answer: Bearing?) {
  claim follows(old self, self, answer)

  @seconds_up = if @lift == 0.0 { 0.0 } else { @seconds_up + tick_seconds }
  if answer is some(course) {
    @angle = bearing.to_angle(course)
    @lift = min(@lift + tick_seconds / 1.4, 1.0)
  } else {
    @lift = max(@lift - tick_seconds, 0.0)
  }
}

// To within six degrees. An arm that's still rising hasn't yet tipped toward anything.
pub fn Arm.points_along(self, angle: F64) -> Bool {
  @lift == 1.0 and turn_between(@angle, angle).abs().to_degrees() <= 6.0
}

test "an arm points along an angle once it's right up, and within six degrees on either side" {
  arm = Arm { lift: 1.0, angle: 358.0.to_radians() }
  expect arm.points_along(3.9.to_radians()) and not arm.points_along(4.1.to_radians())
  expect arm.points_along((-7.9).to_radians()) and not arm.points_along((-8.1).to_radians())
  expect not Arm { ..arm, lift: 0.9 }.points_along(arm.angle)
}
