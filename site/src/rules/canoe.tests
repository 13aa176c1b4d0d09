test "the canoe comes round to the arm by the shorter way, and then sails" (
  from: Bearing,
  course: Bearing,
) {
  var canoe = Canoe { position: Vector {}, heading: bearing.to_angle(from) }
  for _ in 0..15 * 60 { canoe.steer(course) }
  expect bearing.of_angle(canoe.heading) == course and canoe.speed.is_near(20.0, 0.01)

  degrees_turned = (canoe.heading - bearing.to_angle(from)).abs().to_degrees()
  expect degrees_turned < 180.05
  expect canoe.next_position().distance_to(toward(bearing.to_angle(course)) / 3.0) < 0.001
}

test "with the arm down, the crew hold their heading and ease the sail" {
  var canoe = Canoe { position: Vector {}, heading: 2.0, speed: sailing_speed }
  for _ in 0..7 * 60 { canoe.steer(none) }
  expect canoe.heading == 2.0 and canoe.speed.is_near(4.0, 0.01)
}
