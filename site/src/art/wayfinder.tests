import ../rules/canoe { Canoe }
import ../rules/islands { Island }
import ../rules/motion { Motion }
import ../rules/voyage { voyage_with }
import ./crew
import ./pennants

const face_radius = 17.0
const shoulder_radius = 9.0

fn expect_a_clear_view(canoe: Canoe) {
  pose = Pose(voyage_with(canoe))
  face = chest(pose) - pose.forward.with_length(25.0)
  shoulder = chest(pose) - xy(0.0, 8.0)
  for sailor in crew.all {
    expect crew.clearance(sailor, face, pose, canoe) > face_radius
    expect crew.clearance(sailor, shoulder, pose, canoe) > shoulder_radius
  }
}

test "on any course, however the canoe leans or turns, no sailor covers the face or the shoulder" {
  set_time_limit(120s)

  // No tilt is drawn steeper than the last of these.
  (lean, turning) = (each(0.0, 0.2, 0.4), each(0.0, -0.6, 0.6))
  for course in 0..360 {
    for high_side in 0..360 by 30 {
      motion = Motion { tilt: toward(F64(high_side).to_radians()) * lean }
      heading = F64(course).to_radians()
      expect_a_clear_view(Canoe { position: Vector {}, heading, turning, motion })
    }
  }
}

test "on any course, however the canoe leans, no pennant comes near the navigator's head or body" {
  set_time_limit(120s)
  lean = each(0.0, 0.2, 0.4)
  for course in 0..360 {
    for high_side in 0..360 by 30 {
      motion = Motion { tilt: toward(F64(high_side).to_radians()) * lean }
      pose =
        Pose(voyage_with(Canoe { position: Vector {}, heading: F64(course).to_radians(), motion }))

      // These run from the head to the feet. The figure is 23 wide on each side, and a pennant's
      // edge is 3.
      spine = [chest(pose) - pose.forward.with_length(28.0)]
        + [0.0, 25.0, 50.0, 75.0, 100.0].map(along => chest(pose) + pose.forward * along)
      for point in Island.all.flat_map(it => pennants.rim_of(pose, it, F64(course + high_side))) {
        expect spine.all(it => it.distance_to(point) > 26.0)
      }
    }
  }
}
