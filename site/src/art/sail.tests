import ../rules/canoe { Canoe }
import ../rules/voyage { voyage_with }

test "on any course, the sail counts as covering all of its mast and its boom" {
  (bend, tip) = each((mast_bend, mast_tip), (boom_bend, boom_tip))
  for course in 0..360 by 5 {
    pose = Pose(voyage_with(Canoe { position: Vector {}, heading: F64(course).to_radians() }))
    for step in 0..100 {
      part = F64(step) / 100.0
      point = bend * (2.0 * part * (1.0 - part)) + tip * (part * part)
      expect covers(pose, pose.at(spot.x, spot.y, 0.0) + xy(point.x * breadth(pose), point.y))
    }
  }
}
