// How near a sailor or the steering oar comes to a point of the picture. The sizes were read from
// the drawings, and a paddler's box has room for the whole stroke.
pub fn clearance(sailor: Sailor, point: Vector, pose: Pose, canoe: Canoe) -> F64 {
  offset = point - pose.at(sailor.spot.x, sailor.spot.y, 0.0)
  (middle, corner) = if sailor.duty == :paddle {
    (xy(0.0, -2.0), xy(60.0, 64.0))
  } else {
    (xy(0.0, -46.0), xy(34.0, 50.0))
  }

  from_body = distance_to_box(offset - middle, corner)
  if sailor.duty != :steer { return from_body }

  from_grip = xy(offset.x * pose.facing(), offset.y) - xy(22.0, -60.0)
  along_oar = from_grip.turned(-steering_angle(pose, canoe))
  min(from_body, distance_to_box(along_oar - xy(0.0, 76.0), xy(12.0, 84.0)))
}

fn distance_to_box(point: Vector, corner: Vector) -> F64 {
  point.distance_to(point.kept_within(corner))
}
