// The corners and the edges of a pennant, a few units apart.
pub fn rim_of(pose: Pose, island: Island, time: F64) -> List<Vector> {
  points = corners(pose, island, time)
  List.filled_by(3 * 8, step => {
    (from, to) = (points[step / 8], points[(step / 8 + 1) % 3])
    from + (to - from) * (F64(step % 8) / 8.0)
  })
}
