// The canoe with everything that's on it, from back to front.
import browser
import ../rules/voyage { Voyage }
import ./hulls
import ./ink { Pen }
import ./pose { Pose }
import ./sail

pub fn draw(pen: Pen, voyage: Voyage) {
  pose = Pose(voyage.canoe)
  hulls.draw_hull(pen, pose, -hulls.offset * pose.facing())
  hulls.draw_hull(pen, pose, hulls.offset * pose.facing())
  hulls.draw_deck(pen, pose)
  sail.draw(pen, pose, voyage.sea.time())
}
