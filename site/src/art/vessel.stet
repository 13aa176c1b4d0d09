// The canoe with everything that's on it, from back to front.
import browser
import ../rules/vector { Vector }
import ../rules/voyage { Voyage }
import ./crew { Sailor }
import ./hulls
import ./ink { Pen }
import ./pose { Pose }
import ./sail
import ./wayfinder

type Figure = sail | sailor(Sailor)

fn Figure.spot(self) -> Vector {
  match self {
    :sail => sail.spot
    :sailor(sailor) => sailor.spot
  }
}

pub fn draw(pen: Pen, voyage: Voyage) {
  (pose, time) = (Pose(voyage.canoe), voyage.sea.time())
  hulls.draw_hull(pen, pose, -hulls.offset * pose.facing())
  hulls.draw_hull(pen, pose, hulls.offset * pose.facing())
  hulls.draw_deck(pen, pose)
  wayfinder.draw(pen, pose, voyage.arm)

  var figures = crew.all.map(sailor => Figure.sailor(sailor))
  figures.push(:sail)
  for figure in figures.sorted_by(it => pose.nearness(it.spot()).to_int_clamped()) {
    match figure {
      :sail => sail.draw(pen, pose, time)
      :sailor(sailor) => sailor.draw(pen, pose, voyage.canoe, time)
    }
  }

  wayfinder.draw_arm(pen, pose, voyage.arm, time)
}
