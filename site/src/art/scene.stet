// Puts the whole picture together, from back to front.
import browser
import ../rules/hands { Hands }
import ../rules/islands { Island }
import ../rules/ticks { seconds }
import ../rules/tour { Tour }
import ../rules/voyage { Voyage, shore_leave }
import ./audience
import ./camera { Camera, project }
import ./finale
import ./fireworks
import ./ink { Pen, eased }
import ./island
import ./masthead { Masthead }
import ./sky
import ./swimmers { Swimmers }
import ./vessel
import ./wakes
import ./water
import ./wayfinder

pub fn draw(
  pen: Pen,
  camera: Camera,
  masthead: Masthead?,
  voyage: Voyage,
  swimmers: Swimmers,
  hands: Hands,
  tour: Tour,
  pennants: [Island],
) {
  // No ink goes on after the title, so nothing that reaches into the sky can hide it.
  claim after Masthead.draw returned _ {
    not (ink.fill called or ink.line called or ink.dot called or ink.rays called)
  }

  // There are no fireworks without a landfall, and no arm or course but the navigator's.
  claim if voyage.leg is :at_sea(_) { fireworks.draw never called }
  claim before wayfinder.draw_arm(_, _, arm, _) { identical(arm, voyage.arm) }
  claim before wayfinder.draw_course(_, _, arm, _) { identical(arm, voyage.arm) }

  // The finale is for the landfall that wins the sixth pennant, and for no other.
  claim if tour.verdict != :finale { finale.draw never called }

  time = voyage.sea.time()
  ink.at(pen, camera.origin(), () => {
    pen.scale(camera.zoom(), camera.zoom())
    sky.draw(pen, camera.sea_corner(), time)
    water.draw(pen, voyage.sea, camera.sea_corner())
    wakes.draw(pen, hands)
    if voyage.leg is :at_sea(_) {
      wayfinder.draw_course(pen, voyage.canoe.position, voyage.arm, time)
    }

    if voyage.leg is :landed(since) and tour.verdict == :finale {
      finale.draw(pen, voyage.island, camera.sea_corner(), time - seconds(since))
    }

    is_island_behind = voyage.island.y < voyage.canoe.position.y
    if is_island_behind { draw_island(pen, voyage, tour) }
    vessel.draw(pen, voyage, swimmers, pennants)
    if not is_island_behind { draw_island(pen, voyage, tour) }
    if voyage.leg is :landed(since) { fireworks.draw(pen, voyage.island, time - seconds(since)) }
    wakes.draw_gloves(pen, hands)
    if masthead is some(title) { title.draw(pen, camera) }
  })
}

fn draw_island(pen: Pen, voyage: Voyage, tour: Tour) {
  (size, time) = (island_size(voyage), voyage.sea.time())
  facing = 1.0.copysign(voyage.canoe.position.x - voyage.island.x)
  ink.at(pen, project(voyage.island, 0.0), () => {
    pen.scale(size, size)
    island.draw(pen, tour.island(), time)
    audience.draw(pen, tour.verdict, facing, time)
  })
}

// One island dwindles as the canoe leaves it, and the next grows.
fn island_size(voyage: Voyage) -> F64 {
  match voyage.leg {
    :at_sea(0) => 1.0
    :at_sea(since) => eased(seconds(voyage.sea.tick - since))
    :landed(since) => eased(seconds(since + shore_leave - voyage.sea.tick))
  }
}
