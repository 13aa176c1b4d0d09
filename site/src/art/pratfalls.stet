// Poses each passenger for whatever is happening to it.
import browser
import math { pi, tau }
import ../rules/dunking { Dunking }
import ../rules/passenger { Passenger }
import ../rules/vector { Vector, toward, xy }
import ./animals { Look }
import ./crew
import ./ink { Pen }
import ./pool
import ./pose { Pose }
import ./swimmers { Placement }

pub fn draw(
  pen: Pen,
  pose: Pose,
  passenger: Passenger,
  placement: Placement,
  index: Int,
  time: F64,
) {
  (body, feet) = (placement.body, placement.feet)
  is_alarmed = passenger.is_roused or body.height != 0.0
  look = Look { coat: index, is_alarmed, time: time + F64(index) * 1.3 }
  facing = 1.0.copysign(pose.forward.x * body.gaze.x + pose.starboard.x * body.gaze.y)
  if passenger.place is :overboard(dunking) and dunking.is_wet() {
    draw_rescue_line(pen, crew.line_hand(pose), feet, dunking)
    ink.at(pen, feet, () => draw_swimmer(pen, passenger, dunking, facing, look))
    return
  }

  middle = passenger.species.back * 0.55
  ink.at(pen, feet - xy(0.0, middle), () => {
    pen.scale(facing, 1)
    if passenger.is_roused and passenger.place is :on_deck {
      draw_flurry(pen, passenger, look.time)
    }

    pen.rotate(tumble_of(passenger, look.time))
    pen.translate(0, middle)
    animals.draw(pen, passenger.species, look)
  })
}

pub fn draw_shadow(pen: Pen, pose: Pose, passenger: Passenger) {
  if passenger.place is not :on_deck { return }
  below = pose.at(passenger.body.spot.x, passenger.body.spot.y, 0.0)
  size = passenger.species.radius / (1.0 + passenger.body.height / 200.0)
  ink.fill(pen, ink.oval(below.x, below.y, size, size * 0.3), ink.orange)
}

// The angle by which it has gone head over heels.
fn tumble_of(passenger: Passenger, time: F64) -> F64 {
  if passenger.place is :overboard(dunking) { return tau * dunking.progress() }
  if passenger.place is :perched(_) { return 0.2 * (time * 5.0).sin() }
  is_airborne = passenger.body.is_airborne()
  match passenger.species {
    :hen if is_airborne and passenger.frenzy > 0.6 => time * 8.0
    :coconut if is_airborne => time * 11.0
    :pig => -max(passenger.body.velocity.length() - 40.0, 0.0) / 650.0
    else => -passenger.body.climb / 800.0
  }
}

// A sliding pig trails streaks, and a dog spins after its tail in a ring of dust.
fn draw_flurry(pen: Pen, passenger: Passenger, time: F64) {
  if passenger.species == :pig {
    length = passenger.body.velocity.length() * 0.14
    ink.line(
      pen,
      "M-50-8h{-length}M-44 4h{-length * 1.3}M-46 16h{-length}",
      color: ink.red,
      width: 3.0,
    )
  } else if passenger.species == :dog {
    turn = (time * 13.0).cos()
    pen.scale(1.0.copysign(turn), 1)
    ink.limb(pen, "M-30-8C-52 6-10 18 22 12M30-16C44-10 42-2 34 2", ink.white, 2.0)
    pen.scale(max(turn.abs(), 0.45), 1)
  }
}

fn draw_swimmer(pen: Pen, passenger: Passenger, dunking: Dunking, facing: F64, look: Look) {
  radius = passenger.species.radius
  if dunking.stage() == :floundering { draw_splash(pen, radius, dunking.progress() * 2.5) }
  pool.draw(pen, passenger.species)
  pen.clip(Path2D("M-80-90H80V0Q0 6-80 0Z"))
  pen.scale(facing, 1)
  pen.translate(0, passenger.species.back * (0.45 + 0.07 * (look.time * 7.0).sin()))
  pen.rotate(-0.3)
  animals.draw(pen, passenger.species, look)
}

fn draw_splash(pen: Pen, radius: F64, progress: F64) {
  if progress >= 1.0 { return }
  for drop in -3..=3 {
    way = toward(F64(drop) * 0.36 - pi / 2.0) * (50.0 + 2.4 * radius)
    fall = xy(0.0, 40.0 * progress * progress)
    streak = [way * (progress * 0.95) + fall, way * progress.sqrt() + fall]
    ink.limb(pen, ink.through(streak), ink.white, 2.0 + 9.0 * (1.0 - progress))
  }
}

// The line is thrown in a high arc, and pulls straight as it's hauled.
fn draw_rescue_line(pen: Pen, hand: Vector, swimmer: Vector, dunking: Dunking) {
  is_hauled = dunking.stage() == :hauled
  thrown = if is_hauled { 1.0 } else { ink.eased(dunking.progress() * 2.5 - 1.5) }
  if thrown == 0.0 { return }
  slack = if is_hauled { 1.0 - ink.eased(dunking.progress() * 4.0) } else { thrown }
  end = hand + (swimmer - hand) * thrown
  ink.limb(pen, ink.curve(hand, (hand + end) / 2.0 - xy(0.0, 110.0 * slack), end), ink.paper, 1.6)
}
