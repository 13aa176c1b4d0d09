// The navigator, who lies on a mat in the starboard hull with closed eyes.
import browser
import math { pi }
import ../rules/arm { Arm }
import ../rules/vector { Vector, toward, xy }
import ./camera { project }
import ./hulls
import ./ink { Pen, eased }
import ./pose { Pose }

fn chest(pose: Pose) -> Vector { pose.at(-118.0, hulls.offset + 2.0, 0.0) }

pub fn draw(pen: Pen, pose: Pose, arm: Arm) {
  ink.at(pen, chest(pose), () => {
    pen.rotate(pose.forward.angle() - pi / 2.0)
    pen.save()
    pen.scale(1, pose.forward.length())
    draw_mat(pen)
    draw_legs(pen)
    draw_shoulders(pen)
    ink.limb(pen, "M17 12L18 32L2 38", ink.tan, 6.5)
    if arm.lift == 0.0 { ink.limb(pen, "M-17 12L-18 30L1 27", ink.tan, 6.5) }
    pen.restore()
    ink.at(pen, xy(0.0, -25.0), () => draw_head(pen))
  })
}

// The same figure from close up, to fill a square of 64 units.
pub fn draw_portrait(pen: Pen) {
  ink.at(pen, xy(30.0, 31.0), () => {
    ink.rays(pen, 12, 60.0, 0.0, ink.deep_blue)
    pen.rotate(-0.9)
    pen.scale(1.1, 1.1)
    ink.at(pen, xy(0.0, 26.0), () => draw_shoulders(pen))
    draw_head(pen)
  })
}

fn draw_mat(pen: Pen) {
  ink.shape(pen, "M-19-54H19L23 20V128H-23V20Z", ink.pale_blue)
  ink.line(pen, "M-15-49H15M-19 123H19", color: ink.paper)
}

fn draw_legs(pen: Pen) {
  ink.limb(pen, "M-7 80L-6 108L-11 115M7 80L6 108L11 115", ink.tan, 7.5)
  ink.shape(pen, "M-14 42H14L16 88H-16Z", ink.paper)
  ink.line(pen, "M-12 82l4-6l4 6l4-6l4 6l4-6l4 6M-12 49H12", color: ink.red)
}

fn draw_shoulders(pen: Pen) {
  ink.shape(pen, "M-16-8H16L13 43H-13Z", ink.tan)
  ink.shape(pen, "M-7-12Q-24-10-23 12Q0 27 23 12Q24-10 7-12Q0 3-7-12Z", ink.red)
  ink.line(pen, "M-19 8Q0 20 19 8", color: ink.gold, width: 4.0)
}

fn draw_head(pen: Pen) {
  ink.fill(pen, ink.oval(0.0, -3.0, 17.5, 17.5) + ink.oval(0.0, -20.0, 7.5, 6.5), ink.navy)
  ink.fill(pen, ink.oval(0.0, -3.0, 16.0, 16.0) + ink.oval(0.0, -20.0, 6.0, 5.0), ink.paper)
  face = "M0-13Q-6-8-13-6Q-14 15 0 17Q14 15 13-6Q6-8 0-13Z"
  ink.fill(pen, face, ink.tan)
  ink.line(pen, face + "M-5-18Q0-20 5-18", width: 1.4)
  ink.line(pen, "M-9.5 0Q-6.5 3-3.5 0M9.5 0Q6.5 3 3.5 0", width: 1.5)
  ink.line(
    pen,
    "M-10-3.5Q-7-5.5-3-4M10-3.5Q7-5.5 3-4M-2.5 6Q0 7.5 2.5 6M-4 10.5Q0 12.5 4 10.5",
    width: 1.1,
  )
}

// The arm rises straight up, and then tips toward the land. It's drawn over everything else.
pub fn draw_arm(pen: Pen, pose: Pose, arm: Arm, time: F64) {
  if arm.lift == 0.0 { return }
  (risen, aimed) = (eased(arm.lift * 1.7), eased(arm.lift * 2.0 - 1.0))
  way = project(toward(arm.angle), 0.0).with_length(1.0)
  aim = -pi / 2.0 + aimed * vector.turn_between(-pi / 2.0, way.angle())
  elbow = xy(way.x * 6.0, -36.0) * risen
  wrist = elbow + (xy(0.0, -20.0) + toward(aim) * 24.0) * risen
  ink.at(pen, chest(pose) - xy(0.0, 8.0), () => {
    ink.at(
      pen,
      wrist + toward(aim) * 8.0,
      () => draw_halo(pen, 46.0 * aimed * eased(5.0 - arm.seconds_up), time),
    )
    ink.line(pen, ink.through([elbow * 0.3, elbow, wrist]), color: ink.paper, width: 19.0)
    ink.at(pen, wrist, () => draw_hand(pen, aim, glow: true))
    ink.limb(pen, ink.through([Vector {}, elbow, wrist]), ink.tan, 9.0)
    ink.at(pen, wrist, () => draw_hand(pen, aim))
  })
}

fn draw_halo(pen: Pen, radius: F64, time: F64) {
  ink.dot(pen, 0.0, 0.0, radius * 1.05, ink.navy)
  ink.dot(pen, 0.0, 0.0, radius, ink.paper)
  ink.rays(pen, 14, radius, time * 0.3, ink.pale_gold)
}

fn draw_hand(pen: Pen, aim: F64, glow: Bool = false) {
  hand = "M-2-5Q5-8 12-7H28Q32-4 28-1.5H17Q19 8 11 9Q3 9-2 5Z"
  pen.rotate(aim)
  pen.scale(1, 1.0.copysign(aim.cos()))
  if glow { ink.line(pen, hand, color: ink.paper, width: 8.0) }
  ink.shape(pen, hand, ink.tan)
  ink.line(pen, "M11-1.5H17M11 3H16", width: 1.3)
  ink.limb(pen, "M-3-5V5", ink.gold, 3.0)
}

// A line of arrowheads on the water shows the course that the arm has given.
pub fn draw_course(pen: Pen, from: Vector, arm: Arm, time: F64) {
  for step in 0..7 {
    progress = (F64(step) + (time * 0.8).floor_mod(1.0)) / 7.0
    size = 24.0 * eased(arm.lift * 2.0 - 1.0) * eased(3.0 - 3.0 * progress)
    if size < 1.0 { continue }
    middle = from + toward(arm.angle) * (130.0 + 400.0 * progress)
    head = [xy(1.0, 0.0), xy(-0.7, 0.8), xy(-0.2, 0.0), xy(-0.7, -0.8)]
    ink.shape(
      pen,
      ink.around(head.map(point => project(middle + point.turned(arm.angle) * size, 0.0))),
      ink.paper,
    )
  }
}
