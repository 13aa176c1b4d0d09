// The sailors. They stay upright whatever the deck does, and get on with their work. Each is drawn
// facing right, with the origin on the deck below them.
import browser
import ../rules/canoe { Canoe, sailing_speed }
import ../rules/vector { Vector, xy }
import ./hulls
import ./ink { Pen }
import ./pose { Pose }
import ./sail

pub type Duty = steer | trim | tend_lines | paddle

pub data Sailor { duty: Duty, spot: Vector, cloth: Text, has_long_hair: Bool = false }

const line_tender = Sailor {
  duty: :tend_lines,
  spot: xy(-40.0, -hulls.offset),
  cloth: ink.paper,
  has_long_hair: true,
}

pub const all: List<Sailor> = [
  line_tender,
  // Anyone who stood on the stern deck would hide the navigator on a westerly course.
  Sailor { duty: :steer, spot: xy(-218.0, -hulls.offset), cloth: ink.pale_blue },
  Sailor { duty: :trim, spot: xy(184.0, 56.0), cloth: ink.pale_blue, has_long_hair: true },
  Sailor { duty: :paddle, spot: xy(-140.0, -hulls.offset - 8.0), cloth: ink.paper },
  Sailor {
    duty: :paddle,
    spot: xy(60.0, -hulls.offset - 8.0),
    cloth: ink.gold,
    has_long_hair: true,
  },
  Sailor { duty: :paddle, spot: xy(140.0, hulls.offset + 12.0), cloth: ink.paper },
]

// Where the rescue lines are held.
pub fn line_hand(pose: Pose) -> Vector {
  pose.at(line_tender.spot.x, line_tender.spot.y, 54.0) + xy(24.0 * pose.facing(), 0.0)
}

pub fn Sailor.draw(self, pen: Pen, pose: Pose, canoe: Canoe, time: F64) {
  feet = pose.at(@spot.x, @spot.y, 0.0)
  facing = if @duty == :trim { -pose.facing() } else { pose.facing() }
  if @duty == :trim {
    ink.line(pen, ink.through([feet + xy(24.0 * facing, -66.0), sail.sheet_end(pose)]), width: 1.6)
  }

  // They take the heave in their knees.
  crouch = (canoe.motion.heave * 0.25).clamp(0.0, 8.0)
  ink.at(pen, feet, () => {
    pen.scale(facing, 1)
    match @duty {
      :steer => @steer(pen, crouch, steering_angle(pose, canoe))
      :trim => @stand(pen, crouch, xy(24.0, -66.0), xy(12.0, -56.0))
      :tend_lines => @tend_lines(pen, crouch)
      :paddle => {
        // A blade on the far side goes down behind the hull.
        if @spot.y * pose.heading.x < -50.0 { pen.clip(Path2D("M-60-90H60V8H-60Z")) }
        @paddle(pen, (time * 3.0).sin() * canoe.speed / sailing_speed)
      }
    }
  })
}

// Someone ashore, with the same build and bearing.
pub fn draw_bystander(
  pen: Pen,
  cloth: Str,
  has_long_hair: Bool,
  front_hand: Vector,
  back_hand: Vector,
) {
  Sailor { ..line_tender, cloth, has_long_hair }.stand(pen, 0.0, front_hand, back_hand)
}

fn steering_angle(pose: Pose, canoe: Canoe) -> F64 {
  0.92 + 0.4 * canoe.turning + max(pose.heading.y - 0.2, 0.0)
}

fn Sailor.steer(self, pen: Pen, crouch: F64, angle: F64) {
  grip = xy(22.0, -60.0)
  @draw_legs(pen, crouch)
  @draw_body(pen, crouch - 36.0)
  draw_oar(pen, grip, angle, 1.9)
  draw_arms(pen, crouch - 36.0, grip, grip + xy(0.0, 34.0).turned(angle))
}

fn Sailor.tend_lines(self, pen: Pen, crouch: F64) {
  ink.limb(pen, ink.oval(25.0, -42.0, 6.0, 12.0), ink.paper, 2.5)
  @stand(pen, crouch, xy(24.0, -54.0), xy(8.0, -44.0))
}

fn Sailor.stand(self, pen: Pen, crouch: F64, front_hand: Vector, back_hand: Vector) {
  @draw_legs(pen, crouch)
  @draw_body(pen, crouch - 36.0)
  draw_arms(pen, crouch - 36.0, front_hand, back_hand)
}

fn Sailor.paddle(self, pen: Pen, pull: F64) {
  grip = xy(22.0 - 2.0 * pull, -34.0)
  angle = 0.4 + 0.45 * pull
  @draw_body(pen, -4.0)
  ink.shape(pen, "M-9-7H9Q26-9 26 3Q6 9-12 4Z", @cloth)
  draw_oar(pen, grip, angle, 1.15)
  draw_arms(pen, -4.0, grip, grip + xy(0.0, 26.0).turned(angle))
}

fn draw_oar(pen: Pen, grip: Vector, angle: F64, size: F64) {
  ink.at(pen, grip, () => {
    pen.rotate(angle)
    ink.limb(pen, "M0-5V{50.0 * size}", ink.gold, 2.6)
    ink.shape(pen, ink.oval(0.0, 66.0 * size, 5.5 * size, 17.0 * size), ink.gold)
    ink.line(pen, "M0 {56.0 * size}V{76.0 * size}", color: ink.red)
  })
}

fn Sailor.draw_legs(self, pen: Pen, crouch: F64) {
  hip = crouch - 34.0
  ink.limb(
    pen,
    "M-4 {hip}L{crouch - 8.0}-17L-13-2h5M4 {hip}L{crouch + 11.0}-18L11-2h6",
    ink.tan,
    6.5,
  )
  ink.at(pen, xy(0.0, hip), () => {
    ink.shape(pen, "M-9-4H9L17 16Q0 21-14 16Z", @cloth)
    ink.line(pen, "M-11 12Q1 16 13 11", color: ink.red)
  })
}

fn Sailor.draw_body(self, pen: Pen, waist: F64) {
  ink.at(pen, xy(0.0, waist), () => {
    if @has_long_hair {
      ink.shape(pen, "M-3-50Q-15-46-14-34Q-15-26-21-19Q-4-18 0-36Z", ink.navy)
    }

    ink.shape(pen, "M-8-2Q-8-14-12-25Q-9-30-2-30V-36H5V-30Q12-29 13-24Q9-12 8-2Z", ink.tan)
    if @has_long_hair {
      ink.shape(pen, "M-8-1L-11-21Q0-24 12-21L8-1Z", @cloth)
    } else {
      ink.line(pen, "M-3-28Q2-19 7-28", color: ink.paper, width: 1.8)
      ink.dot(pen, -3.0, -53.0, 5.0, ink.navy)
    }

    ink.shape(
      pen,
      "M-6-44Q-4-51 3-51Q10-50 10-44L12.5-39.5L10-38.5Q10-32 5-32Q-6-34-6-44Z",
      ink.tan,
    )
    ink.shape(pen, "M-5-37Q-11-50 2-52Q8-52 9-48Q1-48-1-42Z", ink.navy)
    ink.line(pen, "M5-43H7", width: 1.8)
    if @has_long_hair { ink.dot(pen, -3.0, -46.0, 3.0, ink.paper) }
  })
}

fn draw_arms(pen: Pen, waist: F64, front_hand: Vector, back_hand: Vector) {
  for (shoulder, hand) in [
    (xy(10.0, waist - 25.0), front_hand),
    (xy(-9.0, waist - 25.0), back_hand),
  ] {
    slack = max(34.0 - shoulder.distance_to(hand), 4.0)
    elbow = (shoulder + hand) / 2.0 + (hand - shoulder).turned(1.57).with_length(slack * 0.5)
    ink.limb(pen, ink.through([shoulder, elbow, hand]), ink.tan, 5.0)
  }
}
