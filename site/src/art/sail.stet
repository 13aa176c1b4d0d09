// A crab-claw sail of plaited matting.
import browser
import ../rules/vector { Vector, xy }
import ./ink { Pen }
import ./pose { Pose }

pub const spot = xy(180.0, 0.0)

const cloth = "M0-8Q26-130-6-262Q-46-178-142-208Q-108-76 0-8Z"

// The sail streams aft, and swings across as the bows pass north or south.
fn spread(pose: Pose) -> F64 { (pose.heading.x * 12.0).tanh() }

// Where the line that trims the sail is tied to the boom.
pub fn sheet_end(pose: Pose) -> Vector {
  pose.at(spot.x, spot.y, 0.0) + xy(-89.0 * spread(pose), -92.0)
}

// How much of its full width is seen. It's negative if the bows are to the left.
fn breadth(pose: Pose) -> F64 { max(spread(pose).abs(), 0.3) * pose.facing() }

// Whether a point of the picture is behind the sail, or close to its mast or its boom.
pub fn covers(pose: Pose, point: Vector) -> Bool {
  offset = point - pose.at(spot.x, spot.y, 0.0)
  forward = offset.x / breadth(pose)
  -150.0 <= forward <= 30.0 and -272.0 <= offset.y <= 0.9 * min(forward, 0.0) + 20.0
}

pub fn draw(pen: Pen, pose: Pose, time: F64) {
  ink.at(pen, pose.at(spot.x, spot.y, 0.0), () => {
    pen.scale(breadth(pose), 1)

    // On a southerly course the sail is in front of the deck, so the show is seen through it.
    pen.global_alpha = 1.0 - 0.6 * ink.eased((pose.heading.y - 0.35) * 3.0)
    draw_cloth(pen)
    pen.global_alpha = 1
    ink.line(pen, cloth)
    draw_streamer(pen, xy(-8.0, -270.0), time)
    draw_streamer(pen, xy(-144.0, -216.0), time + 0.4)
    ink.limb(pen, "M-8-272Q27-130 0 0M0-8Q-109-76-144-218", ink.tan, 4.5)
  })
}

fn draw_cloth(pen: Pen) {
  pen.save()
  pen.clip(Path2D(cloth))
  ink.fill(pen, cloth, ink.paper)
  for (radius, width, color) in [
    (58.0, 26.0, ink.red),
    (84.0, 5.0, ink.blue),
    (186.0, 5.0, ink.blue),
    (240.0, 84.0, ink.red),
  ] {
    ink.line(pen, ink.oval(0.0, 0.0, radius, radius), color: color, width: width)
  }

  // The frigate bird is a sign that land is near.
  pen.translate(-42, -130)
  pen.rotate(-0.32)
  half = "M0-20L4-6L21-18L44 6L21-5L5 6L9 28L-0.5 15V-20Z"
  ink.fill(pen, half, ink.navy)
  pen.scale(-1, 1)
  ink.fill(pen, half, ink.navy)
  pen.restore()
}

fn draw_streamer(pen: Pen, tip: Vector, time: F64) {
  points = List.filled_by(9, step => {
    along = F64(step)
    tip + xy(-5.0 * along, along * (1.0 + 0.6 * (along * 0.8 - time * 6.0).sin()))
  })

  ink.limb(pen, ink.through(points), ink.paper, 3.0)
}
