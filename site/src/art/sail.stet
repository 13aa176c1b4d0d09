// A crab-claw sail of plaited matting.
import browser
import ../rules/vector { Vector, xy }
import ./ink { Pen }
import ./pose { Pose }

pub const spot = xy(180.0, 0.0)

const cloth = "M0-8Q26-130-6-262Q-46-178-142-208Q-108-76 0-8Z"

// The mast and the boom are curves from the sail's foot, by way of a bend to a tip.
const mast_bend = xy(27.0, -130.0)
const mast_tip = xy(-8.0, -272.0)
const boom_bend = xy(-109.0, -76.0)
const boom_tip = xy(-144.0, -218.0)

const spars =
  ink.curve(mast_tip, mast_bend, xy(0.0, 0.0)) + ink.curve(xy(0.0, -8.0), boom_bend, boom_tip)

// The sail streams aft, and swings across as the bows pass north or south.
fn spread(pose: Pose) -> F64 { (pose.heading.x * 12.0).tanh() }

// Where the line that trims the sail is tied to the boom.
pub fn sheet_end(pose: Pose) -> Vector {
  pose.at(spot.x, spot.y, 0.0) + xy(-89.0 * spread(pose), -92.0)
}

// How much of its full width is seen. It's negative if the bows are to the left.
fn breadth(pose: Pose) -> F64 { max(spread(pose).abs(), 0.3) * pose.facing() }

// What the sail covers is taken to be the spars' box, with a little to spare fore and aft. The open
// corner under the boom is cut off, by a line that starts below the foot and rises aft.
const fore_edge = mast_bend.x + 3.0
const aft_edge = boom_tip.x - 6.0
const below_the_foot = 20.0
const rise_under_the_boom = 0.9

// Whether a point of the picture is behind the sail, or close to its mast or its boom.
pub fn covers(pose: Pose, point: Vector) -> Bool {
  offset = point - pose.at(spot.x, spot.y, 0.0)
  forward = offset.x / breadth(pose)
  lower_edge = rise_under_the_boom * min(forward, 0.0) + below_the_foot
  aft_edge <= forward <= fore_edge and mast_tip.y <= offset.y <= lower_edge
}

pub fn draw(pen: Pen, pose: Pose, time: F64) {
  ink.at(pen, pose.at(spot.x, spot.y, 0.0), () => {
    pen.scale(breadth(pose), 1)

    // On a southerly course the sail is in front of the deck, so the show is seen through it.
    pen.global_alpha = 1.0 - 0.6 * ink.eased((pose.heading.y - 0.35) * 3.0)
    draw_cloth(pen)
    pen.global_alpha = 1
    ink.line(pen, cloth)
    draw_streamer(pen, xy(-8.0, -270.0), time)
    draw_streamer(pen, xy(-144.0, -216.0), time + 0.4)
    ink.limb(pen, spars, ink.tan, 4.5)
  })
}

fn draw_cloth(pen: Pen) {
  pen.save()
  pen.clip(Path2D(cloth))
  ink.fill(pen, cloth, ink.paper)
  for (radius, width, color) in [
    (58.0, 26.0, ink.red),
    (84.0, 5.0, ink.blue),
    (186.0, 5.0, ink.blue),
    (240.0, 84.0, ink.red),
  ] {
    ink.line(pen, ink.oval(0.0, 0.0, radius, radius), color: color, width: width)
  }

  // The frigate bird is a sign that land is near.
  pen.translate(-42, -130)
  pen.rotate(-0.32)
  half = "M0-20L4-6L21-18L44 6L21-5L5 6L9 28L-0.5 15V-20Z"
  ink.fill(pen, half, ink.navy)
  pen.scale(-1, 1)
  ink.fill(pen, half, ink.navy)
  pen.restore()
}

fn draw_streamer(pen: Pen, tip: Vector, time: F64) {
  points = List.filled_by(9, step => {
    along = F64(step)
    tip + xy(-5.0 * along, along * (1.0 + 0.6 * (along * 0.8 - time * 6.0).sin()))
  })

  ink.limb(pen, ink.through(points), ink.paper, 3.0)
}
