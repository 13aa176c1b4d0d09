// The two hulls, and the deck that's lashed across them.
import browser
import ../rules/deck
import ../rules/vector { Vector }
import ./ink { Pen }
import ./pose { Pose }

// How far each hull's keel is from the middle of the canoe.
pub const offset = 122.0

const half_length = 275.0
const half_width = 38.0
const stations = 22

// How far the canoe reaches from its middle, at each ten degrees from its keel to its beam. That's
// the edge of `deck.side`, in whole units, but for three that go round the prows, which stick out.
const round_the_prow: List<F64> = [245.0, 315.0, 320.0]

const along_the_side: List<F64> =
  [40.0, 50.0, 60.0, 70.0, 80.0, 90.0].map(it => (deck.side.y / it.to_radians().sin()).round())

const outline: List<F64> = [deck.side.x] + round_the_prow + along_the_side

// How far it reaches in the direction of a spot that's measured from its middle.
pub fn reach_toward(spot: Vector) -> F64 {
  tens = spot.y.abs().atan2(spot.x.abs()).to_degrees() / 10.0
  below = tens.to_int_clamped(0, outline.size - 2)
  outline[below] + (outline[below + 1] - outline[below]) * (tens - F64(below))
}

// A line along one side of a hull, at a share of its width and a depth below its gunwale.
data Strake { keel: F64, width: F64, depth: F64 }

// Station 0 is the stern, and the hull narrows and rises toward each end.
fn Strake.at(self, pose: Pose, station: F64) -> Vector {
  along = 2.0 * station / F64(stations) - 1.0
  taper = along.powi(4)
  pose.at(
    along * (half_length - @depth * 0.9),
    @keel + @width * half_width * (1.0 - taper),
    taper * taper * 14.0 - @depth,
  )
}

fn Strake.points(self, pose: Pose) -> List<Vector> {
  List.filled_by(stations + 1, station => @at(pose, F64(station)))
}

fn between(pose: Pose, one: Strake, other: Strake) -> Text {
  ink.around(one.points(pose) + other.points(pose).reversed())
}

// The hull's whole outline at one depth.
fn slice(pose: Pose, strake: Strake) -> Text {
  between(pose, strake, Strake { ..strake, width: -strake.width })
}

pub fn draw_hull(pen: Pen, pose: Pose, keel: F64) {
  near = pose.facing()
  gunwale = Strake { keel, width: near, depth: 0.0 }
  waterline = Strake { keel, width: near * 0.8, depth: deck.height + 4.0 }
  ink.foam(pen, slice(pose, waterline), 17.0)
  ink.shape(pen, slice(pose, waterline), ink.deep_red)
  ink.shape(pen, between(pose, gunwale, waterline), ink.red)
  draw_carving(pen, pose, gunwale)
  ink.shape(pen, slice(pose, gunwale), ink.gold)
  ink.shape(pen, slice(pose, Strake { keel, width: 0.8, depth: 0.0 }), ink.brown)
  draw_prow(pen, pose, keel, 1.0, 50.0)
  draw_prow(pen, pose, keel, -1.0, 74.0)
}

// A band of shark's teeth runs below the gunwale.
fn draw_carving(pen: Pen, pose: Pose, gunwale: Strake) {
  below = Strake { ..gunwale, width: gunwale.width * 0.92, depth: 16.0 }
  teeth = List.filled_by(2 * stations + 1, step => {
    (if step % 2 == 0 { gunwale } else { below }).at(pose, F64(step) / 2.0)
  })

  ink.shape(pen, between(pose, gunwale, below), ink.navy)
  ink.fill(pen, ink.around(teeth + gunwale.points(pose).reversed()), ink.paper)
}

fn draw_prow(pen: Pen, pose: Pose, keel: F64, end: F64, height: F64) {
  tip = pose.at(end * (half_length + 14.0), keel, height)
  bend = pose.at(end * (half_length + 18.0), keel, 20.0)
  post = ink.curve(pose.at(end * (half_length - 14.0), keel, 8.0), bend, tip)
  ink.limb(pen, post, ink.gold, 10.0)
  ink.line(pen, post, color: ink.red, width: 3.0)
  ink.shape(pen, ink.oval(tip.x, tip.y, 9.0, 9.0), ink.paper)
  ink.dot(pen, tip.x, tip.y, 4.0, ink.red)
}

pub fn draw_deck(pen: Pen, pose: Pose) {
  (length, width) = (deck.rail.x + 48.0, deck.rail.y + 12.0)
  ink.shape(pen, ink.around(corners(pose, length, width, -7.0)), ink.tan)
  ink.shape(pen, ink.around(corners(pose, length, width, 0.0)), ink.pale_gold)
  for plank in -4..=4 {
    across = width * F64(plank) / 5.0
    seam = [pose.at(3.0 - length, across, 0.0), pose.at(length - 3.0, across, 0.0)]
    ink.line(pen, ink.through(seam), color: ink.gold, width: 2.0)
  }

  rail = corners(pose, deck.rail.x + 12.0, width - 2.0, 3.0)
  ink.limb(pen, ink.around(rail), ink.orange, 4.5)
  for lashing in rail {
    ink.shape(pen, ink.oval(lashing.x, lashing.y, 5.5, 5.0), ink.paper)
  }
}

fn corners(pose: Pose, length: F64, width: F64, up: F64) -> List<Vector> {
  [(1.0, 1.0), (1.0, -1.0), (-1.0, -1.0), (-1.0, 1.0)].map(
    ((x, y)) => pose.at(x * length, y * width, up)
  )
}
