// The people on an island's beach, who are drawn as the crew are.
import browser
import ../rules/tour { Verdict }
import ../rules/vector { Vector, xy }
import ./crew
import ./ink { Pen }

// They're further off than the crew.
const size = 0.5

// From the back of the beach to the front, which keeps a gap for the canoe.
const places: List<(F64, F64, Text)> = [
  (-72.0, 17.0, ink.blue), (70.0, 19.0, ink.white), (47.0, 27.0, ink.green),
  (-49.0, 28.0, ink.white), (24.0, 32.0, ink.blue), (-27.0, 34.0, ink.green),
]

// The facing is 1 if the canoe is to their right, and -1 if it's to their left.
pub fn draw(pen: Pen, verdict: Verdict?, facing: F64, time: F64) {
  for index, (x, y, cloth) in places {
    (front_hand, back_hand) = hands_for(verdict, time + 0.7 * F64(index))
    ink.at(pen, xy(x, y), () => {
      pen.scale(size * facing, size)
      if verdict is some(:pennant | :encore | :finale) {
        for hand in [front_hand, back_hand] { draw_frond(pen, hand) }
      }

      crew.draw_bystander(pen, cloth, index % 2 == 1, front_hand, back_hand)
    })
  }
}

fn draw_frond(pen: Pen, hand: Vector) {
  ink.at(pen, hand, () => {
    pen.rotate(hand.x * 0.015)
    ink.shape(pen, "M0 2Q-20-22 0-46Q20-22 0 2Z", ink.green)
    ink.line(pen, "M0 0V-34", color: ink.pale_gold, width: 3.0)
  })
}

// They wait with folded hands, wave with one, and cheer with both.
fn hands_for(verdict: Verdict?, time: F64) -> (Vector, Vector) {
  if verdict is none { return (xy(8.0, -38.0), xy(2.0, -38.0)) }
  if verdict == :no_pennant {
    return (xy(30.0 + 6.0 * (time * 4.0).sin(), -84.0), xy(-10.0, -32.0))
  }

  sway = 7.0 * (time * 8.0).sin()
  (xy(24.0 + sway, -96.0), xy(-23.0 + sway, -96.0))
}
