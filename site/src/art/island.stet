import browser
import ../rules/vector { Vector, xy }
import ./camera { project }
import ./ink { Pen }

// The size is 1, except while an island is coming into view or going out of it.
pub fn draw(pen: Pen, place: Vector, size: F64, time: F64) {
  ink.at(pen, project(place, 0.0), () => {
    pen.scale(size, size)
    draw_reef(pen, time)
    ink.shape(
      pen,
      "M-88 4C-90-24-40-36 4-34S94-20 88 8C80 34 30 30 0 38S-84 32-88 4Z",
      ink.pale_gold,
    )
    draw_peak(pen)
    draw_palm(pen, xy(-58.0, 12.0), -0.9, time)
    draw_palm(pen, xy(62.0, 8.0), 0.95, time + 1.0)
    draw_palm(pen, xy(40.0, 22.0), 0.68, time + 2.5)
  })
}

fn draw_reef(pen: Pen, time: F64) {
  reef = ink.oval(0.0, 4.0, 106.0, 50.0)
  ink.foam(pen, reef, 16.0 + 3.0 * (time * 5.2).sin())
  ink.fill(pen, reef, ink.pale_blue)
}

fn draw_peak(pen: Pen) {
  peak = "M-62 6Q-42-14-34-50L-22-40Q-12-62-6-92L8-84L15-88Q26-26 60 4Q0 26-62 6Z"
  ink.fill(pen, peak, ink.red)
  ink.fill(pen, "M8-84L15-88Q26-26 60 4Q36 13 14 15L20-14L6-34L12-54Z", ink.deep_red)
  ink.line(pen, "M-5-74Q-10-40-24-12M-34-34Q-38-14-46-2M-2-30L-8 2", color: ink.gold, width: 2.6)
  ink.line(pen, peak)
}

// A negative size leans the other way.
fn draw_palm(pen: Pen, root: Vector, size: F64, time: F64) {
  ink.at(pen, root, () => {
    pen.scale(size, size.abs())
    ink.limb(pen, "M0 0Q2-30 16-54", ink.tan, 4.5)
    pen.translate(16, -54)
    pen.rotate(0.08 * (time * 1.3).sin())
    for frond in [
      "Q-26-10-32 18Q-18 2",
      "Q26-10 32 18Q18 2",
      "Q-16-28-38-10Q-18-10",
      "Q16-28 38-10Q18-10",
      "Q-12-24 8-34Q2-18",
    ] {
      ink.shape(pen, "M0 0{frond} 0 0Z", ink.green)
    }
  })
}
