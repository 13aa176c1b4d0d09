import browser
import ../rules/vector { Vector, xy }
import ./camera { slant }
import ./ink { Pen }

pub fn draw(pen: Pen, corner: Vector, time: F64) {
  horizon = -corner.y * slant
  ink.at(pen, xy(0.0, horizon + 60.0), () => {
    pen.begin_path()
    pen.rect(-corner.x, horizon, 2.0 * corner.x, -horizon)
    pen.clip()
    pen.fill_style = ink.pale_gold
    pen.fill()
    ink.rays(pen, 36, 2.0 * corner.length(), time * 0.012, ink.gold)
  })
}
