// For the sixth pennant, the whole sea is dressed as a circus ring. It all goes behind the canoe.
import browser
import math { pi }
import ../rules/islands { Island }
import ../rules/ticks { seconds }
import ../rules/vector { Vector, toward, xy }
import ../rules/voyage { shore_leave }
import ./camera { project }
import ./fireworks
import ./ink { Pen, eased }
import ./pennants

const flag_width = 46.0

pub fn draw(pen: Pen, island: Vector, sea_corner: Vector, seconds_ashore: F64) {
  // It unfolds in the first second, and is put away in the last.
  presence = eased(seconds_ashore) * eased(seconds(shore_leave) - seconds_ashore)
  corner = project(sea_corner, 0.0)
  ink.at(pen, project(island, 30.0), () => {
    ink.rays(pen, 18, 2.2 * corner.length() * presence, 0.12 * seconds_ashore, ink.gold)
  })

  // One garland is let down from the sky, and one is hauled up from the foot of the picture.
  draw_garland(
    pen,
    corner.x,
    -corner.y * (2.0 - presence) - 120.0 * (1.0 - presence),
    seconds_ashore,
  )
  draw_garland(pen, corner.x, corner.y + 10.0 - 130.0 * presence, seconds_ashore)
  for salvo in 0..6 {
    way = toward(F64(salvo) * pi / 3.0) * 0.7
    site = xy(way.x * sea_corner.x, way.y * sea_corner.y)
    fireworks.draw(pen, site, seconds_ashore - 0.18 * F64(salvo))
  }
}

// It hangs right across the picture, in swags of six flags.
fn draw_garland(pen: Pen, half_width: F64, top: F64, time: F64) {
  swags = (half_width / (6.0 * flag_width)).ceil().to_int_clamped()
  for flag in -6 * swags..6 * swags {
    (left, right) = (knot(flag, top), knot(flag + 1, top))
    tip = (left + right) / 2.0 + xy(6.0 * (5.0 * time + F64(flag)).sin(), 56.0)
    pennants.draw_cloth(pen, ink.around([left, right, tip]), Island.all[flag.floor_mod(6)])
  }
}

fn knot(index: Int, top: F64) -> Vector {
  xy(flag_width * F64(index), top + 40.0 * (pi * F64(index) / 6.0).sin().abs())
}
