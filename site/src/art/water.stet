// The sea is drawn as rows of cut-out waves, like those of a toy theatre. Each row is lifted by the
// real swell, and is inked gold on its crests and red in its troughs.
import browser
import math { tau }
import ../rules/sea { Sea }
import ../rules/ticks { seconds }
import ../rules/vector { Vector, toward, xy }
import ../rules/waves { echo_interval, echo_life, echo_speed }
import ./camera { project, relief, slant }
import ./ink { Pen }

const row_gap = 29.0
const column_gap = 11.0

// The outline of one scallop, from one point to the next.
const scallop: List<F64> = [9.0, 3.2, 0.7, 0.0, 1.2, 4.2]

// A point on a row's top edge, and how far down from it each ink reaches.
data Mark { x: F64, y: F64, red: F64, gold: F64, foam: F64 }

pub fn draw(pen: Pen, sea: Sea, corner: Vector) {
  count = (2.0 * corner.y / row_gap).to_int_clamped(0, 200) + 5
  rows = List.filled_by(count + 1, row => marks_of(row, sea, corner))
  ink.line(pen, ink.through(rows[0].map(mark => xy(mark.x, mark.y))), width: 6.0)
  for row in 0..count {
    draw_band(pen, rows[row], rows[row + 1], if row % 2 == 0 { ink.blue } else { ink.deep_blue })
    draw_ribbon(pen, rows[row], ink.red, mark => mark.red)
    draw_ribbon(pen, rows[row], ink.gold, mark => mark.gold)
    draw_ribbon(pen, rows[row], ink.paper, mark => mark.foam)
  }

  draw_echoes(pen, sea, corner)
}

fn marks_of(row: Int, sea: Sea, corner: Vector) -> List<Mark> {
  y = F64(row) * row_gap - corner.y
  sway = 13.0 * (sea.time() * 0.8 + F64(row) * 2.4).sin()
  left = sway - corner.x - column_gap * F64(2 + row % 2 * 3)
  count = (2.0 * corner.x / column_gap).to_int_clamped(0, 600) + 9
  List.filled_by(count, column => {
    point = xy(left + F64(column) * column_gap, y)
    height = sea.height_at(point) - 3.0
    peak = scallop[column % scallop.size]
    glow = sunset_glow(point, corner, sea.time()) + peak * 0.3
    Mark {
      x: point.x,
      y: y * slant - height * relief - peak,
      red: (glow + height.abs() * 0.8).clamp(0.0, 13.0 + peak * 0.5),
      gold: (glow * 0.7 - 2.5 + height * 0.7).clamp(0.0, 10.0 + peak * 0.3),
      foam: (min(height * 0.3, 8.0) + peak * 0.6 - 8.0).clamp(0.0, 6.0),
    }
  })
}

// The sky's colors lie on the water in long streaks, most thickly near the horizon.
fn sunset_glow(point: Vector, corner: Vector, time: F64) -> F64 {
  far = (corner.y - point.y) / (2.0 * corner.y)
  streak = (point.x * 0.006 + point.y * 0.013 + time * 0.25).sin()
  17.0 * far * far * far * far + 2.6 * streak - 1.0
}

// The band reaches a little below the next row's edge, which is drawn over it.
fn draw_band(pen: Pen, top: [Mark], bottom: [Mark], color: Str) {
  pen.fill_style = color
  pen.begin_path()
  for mark in top { pen.line_to(mark.x, mark.y) }
  for mark in reverse bottom { pen.line_to(mark.x, mark.y + 2.0) }
  pen.fill()
}

// A ribbon is drawn in pieces, each of which tapers to nothing at its ends.
fn draw_ribbon(pen: Pen, marks: [Mark], color: Str, depth: fn(Mark) -> F64) {
  pen.fill_style = color
  pen.begin_path()
  var start = 0
  for end, last in marks {
    if depth(last) > 0.0 and end < marks.size - 1 { continue }
    if end > start + 1 {
      piece = marks[start..end + 1]
      pen.move_to(piece[0].x, piece[0].y)
      for mark in piece { pen.line_to(mark.x, mark.y - 0.5) }
      for mark in reverse piece { pen.line_to(mark.x, mark.y - 0.5 + depth(mark)) }
    }

    start = end
  }

  pen.fill()
}

// The crest of each ring of the echo is a faint line of foam.
fn draw_echoes(pen: Pen, sea: Sea, corner: Vector) {
  dots = 150
  pen.fill_style = ink.paper
  for echo in sea.echoes {
    age = sea.tick - echo.born
    radius = seconds(age - echo_interval / 2) * echo_speed
    if radius < 80.0 { continue }

    pen.global_alpha = 0.75 * (1.0 - F64(age) / F64(echo_life)).powi(2)
    pen.begin_path()
    for dot in 0..dots {
      point = echo.origin + toward(tau * F64(dot) / F64(dots)) * radius
      if not point.is_within(corner) { continue }
      foam = project(point, sea.height_at(point) * relief)
      pen.move_to(foam.x, foam.y)
      pen.arc(foam.x, foam.y, 1.6 + radius / 700.0, 0, tau)
    }

    pen.fill()
  }

  pen.global_alpha = 1
}
