// The foam that each hand leaves, and the ringmaster's gloves.
import browser
import math { pi }
import ../rules/hands { Hands }
import ../rules/stroke { Stroke }
import ./camera { project }
import ./ink { Pen }

pub fn draw(pen: Pen, hands: Hands) {
  for _, stroke in hands.strokes { draw_wake(pen, stroke) }
  for _, glove in hands.gloves { draw_wake(pen, glove.stroke) }
}

pub fn draw_gloves(pen: Pen, hands: Hands) {
  for rhythm, glove in hands.gloves {
    height = if rhythm == :knock { 26.0 * (pi * glove.tap_progress()).sin() } else { 0.0 }
    ink.at(pen, project(glove.stroke.position, height), () => draw_glove(pen))
  }
}

fn draw_wake(pen: Pen, stroke: Stroke) {
  points = stroke.wake.map(point => project(point, 0.0))
  for end in 1..points.size {
    width = 13.0 * F64(end) / F64(points.size)
    ink.line(pen, ink.through(points[end - 1..end + 1]), color: ink.paper, width: width)
  }
}

// It points down at the origin.
fn draw_glove(pen: Pen) {
  pen.rotate(0.35)
  hand =
    "M-6-7Q0 5 6-7V-32Q11-25 16-33Q22-28 25-37Q32-34 32-44Q32-58 22-68H-4Q-12-56-19-42Q-16-32-6-44Z"
  ink.shape(pen, hand, ink.paper)
  ink.line(pen, "M6-32V-40M16-33V-41M25-37V-43M3-60V-50M10-60V-50M17-60V-50", width: 1.6)
  ink.shape(pen, "M-9-76H27L30-104H-12Z", ink.red)
  ink.shape(pen, "M-9-67H27V-78H-9Z", ink.gold)
  ink.dot(pen, 19.0, -89.0, 3.5, ink.gold)
}
