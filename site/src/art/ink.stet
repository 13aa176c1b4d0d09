// The poster's inks, and a few ways to put them down. Outlines are written as SVG paths.
import browser
import math { tau }
import ../rules/vector { Vector }

pub type Pen = CanvasRenderingContext2D

pub const red = "#d5321f"
pub const gold = "#f5b527"
pub const blue = "#1a549c"
pub const navy = "#12204a"
pub const paper = "#fbeecf"

// These are the tints and overprints of those inks.
pub const deep_blue = "#16438a"
pub const pale_blue = "#5fa3cf"
pub const pale_gold = "#fad577"
pub const orange = "#e9782a"
pub const deep_red = "#95201c"
pub const white = "#fffaf0"
pub const pink = "#f7a79a"
pub const deep_pink = "#e7746c"
pub const green = "#3f8f6b"
pub const brown = "#6e361f"
pub const tan = "#b56d3c"

const outline_width = 2.2

// Sizes a canvas for a drawing, with `density` of its pixels to each of the drawing's units.
pub fn pen_for(canvas: HTMLCanvasElement, width: F64, height: F64, density: F64) -> Pen? {
  columns = (width * density).to_int_clamped(1, 16384)
  rows = (height * density).to_int_clamped(1, 16384)
  if canvas.width != columns { canvas.width = columns }
  if canvas.height != rows { canvas.height = rows }

  pen = try canvas.get_context("2d")
  pen.set_transform(density, 0, 0, density, 0, 0)
  pen.line_cap = :round
  pen.line_join = :round
  pen
}

// Paints a picture that never changes. A browser that resets its graphics gives the canvas back
// blank, so it's painted again each time.
pub fn keep_painted(
  canvas: HTMLCanvasElement,
  width: F64,
  height: F64,
  density: F64,
  draw: later nonblocking fn(Pen),
) {
  if pen_for(canvas, width, height, density) is some(pen) { draw(pen) }
  canvas.on_contextrestored(_ => if pen_for(canvas, width, height, density) is some(pen) {
    draw(pen)
  })
}

pub fn fill(pen: Pen, path: Str, color: Str) {
  pen.fill_style = color
  pen.fill(Path2D(path))
}

pub fn line(pen: Pen, path: Str, color: Str = navy, width: F64 = outline_width) {
  pen.stroke_style = color
  pen.line_width = width
  pen.stroke(Path2D(path))
}

// A flat color with an outline.
pub fn shape(pen: Pen, path: Str, color: Str) {
  fill(pen, path, color)
  line(pen, path)
}

// A thick line with an outline, such as a leg or a spar.
pub fn limb(pen: Pen, path: Str, color: Str, width: F64) {
  line(pen, path, width: width + 2.0 * outline_width - 0.6)
  line(pen, path, color: color, width: width)
}

// A row of overlapping bubbles along a path.
pub fn foam(pen: Pen, path: Str, width: F64) {
  pen.set_line_dash([0.1, 14.0])
  line(pen, path, color: paper, width: width)
  pen.set_line_dash(List<F64>())
}

pub fn dot(pen: Pen, x: F64, y: F64, radius: F64, color: Str) {
  pen.fill_style = color
  pen.begin_path()
  pen.arc(x, y, radius, 0, tau)
  pen.fill()
}

pub fn oval(x: F64, y: F64, across: F64, down: F64) -> Text {
  half = "a{across} {down} 0 1 0"
  "M{x - across} {y}{half} {2.0 * across} 0{half} {-2.0 * across} 0Z"
}

pub fn through(points: [Vector]) -> Text {
  "M" + points.map(point => "{point.x} {point.y}").join("L")
}

pub fn curve(from: Vector, bend: Vector, to: Vector) -> Text {
  "M{from.x} {from.y}Q{bend.x} {bend.y} {to.x} {to.y}"
}

pub fn around(points: [Vector]) -> Text { through(points) + "Z" }

// Draws with the origin moved to a point, and then puts the pen back as it was.
pub fn at(pen: Pen, point: Vector, draw: fn()) {
  pen.save()
  pen.translate(point.x, point.y)
  draw()
  pen.restore()
}

// A sunburst round the origin.
pub fn rays(pen: Pen, count: Int, radius: F64, turn: F64, color: Str) {
  pen.fill_style = color
  pen.begin_path()
  for ray in 0..count {
    start = turn + tau * F64(ray) / F64(count)
    pen.move_to(0, 0)
    pen.arc(0, 0, radius, start, start + tau / F64(2 * count))
  }

  pen.fill()
}

// Goes from 0 to 1 as its argument does, with a gentle start and finish.
pub fn eased(progress: F64) -> F64 {
  part = progress.clamp(0.0, 1.0)
  part * part * (3.0 - 2.0 * part)
}
