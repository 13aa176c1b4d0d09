// The title hangs in the sky, and the sail and anything that's flying pass behind it.
import browser
import ../rules/vector { Vector, xy }
import ./camera { Camera, slant }
import ./ink { Pen }
import ./lettering

pub const title = "The Navigator Is Lying Down"

// Lettering is slow to paint, so it's done once, both on one line and on two.
pub type Masthead { whole: HTMLCanvasElement, upper: HTMLCanvasElement, lower: HTMLCanvasElement }

pub fn Masthead.new() -> Masthead {
  Masthead {
    whole: lettered(title),
    upper: lettered("The Navigator"),
    lower: lettered("Is Lying Down"),
  }
}

pub fn Masthead.canvases(self) -> List<HTMLCanvasElement> { [@whole, @upper, @lower] }

fn lettered(words: Str) -> HTMLCanvasElement {
  canvas = document.create_element("canvas")
  lettering.paint(canvas, words, :masthead, 1.0)
  canvas
}

pub fn Masthead.draw(self, pen: Pen, camera: Camera) {
  (top, horizon) = (-camera.origin().y / camera.zoom(), -camera.sea_corner().y * slant)
  room = xy(1.92 * camera.sea_corner().x, 0.8 * (horizon - top))
  middle = (top + horizon) / 2.0 - 4.0
  if room.x > 6.5 * room.y {
    draw_line(pen, @whole, middle, room)
  } else {
    half = xy(room.x, room.y * 0.6)
    draw_line(pen, @upper, middle - room.y * 0.23, half)
    draw_line(pen, @lower, middle + room.y * 0.23, half)
  }
}

fn draw_line(pen: Pen, line: HTMLCanvasElement, middle: F64, room: Vector) {
  natural = xy(F64(line.width), F64(line.height))
  size = natural * min(room.x / natural.x, room.y / natural.y)
  pen.image_smoothing_quality = :medium
  pen.draw_image(line, -size.x / 2.0, middle - size.y / 2.0, size.x, size.y)
}
