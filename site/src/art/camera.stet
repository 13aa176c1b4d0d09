// How the sea is laid out on a canvas of any shape. The picture has the same units and the same
// origin as the sea, but is seen at a slant, from the south.
import ../rules/chart { Chart }
import ../rules/vector { Vector, xy }

pub const slant = 0.66

// Waves are drawn at this much of their height.
pub const relief = 0.8

// The sky takes this much of the canvas's height.
const sky_share = 0.2

pub fn project(point: Vector, height: F64) -> Vector { xy(point.x, point.y * slant - height) }

// The canvas's size, in CSS pixels.
pub data Camera { width: F64, height: F64 }

// A canvas of any size shows about the same area of sea.
pub fn Camera.zoom(self) -> F64 {
  by_area = (@width * @height / (1280.0 * 720.0)).sqrt()
  max(0.01, min(by_area, min(@width / 660.0, @height / 700.0)))
}

pub fn Camera.origin(self) -> Vector { xy(@width / 2.0, @height * (1.0 + sky_share) / 2.0) }

// The point of the sea that's at a pixel.
pub fn Camera.to_sea(self, pixel: Vector) -> Vector {
  flat = (pixel - @origin()) / @zoom()
  xy(flat.x, flat.y / slant)
}

// How far a hand moves for each unit of sea. A gesture grows with a large screen, but a finger is
// no steadier or slower on a small one.
pub fn Camera.hand_scale(self) -> Vector { xy(1.0, slant) * min(@zoom(), 1.0) }

pub fn Camera.sea_corner(self) -> Vector { @to_sea(xy(@width, @height)) }
pub fn Camera.chart(self) -> Chart { Chart(@sea_corner()) }

test "a point of the sea is drawn at the pixel that picks it" {
  camera = each(Camera { width: 1280.0, height: 720.0 }, Camera { width: 370.0, height: 600.0 })
  drawn = project(camera.to_sea(xy(50.0, 400.0)), 0.0) * camera.zoom() + camera.origin()
  expect drawn.distance_to(xy(50.0, 400.0)) < 1e-9
}
