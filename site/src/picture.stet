// Keeps the canvas looking as the show does. It's painted only when something has marked it stale,
// so a show that stands still costs nothing.
import browser
import ./art/camera { Camera }
import ./art/ink
import ./art/masthead { Masthead }
import ./art/scene
import ./found
import ./show

pub type Picture { canvas: HTMLCanvasElement, masthead: Masthead }

var is_stale = true

pub fn mark_stale() { @is_stale = true }

// A fresh start or another tab can change the pennants, even in a pause.
task follow_pennants {
  restart on found.pennants

  mark_stale()
}

pub fn Picture.new(canvas: HTMLCanvasElement) -> Picture {
  masthead = Masthead()

  // After a reset of the graphics, the title may come back later than the canvas that it's put on.
  for part in [canvas] + masthead.canvases() { part.on_contextrestored(_ => mark_stale()) }
  Picture { canvas, masthead }
}

// The camera that suits the canvas's present size.
pub fn camera_of(canvas: HTMLCanvasElement) -> Camera {
  Camera { width: F64(canvas.client_width), height: F64(canvas.client_height) }
}

pub fn Picture.refresh(self) {
  if not picture.is_stale { return }
  density = min(window.device_pixel_ratio, 2.0)
  pen = ink.pen_for(@canvas, show.camera.width, show.camera.height, density) else return
  scene.draw(
    pen,
    show.camera,
    if show.bill is none { @masthead } else { none },
    show.voyage,
    show.swimmers,
    show.hands,
    show.tour,
    found.pennants,
  )
  picture.is_stale = false
}
