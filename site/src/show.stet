// The page's state, and the loop that moves and paints it.
import browser
import ./art/camera { Camera }
import ./art/ink
import ./art/scene
import ./rules/ticks { tick_seconds }
import ./rules/voyage { Voyage }

// A hidden tab gets no frames, so a longer gap than this isn't caught up with.
const longest_frame_seconds = 0.3

var camera = Camera { width: 1280.0, height: 720.0 }
pub var voyage = Voyage(@camera.chart(), 0)

pub fn run(canvas: HTMLCanvasElement) {
  @camera = camera_of(canvas)
  @voyage = Voyage(@camera.chart(), Random.below(1_000_000))
  var last_frame = await Window.next_frame(), seconds_owed = 0.0
  loop {
    paint(canvas)
    now = await Window.next_frame()
    seconds_owed += min((now - last_frame) / 1000.0, longest_frame_seconds)
    last_frame = now

    // Rounding to the nearest tick keeps a 60 Hz screen at one tick to a frame.
    while seconds_owed > tick_seconds / 2.0 {
      seconds_owed -= tick_seconds
      advance()
    }
  }
}

fn advance() { @voyage.advance() }

fn camera_of(canvas: HTMLCanvasElement) -> Camera {
  Camera { width: F64(canvas.client_width), height: F64(canvas.client_height) }
}

fn paint(canvas: HTMLCanvasElement) {
  if camera_of(canvas) != @camera {
    @camera = camera_of(canvas)
    @voyage.resize(@camera.chart())
  }

  pen = ink.pen_for(canvas, @camera.width, @camera.height, min(window.device_pixel_ratio, 2.0))
    else return
  scene.draw(pen, @camera, @voyage)
}
