// The frame loop, which plays the beats that are due and then brings the picture up to date.
import browser
import ./pace
import ./picture { Picture, camera_of }
import ./programme
import ./rules/ticks { seconds, tick_seconds }
import ./show

// A hidden tab gets no frames, so a longer gap than this isn't caught up with.
const longest_frame_seconds = 0.3

pub fn run(canvas: HTMLCanvasElement) {
  show.begin(camera_of(canvas))
  pace.set_paused(Window.matches_media("(prefers-reduced-motion: reduce)"))
  poster = Picture(canvas)
  poster.refresh()
  var last_frame = await Window.next_frame(), seconds_owed = 0.0
  loop {
    now = await Window.next_frame()
    is_still = pace.is_paused or programme.is_open
    if not is_still {
      seconds_owed += min((now - last_frame) / 1000.0, longest_frame_seconds)
    }

    last_frame = now

    // Rounding to the nearest beat keeps a 60 Hz screen at one beat to a frame.
    due = (seconds_owed / tick_seconds).round().to_int_clamped(0, 60)
    seconds_owed -= seconds(due)
    for _ in 0..due { pace.play_beat() }
    if camera_of(canvas) != show.camera { show.resize(camera_of(canvas)) }
    poster.refresh()
  }
}
