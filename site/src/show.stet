// The page's state, and the loop that moves and paints it.
import browser
import ./art/camera { Camera }
import ./art/ink
import ./art/masthead { Masthead }
import ./art/scene
import ./art/swimmers { Swimmers }
import ./found
import ./playbill
import ./programme
import ./rules/acts
import ./rules/hands { Hands }
import ./rules/islands { Island }
import ./rules/ticks { seconds, tick_seconds }
import ./rules/tour { Tour }
import ./rules/vector { Vector, xy }
import ./rules/voyage { Voyage }
import ./rules/waves { Rhythm }

// A hidden tab gets no frames, so a longer gap than this isn't caught up with.
const longest_frame_seconds = 0.3

const hurried_ticks_per_beat = 4

var camera = Camera { width: 1280.0, height: 720.0 }
pub var voyage = Voyage(@camera.chart(), 0)
pub var hands = Hands()
pub var tour = Tour(found.pennants)
pub var has_played = false
var swimmers = Swimmers()

pub var is_paused = false
pub var is_hurrying = false

// While the show stands still, a hand that was down can change the picture, or the browser wipe it.
var is_picture_stale = false

// So can a fresh start or another tab, by way of the pennants.
var painted_pennants = List<Island>()

var pointer: Vector? = none

pub live bill = playbill.for_voyage(@voyage, @tour, @has_played)
pub live is_ashore = @voyage.leg is :landed(_)
pub live is_over_island = @pointer is some(point) and @voyage.can_lift_island_at(point)

pub fn press(event: PointerEvent) {
  claim if Hands.press called { not @is_hurrying }

  // On a Mac, Ctrl and a click opens a menu, and the button is never heard to lift.
  if event.button != 0 or event.ctrl { return }
  join_in()
  @hands.press(event.id, point_of(event), @voyage, scale: @camera.hand_scale())
}

pub fn move(event: PointerEvent) {
  point = point_of(event)
  @pointer = point
  @hands.move(event.id, point, edit @voyage)
  @is_picture_stale = true
}

pub fn lift(event: PointerEvent) {
  @hands.lift(event.id, edit @voyage)
  @is_picture_stale = true
}

pub fn cancel(event: PointerEvent) {
  @hands.cancel(event.id)
  @is_picture_stale = true
}

pub fn demonstrate(rhythm: Rhythm) {
  claim not @is_hurrying

  join_in()
  @hands.demonstrate(rhythm, @voyage)
}

// This is no mischief, so it doesn't start a paused show.
pub fn call_off_gloves() {
  @hands.call_off_gloves()
  @is_picture_stale = true
}

pub fn push_island(step: Vector) {
  claim not @is_hurrying

  join_in()
  @voyage.push_island(step)
}

pub fn toggle_pause() { @is_paused = not @is_paused }

pub fn toggle_hurry() {
  claim if not @is_ashore {
    @is_hurrying != old @is_hurrying and not @is_paused
  } else {
    @is_hurrying == old @is_hurrying and @is_paused == old @is_paused
  }

  if @is_ashore { return }
  @is_hurrying = not @is_hurrying
  @is_paused = false
}

// Any mischief starts a paused show and slows a hurried one, so that it's never ignored or missed.
fn join_in() {
  @has_played = true
  @is_paused = false
  @is_hurrying = false
}

fn point_of(event: PointerEvent) -> Vector { @camera.to_sea(xy(event.x, event.y)) }

pub fn run(canvas: HTMLCanvasElement) {
  @camera = camera_of(canvas)
  @voyage = Voyage(@camera.chart(), Random.below(1_000_000))
  @is_paused = Window.matches_media("(prefers-reduced-motion: reduce)")
  masthead = Masthead()

  // After a reset of the graphics, the title may come back later than the canvas that it's put on.
  for part in [canvas] + masthead.canvases() {
    part.on_contextrestored(_ => @is_picture_stale = true)
  }

  paint(canvas, masthead)
  var last_frame = await Window.next_frame(), seconds_owed = 0.0
  loop {
    now = await Window.next_frame()
    is_still = @is_paused or programme.is_open
    if not is_still {
      seconds_owed += min((now - last_frame) / 1000.0, longest_frame_seconds)
    }

    last_frame = now

    // Rounding to the nearest beat keeps a 60 Hz screen at one beat to a frame.
    due = (seconds_owed / tick_seconds).round().to_int_clamped(0, 60)
    seconds_owed -= seconds(due)
    for _ in 0..due { play_beat() }
    is_stale = @is_picture_stale or @painted_pennants != found.pennants
    if due > 0 or is_stale or camera_of(canvas) != @camera { paint(canvas, masthead) }
  }
}

// A beat is a sixtieth of a second by the player's clock. It plays one tick, or four with Hurry on.
fn play_beat() {
  claim if not old @is_hurrying { play_tick.calls.size == 1 }
  claim if old @is_hurrying {
    play_tick.calls.size == 4
      or (1 <= play_tick.calls.size < 4 and last ends_the_beat returned true)
  }

  // Each tick of a bill's reading time ends its beat, so 100 of them take the player 100 beats.
  claim before Hands.play_tick(_, voyage) {
    not voyage.billing.is_being_read() or Hands.play_tick never called
  }

  // A hand moves by the player's clock, so the sea feels it once in a beat, whatever it's doing.
  claim before Hands.play_tick(hands, _) {
    hands.strokes.is_empty() or Hands.play_tick never called
  }

  // The beach ends Hurry, and never gets a second tick out of a beat.
  claim if @is_ashore { not @is_hurrying }
  claim before play_tick() { not @is_ashore or play_tick never called }

  ticks = if @is_hurrying { hurried_ticks_per_beat } else { 1 }
  for played in 0..ticks {
    invariant play_tick.calls.size == played and (played == 0 or not @is_ashore)

    play_tick()
    if @voyage.leg is :landed(_) { @is_hurrying = false }
    if ends_the_beat(@voyage, @hands) { return }
  }
}

// Three things cut a hurried beat short, since they go by the player's own clock: the time at the
// beach, a bill that's being read, and a hand in the water. A glove goes by the show's clock.
fn ends_the_beat(voyage: Voyage, hands: Hands) -> Bool {
  claim result
    == (voyage.leg is :landed(_) or voyage.billing.is_being_read() or hands.strokes.size > 0)

  voyage.leg is :landed(_) or voyage.billing.is_being_read() or not hands.strokes.is_empty()
}

fn play_tick() {
  // The tour hears of every tick, and the pennants that are kept are just those that it hands over.
  claim Hands.play_tick.calls.size == 1 and Tour.follow.calls.size == 1
  claim before found.add_pennant(island) {
    last Tour.follow returned some(earned) and earned == island
  }

  claim after Tour.follow returned some(island) { found.add_pennant(island) called }

  @hands.play_tick(edit @voyage)
  @swimmers.follow(@voyage)
  for act in acts.happening(@voyage.troupe.passengers) { found.add_act(act) }
  if @tour.follow(@voyage, found.pennants) is some(island) { found.add_pennant(island) }
}

fn camera_of(canvas: HTMLCanvasElement) -> Camera {
  Camera { width: F64(canvas.client_width), height: F64(canvas.client_height) }
}

fn paint(canvas: HTMLCanvasElement, masthead: Masthead) {
  if camera_of(canvas) != @camera {
    @camera = camera_of(canvas)
    @voyage.resize(@camera.chart())
  }

  pen = ink.pen_for(canvas, @camera.width, @camera.height, min(window.device_pixel_ratio, 2.0))
    else return
  scene.draw(
    pen,
    @camera,
    if @bill is none { masthead } else { none },
    @voyage,
    @swimmers,
    @hands,
    @tour,
    found.pennants,
  )
  @is_picture_stale = false
  @painted_pennants = found.pennants
}
