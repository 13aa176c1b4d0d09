// What the player does to the show. It's a part of show.stet, since only that can change its vars.
part of show

pub var has_played = false
var pointer: Vector? = none

pub live is_over_island = @pointer is some(point) and @voyage.can_lift_island_at(point)

pub fn press(event: PointerEvent) {
  claim if Hands.press called { not pace.is_hurrying }

  // On a Mac, Ctrl and a click opens a menu, and the button is never heard to lift.
  if event.button != 0 or event.ctrl { return }
  join_in()
  @hands.press(event.id, point_of(event), @voyage, scale: @camera.hand_scale())
}

pub fn move(event: PointerEvent) {
  point = point_of(event)
  @pointer = point
  @hands.move(event.id, point, edit @voyage)
  picture.mark_stale()
}

pub fn lift(event: PointerEvent) {
  @hands.lift(event.id, edit @voyage)
  picture.mark_stale()
}

pub fn cancel(event: PointerEvent) {
  @hands.cancel(event.id)
  picture.mark_stale()
}

pub fn demonstrate(rhythm: Rhythm) {
  claim not pace.is_hurrying

  join_in()
  @hands.demonstrate(rhythm, @voyage)
}

// This is no mischief, so it doesn't start a paused show.
pub fn call_off_gloves() {
  @hands.call_off_gloves()
  picture.mark_stale()
}

pub fn push_island(step: Vector) {
  claim not pace.is_hurrying

  join_in()
  @voyage.push_island(step)
}

// Any mischief starts a paused show and slows a hurried one, so that it's never ignored or missed.
fn join_in() {
  @has_played = true
  pace.run_as_usual()
}

fn point_of(event: PointerEvent) -> Vector { @camera.to_sea(xy(event.x, event.y)) }
