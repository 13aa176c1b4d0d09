// The hands that are in the sea. Each one either stirs the water or carries the island.
import math { tau }
import ./chart { Chart }
import ./laws { is_only_mischief, makes_landfall }
import ./stroke { Stroke }
import ./ticks { seconds, ticks_per_second }
import ./vector { Vector, toward, xy }
import ./voyage { Voyage }
import ./waves { Rhythm }

const demonstration_ticks = 5 * ticks_per_second
const ticks_between_taps = 50

// The offset is from the pointer to the middle of the island.
data Carrier { pointer: Int, offset: Vector }

// The ringmaster's glove, which shows how a rhythm is made by really making it.
pub data Glove { stroke: Stroke, middle: Vector, age: Int = 0, ticks_left: Int = 0 }

pub type Hands {
  pub readonly strokes: Map<Int, Stroke> = Map(),
  pub readonly gloves: Map<Rhythm, Glove> = Map(),
  carrier: Carrier? = none,
}

pub fn Hands.new() -> Hands { Hands {} }
pub fn Hands.is_carrying(self) -> Bool { @carrier is not none }

pub fn Hands.press(
  edit self,
  pointer: Int,
  point: Vector,
  voyage: Voyage,
  scale: Vector = xy(1.0, 1.0),
) {
  // The island can't be taken from another hand, or from under a canoe that has landed.
  claim if old @is_carrying() or voyage.leg is :landed(_) { identical(@carrier, old @carrier) }

  if @carrier is none and voyage.can_lift_island_at(point) {
    @carrier = Carrier { pointer, offset: voyage.island - point }
  } else {
    @strokes[pointer] = Stroke(point, scale: scale)
  }
}

pub fn Hands.move(edit self, pointer: Int, point: Vector, edit voyage: Voyage) {
  claim is_only_mischief(old voyage, voyage)
  claim identical(@carrier, old @carrier)

  // The island goes with the hand that holds it, and with no other.
  claim if @carrier is some(carrier) and carrier.pointer == pointer and voyage.leg is :at_sea(_) {
    identical(
      voyage.island,
      voyage.chart.place_island(point + carrier.offset, voyage.canoe.position),
    )
  } else {
    identical(voyage.island, old voyage.island)
  }

  if edit @strokes.get(pointer) is some(stroke) { stroke.position = point }
  if @carrier is some(carrier) and carrier.pointer == pointer {
    voyage.move_island(point + carrier.offset)
  }
}

// That pointer is out of the water and off the island. Any other that holds the island keeps it.
spec fn lets_go(before: Hands, after: Hands, pointer: Int) -> Bool {
  not after.strokes.has(pointer)
    and if before.carrier?.pointer == pointer {
      after.carrier is none
    } else {
      identical(after.carrier, before.carrier)
    }
}

pub fn Hands.lift(edit self, pointer: Int, edit voyage: Voyage) {
  claim is_only_mischief(old voyage, voyage) and identical(voyage.island, old voyage.island)
  claim lets_go(old self, self, pointer)

  if @strokes.get(pointer) is some(stroke) and stroke.parting_swell() is some(rhythm) {
    voyage.stir(rhythm, stroke.position)
  }

  @cancel(pointer)
}

pub fn Hands.cancel(edit self, pointer: Int) {
  claim lets_go(old self, self, pointer)

  _ = @strokes.swap_remove(pointer)
  if @carrier?.pointer == pointer { @carrier = none }
}

// Asking again while a glove is at work keeps it going for longer.
pub fn Hands.demonstrate(edit self, rhythm: Rhythm, voyage: Voyage) {
  middle = station_on(voyage.chart, rhythm)
  fresh = Glove { stroke: Stroke(middle + gesture(rhythm, 0.0)), middle }
  @gloves.get_or_insert(rhythm, fresh).ticks_left = demonstration_ticks
}

pub fn Hands.call_off_gloves(edit self) {
  // The player's own hands stay where they are.
  claim @gloves.is_empty() and identical(self, Hands { ..old self, gloves: @gloves })

  @gloves.clear()
}

// One tick of the whole show: the hands stir, and then the voyage goes on.
pub fn Hands.play_tick(edit self, edit voyage: Voyage) {
  // Whoever holds the island keeps it, and there's no landfall until they let go.
  claim identical(@carrier, old @carrier)
  claim if old @is_carrying() { not makes_landfall(old voyage, voyage) }
  claim laws.island_stays_put(old voyage, voyage)
  claim laws.lands_when_due(old voyage, voyage, @carrier is not none)

  // Whatever the hands are doing, those on board go through just one ordinary tick.
  claim laws.hull_follows_water(old voyage, voyage)
  claim laws.navigator_follows_hull(old voyage, voyage)
  claim laws.arm_follows_navigator(old voyage, voyage)
  claim laws.crew_follow_navigator(old voyage, voyage)
  claim laws.passengers_follow_swells(old voyage, voyage)
  claim laws.show_goes_on(old voyage, voyage)
  claim laws.shore_leave_ends(old voyage, voyage)

  // With no hand in it, the sea is left to settle.
  claim voyage.sea.tick == old voyage.sea.tick + 1
  claim if old @strokes.is_empty() and old @gloves.is_empty() {
    voyage.sea.last_stirred == old voyage.sea.last_stirred
  }

  @advance(edit voyage)
  voyage.advance(is_island_held: @is_carrying())
}

fn Hands.advance(edit self, edit voyage: Voyage) {
  claim is_only_mischief(old voyage, voyage) and identical(voyage.island, old voyage.island)
  claim if old @strokes.is_empty() and old @gloves.is_empty() { identical(voyage, old voyage) }

  for _, edit stroke in @strokes { stir_with(edit stroke, edit voyage) }
  for rhythm, edit glove in @gloves { glove.perform(rhythm, edit voyage) }
  @gloves.retain((_, glove) => glove.ticks_left > 0)
}

fn stir_with(edit stroke: Stroke, edit voyage: Voyage) {
  if stroke.advance() is some(rhythm) { voyage.stir(rhythm, stroke.position) }
}

fn Glove.perform(edit self, rhythm: Rhythm, edit voyage: Voyage) {
  // A resize moves the glove's station. Its stroke starts again, since a jump would read as a chop.
  station = station_on(voyage.chart, rhythm)
  if @middle != station {
    @middle = station
    @stroke = Stroke(station + gesture(rhythm, seconds(@age)))
  }

  if rhythm == :knock and @age % ticks_between_taps == 0 { voyage.stir(:knock, @middle) }
  @age += 1
  @ticks_left -= 1
  @stroke.position = @middle + gesture(rhythm, seconds(@age))
  stir_with(edit @stroke, edit voyage)
}

// How far a tapping glove is through its tap, from 0 to 1.
pub fn Glove.tap_progress(self) -> F64 { F64(@age % ticks_between_taps) / F64(ticks_between_taps) }

// Each glove has its own part of the chart, so that they can all work at once.
table glove_station(rhythm: Rhythm) -> (F64, F64) {
  :chop  => (-0.68, 0.45)
  :roll  => (0.62, 0.55)
  :whirl => (0.7, -0.5)
  :knock => (-0.72, -0.2)
}

fn station_on(chart: Chart, rhythm: Rhythm) -> Vector {
  (across, down) = glove_station(rhythm)
  xy(across * chart.corner.x, down * chart.corner.y)
}

fn gesture(rhythm: Rhythm, time: F64) -> Vector {
  match rhythm {
    :chop => xy(60.0 * (tau * 3.5 * time).sin(), 50.0 * (tau * 0.4 * time).sin())
    :roll => xy(110.0 * (tau * 0.3 * time).sin(), 0.0)
    :whirl => toward(tau * 1.3 * time) * 70.0
    :knock => Vector {}
  }
}
