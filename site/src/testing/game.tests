// What the tests share for playing the rules with no page.
import random
import ../art/camera { Camera }
import ../rules/acts { Act }
import ../rules/chart { Chart }
import ../rules/hands { Hands }
import ../rules/islands { Island }
import ../rules/tour { Tour }
import ../rules/vector { Vector, xy }
import ../rules/voyage { Voyage }
import ../rules/waves { Rhythm }

// The picture in a window of 1280 by 800, which is the size that a page test opens at.
pub const desktop = Camera { width: 1254.0, height: 708.0 }

// The pixel of that picture where a test taps. It's open water, well away from the canoe.
pub const tapping_place = xy(200.0, 600.0)

pub fn any_screen(edit rng: random.Rng, shortest: F64 = 180.0) -> Camera {
  Camera { width: 290.0 + 1600.0 * rng.float(), height: shortest + 900.0 * rng.float() }
}

pub fn new_voyage(seed: Int = 1) -> Voyage { Voyage(Chart(xy(630.0, 430.0)), seed) }

// A generated pair of these stands for a shape of chart or for a point.
pub type Bytes = (u8, u8)

// Any shape of chart, from the smallest to the largest.
pub fn chart_of(size: Bytes) -> Chart {
  Chart(xy(330.0 + 3.1 * F64(size.0), 420.0 + 1.9 * F64(size.1)))
}

// Any point in the box that reaches from -corner to corner.
pub fn point_within(corner: Vector, bytes: Bytes) -> Vector {
  xy((F64(bytes.0) / 127.5 - 1.0) * corner.x, (F64(bytes.1) / 127.5 - 1.0) * corner.y)
}

// How far each arrow key pushes the island.
pub table Arrow | x: F64 | y: F64 {
  left          | -45.0  | 0.0
  right         | 45.0   | 0.0
  up            | 0.0    | -45.0
  down          | 0.0    | 45.0
}

pub fn step_of(arrow: Arrow) -> Vector { xy(arrow.x, arrow.y) }

// A voyage with its hands and its tour, and all that the player has found and won.
pub data Game {
  voyage: Voyage,
  hands: Hands = Hands(),
  tour: Tour,
  found: Set<Act> = Set(),
  pennants: List<Island>,
}

pub fn Game.new(voyage: Voyage, pennants: [Island] = []) -> Game {
  Game { voyage, tour: Tour(pennants), pennants }
}

// The game that the page plays in a window of 1280 by 800, if it draws this seed.
pub fn desktop_game(seed: Int, pennants: [Island] = []) -> Game {
  Game(Voyage(desktop.chart(), seed), pennants: pennants)
}

pub fn Game.tick(edit self) {
  @hands.play_tick(edit @voyage)
  for act in acts.happening(@voyage.troupe.passengers) { @found.add(act) }
  if @tour.follow(@voyage, @pennants) is some(island) and not @pennants.has(island) {
    @pennants.push(island)
  }
}

pub fn Game.play(edit self, ticks: Int) {
  for _ in 0..ticks { @tick() }
}

pub fn Game.demonstrate(edit self, rhythms: [Rhythm]) {
  for rhythm in rhythms { @hands.demonstrate(rhythm, @voyage) }
}

pub fn Game.tap_the_water(edit self) {
  @hands.press(1, desktop.to_sea(tapping_place), @voyage)
  @hands.lift(1, edit @voyage)
}
