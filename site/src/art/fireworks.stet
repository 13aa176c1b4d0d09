// The bursts of stars that greet a landfall.
import browser
import math { tau }
import ../rules/vector { Vector, toward, xy }
import ./camera { project }
import ./ink { Pen }

const bursts = 7
const seconds_apart = 0.55
const burst_seconds = 1.6
const colors: List<Text> = [ink.white, ink.gold, ink.pink]
const star = "M0-13L3.5-4.5L12.5-4L5.5 2L7.5 10.5L0 6L-7.5 10.5L-5.5 2L-12.5-4L-3.5-4.5Z"

pub fn draw(pen: Pen, island: Vector, seconds_ashore: F64) {
  for burst in 0..bursts {
    progress = (seconds_ashore - F64(burst) * seconds_apart) / burst_seconds
    if progress <= 0.0 or progress >= 1.0 { continue }
    middle = project(island + toward(F64(burst) * 2.4) * 70.0, 70.0)
    ink.at(pen, middle, () => draw_burst(pen, progress, colors[burst % colors.size]))
  }
}

fn draw_burst(pen: Pen, progress: F64, color: Str) {
  reach = 130.0 * (1.0 - (1.0 - progress).powi(3))
  size = 1.2 * ink.eased(3.0 - 3.0 * progress)
  for spoke in 0..10 {
    angle = tau * F64(spoke) / 10.0
    ink.at(pen, toward(angle) * reach + xy(0.0, 40.0 * progress * progress), () => {
      pen.rotate(angle + 3.0 * progress)
      pen.scale(size, size)
      ink.shape(pen, star, color)
    })
  }
}
