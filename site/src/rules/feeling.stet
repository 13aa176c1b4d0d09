// What someone lying in the hull can tell from its motion, and from nothing else.
import math { tau }
import ./bearing { Bearing }
import ./hull
import ./motion { Motion }
import ./ticks { seconds }
import ./waves { echo_height, echo_interval, echo_speed }

pub type Feeling =
  // Something other than the echo is moving the hull, or the echo hasn't come.
  | confusion
  // The hull is at the top or the bottom of the echo, where it's level and tells nothing.
  | slack
  | echo(from: Bearing)

const swing = echo_height * hull.echo_share
const fastest_rise = swing * tau / seconds(echo_interval)

pub fn feel(motion: Motion) -> Feeling {
  // Each of these swings between -1 and 1 when the echo is alone.
  lift = (motion.heave - echo_height) / swing
  push = motion.rise / fastest_rise
  lean = motion.tilt * (echo_speed / fastest_rise)

  // The echo is known by its size and its beat, and by a tilt that keeps step with its rise.
  is_echo = lift.hypot(push).is_near(1.0, 0.15) and lean.length().is_near(push.abs(), 0.08)
  if not is_echo { return :confusion }
  if push.abs() < 0.5 { return :slack }

  // While a wave lifts the hull, the high side is the one that it came from.
  :echo(bearing.of_angle((lean * push).angle()))
}
