// The pennants fly from a line between the sternposts. The masthead would take them behind a bill.
import browser
import ../rules/islands { Island }
import ../rules/vector { Vector }
import ./hulls
import ./ink { Pen }
import ./pose { Pose }

// Any higher, and the line would cross the navigator's face on a northerly course.
const line_height = 18.0
const sternposts = -281.0
const width = 35.0
const length = 44.0

pub table color_of(island: Island) -> Str {
  :mount_matinee  => ink.pink
  :good_dog_atoll => ink.white
  :breakfast_bay  => ink.orange
  :hush_rock      => ink.pale_blue
  :plunge_point   => ink.green
  :big_top        => ink.pale_gold
}

pub fn draw(pen: Pen, pose: Pose, pennants: [Island], time: F64) {
  if pennants.is_empty() { return }
  ink.limb(
    pen,
    ink.through([on_line(pose, -hulls.offset), on_line(pose, hulls.offset)]),
    ink.paper,
    1.5,
  )
  for island in pennants {
    draw_cloth(pen, ink.around(corners(pose, island, time)), island)
  }
}

// A pale edge sets it off from the waves.
pub fn draw_cloth(pen: Pen, outline: Str, island: Island) {
  ink.line(pen, outline, color: ink.paper, width: 6.0)
  ink.shape(pen, outline, color_of(island))
}

fn on_line(pose: Pose, across: F64) -> Vector { pose.at(sternposts, across, line_height) }

// Each has its own place on the line, from port to starboard, and streams aft.
fn corners(pose: Pose, island: Island, time: F64) -> List<Vector> {
  across = width * (F64(Int(island)) - 2.6)
  flutter = 5.0 * (6.0 * time + across).sin()
  tip = on_line(pose, across + flutter) - pose.forward.with_length(length)
  [on_line(pose, across - width / 2.0), tip, on_line(pose, across + width / 2.0)]
}
