import browser
import ../rules/islands { Island }
import ../rules/vector { Vector, xy }
import ./ink { Pen }

table beach(island: Island) -> Str {
  :mount_matinee  => "M-88 4C-90-24-40-36 4-34S94-20 88 8C80 34 30 30 0 38S-84 32-88 4Z"
  :good_dog_atoll => "M-94 4C-94-26-50-38 0-38S94-26 94 4S50 44 0 44S-94 34-94 4Z"
  :breakfast_bay  => "M-92 2C-90-28-30-36 20-34Q84-32 88-14Q50-20 46-6Q50 8 92 8C84 36 30 40 0 40S-90 34-92 2Z"
  :hush_rock      => "M-86 14L-62-10L-30-26L26-28L58-8L88 14L60 34L8 42L-52 36Z"
  :plunge_point   => "M-90 0C-86-28-40-32 0-26Q50-8 98 12Q60 40 0 40S-92 30-90 0Z"
  :big_top        => "M-92 6C-92-40 92-40 92 6Q92 28 62 28Q54 42 24 38Q0 50-24 38Q-54 42-62 28Q-92 28-92 6Z"
}

// How far a point is from the box that holds any of the six, with its reef and its audience.
pub fn distance_from(point: Vector) -> F64 {
  offset = point - xy(0.0, -20.0)
  offset.distance_to(offset.kept_within(xy(118.0, 84.0)))
}

// All six have the same reef, round the origin, so that they're alike to pick up and to land at.
pub fn draw(pen: Pen, island: Island, time: F64) {
  draw_reef(pen, time)
  ink.shape(pen, beach(island), ink.pale_gold)
  match island {
    :mount_matinee => draw_volcano(pen, time)
    :good_dog_atoll => draw_atoll(pen, time)
    :breakfast_bay => draw_pancakes(pen, time)
    :hush_rock => draw_boulder(pen, time)
    :plunge_point => draw_cliff(pen, time)
    :big_top => draw_tent(pen, time)
  }
}

fn draw_reef(pen: Pen, time: F64) {
  reef = ink.oval(0.0, 4.0, 106.0, 50.0)
  ink.foam(pen, reef, 16.0 + 3.0 * (time * 5.2).sin())
  ink.fill(pen, reef, ink.pale_blue)
}

fn draw_volcano(pen: Pen, time: F64) {
  peak = "M-62 6Q-42-14-34-50L-22-40Q-12-62-6-92L8-84L15-88Q26-26 60 4Q0 26-62 6Z"
  ink.fill(pen, peak, ink.red)
  ink.fill(pen, "M8-84L15-88Q26-26 60 4Q36 13 14 15L20-14L6-34L12-54Z", ink.deep_red)
  ink.line(pen, "M-5-74Q-10-40-24-12M-34-34Q-38-14-46-2M-2-30L-8 2", color: ink.gold, width: 2.6)
  ink.line(pen, peak)
  draw_palm(pen, xy(-58.0, 12.0), -0.9, time)
  draw_palm(pen, xy(62.0, 8.0), 0.95, time + 1.0)
  draw_palm(pen, xy(40.0, 22.0), 0.68, time + 2.5)
}

// A rock like a sitting dog keeps watch over the lagoon.
fn draw_atoll(pen: Pen, time: F64) {
  ink.shape(pen, ink.oval(14.0, -4.0, 56.0, 19.0), ink.pale_blue)
  ink.line(pen, "M2-6q6 4 12 0q6 4 12 0M30 4q6 4 12 0", color: ink.paper)
  ink.shape(pen, "M-74-12Q-94-22-90-48Q-82-30-68-28Z", ink.white)
  ink.shape(
    pen,
    "M-76-6Q-80-38-52-54L-48-78Q-40-94-22-86L-16-79L6-76Q10-62-4-59L-22-56Q-16-36-20-16Q-10-14-10-6Z",
    ink.white,
  )
  ink.shape(pen, "M-42-87Q-60-84-58-60Q-44-58-38-80Z", ink.brown)
  ink.limb(pen, "M-50-52L-22-52", ink.red, 4.0)
  ink.line(pen, "M-34-34V-8M-62-30Q-44-28-48-8M-28-76q3 3 6 0")
  ink.dot(pen, 5.0, -73.0, 4.0, ink.navy)
  draw_palm(pen, xy(58.0, -20.0), 0.7, time)
}

// A mesa like a stack of pancakes, with a pat of butter.
fn draw_pancakes(pen: Pen, time: F64) {
  for layer in 0..4 {
    ink.at(pen, xy(if layer % 2 == 0 { -18.0 } else { -14.0 }, -14.0 - 13.0 * F64(layer)), () => {
      ink.shape(pen, "M-54-6Q-60 2-54 8Q0 26 54 8Q60 2 54-6Z", ink.paper)
      ink.shape(pen, ink.oval(0.0, -5.0, 54.0, 12.0), ink.orange)
    })
  }

  ink.shape(pen, "M-50-60Q-14-74 22-60Q24-52 12-51V-36Q7-30 2-36V-49Q-30-44-50-60Z", ink.brown)
  ink.shape(pen, "M-28-62V-73L-12-78L2-73V-62L-14-57Z", ink.gold)
  draw_palm(pen, xy(62.0, -22.0), 0.62, time)
}

// A boulder that's so finely balanced that nobody dares to speak.
fn draw_boulder(pen: Pen, time: F64) {
  ink.shape(pen, "M-44 0L-30-18L-10-24L0-42L12-22L32-16L46 0Q0 14-44 0Z", ink.paper)
  ink.line(pen, "M-10-24L-14-8M12-22L18-4")
  ink.at(pen, xy(0.0, -41.0), () => {
    pen.rotate(0.05 * (time * 0.9).sin())
    boulder = "M0 0L-36-10L-54-32L-38-52L14-58L48-46L56-26L30-6Z"
    ink.fill(pen, boulder, ink.paper)
    ink.fill(pen, "M0 0L22-22L26-54L48-46L56-26L30-6Z", ink.pale_blue)
    ink.line(pen, boulder + "M-54-32L-24-28L-14-16M-20-54L-12-42")
  })
}

// A cliff that overhangs like a diving board, with a stream going off its end.
fn draw_cliff(pen: Pen, time: F64) {
  fall = "M62-80Q84-74 84-10"
  ink.limb(pen, fall, ink.pale_blue, 9.0)
  pen.line_dash_offset = -40.0 * time
  ink.foam(pen, fall, 4.0)
  pen.line_dash_offset = 0
  ink.foam(pen, ink.oval(84.0, -8.0, 11.0, 4.0), 11.0)
  ink.shape(pen, "M-80 2Q-64-58-28-72L68-84L66-72Q6-62 8-34L20 4Q-30 18-80 2Z", ink.deep_red)
  ink.line(pen, "M-56-32L-4-40M-64-14L0-18M-40-50L10-58", color: ink.orange, width: 2.6)
  ink.shape(pen, "M-62-42Q-50-72-28-78L70-89L68-79L-24-66Q-44-60-62-42Z", ink.green)
}

// A striped mountain with two peaks, like a circus tent.
fn draw_tent(pen: Pen, time: F64) {
  for pole in [-28.0, 28.0] {
    ink.line(pen, "M{pole}-76V-100")
    ink.shape(pen, "M{pole}-100l20 {5.0 + 2.0 * (time * 4.0).sin()}L{pole}-88Z", ink.gold)
  }

  tent = "M-70 0L-66-28L-78-30Q-40-48-28-80Q0-56 28-80Q40-48 78-30L66-28L70 0Q0 18-70 0Z"
  pen.save()
  pen.clip(Path2D(tent))
  ink.fill(pen, tent, ink.white)
  ink.at(pen, xy(0.0, -130.0), () => ink.rays(pen, 24, 170.0, 0.065, ink.red))
  pen.restore()
  ink.line(pen, tent)
  ink.limb(pen, "M-74-29Q0-14 74-29", ink.gold, 4.0)
  ink.shape(pen, "M-14 8Q-4-4 0-16Q4-4 14 8Z", ink.navy)
}

// A negative size leans the other way.
fn draw_palm(pen: Pen, root: Vector, size: F64, time: F64) {
  ink.at(pen, root, () => {
    pen.scale(size, size.abs())
    ink.limb(pen, "M0 0Q2-30 16-54", ink.tan, 4.5)
    pen.translate(16, -54)
    pen.rotate(0.08 * (time * 1.3).sin())
    for frond in [
      "Q-26-10-32 18Q-18 2",
      "Q26-10 32 18Q18 2",
      "Q-16-28-38-10Q-18-10",
      "Q16-28 38-10Q18-10",
      "Q-12-24 8-34Q2-18",
    ] {
      ink.shape(pen, "M0 0{frond} 0 0Z", ink.green)
    }
  })
}
