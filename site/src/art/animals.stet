// Each animal is drawn facing right, with the origin between its feet.
import browser
import ../rules/species { Species }
import ../rules/vector { xy }
import ./ink { Pen, oval }

// The coat picks among an animal's colors.
pub data Look { coat: Int, is_alarmed: Bool, time: F64 }

// This swings between -1 and 1 while the animal is alarmed.
fn Look.flail(self) -> F64 {
  if @is_alarmed { (@time * 24.0).sin() } else { 0.0 }
}

pub fn draw(pen: Pen, species: Species, look: Look) {
  match species {
    :hen => draw_hen(pen, look)
    :pig => draw_pig(pen, look)
    :dog => draw_dog(pen, look)
    :coconut => draw_coconut(pen, look)
  }
}

fn draw_hen(pen: Pen, look: Look) {
  (feathers, wing) = if look.coat % 3 == 1 {
    (ink.orange, ink.deep_red)
  } else {
    (ink.white, ink.paper)
  }

  kick = 4.0 * look.flail()
  ink.line(pen, "M-3-9L{-3.0 + kick} 0h4M3-9L{4.0 - kick} 0h4")

  // A hen at peace pecks at the deck now and then.
  if not look.is_alarmed { pen.rotate(max((look.time * 1.7).sin() - 0.88, 0.0) * 6.0) }
  ink.shape(pen, "M-8-16Q-26-18-23-29L-18-28Q-22-38-13-36Q-8-30-5-24Z", ink.blue)
  ink.shape(pen, "M5-37Q2-45 8-43Q10-49 13-43Q19-44 15-36ZM13-30Q19-22 12-23Z", ink.red)
  beak = if look.is_alarmed { "M14-37L24-39L17-33L23-28L14-29Z" } else { "M14-36L23-32L14-29Z" }
  ink.shape(pen, beak, ink.gold)
  ink.shape(pen, "M-15-26Q-4-21 3-27Q3-40 11-39Q18-37 15-27Q17-7 0-7Q-15-8-15-26Z", feathers)
  draw_eye(pen, 11.0, -33.0, 3.4, look)
  ink.at(pen, xy(4.0, -19.0), () => {
    if look.is_alarmed {
      pen.rotate(0.8 + 0.7 * look.flail())
      pen.scale(1.6, 1.2)
    }

    ink.shape(pen, "M1-1Q-6-4-14-2L-11 1L-12 3Q-2 10 1-1Z", wing)
  })
}

fn draw_pig(pen: Pen, look: Look) {
  splay = if look.is_alarmed { 11.0 + 4.0 * look.flail() } else { 0.0 }
  ink.limb(pen, "M-12-14L{-11.0 - splay}-5M19-14L{20.0 + splay}-5", ink.deep_pink, 6.5)
  ink.limb(pen, "M-21-14L{-21.0 - splay}-2M10-14L{10.0 + splay}-2", ink.pink, 7.0)
  ink.limb(pen, "M-32-31c-12 2-12-11-6-9s-2 9-8 3", ink.pink, 1.6)
  ink.shape(pen, "M-34-26C-34-52 14-52 28-38L40-32V-18Q32-12 22-12C4-2-34-4-34-26Z", ink.pink)
  ink.fill(pen, oval(23.0, -22.0, 4.5, 3.5), ink.deep_pink)
  if look.coat % 3 != 1 {
    patches =
      oval(-16.0, -34.0, 9.0, 7.0) + oval(-2.0, -21.0, 5.0, 4.0) + oval(-22.0, -19.0, 4.0, 3.0)
    ink.fill(pen, patches, if look.coat % 3 == 0 { ink.brown } else { ink.deep_pink })
  }

  ink.shape(pen, oval(40.0, -25.0, 5.5, 8.0), ink.deep_pink)
  ink.line(pen, "M38.5-26v2M42-26v2", width: 1.6)
  ear = if look.is_alarmed {
    "M10-42Q6-54 12-60Q22-53 20-42Z"
  } else {
    "M19-44Q8-50 6-42Q8-34 14-31Q20-36 19-44Z"
  }

  ink.shape(pen, ear, ink.deep_pink)
  ink.line(
    pen,
    if look.is_alarmed { oval(31.0, -17.0, 2.0, 2.0) } else { "M28-19Q31-16 35-18" },
    width: 1.7,
  )
  draw_eye(pen, 26.0, -32.0, 5.0, look)
}

fn draw_dog(pen: Pen, look: Look) {
  fur = if look.coat % 3 == 1 { ink.white } else { ink.orange }
  stride = 8.0 * look.flail()
  wag = 4.0 * (look.time * 9.0).sin()
  ink.limb(pen, "M-18-27Q-30-30 {wag - 27.0}-44", fur, 4.0)
  ink.limb(pen, "M-10-18L{-9.0 - stride}-4h2M13-18L{14.0 + stride}-4h2", fur, 4.0)
  ink.limb(pen, "M-16-20L{-18.0 + stride}-2h3M7-18L{6.0 - stride}-2h3", fur, 4.5)
  ink.shape(
    pen,
    "M-21-24Q-21-33-10-32H5Q6-49 18-48Q24-48 26-42L36-40Q37-30 20-30Q19-13 6-14L-10-16Q-21-12-21-24Z",
    fur,
  )
  ink.fill(pen, "M-13-31H1Q0-22-6-22T-13-31Z", ink.brown)
  ink.line(pen, "M7-32L19-27", color: ink.blue, width: 3.5)
  if look.is_alarmed { ink.shape(pen, "M25-32Q24-21 29-22Q33-24 31-33Z", ink.red) }
  ear = if look.is_alarmed {
    "M15-47Q8-60-2-56Q2-45 11-43Z"
  } else {
    "M15-48Q4-50 4-35Q14-32 15-48Z"
  }

  ink.shape(pen, ear, ink.brown)
  ink.dot(pen, 36.0, -39.5, 3.0, ink.navy)
  draw_eye(pen, 21.0, -41.5, 4.0, look)
}

// A coconut has three eyes, and so always looks surprised.
fn draw_coconut(pen: Pen, look: Look) {
  ink.shape(pen, oval(0.0, -10.0, 11.0, 10.5), ink.brown)
  ink.fill(pen, oval(1.5, -11.5, 7.5, 7.0), ink.tan)
  ink.dot(pen, -1.0, -14.0, 1.5, ink.navy)
  ink.dot(pen, 4.5, -14.0, 1.5, ink.navy)
  ink.dot(pen, 2.0, -8.5, if look.is_alarmed { 2.9 } else { 1.7 }, ink.navy)
}

fn draw_eye(pen: Pen, x: F64, y: F64, staring_size: F64, look: Look) {
  if look.is_alarmed {
    ink.dot(pen, x, y, staring_size + 1.2, ink.navy)
    ink.dot(pen, x, y, staring_size, ink.white)
  }

  ink.dot(pen, x, y, 1.8, ink.navy)
}
