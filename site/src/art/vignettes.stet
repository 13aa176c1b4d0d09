// A small picture of each act and island, for the programme.
import browser
import ../rules/acts { Act }
import ../rules/islands { Island }
import ../rules/species { Species }
import ../rules/vector { xy }
import ./animals { Look }
import ./audience
import ./ink { Pen }
import ./island
import ./pennants

// Each performer has a place, measured from the middle of the floor, and a tilt.
fn cast_of(act: Act) -> List<(Species, F64, F64, F64)> {
  match act {
    :flying_hens => [(:hen, -34, -10, -0.4), (:hen, 4, -92, 3.0), (:hen, 36, -16, 0.4)]
    :sliding_pigs => [(:pig, 8, -22, -0.4)]
    :spinning_dogs => [(:dog, 0, 0, -0.1), (:dog, 0, -100, 3.0)]
    :jumping_coconuts => [
      (:coconut, -28, -20, -0.6), (:coconut, 0, -60, 0), (:coconut, 28, -20, 0.6),
    ]
    :hen_overboard => [(:hen, -4, -62, 2.8)]
    :pig_overboard => [(:pig, -26, -62, 1.6)]
    :dog_overboard => [(:dog, -26, -40, 0.9)]
    :coconut_overboard => [(:coconut, 0, -22, 0.2)]
    :hen_on_pig => [(:pig, 0, -4, 0), (:hen, -4, -50, 0)]
    :dog_on_pig => [(:pig, 0, 0, 0), (:dog, -8, -46, 0)]
    :coconut_on_dog => [(:dog, 0, -14, 0), (:coconut, -9, -47, 0), (:coconut, -11, -66, 0.3)]
    :tower => [(:pig, 0, 16, 0), (:hen, -6, -28, 0), (:hen, -4, -52, 0.15), (:hen, 2, -76, 0.3)]
    :pandemonium => [
      (:pig, 8, 2, -0.3), (:dog, -14, -54, -0.6), (:hen, 22, -66, 0.6), (:coconut, 42, -6, 0),
    ]
  }
}

table zoom(act: Act) -> F64 {
  :coconut_overboard => 2.2
  :hen_overboard     => 1.6
  :jumping_coconuts or :coconut_on_dog or :dog_overboard or :sliding_pigs => 1.3
  else               => 0.95
}

pub fn paint(canvas: HTMLCanvasElement, act: Act) {
  ink.keep_painted(canvas, 144.0, 144.0, 1.25, pen => draw_act(pen, act))
}

fn draw_act(pen: Pen, act: Act) {
  pen.translate(72, 72)
  pen.scale(zoom(act), zoom(act))
  pen.translate(0, if act == :coconut_overboard { 32 } else { 48 })
  for (species, x, y, tilt) in cast_of(act) {
    ink.at(pen, xy(x, y), () => {
      pen.rotate(tilt)
      animals.draw(pen, species, Look { coat: 0, is_alarmed: true, time: 0.0 })
    })
  }

  if act is :hen_overboard | :pig_overboard | :dog_overboard | :coconut_overboard {
    ink.shape(pen, "M-75-28" + "q15 16 30 0".repeat(5) + "V30H-75Z", ink.blue)
  }
}

pub fn paint_island(canvas: HTMLCanvasElement, stop: Island, is_won: Bool) {
  ink.keep_painted(canvas, 250.0, 190.0, 1.0, pen => draw_island(pen, stop, is_won))
}

fn draw_island(pen: Pen, stop: Island, is_won: Bool) {
  pen.translate(125, 122)
  if is_won {
    ink.limb(pen, "M-108 0V-114", ink.gold, 4.0)
    pennants.draw_cloth(pen, "M-106-114L-44-98L-106-80Z", stop)
  }

  island.draw(pen, stop, 0.0)
  audience.draw(pen, if is_won { :pennant } else { none }, 1.0, 0.0)
}
