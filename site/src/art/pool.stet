// The pale water and the foam round a swimmer.
import browser
import ../rules/species { Species }
import ../rules/vector { Vector, xy }
import ./ink { Pen }

// The water reaches this far to each side of the swimmer, and the foam is drawn astride its rim.
const water_margin = 15.0
const foam_width = 13.0
const margin = water_margin + (foam_width / 2.0).ceil()

// The box that's kept clear for a pool, from its middle. Its depth holds even a pig's.
pub fn corner(species: Species) -> Vector { xy(species.radius + margin, margin) }

pub fn draw(pen: Pen, species: Species) {
  water = ink.oval(0.0, 0.0, species.radius + water_margin, species.radius * 0.3 + 6.0)
  ink.foam(pen, water, foam_width)
  ink.fill(pen, water, ink.pale_blue)
}
