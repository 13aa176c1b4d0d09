// The canoe with everything that's on it, from back to front.
import browser
import ../rules/deck
import ../rules/islands { Island }
import ../rules/passenger { Passenger }
import ../rules/vector { Vector }
import ../rules/voyage { Voyage }
import ./crew { Sailor }
import ./hulls
import ./ink { Pen }
import ./pennants
import ./pose { Pose }
import ./pratfalls
import ./sail
import ./swimmers { Placement, Swimmers }
import ./wayfinder

type Figure = sail | sailor(Sailor) | passenger(Int)

pub fn draw(pen: Pen, voyage: Voyage, swimmers: Swimmers, won: [Island]) {
  (pose, passengers) = (Pose(voyage), voyage.troupe.passengers)
  placements = swimmers.placements(voyage)
  figures = figures_of(passengers, placements)
    .sorted_by(((_, spot)) => pose.nearness(spot).to_int_clamped())
  for (figure, spot) in figures {
    if is_behind_hulls(spot, pose) { figure.draw(pen, pose, voyage, placements) }
  }

  hulls.draw_hull(pen, pose, -hulls.offset * pose.facing())
  hulls.draw_hull(pen, pose, hulls.offset * pose.facing())
  hulls.draw_deck(pen, pose)
  is_stern_away = pose.heading.y > 0.3
  if is_stern_away { pennants.draw(pen, pose, won, voyage.sea.time()) }
  wayfinder.draw(pen, pose, voyage.arm)
  for passenger in passengers { pratfalls.draw_shadow(pen, pose, passenger) }
  for (figure, spot) in figures {
    if not is_behind_hulls(spot, pose) { figure.draw(pen, pose, voyage, placements) }
  }

  if not is_stern_away { pennants.draw(pen, pose, won, voyage.sea.time()) }
  wayfinder.draw_arm(pen, pose, voyage.arm, voyage.sea.time())
}

// Everything that stands up, with where it stands.
fn figures_of(passengers: [Passenger], placements: [Placement]) -> List<(Figure, Vector)> {
  var figures: List<(Figure, Vector)> = [(:sail, sail.spot)]
  for sailor in crew.all { figures.push((:sailor(sailor), sailor.spot)) }
  for index in List.filled_by(passengers.size, it => it).sorted_by(it => passengers[it].tier()) {
    // A rider is drawn just after whoever it's standing on.
    base = passengers[index].carrier() else index
    figures.push((:passenger(index), placements[base].body.spot))
  }

  figures
}

fn is_behind_hulls(spot: Vector, pose: Pose) -> Bool {
  if spot.y.abs() > deck.side.y { return spot.y * pose.heading.x < 0.0 }
  spot.x.abs() > deck.side.x and spot.x * pose.heading.y < 100.0
}

fn Figure.draw(self, pen: Pen, pose: Pose, voyage: Voyage, placements: [Placement]) {
  time = voyage.sea.time()
  match self {
    :sail => sail.draw(pen, pose, time)
    :sailor(sailor) => sailor.draw(pen, pose, voyage.canoe, time)
    :passenger(index) =>
      pratfalls.draw(pen, pose, voyage.troupe.passengers[index], placements[index], index, time)
  }
}
