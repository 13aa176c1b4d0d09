// The show's state, and what one tick does to it.
import ./art/camera { Camera }
import ./art/swimmers { Swimmers }
import ./found
import ./pace
import ./picture
import ./playbill
import ./rules/acts
import ./rules/hands { Hands }
import ./rules/tour { Tour }
import ./rules/vector { Vector, xy }
import ./rules/voyage { Voyage }
import ./rules/waves { Rhythm }

part input

pub var camera = Camera { width: 1280.0, height: 720.0 }
pub var voyage = Voyage(@camera.chart(), 0)
pub var hands = Hands()
pub var tour = Tour(found.pennants)
pub var swimmers = Swimmers()

pub live bill = playbill.for_voyage(@voyage, @tour, @has_played)

// The claims go by this, since the prover can't read a whole voyage from a var.
pub live is_ashore = @voyage.leg is :landed(_)

pub fn begin(first_camera: Camera) {
  @camera = first_camera
  @voyage = Voyage(@camera.chart(), Random.below(1_000_000))
}

pub fn resize(new_camera: Camera) {
  @camera = new_camera
  @voyage.resize(@camera.chart())
  picture.mark_stale()
}

pub fn play_tick() {
  // The tour hears of every tick, and the pennants that are kept are just those that it hands over.
  claim Hands.play_tick.calls.size == 1 and Tour.follow.calls.size == 1
  claim before found.add_pennant(island) {
    last Tour.follow returned some(earned) and earned == island
  }

  claim after Tour.follow returned some(island) { found.add_pennant(island) called }

  @hands.play_tick(edit @voyage)
  @swimmers.follow(@voyage)
  for act in acts.happening(@voyage.troupe.passengers) { found.add_act(act) }
  if @tour.follow(@voyage, found.pennants) is some(island) { found.add_pennant(island) }
  picture.mark_stale()
}
