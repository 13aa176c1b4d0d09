import test_tabs { BrowserTab, becomes_true, wait }
import ../rules/canoe { Canoe }
import ../rules/islands { Island }
import ../rules/motion { Motion }
import ../rules/voyage { voyage_with }
import ../testing/page { billed, has_ink, ink_at, open_show, sea }
import ./crew
import ./pennants

const face_radius = 17.0
const shoulder_radius = 9.0

fn expect_a_clear_view(canoe: Canoe) {
  pose = Pose(voyage_with(canoe))
  face = chest(pose) - pose.forward.with_length(25.0)
  shoulder = chest(pose) - xy(0.0, 8.0)
  for sailor in crew.all {
    expect crew.clearance(sailor, face, pose, canoe) > face_radius
    expect crew.clearance(sailor, shoulder, pose, canoe) > shoulder_radius
  }
}

test "on any course, however the canoe leans or turns, no sailor covers the face or the shoulder" {
  set_time_limit(120s)

  // No tilt is drawn steeper than the last of these.
  (lean, turning) = (each(0.0, 0.2, 0.4), each(0.0, -0.6, 0.6))
  for course in 0..360 {
    for high_side in 0..360 by 30 {
      motion = Motion { tilt: toward(F64(high_side).to_radians()) * lean }
      heading = F64(course).to_radians()
      expect_a_clear_view(Canoe { position: Vector {}, heading, turning, motion })
    }
  }
}

test "on any course, however the canoe leans, no pennant comes near the navigator's head or body" {
  set_time_limit(120s)
  lean = each(0.0, 0.2, 0.4)
  for course in 0..360 {
    for high_side in 0..360 by 30 {
      motion = Motion { tilt: toward(F64(high_side).to_radians()) * lean }
      pose =
        Pose(voyage_with(Canoe { position: Vector {}, heading: F64(course).to_radians(), motion }))

      // These run from the head to the feet. The figure is 23 wide on each side, and a pennant's
      // edge is 3.
      spine = [chest(pose) - pose.forward.with_length(28.0)]
        + [0.0, 25.0, 50.0, 75.0, 100.0].map(along => chest(pose) + pose.forward * along)
      for point in Island.all.flat_map(it => pennants.rim_of(pose, it, F64(course + high_side))) {
        expect spine.all(it => it.distance_to(point) > 26.0)
      }
    }
  }
}

// The canoe is at about (735, 432) by then, and the island at (185, 231).
test "the course is drawn from the canoe toward the island, once the arm is up" with test_tabs {
  set_time_limit(120s)
  tab = open_show()
  (from, to) = (xy(430.0, 320.0), xy(330.0, 284.0))
  wait(9s)
  expect not has_ink(tab, ink.paper, from, to)
  wait(3s)
  expect has_ink(tab, ink.paper, from, to)
}

// How many degrees from `way` a finger is seen, going round a knuckle at a finger's length. Nothing
// else there is the color of skin, since the hand has a halo behind it.
fn finger_sightings(tab: BrowserTab, knuckle: Vector, way: Vector) -> List<Int> {
  List.filled_by(61, step => 2 * step - 60).filter(degrees => {
    tip = knuckle + toward(way.angle() + F64(degrees).to_radians()) * 17.0
    ink_at(tab, tip.x, tip.y) == ink.tan
  })
}

// The knuckles were read from screenshots. The canoe is at about (735, 432) in each.
test "the navigator's finger is drawn pointing from the canoe to the island, wherever that is"
    with test_tabs {
  set_time_limit(120s)
  (island, knuckle) = each(
    (xy(185.0, 231.0), xy(670.0, 424.0)),
    (xy(1100.0, 210.0), xy(733.0, 422.0)),
    (xy(1000.0, 630.0), xy(620.0, 361.0)),
    (xy(400.0, 630.0), xy(543.0, 335.0)),
  )
  way = island - xy(735.0, 432.0)
  tab = open_show()
  tab.point_at(sea(), 185.0, 231.0)
  tab.pointer_down()
  tab.point_at(sea(), island.x, island.y)
  tab.pointer_up()
  wait(8s)
  expect not finger_sightings(tab, knuckle, way).has(0)

  expect becomes_true(7s, () => billed(tab) == "One Calm Arm")
  sightings = finger_sightings(tab, knuckle, way)
  expect sightings.has(0) and sightings.all(degrees => degrees.abs() <= 8)
}

// These are measured from the middle of the face, on the first crossing's course.
const navigator_inks: List<(F64, F64, Text)> = [
  (-11.0, -2.0, ink.tan), (-6.0, -9.0, ink.tan), (-5.0, 4.0, ink.tan), (9.0, 1.0, ink.tan),
  (8.0, 12.0, ink.paper), (16.0, -5.0, ink.paper),
  // The arm's root, and the cape round it.
  (-21.0, -15.0, ink.tan), (-22.0, -6.0, ink.red), (-22.0, 1.0, ink.red), (-23.0, 5.0, ink.red),
]

// The faces were read from screenshots.
test "the navigator's whole face shows, and the arm rises from the navigator's own shoulder"
    with test_tabs {
  set_time_limit(120s)
  tab = open_show()
  for (delay, face) in [(18750ms, xy(853.0, 331.0)), (9s, xy(698.0, 295.0))] {
    wait(delay)
    expect navigator_inks.map(((x, y, _)) => (x, y, ink_at(tab, face.x + x, face.y + y)))
      == navigator_inks
  }
}
