import math { tau }

// A direction, in tenths of a degree clockwise from east. The navigator reasons in whole numbers,
// so that the reasoning can be proved.
pub type Bearing = Int where 0 <= it < full_circle

const full_circle = 3600

pub fn of_angle(angle: F64) -> Bearing {
  (angle / tau * F64(full_circle)).round().to_int_clamped().floor_mod(full_circle)
}

pub fn to_angle(bearing: Bearing) -> F64 { F64(bearing) / F64(full_circle) * tau }

pub fn gap(a: Bearing, b: Bearing) -> Int {
  // It's the shorter of the two turns that lead from one to the other.
  claim 0 <= result <= 1800 and ((a + result) % 3600 == b or (b + result) % 3600 == a)

  min((a - b).abs(), full_circle - (a - b).abs())
}

// One tenth of a degree nearer to the goal, by the shorter way round.
pub fn nudged(from: Bearing, goal: Bearing) -> Bearing {
  claim gap(result, goal) == max(gap(from, goal) - 1, 0)

  if from == goal { return from }
  next = if from == full_circle - 1 { 0 } else { from + 1 }
  previous = if from == 0 { full_circle - 1 } else { from - 1 }
  if gap(next, goal) < gap(from, goal) { next } else { previous }
}

pub table name(bearing: Bearing) -> Str {
  225..=674   => "south-east"
  675..=1124  => "south"
  1125..=1574 => "south-west"
  1575..=2024 => "west"
  2025..=2474 => "north-west"
  2475..=2924 => "north"
  2925..=3374 => "north-east"
  else        => "east"
}

expect of_angle(-tau / 4.0) == 2700 and name(2700) == "north"
expect gap(3590, 10) == 20 and nudged(0, 3000) == 3599

test "each bearing survives being an angle, and is named for the nearest point of the compass" {
  points = [
    "east", "south-east", "south", "south-west", "west", "north-west", "north", "north-east",
  ]
  for bearing in 0..3600 {
    expect of_angle(to_angle(bearing)) == bearing
    expect name(bearing) == points[(bearing + 225) / 450 % 8]
  }
}
