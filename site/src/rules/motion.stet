import ./vector { Vector }

// How a patch of water, or a hull that floats on it, is moving at one instant.
pub data Motion {
  heave: F64 = 0.0,          // Its height above a flat sea.
  rise: F64 = 0.0,           // How fast that height is growing, each second.
  tilt: Vector = Vector {},  // Its pitch and roll together, as a slope that points uphill.
}

pub Motion is vector
