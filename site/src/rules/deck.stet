// The canoe's measurements, from its middle. x runs toward the bows, and y to starboard.
import ./vector { xy }

// The corner of the railed deck where the passengers ride.
pub const rail = xy(150.0, 76.0)

// The corner of the whole canoe, beyond which is open water.
pub const side = xy(240.0, 172.0)

pub const height = 32.0
