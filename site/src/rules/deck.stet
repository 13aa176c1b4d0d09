// The canoe's measurements, from its middle. x runs toward the bows, and y to starboard.
import ./vector { xy }

// The corner of the railed deck where the passengers ride.
pub const rail = xy(150.0, 76.0)

// The corner of the box that a dive is measured from. It holds all of the canoe but its prows.
pub const side = xy(240.0, 172.0)

pub const height = 32.0
