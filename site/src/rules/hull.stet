import ./motion { Motion }

// The hull is heavy, so each tick it takes up only this much of the water's motion. That lets it
// ride a slow roll, and only shiver in a chop.
const give = 0.07

// The share of the echo's swing that gets through to the hull.
pub const echo_share = 0.64

pub fn ride(hull: Motion, water: Motion) -> Motion { hull + (water - hull) * give }
