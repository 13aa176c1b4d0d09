// The voyage moves in fixed ticks, so that it plays the same at any frame rate.
pub const ticks_per_second = 60
pub const tick_seconds = 1.0 / F64(ticks_per_second)

pub fn seconds(ticks: Int) -> F64 { F64(ticks) * tick_seconds }
