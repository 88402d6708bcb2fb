// The reef moves in ticks, which are all the same length.

pub const ticks_per_second = 60
pub const tick_seconds: F32 = 1.0 / 60.0
