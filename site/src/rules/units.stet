// The simulation works in meters, seconds, kilograms and newtons. Its time passes in ticks of one
// fixed length, so that a run never depends on the screen's frame rate.

pub const ticks_per_second = 40
pub const tick_seconds = 1.0 / ticks_per_second

// In meters a second.
pub const knot = 1852.0 / 3600.0

// The weight of one, in newtons.
pub const kilogram = 9.81

pub fn seconds(ticks: Int) -> F64 { F64(ticks) / ticks_per_second }
