// Liquid is counted in whole nanolitres, so that sums are exact and even the smallest vessel loses
// a measurable amount each second. Simulated time is counted in seconds, and one tick is one
// second.

pub const millilitre = 1_000_000
pub const litre = 1_000 * millilitre

// No vessel holds more, and no more moves at once.
pub const max_litres = 5_000

pub type Volume = Int where 0 <= it <= max_litres * litre

pub const minute = 60
pub const hour = 60 * minute
pub const day = 24 * hour
