// How long things take. The rules count time in whole ticks, and concrete in whole units of one
// cubic meter.

pub const minute = 4
pub const hour = 60 * minute
pub const day = 24 * hour

// Concrete that's older than this has expired.
pub const working_life = 60 * minute

// A longer pause than this, between one unit and the next, leaves a seam.
pub const allowed_gap = 20 * minute

// A finished slab can be used after this long.
pub const curing_time = 2 * hour

pub const drum_units = 8
pub const ticks_per_unit = 6
pub const ticks_per_tile = minute

// A truck takes `loading_time` to get from its stall to the road, and has the plant's one loading
// bay to itself for `bay_time` of that.
pub const loading_time = 9 * minute
pub const bay_time = 4 * minute
pub const washing_time = 9 * minute

// The time of something that can't happen until a road is opened.
pub const indefinitely = 1_000_000_000_000

// The time of day, as in "07:05".
pub fn clock_text(tick: Int) -> Text {
  "{(tick % day / hour).zero_pad(2)}:{(tick % hour / minute).zero_pad(2)}"
}

expect clock_text(0) == "00:00"
expect clock_text(day + 7 * hour + 5 * minute + 3) == "07:05"
