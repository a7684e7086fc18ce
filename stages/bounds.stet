// The bounds within which the proofs follow rounding errors. Only claims and proofs use them, and
// input outside them is drawn too.
//
// They have to change together. Those of ordinary input are chosen, and README.md gives them. The
// others follow from those, from `total_bits` in units.stet and from `limit` in powers.stet. The
// numbers that are left in powers.stet and in stages/proofs/ are worked out from these in turn.

// Ordinary input.

pub const most_series = 10_000

// The highest value in the whole chart is from the one to the other.
pub const least_peak = 1e-9
pub const greatest_value = 1e18

pub spec fn is_ordinary_height(height: F64) -> Bool { 1e-9 <= height <= 1e9 }

pub const least_scale = 1e-24  // If the caller gives one.

// What follows from that.

// An ordinary stream is at least this many units thick. Its greatest total is 2^29 units or more,
// which is 536,870,912, and this leaves room for each series to lose half a unit in rounding. Half
// a unit is then under a billionth of the stream, which is the error that README.md allows.
pub const least_span = 536_000_000

// The power of two that an ordinary stream's unit is. The greatest total is at least least_peak and
// at most most_series times greatest_value, so it's between 2^-30 and 2^76, with some to spare. The
// unit is 2^30 times smaller.
pub spec fn is_ordinary_exponent(exponent: Int) -> Bool { -60 <= exponent <= 46 }

// This range holds the powers of two that the proofs use, which are from 2^-96 to 2^96. That's
// enough to get from any ordinary unit to any ordinary height.
pub const least_power = 1e-29
pub const greatest_power = 1e29
