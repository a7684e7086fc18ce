// Turns the caller's numbers into whole units.

part proofs/units

import ./bounds {
  greatest_power, greatest_value, is_ordinary_exponent, least_peak, least_power, least_span,
  most_series,
}
import ./layers { Layer, total_at }
import ./powers { two_to }

// The greatest total at any sample comes to just under 2^30 units, at most. That's far finer than
// any screen, and keeps a step's sum of weight * slope inside an Int. bounds.stet depends on it.
const total_bits = 30

// One unit is 2 to this power, which leaves counts, halves and quarters exact. It's the sum of two
// floats' exponents, less total_bits.
pub type Exponent = Int where -2300 <= it <= 2300

pub fn exponent_for(rows: [List<F64>], samples: Size) -> Exponent {
  claim result == exponent_of(rows, samples)
  claim if is_ordinary(rows, samples) {
    is_ordinary_exponent(result) and is_fine_enough(rows, samples, result)
  }

  // The values are brought below 1 before they're added, since their plain sum could overflow.
  highest = highest_value(rows)
  (_, coarse) = highest.frexp()
  tallest = greatest_total(rows, samples, -coarse)
  (_, fine) = tallest.frexp()
  proof if is_ordinary(rows, samples) { unit_is_fine(rows, samples, highest, tallest) }
  coarse + fine - total_bits
}

fn highest_value(rows: [List<F64>]) -> F64 {
  claim identical(result, highest_of(rows))
  claim if are_within(rows, greatest_value) { is_highest(result, rows) }

  var highest = 0.0
  for row in rows {
    for value in row { highest = max(highest, value) }
  }

  highest
}

// The greatest total at any sample, with each value multiplied by 2^shift.
fn greatest_total(rows: [List<F64>], samples: Size, shift: Exponent) -> F64 {
  claim identical(result, greatest_total_of(rows, samples, shift))
  claim if has_totals(rows, samples, shift) { is_greatest_total(result, rows, samples, shift) }

  var tallest = 0.0
  for sample in 0..samples {
    total = rows.sum(row => row[sample].ldexp(shift))
    prove identical(total, column(rows, sample, shift).sum())
    tallest = max(tallest, total)
  }

  tallest
}

// Makes a layer for each row. The values have to be finite, and not negative.
pub fn to_layers(rows: [List<F64>], exponent: Exponent) -> List<Layer> {
  claim result.size == rows.size and every at, layer in result { layer.series == [at] }
  claim is_rounding_of(result, rows, exponent)
  claim every at, layer in result {
    layer.thickness.size == rows[at].size and layer.is_empty_spec() == is_blank(rows[at], exponent)
  }

  List.filled_by(rows.size, at => Layer {
    series: [at],
    thickness: rows[at].map(value => to_units(value, exponent)),
  })
}

fn to_units(value: F64, exponent: Exponent) -> Size {
  claim is_nearest(result, value, exponent)
  claim (result == 0) == is_too_small(value, exponent)

  proof if value == 0.0 { powers.zero_stays_zero(value, -exponent) }
  nearest(value.ldexp(-exponent))
}

fn nearest(units: F64) -> Size {
  claim result <= 1 << total_bits and (F64(result) - units).abs() <= 0.5001
  claim (result == 0) == (units.round() == 0.0)

  units.round().to_int(0, 1 << total_bits) else panic("a value is at most the greatest total")
}

// The unit's exponent, for claims. It's defined for any input, so that they can all share one unit.
pub spec fn exponent_of(rows: [List<F64>], samples: Int) -> Exponent {
  opaque

  coarse = highest_of(rows).frexp().1
  coarse + greatest_total_of(rows, samples, -coarse).frexp().1 - total_bits
}

spec fn highest_of(rows: [List<F64>]) -> F64 {
  last = rows.last() else return 0.0
  greatest_of(highest_of(rows[..rows.size - 1]), last)
}

spec fn greatest_of(first: F64, others: [F64]) -> F64 {
  last = others.last() else return first
  max(greatest_of(first, others[..others.size - 1]), last)
}

spec fn greatest_total_of(rows: [List<F64>], samples: Int, shift: Exponent) -> F64 {
  if samples <= 0 { return 0.0 }
  max(greatest_total_of(rows, samples - 1, shift), column(rows, samples - 1, shift).sum())
}

// There's a layer for each row, which holds each of its values to the nearest unit.
pub spec fn is_rounding_of(layers: [Layer], rows: [List<F64>], exponent: Exponent) -> Bool {
  layers.size == rows.size and every at, row in rows {
    every sample, value in row { is_nearest(layers[at].at(sample), value, exponent) }
  }
}

spec fn is_nearest(units: Int, value: F64, exponent: Exponent) -> Bool {
  0 <= units <= 1 << total_bits and (F64(units) - value.ldexp(-exponent)).abs() <= 0.5001
}

pub spec fn is_blank(row: [F64], exponent: Exponent) -> Bool {
  every value in row { is_too_small(value, exponent) }
}

// The value is zero, or under half a unit, and so is rounded to nothing.
spec fn is_too_small(value: F64, exponent: Exponent) -> Bool {
  value == 0.0 or value.ldexp(-exponent).round() == 0.0
}

// The data for which rounding errors are bounded by proof. Other data is drawn too.
pub spec fn is_ordinary(rows: [List<F64>], samples: Int) -> Bool {
  rows.size <= most_series
    and (every row in rows { row.size == samples })
    and are_within(rows, greatest_value)
    and any row in rows {
      any value in row { value >= least_peak }
    }
}

spec fn are_within(rows: [List<F64>], limit: F64) -> Bool {
  every row in rows {
    every value in row { 0.0 <= value <= limit }
  }
}

// At some sample, the values come to about 2^29 units or more.
pub spec fn is_fine_enough(rows: [List<F64>], samples: Int, exponent: Exponent) -> Bool {
  any sample in 0..samples { fills(rows, sample, exponent) }
}

spec fn fills(rows: [List<F64>], sample: Int, exponent: Exponent) -> Bool {
  every rounded: Rounded {
    if is_rounding_of(rounded.layers, rows, exponent) {
      total_at(rounded.layers, sample) >= least_span
    }
  }
}

// Unlike a bare list, this needn't be shown to fit in memory, which takes the prover a long search.
spec data Rounded { layers: List<Layer> }
