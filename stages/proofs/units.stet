// Why a unit is about a billionth of the greatest total.

part of units

spec fn is_highest(highest: F64, rows: [List<F64>]) -> Bool {
  0.0 <= highest <= greatest_value
    and are_within(rows, highest)
    and (highest == 0.0 or any row in rows {
      any value in row { value == highest }
    })
}

spec fn column(rows: [List<F64>], sample: Int, shift: Exponent) -> [F64] {
  rows.map(row => (row.get(sample) else 0.0).ldexp(shift))
}

spec fn has_totals(rows: [List<F64>], samples: Int, shift: Exponent) -> Bool {
  every sample in 0..samples { 0.0 <= column(rows, sample, shift).sum() <= 20_000.0 }
}

spec fn is_greatest_total(tallest: F64, rows: [List<F64>], samples: Int, shift: Exponent) -> Bool {
  (every sample in 0..samples { column(rows, sample, shift).sum() <= tallest })
    and (tallest == 0.0
      or any sample in 0..samples { column(rows, sample, shift).sum() == tallest })
}

proof fn unit_is_fine(rows: [List<F64>], samples: Int, highest: F64, tallest: F64) {
  spec (coarse, fine) = (highest.frexp().1, tallest.frexp().1)

  require is_ordinary(rows, samples) and is_highest(highest, rows)
  require if has_totals(rows, samples, -coarse) {
    is_greatest_total(tallest, rows, samples, -coarse)
  }

  claim is_ordinary_exponent(coarse + fine - total_bits)
    and is_fine_enough(rows, samples, coarse + fine - total_bits)

  powers.frexp_brackets(highest)
  prove every sample in 0..samples { is_small_column(column(rows, sample, -coarse)) } by {
    column_is_small(rows, samples, sample, highest)
  }

  prove every sample in 0..samples { bounds_its_items(column(rows, sample, -coarse)) } by {
    sum_is_bounded(column(rows, sample, -coarse))
  }

  prove has_totals(rows, samples, -coarse)
  prove every at, row in rows {
    every sample, value in row {
      if value == highest { tallest >= 0.49 }
    }
  } by {
    powers.ldexp_multiplies(value, -coarse)
    prove column(rows, sample, -coarse)[at] >= 0.49
  }

  prove every sample in 0..samples {
    if column(rows, sample, -coarse).sum() == tallest {
      fills(rows, sample, coarse + fine - total_bits)
    }
  } by {
    prove every rounded: Rounded {
      if is_rounding_of(rounded.layers, rows, coarse + fine - total_bits) {
        total_at(rounded.layers, sample) >= least_span
      }
    } by {
      tallest_fills(rounded.layers, rows, samples, sample, coarse, tallest)
    }
  }
}

spec fn is_small_column(xs: [F64]) -> Bool {
  xs.size <= most_series and every x in xs { 0.0 <= x <= 1.1 }
}

proof fn column_is_small(rows: [List<F64>], samples: Int, sample: Int, highest: F64) {
  require is_ordinary(rows, samples)
    and is_highest(highest, rows)
    and highest >= least_peak
    and 0 <= sample < samples
  claim is_small_column(column(rows, sample, -highest.frexp().1))

  spec shift = -highest.frexp().1
  powers.frexp_brackets(highest)
  prove every row in rows { 0.0 <= row[sample].ldexp(shift) <= 1.1 } by {
    powers.ldexp_multiplies(row[sample], shift)
    prove 0.0 <= row[sample] * two_to(shift) <= highest * two_to(shift)
  }
}

spec fn bounds_its_items(xs: [F64]) -> Bool {
  xs.size <= most_series
    and 0.0 <= xs.sum() <= 2.0 * F64(xs.size)
    and every x in xs { x <= xs.sum() }
}

proof fn sum_is_bounded(xs: [F64]) {
  require is_small_column(xs)
  claim bounds_its_items(xs)

  if xs.size > 0 { sum_is_bounded(xs[..xs.size - 1]) }
}

// The greatest total is about 2^29 units or more, and rounding each series takes little from that.
proof fn tallest_fills(
  layers: [Layer],
  rows: [List<F64>],
  samples: Int,
  sample: Int,
  coarse: Int,
  tallest: F64,
) {
  spec fine = tallest.frexp().1

  require -29 <= coarse <= 60 and 0.49 <= tallest <= 20_000.0 and -1 <= fine <= 15
  require is_ordinary(rows, samples) and 0 <= sample < samples
  require is_rounding_of(layers, rows, coarse + fine - total_bits)
  require column(rows, sample, -coarse).sum() == tallest
    and is_small_column(column(rows, sample, -coarse))

  claim total_at(layers, sample) >= least_span

  spec (xs, counts) = (column(rows, sample, -coarse), layers.map(layer => layer.at(sample)))
  spec rate = two_to(total_bits - fine)
  prove every at in 0..rows.size { is_close(counts[at], xs[at], rate) } by {
    scaled_twice(counts[at], rows[at][sample], -coarse, total_bits - fine)
  }

  errors_add_up(counts, xs, rate)
  fills_half_the_bits(tallest)
  prove F64(counts.sum()) >= 536_100_000.0
}

proof fn fills_half_the_bits(tallest: F64) {
  require 0.49 <= tallest <= 20_000.0
  claim 536_800_000.0 <= tallest * two_to(total_bits - tallest.frexp().1) <= 1.1e9

  powers.frexp_brackets(tallest)
  powers.powers_add(-tallest.frexp().1, total_bits)
}

proof fn scaled_twice(count: Int, value: F64, first: Int, second: Int) {
  require -60 <= first <= 29 and 15 <= second <= 31 and 0.0 <= value <= greatest_value
  require is_nearest(count, value, -(first + second)) and value.ldexp(first) <= 1.1
  claim is_close(count, value.ldexp(first), two_to(second))

  powers.ldexp_multiplies(value, first)
  powers.ldexp_multiplies(value, first + second)
  powers.powers_add(first, second)
}

// A count of units stands for a value, at so many units for a value of 1.
pub spec fn is_close(count: Int, value: F64, rate: F64) -> Bool {
  0 <= count <= 1 << total_bits
    and 0.0 <= value <= greatest_value
    and (F64(count) - value * rate).abs() <= 0.501
}

pub proof fn errors_add_up(counts: [Int], values: [F64], rate: F64) {
  require counts.size == values.size
    and counts.size <= most_series
    and least_power <= rate <= greatest_power
  require every at, count in counts { is_close(count, values[at], rate) }

  claim is_close_sum(counts.sum(), values.sum(), rate, counts.size)

  if counts.size > 0 {
    spec last = counts.size - 1
    errors_add_up(counts[..last], values[..last], rate)
    one_more(counts[..last].sum(), values[..last].sum(), counts[last], values[last], rate, last)
  }
}

pub spec fn is_close_sum(count: Int, value: F64, rate: F64, items: Int) -> Bool {
  0 <= items <= most_series
    and 0 <= count <= items << total_bits
    and 0.0 <= value <= 2e18 * F64(items)
    and (F64(count) - value * rate).abs() <= 0.52 * F64(items)
}

proof fn one_more(count: Int, value: F64, next_count: Int, next_value: F64, rate: F64, items: Int) {
  require items < most_series and least_power <= rate <= greatest_power
  require is_close_sum(count, value, rate, items) and is_close(next_count, next_value, rate)
  claim is_close_sum(count + next_count, value + next_value, rate, items + 1)
}
