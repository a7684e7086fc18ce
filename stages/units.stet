// Turns the caller's numbers into whole units.

import ./layers { Layer }

// The greatest total at any sample comes to just under 2^30 units, at most. That's far finer than
// any screen, and keeps a step's sum of weight * slope inside an Int.
const total_bits = 30

// One unit is 2 to this power, which leaves counts, halves and quarters exact. It's the sum of two
// floats' exponents, less total_bits.
pub type Exponent = Int where -2300 <= it <= 2300

pub fn exponent_for(rows: [List<F64>], samples: Size) -> Exponent {
  var highest = 0.0
  for row in rows {
    for value in row { highest = max(highest, value) }
  }

  // The values are brought below 1 before they're added, since their plain sum could overflow.
  (_, coarse) = highest.frexp()
  var tallest = 0.0
  for sample in 0..samples {
    tallest = max(tallest, rows.sum(row => row[sample].ldexp(-coarse)))
  }

  (_, fine) = tallest.frexp()
  coarse + fine - total_bits
}

// Makes a layer for each row. The values have to be finite, and not negative.
pub fn to_layers(rows: [List<F64>], exponent: Exponent) -> List<Layer> {
  claim result.size == rows.size and every at, layer in result { layer.series == [at] }
  claim is_rounding_of(result, rows, exponent)

  List.filled_by(rows.size, at => Layer {
    series: [at],
    thickness: rows[at].map(value => to_units(value, exponent)),
  })
}

fn to_units(value: F64, exponent: Exponent) -> Size {
  claim is_nearest(result, value, exponent)

  nearest(value.ldexp(-exponent))
}

fn nearest(units: F64) -> Size {
  claim result <= 1 << total_bits and (F64(result) - units).abs() <= 0.5001

  units.round().to_int(0, 1 << total_bits) else panic("a value is at most the greatest total")
}

// There's a layer for each row, which holds each of its values to the nearest unit.
pub spec fn is_rounding_of(layers: [Layer], rows: [List<F64>], exponent: Exponent) -> Bool {
  layers.size == rows.size and every at, row in rows {
    every sample, value in row { is_nearest(layers[at].at(sample), value, exponent) }
  }
}

spec fn is_nearest(units: Int, value: F64, exponent: Exponent) -> Bool {
  0 <= units <= 1 << total_bits and (F64(units) - value.ldexp(-exponent)).abs() <= 0.5001
}
