// Turns the caller's numbers into whole units.

import ./layers { Layer }

// The greatest total at any sample comes to just under 2^30 units, at most. That's far finer than
// any screen, and keeps a step's sum of weight * slope inside an Int.
const total_bits = 30

// Returns e, where one unit is 2^e. A power of two leaves counts, halves and quarters exact.
pub fn exponent_for(rows: [List<F64>], samples: Size) -> Int {
  var highest = 0.0
  for row in rows {
    for value in row { highest = max(highest, value) }
  }

  // The values are brought below 1 before they're added, since their plain sum could overflow.
  (_, coarse) = highest.frexp()
  var tallest = 0.0
  for sample in 0..samples {
    tallest = max(tallest, rows.sum(row => row[sample].ldexp(-coarse)))
  }

  (_, fine) = tallest.frexp()
  coarse + fine - total_bits
}

// Makes a layer for each row. The values have to be finite, and not negative.
pub fn to_layers(rows: [List<F64>], exponent: Int) -> List<Layer> {
  claim result.size == rows.size and every at, layer in result { layer.series == [at] }

  List.filled_by(rows.size, at => Layer {
    series: [at],
    thickness: rows[at].map(value => to_units(value, exponent)),
  })
}

fn to_units(value: F64, exponent: Int) -> Size {
  value.ldexp(-exponent).round().to_int(0, 1 << total_bits)
    else panic("a value is at most the greatest total")
}
