fn units(rows: [List<F64>]) -> List<List<Size>> {
  to_layers(rows, exponent_for(rows, rows[0].size)).map(layer => layer.thickness)
}

test "whole numbers aren't rounded while their total is under a billion" {
  expect units([[999_999_997.0, 0.0], [3.0, 1.0]]) == [[999_999_997, 0], [3, 1]]
}

test "the largest and smallest floats get as many units as any others" {
  (huge, tiny) = (F64.max_value(), F64.from_bits(1))
  expect units([[huge], [huge]]) == [[1 << 29], [1 << 29]]
  expect units([[tiny], [tiny]]) == [[1 << 28], [1 << 28]]
}
