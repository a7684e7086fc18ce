import ./plain

test "the measure is the least wobble that any baseline gives" (rows: List<plain.Row>) {
  layers = plain.layers_of(rows)
  expect measure(layers, 3) == plain.wobble(layers)
}

test "a lone layer doesn't wobble, since it can grow evenly on both sides" {
  expect measure(plain.layers_of([[2, 10, 0, 6]]), 3) == 0
}
