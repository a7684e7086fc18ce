import ./plain

test "a thick, steady layer stays nearly level while a thin one swells beside it" {
  edges = edges_of(plain.layers_of([[0, 20, 20, 0], [90, 90, 90, 90]]), 3)
  expect edges == [[0, -19, -19, 0], [0, 1, 1, 0], [90, 91, 91, 90]]
}

test "the baseline holds still where there's nothing to draw" {
  expect edges_of(plain.layers_of([[4, 0, 0, 0]]), 3) == [[0, 2, 2, 2], [4, 2, 2, 2]]
}

test "the baseline takes the best shift at every step" (rows: List<plain.Row>) {
  layers = plain.layers_of(rows)
  line = edges_of(layers, 3)[0]
  for step in 0..3 {
    shift = line[step + 1] - line[step]
    expect plain.step_wobble(layers, step, shift) == plain.least_step_wobble(layers, step)
  }
}
