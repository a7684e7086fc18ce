import ./plain

fn order_of(layers: [Layer]) -> List<Int> { layers.flat_map(layer => layer.series) }

test "calm layers go in the middle, and restless ones on the outside" {
  layers = plain.layers_of([[1, 9, 1, 9], [5, 5, 5, 5], [0, 10, 0, 10], [4, 6, 4, 6], [3, 7, 3, 7]])
  expect order_of(calm_inside(layers, 3)) == [0, 3, 1, 4, 2]
}

test "one large change is less calm than several small ones that add up to more" {
  layers = plain.layers_of([[5, 9, 9, 9], [5, 7, 5, 7], [0, 9, 0, 9]])
  expect order_of(calm_inside(layers, 3)) == [0, 1, 2]
}

test "no layer starts between two that are calmer" (rows: [plain.Row; 6]) {
  squares = order_of(calm_inside(plain.layers_of(rows), 3)).map(at => {
    [0, 1, 2].sum(step => (Int(rows[at][step + 1]) - rows[at][step]).pow(2))
  })

  for k, own in squares {
    expect not (squares[..k].any(other => other < own) and squares[k..].any(other => other < own))
  }
}

test "thin layers gather on one side until they balance a thick one" {
  layers = plain.layers_of([[50, 50, 50, 50], [1, 2, 1, 2], [1, 3, 1, 3], [1, 4, 1, 4]])
  expect order_of(calm_inside(layers, 3)) == [3, 2, 1, 0]
}

test "swaps bring together two layers whose changes cancel out" {
  steady: plain.Row = [40, 40, 40, 40]
  var layers = plain.layers_of([[0, 20, 0, 20], steady, [20, 0, 20, 0], steady])
  improve(edit layers, 3)
  expect order_of(layers) == [1, 0, 2, 3]
}

test "a swap that gains nothing isn't made" {
  var layers = plain.layers_of([[0, 20, 0, 20], [40, 40, 40, 40], [20, 0, 20, 0]])
  improve(edit layers, 3)
  expect order_of(layers) == [0, 1, 2]
}

test "the order beats both starts, and no swap would improve it" (rows: List<plain.Row>) {
  given = plain.layers_of(rows.first_items(8))
  stack = settle(given, 3)
  expect stack.sorted_by(layer => layer.series) == given

  least = plain.wobble(stack)
  expect least <= plain.wobble(given) and least <= plain.wobble(calm_inside(given, 3))
  for k in 1..stack.size {
    var other = copy stack
    other.swap(k - 1, k)
    expect plain.wobble(other) >= least
  }
}

test "the caller's order is kept when the swaps can't match it" {
  given = plain.layers_of([[0, 1, 0, 0], [2, 0, 0, 0], [0, 0, 0, 0], [0, 7, 0, 0]])
  var from_calm = calm_inside(given, 3)
  improve(edit from_calm, 3)
  expect measure(from_calm, 3) > measure(given, 3)
  expect settle(given, 3) == given
}
