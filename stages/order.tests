import ./plain

fn order_of(layers: [Layer]) -> List<Int> { layers.flat_map(layer => layer.series) }

test "calm layers go in the middle, and restless ones on the outside" {
  layers = plain.layers_of([[1, 9, 1, 9], [5, 5, 5, 5], [0, 10, 0, 10], [4, 6, 4, 6], [3, 7, 3, 7]])
  expect order_of(calm_inside(layers, 3)) == [0, 3, 1, 4, 2]
}

test "thin layers gather on one side until they balance a thick one" {
  layers = plain.layers_of([[50, 50, 50, 50], [1, 2, 1, 2], [1, 3, 1, 3], [1, 4, 1, 4]])
  expect order_of(calm_inside(layers, 3)) == [3, 2, 1, 0]
}
