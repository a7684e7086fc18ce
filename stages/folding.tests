import ./plain

fn groups(peaks: [u8], thin_share: F64, max_bands: Int) -> List<List<Int>> {
  layers = plain.layers_of(peaks.map(n => [0, n, 0, 0]))
  rows = layers.map(layer => layer.thickness.map(units => F64(units)))
  fold(layers, rows, 4, thin_share, max_bands).map(layer => layer.series)
}

test "series under the share are folded, and one that's exactly at it isn't" {
  expect groups([24, 100, 25, 0, 1], 0.25, 9) == [[1], [2], [0, 3, 4]]
}

test "a lone thin series keeps its band" { expect groups([100, 1], 0.25, 9) == [[0], [1]] }

test "series of one size are never thin, however many there are" {
  expect groups(List.filled(300, each(u8(0), 7)), 1.0, 300).size == 300
}

test "a limit on bands folds the thinnest, and of equals the last" {
  expect groups([5, 9, 5, 5], 0.0, 4) == [[0], [1], [2], [3]]
  expect groups([5, 9, 5, 5], 0.0, 3) == [[0], [1], [2, 3]]
  expect groups([5, 9, 5, 5], 0.0, 1) == [[0, 1, 2, 3]]
}

type Limit = Int where 1 <= it <= 9

test "no folded series is thicker than one that's kept" (peaks: [u8; 8], limit: Limit, n: u8) {
  result = groups(peaks, F64(n) / 255.0, limit)
  expect result.size <= limit

  shared = result[result.size - 1]
  if shared.size == 1 { return }
  for kept in result[..result.size - 1] {
    expect kept.size == 1 and shared.all(at => peaks[at] <= peaks[kept[0]])
  }
}
