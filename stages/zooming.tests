test "a label has no room at one part in 10,000 more than its zoom" (
  samples: [(u8, u8); 8],
  across: u8,
  down: u8,
) {
  // Sevenths and tenths make sure that there's rounding.
  outline = Outline {
    xs: List.filled_by(8, at => 300.0 * F64(at) / 7.0),
    top: samples.map(sample => F64(sample.0) / 10.0),
    bottom: samples.map(sample => F64(sample.0) / 10.0 + F64(sample.1) + 0.1),
  }

  size = Extent { width: F64(across), height: F64(down) / 10.0 }
  (least, greatest) = each((0.6, 3.0), (1.0, 1.1), (0.99999, 1.0), (1e-300, 1e308))
  found = largest(outline, size, least, greatest) else {
    expect at_zoom(outline, size, least) is none
    return
  }

  expect least <= found.zoom <= greatest and found == at_zoom(outline, size, found.zoom)
  if found.zoom < greatest {
    expect at_zoom(outline, size, min(1.0001 * found.zoom, greatest)) is none
  }
}
