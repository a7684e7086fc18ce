// The samples are 10 apart.
fn band(top: [F64], bottom: [F64]) -> Outline {
  Outline { xs: List.filled_by(top.size, at => 10.0 * F64(at)), top, bottom }
}

fn corner(outline: Outline, width: F64, height: F64) -> (F64, F64)? {
  place(outline, Extent { width, height }).map(box => (box.x, box.y))
}

test "a label in an even band is centered, and may fill it" {
  strip = band([2.0, 2.0, 2.0, 2.0], [10.0, 10.0, 10.0, 10.0])
  expect corner(strip, 6.0, 4.0) == (12.0, 4.0)
  expect corner(strip, 0.0, 0.0) == (15.0, 6.0)
  expect corner(strip, 30.0, 8.0) == (0.0, 2.0)
  expect corner(strip, 30.1, 1.0) is none and corner(strip, 1.0, 8.1) is none
}

test "a label that only fits with neither side at a sample is still placed" {
  diamond = band([10.0, 0.0, 10.0, 10.0], [10.0, 20.0, 10.0, 10.0])
  expect corner(diamond, 10.0, 10.0) == (5.0, 5.0)
}

test "of two places with equal room, a label takes the one nearer the middle" {
  level = List.filled(8, 0.0)
  bulges = [1.0, 9.0, 1.0, 1.0, 1.0, 9.0, 1.0, 1.0]
  expect corner(band(level, bulges), 5.0, 7.0) == (47.5, 0.0)
  expect corner(band(level, bulges.reversed()), 5.0, 7.0) == (17.5, 0.0)
}

test "a thick band may be too steep for a label" {
  expect corner(band([0.0, 100.0], [20.0, 120.0]), 5.0, 1.0) is none
}

test "rounding doesn't cost a label its place at the right end" {
  wedge = Outline { xs: [0.0, 0.9], top: [10.0, 0.0], bottom: [10.0, 20.0] }
  expect (0.9 - 0.3) + 0.3 > 0.9
  expect corner(wedge, 0.3, 13.0) is not none
}

type Step = Int where 0 <= it < 7

test "a label is placed if its band contains it along a level step" (
  samples: [(u8, u8); 8],
  step: Step,
  across: u8,
) {
  // Sevenths and tenths make sure that there's rounding.
  var levels = samples.map(((top, thickness)) => (F64(top) / 10.0, F64(thickness) / 10.0))
  levels[step + 1] = levels[step]
  outline = Outline {
    xs: List.filled_by(8, at => 300.0 * F64(at) / 7.0),
    top: levels.map(level => level.0),
    bottom: levels.map(level => level.0 + level.1),
  }

  (y, height) = levels[step]
  box = Rect { x: outline.xs[step], y, width: F64(across) / 10.0, height }
  expect outline.contains(box)
  expect (corner(outline, box.width, box.height) is not none) == levels.any(level => level.1 > 0.0)
}

// The most room at any of the places that are a quarter apart, by looking at each such point under
// the label. The samples are among those points.
fn room_by_scanning(outline: Outline, quarters: Int) -> F64 {
  points = 40 * (outline.xs.size - 1) + 1
  top = List.filled_by(points, at => blend(outline.top, at))
  bottom = List.filled_by(points, at => blend(outline.bottom, at))

  var most = -F64.infinity()
  for left in 0..points - quarters {
    var ceiling = top[left], floor = bottom[left]
    for at in left..=left + quarters {
      (ceiling, floor) = (max(ceiling, top[at]), min(floor, bottom[at]))
    }

    most = max(most, floor - ceiling)
  }

  most
}

fn blend(edge: [F64], quarter: Int) -> F64 {
  (sample, past) = (quarter / 40, F64(quarter % 40))
  if past == 0.0 {
    edge[sample]
  } else {
    (edge[sample] * (40.0 - past) + edge[sample + 1] * past) / 40.0
  }
}

test "a label is placed wherever a scan finds room" (samples: [(u8, u8); 8], quarters: u8) {
  outline = band(samples.map(s => F64(s.0) / 4.0), samples.map(s => F64(s.0) / 4.0 + F64(s.1)))
  width = F64(quarters) / 4.0
  room = room_by_scanning(outline, quarters)
  if room > 1e-9 { expect corner(outline, width, room - 1e-9) is not none }

  // Over the eighth that the scan can miss by, the two edges can't move by as much as 5.
  expect corner(outline, width, max(room + 5.0, 0.0)) is none
}
