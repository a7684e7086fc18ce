// A diamond that's 20 wide and 20 high.
const diamond = Outline {
  xs: [0.0, 10.0, 20.0],
  top: [10.0, 0.0, 10.0],
  bottom: [10.0, 20.0, 10.0],
}

test "a box may touch the edges, but not cross one between samples" {
  square = Rect { x: 5.0, y: 5.0, width: 10.0, height: 10.0 }
  expect diamond.contains(square)

  nudge = each(-0.01, 0.01)
  expect not diamond.contains(Rect { ..square, x: 5.0 + nudge })
  expect not diamond.contains(Rect { ..square, y: 5.0 + nudge })
}

test "a box whose corners are inside may still be cut by a narrow place" {
  waist = Outline { xs: [0.0, 10.0, 20.0], top: [0.0, 9.0, 0.0], bottom: [20.0, 11.0, 20.0] }
  expect waist.contains(Rect { x: 0.0, y: 9.0, width: 20.0, height: 2.0 })
  expect not waist.contains(Rect { x: 0.0, y: each(8.9, 9.1), width: 20.0, height: 2.0 })
}

test "a box can't stick out of either end" {
  strip = Outline { xs: [0.0, 10.0], top: [0.0, 0.0], bottom: [5.0, 5.0] }
  expect not strip.contains(Rect {
    x: each(-0.1, 0.1, F64.nan()),
    y: 0.0,
    width: 10.0,
    height: 1.0,
  })
}

test "a box with a negative size isn't inside" {
  expect not diamond.contains(Rect { x: 10.0, y: 10.0, width: -1.0, height: 1.0 })
  expect not diamond.contains(Rect { x: 10.0, y: 10.0, width: 1.0, height: -1.0 })
}
