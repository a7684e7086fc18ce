// The outlines of a stream that fills its canvas.

import random
import streamgraph { Extent, Options, Series, lay_out }
import ./helpers { canvas, expect_rules, named, sized }

test "a lone series swells evenly about the middle of the canvas" {
  layout = lay_out([named("rain", [2.0, 4.0, 0.0])], canvas)
  expect layout.scale == 25.0
  expect layout.bands[0].name == "rain"
  expect layout.bands[0].outline.polygon().map(corner => (corner.x, corner.y))
    == [(0.0, 25.0), (150.0, 0.0), (300.0, 50.0), (300.0, 50.0), (150.0, 100.0), (0.0, 75.0)]
}

test "series that are all zero make a line across the middle" {
  series = [named("a", [0.0, 0.0]), named("b", [-0.0, 0.0])]
  layout = lay_out(series, canvas)
  expect_rules(series, canvas, layout)
  expect layout.bands.all(band => band.outline.top == [50.0, 50.0])
  expect layout.scale == 1.0
}

test "ordinary series keep the rules, and fill the canvas" (first: [u8; 5], rest: List<[u8; 5]>) {
  var series = [named("first", first.map(n => F64(n) / 10.0 + 0.1))].list()
  for row in rest { series.push(named("another", row.map(n => F64(n) / 10.0))) }

  expect_rules(series, canvas, lay_out(series, canvas))
}

test "dozens of long series keep the rules" {
  var rng = random.new(1), series = List<Series>()
  for rank in 0..60 {
    var level = 0.0, values = List<F64>()
    for _ in 0..1000 {
      level = max(0.0, level + rng.normal())
      values.push(level * 0.92.powi(rank))
    }

    series.push(named("walk", values))
  }

  size = sized(1600.0, 900.0)
  layout = lay_out(series, size)
  expect_rules(series, size, layout)
  expect layout.bands.count(band => band.is_shared()) == 1
  expect layout.bands.count(band => band.label is not none) >= 12
  expect layout.wobble < 0.9 * layout.wobble_as_given

  flexible = series.map(walk => {
    Series { ..walk, more_shapes: [sized(22.0, 16.0)], short_forms: [sized(12.0, 8.0)] }
  })

  fitted = lay_out(flexible, size, Options { min_zoom: 0.6, max_zoom: 3.0 })
  expect_rules(flexible, size, fitted)
  expect fitted.bands.count(band => band.label is not none)
    > layout.bands.count(band => band.label is not none)
}

// Extreme input.

test "any floats at all are refused, or else keep the rules" (rows: List<[F64; 3]>, size: Extent) {
  series = rows.map(row => named("any", row.map(value => value.abs())))
  layout = lay_out(series, size) catch _ { return }
  expect_rules(series, size, layout)
}

// These give the largest sums inside, since the total is a hair under a power of two.
test "series may swing between nothing and the whole stream in one step" {
  share = each(1.0, 1.0 / 3.0) * (1.0 - 1e-12)
  series = List.filled_by(3, _ => named("swing", [each(0.0, share), each(0.0, share)]))
  expect_rules(series, canvas, lay_out(series, canvas, Options { thin_share: 0.0 }))
}

// There are more series than the proofs cover, and each is rounded up by almost half a unit, which
// carries the total past 2^30 units.
test "a crowd of specks may be rounded up beside a swinging stream" {
  speck = named("speck", [0.5001, 0.5001, 0.0])
  nearly_all = F64((1 << 30) - 10_003)
  series = [named("a", [nearly_all, 0.0, nearly_all]), named("b", [0.0, nearly_all, 0.0])].list()
    + List.filled(20_000, speck)
  layout = lay_out(series, canvas)
  expect_rules(series, canvas, layout)
  expect layout.bands.size == 3
}

test "huge and tiny values are drawn" {
  value = each(F64.max_value(), 1e-300)
  series = [named("a", [value, value / 3.0]), named("b", [value, 0.0])]
  expect_rules(series, canvas, lay_out(series, canvas))
}

test "the largest and smallest canvases are drawn on" {
  length = each(F64.smallest_normal(), F64.max_value())
  size = sized(length, length)
  label = sized(length / 4.0, length / 4.0)
  series = [Series { name: "wedge", values: [length, length / 2.0, 0.0], label }]
  layout = lay_out(series, size)
  expect_rules(series, size, layout)
  expect layout.bands[0].label is not none
}
