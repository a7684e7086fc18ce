// Drawing at a scale that the caller gives.

import streamgraph { Extent, Options, Series, lay_out }
import ./helpers {
  Level, Limit, Percent, abc, arrangement, canvas, edges, named, names, scaled, sized, steady,
  whale_and_minnows, zeros, zooms,
}

const crossing: List<Series> = [named("A", [3.0, 1.0]), named("B", [1.0, 3.0])]

test "at a given scale, twice the value is twice as thick" {
  expect edges(scaled(steady([1.0]), 20.0)) == [[40.0, 40.0], [60.0, 60.0]]
  expect edges(scaled(steady([2.0]), 20.0)) == [[30.0, 30.0], [70.0, 70.0]]
}

test "a stream that drifts is centered by its highest and lowest points" {
  layout = scaled(crossing, 10.0)
  expect names(layout) == "B A"
  expect edges(layout) == [[35.0, 25.0], [45.0, 55.0], [75.0, 65.0]]

  full = lay_out(crossing, canvas)
  expect names(full) == "B A" and full.scale == 20.0
  expect edges(full) == [[20.0, 0.0], [40.0, 60.0], [100.0, 80.0]]
  expect scaled(crossing, 20.0) == full
}

test "a given scale leaves the order and both wobbles as they were" {
  (layout, full) = (scaled(abc + [zeros("D")], 5.0), lay_out(abc + [zeros("D")], canvas))
  expect names(layout) == "A C B D"
  expect edges(layout)
    == [[20.0, 30.921], [45.0, 35.921], [50.0, 60.921], [80.0, 65.921], [80.0, 65.921]]
  expect (layout.wobble.to_fixed(4), layout.wobble_as_given.to_fixed(4)) == ("0.0201", "0.1841")
  expect (layout.wobble, layout.wobble_as_given) == (full.wobble, full.wobble_as_given)
}

test "the shared band is drawn at the given scale" {
  layout = scaled(whale_and_minnows(), 0.5)
  expect names(layout) == "Other A"
  expect edges(layout) == [[25.0, 25.0], [27.0, 27.0], [75.0, 75.0]]
}

test "the given scale is reported even if every value is zero" {
  layout = scaled([zeros("A"), zeros("B")], each(7.0, F64.from_bits(1), F64.max_value()))
  expect edges(layout) == [[50.0, 50.0], [50.0, 50.0], [50.0, 50.0]]
  expect layout.bands.all(band => band.anchor() is none)
}

test "a smaller scale only shrinks the picture toward the middle, and a larger one is refused" (
  rows: [[Level; 5]; 6],
  eighths: Level,
  max_bands: Limit?,
  percent: Percent,
) {
  series = rows.map(row => named("any", row.map(level => F64(level) / 10.0)))
  options = Options { ..zooms, thin_share: F64(eighths) / 8.0, max_bands }
  full = lay_out(series, canvas, options)
  expect scaled(series, full.scale, options) == full

  share = F64(percent) / 100.0
  layout = scaled(series, share * full.scale, options)
  expect arrangement(layout) == arrangement(full)
  for k, band in layout.bands {
    for at, corner in band.outline.polygon() {
      was = full.bands[k].outline.polygon()[at]
      expect corner.x == was.x and corner.y.is_near(50.0 + share * (was.y - 50.0), 1e-12)
    }
  }

  if series.any(given => given.values.any(value => value > 0.0)) {
    larger = Options { ..options, scale: full.scale * each(1.0000001, 1.0 + share) }
    expect lay_out(series, canvas, larger) fails :scale_too_large
  }
}

test "charts on one scale show equal values equally thick, whatever else they hold" (
  cents: [u8; 4],
  few: [[u8; 4]; 1],
  many: [[u16; 4]; 5],
) {
  common = named("common", cents.map(n => F64(n) / 100.0))
  options = Options { thin_share: 0.0 }
  charts = [
    (few.map(row => named("few", row.map(n => F64(n) / 100.0))) + [common], sized(300.0, 100.0)),
    (many.map(row => named("many", row.map(n => F64(n) / 100.0))) + [common], sized(40.0, 250.0)),
  ]

  scales = charts.map(((series, size)) => lay_out(series, size, options).scale)
  thickness = charts.map(((series, size)) => {
    bands = scaled(series, min(scales[0], scales[1]), options, size).bands
    band = bands.first_where(other => other.name == "common") else panic("nothing is folded")
    List.filled_by(4, at => band.outline.bottom[at] - band.outline.top[at])
  })

  for at in 0..4 {
    expect thickness[0][at].is_near(thickness[1][at], 1e-9 * (100.0 + 250.0))
  }
}

// Which scales are too large.

test "a scale is refused if the stream would leave the canvas, if only by its drift" {
  // Each sample's total would fit at a scale of 25.
  scale = each(20.000001, 25.0, 1000.0, F64.max_value())
  expect lay_out(crossing, canvas, Options { scale }) fails :scale_too_large
}

test "a stream that should just fit isn't refused because its values were rounded up" {
  size = sized(300.0, 70.0)
  expect lay_out(steady([0.7]), size).scale < 100.0
  expect edges(scaled(steady([0.7]), 100.0, size: size)) == [[0.0, 0.0], [70.0, 70.0]]
}

// The roundings all add up, so a band may be out by more than its own share of them.
fn expect_just_fits(series: [Series], total: F64) {
  options = Options { thin_share: 0.0 }
  scale = canvas.height / total
  layout = lay_out(series, canvas, Options { ..options, scale })
  expect layout.scale == scale

  rounding = 1e-9 * F64(series.size + series[0].values.size) * canvas.height
  for band in layout.bands {
    for at, value in series[band.series[0]].values {
      (top, bottom) = (band.outline.top[at], band.outline.bottom[at])
      expect 0.0 <= top and bottom <= canvas.height
      expect (bottom - top).is_near(value * scale, rounding)
    }
  }
}

test "steady series fit at the canvas's height over their total" (first: u16, tenths: List<u16>) {
  values = [F64(first) / 10.0 + 0.1].list() + tenths.map(n => F64(n) / 10.0)
  expect_just_fits(steady(values), values.sum())
  expect_just_fits(steady(List.filled(60, values[0])), 60.0 * values[0])
}

test "a lone series fits at the canvas's height over its peak" (cycle: [Percent; 3]) {
  values = List.filled_by(each(3, 300), at => F64(cycle[at % 3]) / 100.0)
  expect_just_fits([named("lone", values)], values.max() else panic("it has values"))
}

test "no more is allowed for rounding than a millionth, or for series of zeros" {
  long = [named("long", List.filled(5000, 1.0))]
  expect lay_out(long, canvas, Options { scale: 100.00009 }).scale == 100.00009
  expect lay_out(long, canvas, Options { scale: 100.00011 }) fails :scale_too_large

  series = steady([1.0]) + List.filled(each(0, 50), zeros("empty"))
  expect lay_out(series, canvas, Options { scale: 100.00000029 }).scale == 100.00000029
  expect lay_out(series, canvas, Options { scale: 100.00000031 }) fails :scale_too_large
}

test "a blank series that isn't all zeros adds to what's allowed for rounding" {
  series = steady([1.0, 1e-12])
  expect lay_out(series, canvas, Options { scale: 100.00000039 }).scale == 100.00000039
  expect lay_out(series, canvas, Options { scale: 100.00000041 }) fails :scale_too_large
}

// The largest and smallest floats.

test "any floats at any scale are drawn to it, unless it's larger than the one that fills" (
  rows: [[F64; 3]; 2],
  size: Extent,
  scale: F64,
) {
  series = rows.map(row => named("any", row.map(value => value.abs())))
  canvas_size = sized(size.width.abs(), size.height.abs())
  full = lay_out(series, canvas_size) catch _ { return }
  expect scaled(series, full.scale, size: canvas_size) == full

  for less in [scale.abs(), full.scale.nextafter(0.0), full.scale / 3.0] {
    if 0.0 < less <= full.scale {
      expect arrangement(scaled(series, less, size: canvas_size)) == arrangement(full)
    }
  }
}

test "a given scale draws on the largest and smallest canvases" {
  length = each(F64.smallest_normal(), F64.max_value())
  size = sized(length, length)
  series = [named("wedge", [length, length / 2.0, 0.0]), named("sliver", [0.0, length / 7.0, 0.0])]
  full = lay_out(series, size)
  expect scaled(series, full.scale, size: size) == full
  expect arrangement(scaled(series, full.scale / 3.0, size: size)) == arrangement(full)
  expect lay_out(series, size, Options { scale: 2.0 * full.scale }) fails :scale_too_large
}

test "a given scale draws values for which no float holds the scale that fills" {
  dust = [named("dust", [1e-320, 0.0])]
  expect edges(scaled(dust, each(1.0, F64.max_value()))) == [[50.0, 50.0], [50.0, 50.0]]

  (giants, size) = (steady([F64.max_value(), F64.max_value()]), sized(300.0, 1.0))
  expect lay_out(giants, size) fails :out_of_scale
  expect edges(scaled(giants, (1.0).ldexp(-1026), size: size))
    == [[0.25, 0.25], [0.5, 0.5], [0.75, 0.75]]
  expect lay_out(giants, size, Options { scale: each(1e-308, 1.0) }) fails :scale_too_large
}
