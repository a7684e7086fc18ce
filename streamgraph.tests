import random
import ./tests/helpers {
  Level, Limit, Percent, abc, arrangement, canvas, edges, expect_rules, folded, named, names,
  scaled, sized, steady, summary, whale_and_minnows, zeros, zooms,
}

test "a restless series is moved out from between steady ones" {
  series = [
    named("a", [4.0, 4.0, 4.0]),
    named("restless", [0.0, 2.0, 0.0]),
    named("b", [4.0, 4.0, 4.0]),
  ]
  layout = lay_out(series, canvas)
  expect_rules(series, canvas, layout)
  expect layout.bands[1].name != "restless"

  // As given, the steady bands have 8/9 of the weight, and each moves by a tenth of the total.
  expect layout.wobble_as_given.is_near(0.1 * (8.0 / 9.0).sqrt(), 1e-9)
  expect layout.wobble.is_near(layout.wobble_as_given / 3.0, 1e-9)
}

test "calm bands stay in the middle when no order wobbles less" {
  // Series that rise and fall in proportion wobble the same in any order.
  series = [1.0, 2.0, 3.0, 4.0, 5.0].map(size => named("tide", [size, 3.0 * size, size]))
  layout = lay_out(series, canvas)
  expect layout.wobble == layout.wobble_as_given
  expect layout.bands.flat_map(band => band.series) == [3, 1, 0, 2, 4]
}

test "a lone series swells evenly about the middle of the canvas" {
  layout = lay_out([named("rain", [2.0, 4.0, 0.0])], canvas)
  expect layout.scale == 25.0
  expect layout.bands[0].name == "rain"
  expect layout.bands[0].outline.polygon().map(corner => (corner.x, corner.y))
    == [(0.0, 25.0), (150.0, 0.0), (300.0, 50.0), (300.0, 50.0), (150.0, 100.0), (0.0, 75.0)]
}

test "series that are all zero make a line across the middle" {
  series = [named("a", [0.0, 0.0]), named("b", [-0.0, 0.0])]
  layout = lay_out(series, canvas)
  expect_rules(series, canvas, layout)
  expect layout.bands.all(band => band.outline.top == [50.0, 50.0])
  expect layout.scale == 1.0
}

test "ordinary series keep the rules, and fill the canvas" (first: [u8; 5], rest: List<[u8; 5]>) {
  var series = [named("first", first.map(n => F64(n) / 10.0 + 0.1))].list()
  for row in rest { series.push(named("another", row.map(n => F64(n) / 10.0))) }

  expect_rules(series, canvas, lay_out(series, canvas))
}

test "any floats at all are refused, or else keep the rules" (rows: List<[F64; 3]>, size: Extent) {
  series = rows.map(row => named("any", row.map(value => value.abs())))
  layout = lay_out(series, size) catch _ { return }
  expect_rules(series, size, layout)
}

test "dozens of long series keep the rules" {
  var rng = random.new(1), series = List<Series>()
  for rank in 0..60 {
    var level = 0.0, values = List<F64>()
    for _ in 0..1000 {
      level = max(0.0, level + rng.normal())
      values.push(level * 0.92.powi(rank))
    }

    series.push(named("walk", values))
  }

  size = sized(1600.0, 900.0)
  layout = lay_out(series, size)
  expect_rules(series, size, layout)
  expect layout.bands.count(band => band.is_shared()) == 1
  expect layout.bands.count(band => band.label is not none) >= 12
  expect layout.wobble < 0.9 * layout.wobble_as_given

  flexible = series.map(walk => {
    Series { ..walk, more_shapes: [sized(22.0, 16.0)], short_forms: [sized(12.0, 8.0)] }
  })

  fitted = lay_out(flexible, size, Options { min_zoom: 0.6, max_zoom: 3.0 })
  expect_rules(flexible, size, fitted)
  expect fitted.bands.count(band => band.label is not none)
    > layout.bands.count(band => band.label is not none)
}

// These give the largest sums inside, since the total is a hair under a power of two.
test "series may swing between nothing and the whole stream in one step" {
  share = each(1.0, 1.0 / 3.0) * (1.0 - 1e-12)
  series = List.filled_by(3, _ => named("swing", [each(0.0, share), each(0.0, share)]))
  expect_rules(series, canvas, lay_out(series, canvas, Options { thin_share: 0.0 }))
}

// There are more series than the proofs cover, and each is rounded up by almost half a unit, which
// carries the total past 2^30 units.
test "a crowd of specks may be rounded up beside a swinging stream" {
  speck = named("speck", [0.5001, 0.5001, 0.0])
  nearly_all = F64((1 << 30) - 10_003)
  series = [named("a", [nearly_all, 0.0, nearly_all]), named("b", [0.0, nearly_all, 0.0])].list()
    + List.filled(20_000, speck)
  layout = lay_out(series, canvas)
  expect_rules(series, canvas, layout)
  expect layout.bands.size == 3
}

test "huge and tiny values are drawn" {
  value = each(F64.max_value(), 1e-300)
  series = [named("a", [value, value / 3.0]), named("b", [value, 0.0])]
  expect_rules(series, canvas, lay_out(series, canvas))
}

test "a shared band that isn't empty is ordered like any other" {
  series = abc + [zeros("D"), named("E", [0.1, 0.1])]
  expect summary(series, Options { max_bands: 4 }) == "B C Other A: 0.0250"
  expect folded(series, Options { max_bands: 4 }) == [3, 4]
}

test "the largest and smallest canvases are drawn on" {
  length = each(F64.smallest_normal(), F64.max_value())
  size = sized(length, length)
  label = sized(length / 4.0, length / 4.0)
  series = [Series { name: "wedge", values: [length, length / 2.0, 0.0], label }]
  layout = lay_out(series, size)
  expect_rules(series, size, layout)
  expect layout.bands[0].label is not none
}

fn anchor_of(values: [F64]) -> (F64, F64)? {
  anchor = try lay_out([Series { name: "unlabeled", values }], canvas).bands[0].anchor()
  (anchor.x.round_to(3), anchor.y.round_to(3))
}

test "an anchor is at the thickest sample that's nearest the middle, and then the left one" {
  expect anchor_of([0.0, 1.0, 0.0]) == (150.0, 50.0)
  expect anchor_of([1.0, 2.0, 2.0, 1.0]) == (100.0, 50.0)
  expect anchor_of([2.0, 1.0, 1.0, 2.0, 1.0]) == (225.0, 50.0)
  expect anchor_of([0.0, 0.0]) is none
}

test "for an anchor, thickness within a millionth of the most counts as equal" {
  expect anchor_of([0.0, 0.9999991, 1.0]) == (150.0, 50.0)
  expect anchor_of([0.0, 0.9999989, 1.0]) == (300.0, 50.0)
}

test "of two samples beside the middle, the anchor takes the left, however they're rounded" {
  half = each(1..=40)
  band = lay_out([named("block", List.filled(2 * half, 1.0))], canvas).bands[0]
  expect band.anchor()?.x == band.outline.xs[half - 1]
}

test "an empty band has no anchor" {
  bands = lay_out([named("speck", [0.0, 1e-15]), named("river", [1.0, 1.0])], canvas).bands
  expect bands.filter(band => band.anchor() is none).map(band => band.name) == ["speck"]
}

test "a band at the bottom of the tallest canvas has its anchor inside" {
  size = Extent { ..canvas, height: F64.max_value() }
  expect_rules(abc, size, lay_out(abc, size))
}

test "at a given scale, twice the value is twice as thick" {
  expect edges(scaled(steady([1.0]), 20.0)) == [[40.0, 40.0], [60.0, 60.0]]
  expect edges(scaled(steady([2.0]), 20.0)) == [[30.0, 30.0], [70.0, 70.0]]
}

const crossing: List<Series> = [named("A", [3.0, 1.0]), named("B", [1.0, 3.0])]

test "a stream that drifts is centered by its highest and lowest points" {
  layout = scaled(crossing, 10.0)
  expect names(layout) == "B A"
  expect edges(layout) == [[35.0, 25.0], [45.0, 55.0], [75.0, 65.0]]

  full = lay_out(crossing, canvas)
  expect names(full) == "B A" and full.scale == 20.0
  expect edges(full) == [[20.0, 0.0], [40.0, 60.0], [100.0, 80.0]]
  expect scaled(crossing, 20.0) == full
}

test "a given scale leaves the order and both wobbles as they were" {
  (layout, full) = (scaled(abc + [zeros("D")], 5.0), lay_out(abc + [zeros("D")], canvas))
  expect names(layout) == "A C B D"
  expect edges(layout)
    == [[20.0, 30.921], [45.0, 35.921], [50.0, 60.921], [80.0, 65.921], [80.0, 65.921]]
  expect (layout.wobble.to_fixed(4), layout.wobble_as_given.to_fixed(4)) == ("0.0201", "0.1841")
  expect (layout.wobble, layout.wobble_as_given) == (full.wobble, full.wobble_as_given)
}

test "the shared band is drawn at the given scale" {
  layout = scaled(whale_and_minnows(), 0.5)
  expect names(layout) == "Other A"
  expect edges(layout) == [[25.0, 25.0], [27.0, 27.0], [75.0, 75.0]]
}

test "the given scale is reported even if every value is zero" {
  layout = scaled([zeros("A"), zeros("B")], each(7.0, F64.from_bits(1), F64.max_value()))
  expect edges(layout) == [[50.0, 50.0], [50.0, 50.0], [50.0, 50.0]]
  expect layout.bands.all(band => band.anchor() is none)
}

test "a scale is refused if the stream would leave the canvas, if only by its drift" {
  // Each sample's total would fit at a scale of 25.
  scale = each(20.000001, 25.0, 1000.0, F64.max_value())
  expect lay_out(crossing, canvas, Options { scale }) fails :scale_too_large
}

test "a stream that should just fit isn't refused because its values were rounded up" {
  size = sized(300.0, 70.0)
  expect lay_out(steady([0.7]), size).scale < 100.0
  expect edges(scaled(steady([0.7]), 100.0, size: size)) == [[0.0, 0.0], [70.0, 70.0]]
}

// The roundings all add up, so a band may be out by more than its own share of them.
fn expect_just_fits(series: [Series], total: F64) {
  options = Options { thin_share: 0.0 }
  scale = canvas.height / total
  layout = lay_out(series, canvas, Options { ..options, scale })
  expect layout.scale == scale

  rounding = 1e-9 * F64(series.size + series[0].values.size) * canvas.height
  for band in layout.bands {
    for at, value in series[band.series[0]].values {
      (top, bottom) = (band.outline.top[at], band.outline.bottom[at])
      expect 0.0 <= top and bottom <= canvas.height
      expect (bottom - top).is_near(value * scale, rounding)
    }
  }
}

test "steady series fit at the canvas's height over their total" (first: u16, tenths: List<u16>) {
  values = [F64(first) / 10.0 + 0.1].list() + tenths.map(n => F64(n) / 10.0)
  expect_just_fits(steady(values), values.sum())
  expect_just_fits(steady(List.filled(60, values[0])), 60.0 * values[0])
}

test "a lone series fits at the canvas's height over its peak" (cycle: [Percent; 3]) {
  values = List.filled_by(each(3, 300), at => F64(cycle[at % 3]) / 100.0)
  expect_just_fits([named("lone", values)], values.max() else panic("it has values"))
}

test "no more is allowed for rounding than a millionth, or for series of zeros" {
  long = [named("long", List.filled(5000, 1.0))]
  expect lay_out(long, canvas, Options { scale: 100.00009 }).scale == 100.00009
  expect lay_out(long, canvas, Options { scale: 100.00011 }) fails :scale_too_large

  series = steady([1.0]) + List.filled(each(0, 50), zeros("empty"))
  expect lay_out(series, canvas, Options { scale: 100.00000029 }).scale == 100.00000029
  expect lay_out(series, canvas, Options { scale: 100.00000031 }) fails :scale_too_large
}

test "a blank series that isn't all zeros adds to what's allowed for rounding" {
  series = steady([1.0, 1e-12])
  expect lay_out(series, canvas, Options { scale: 100.00000039 }).scale == 100.00000039
  expect lay_out(series, canvas, Options { scale: 100.00000041 }) fails :scale_too_large
}

test "a smaller scale only shrinks the picture toward the middle, and a larger one is refused" (
  rows: [[Level; 5]; 6],
  eighths: Level,
  max_bands: Limit?,
  percent: Percent,
) {
  series = rows.map(row => named("any", row.map(level => F64(level) / 10.0)))
  options = Options { ..zooms, thin_share: F64(eighths) / 8.0, max_bands }
  full = lay_out(series, canvas, options)
  expect scaled(series, full.scale, options) == full

  share = F64(percent) / 100.0
  layout = scaled(series, share * full.scale, options)
  expect arrangement(layout) == arrangement(full)
  for k, band in layout.bands {
    for at, corner in band.outline.polygon() {
      was = full.bands[k].outline.polygon()[at]
      expect corner.x == was.x and corner.y.is_near(50.0 + share * (was.y - 50.0), 1e-12)
    }
  }

  if series.any(given => given.values.any(value => value > 0.0)) {
    larger = Options { ..options, scale: full.scale * each(1.0000001, 1.0 + share) }
    expect lay_out(series, canvas, larger) fails :scale_too_large
  }
}

test "charts on one scale show equal values equally thick, whatever else they hold" (
  cents: [u8; 4],
  few: [[u8; 4]; 1],
  many: [[u16; 4]; 5],
) {
  common = named("common", cents.map(n => F64(n) / 100.0))
  options = Options { thin_share: 0.0 }
  charts = [
    (few.map(row => named("few", row.map(n => F64(n) / 100.0))) + [common], sized(300.0, 100.0)),
    (many.map(row => named("many", row.map(n => F64(n) / 100.0))) + [common], sized(40.0, 250.0)),
  ]

  scales = charts.map(((series, size)) => lay_out(series, size, options).scale)
  thickness = charts.map(((series, size)) => {
    bands = scaled(series, min(scales[0], scales[1]), options, size).bands
    band = bands.first_where(other => other.name == "common") else panic("nothing is folded")
    List.filled_by(4, at => band.outline.bottom[at] - band.outline.top[at])
  })

  for at in 0..4 {
    expect thickness[0][at].is_near(thickness[1][at], 1e-9 * (100.0 + 250.0))
  }
}

test "any floats at any scale are drawn to it, unless it's larger than the one that fills" (
  rows: [[F64; 3]; 2],
  size: Extent,
  scale: F64,
) {
  series = rows.map(row => named("any", row.map(value => value.abs())))
  canvas_size = sized(size.width.abs(), size.height.abs())
  full = lay_out(series, canvas_size) catch _ { return }
  expect scaled(series, full.scale, size: canvas_size) == full

  for less in [scale.abs(), full.scale.nextafter(0.0), full.scale / 3.0] {
    if 0.0 < less <= full.scale {
      expect arrangement(scaled(series, less, size: canvas_size)) == arrangement(full)
    }
  }
}

test "a given scale draws on the largest and smallest canvases" {
  length = each(F64.smallest_normal(), F64.max_value())
  size = sized(length, length)
  series = [named("wedge", [length, length / 2.0, 0.0]), named("sliver", [0.0, length / 7.0, 0.0])]
  full = lay_out(series, size)
  expect scaled(series, full.scale, size: size) == full
  expect arrangement(scaled(series, full.scale / 3.0, size: size)) == arrangement(full)
  expect lay_out(series, size, Options { scale: 2.0 * full.scale }) fails :scale_too_large
}

test "a given scale draws values for which no float holds the scale that fills" {
  dust = [named("dust", [1e-320, 0.0])]
  expect edges(scaled(dust, each(1.0, F64.max_value()))) == [[50.0, 50.0], [50.0, 50.0]]

  (giants, size) = (steady([F64.max_value(), F64.max_value()]), sized(300.0, 1.0))
  expect lay_out(giants, size) fails :out_of_scale
  expect edges(scaled(giants, (1.0).ldexp(-1026), size: size))
    == [[0.25, 0.25], [0.5, 0.5], [0.75, 0.75]]
  expect lay_out(giants, size, Options { scale: each(1e-308, 1.0) }) fails :scale_too_large
}
