// What the tests in this folder share.

import streamgraph { Band, Extent, Layout, Options, Outline, Rect, Series, lay_out }

// Sizes and options.

pub fn sized(width: F64, height: F64) -> Extent { Extent { width, height } }

pub fn rect(x: F64, y: F64, width: F64, height: F64) -> Rect { Rect { x, y, width, height } }

pub const canvas = sized(300.0, 100.0)

pub const small = sized(40.0, 8.0)

pub const zooms = Options { min_zoom: 0.5, max_zoom: 3.0 }

// Series.

pub fn named(name: Str, values: [F64]) -> Series { Series { name, values, label: small } }

pub fn zeros(name: Str) -> Series { named(name, [0.0, 0.0]) }

pub fn steady(values: [F64]) -> List<Series> {
  values.map(value => named("steady", [value, value]))
}

// Alone, this fills the canvas.
pub fn block(label: Extent?) -> Series { Series { name: "block", values: [1.0, 1.0], label } }

// Alone, this has its corners at the middles of the canvas's sides.
pub fn diamond(label: Extent?) -> Series {
  Series { name: "diamond", values: [0.0, 1.0, 0.0], label }
}

pub const abc: List<Series> = [
  named("A", [5.0, 1.0]),
  named("B", [6.0, 1.0]),
  named("C", [1.0, 5.0]),
]

// A thick series, and three that are folded. Each has a label that would fit the shared band.
pub fn whale_and_minnows() -> List<Series> {
  [("A", 96.0), ("B", 1.5), ("C", 1.5), ("D", 1.0)].map(((name, value)) => {
    Series { name, values: [value, value], label: sized(40.0, 2.0) }
  })
}

// Generated inputs.

// With so few values, peaks often tie, or fall exactly on the share.
pub type Level = Int where 0 <= it <= 8
pub type Limit = Int where 1 <= it <= 8

pub type Percent = Int where 1 <= it <= 100

// Each none is a series of zeros.
pub type Gappy = List<[Level; 3]?> where 1 <= it.size <= 9

// The float that a caller gets by writing these digits and this power of ten.
pub fn decimal(digits: Int, power: Int) -> F64 {
  "{digits}e{power}".to_float() else panic("that's a number")
}

// Parts of a layout.

pub fn names(layout: Layout) -> Text { layout.bands.map(band => band.name).join(" ") }

// Each edge from the top, to three places.
pub fn edges(layout: Layout) -> List<List<F64>> {
  lines = [layout.bands[0].outline.top].list() + layout.bands.map(band => band.outline.bottom)
  lines.map(line => line.map(y => y.round_to(3)))
}

// What no scale may change.
pub fn arrangement(layout: Layout) -> (List<List<Int>>, F64, F64) {
  (layout.bands.map(band => band.series), layout.wobble, layout.wobble_as_given)
}

// Ways to lay series out on the canvas.

// The positions of the series that are in the shared band.
pub fn folded(series: [Series], options: Options = Options {}) -> List<Int> {
  lay_out(series, canvas, options).bands
    .filter(band => band.is_shared())
    .flat_map(band => band.series)
}

// The bands' names from the top, and the wobble.
pub fn summary(series: [Series], options: Options = Options {}) -> Text {
  layout = lay_out(series, canvas, options)
  expect_rules(series, canvas, layout)
  "{names(layout)}: {layout.wobble.to_fixed(4)}"
}

pub fn alone(series: Series, options: Options = zooms) -> Band {
  layout = lay_out([series], canvas, options)
  expect_rules([series], canvas, layout)
  layout.bands[0]
}

// Lays the series out at a given scale, and checks the rules for that.
pub fn scaled(
  series: [Series],
  scale: F64,
  options: Options = Options {},
  size: Extent = canvas,
) -> Layout {
  layout = lay_out(series, size, Options { ..options, scale })
  expect_drawn(series, size, layout)
  expect layout.scale == scale

  above = layout.bands[0].outline.top.min() else panic("a band has samples")
  lowest = layout.bands[layout.bands.size - 1].outline.bottom.max() else panic("a band has samples")
  expect (above / size.height).is_near((size.height - lowest) / size.height, 1e-15)
  layout
}

// The rules that every layout has to keep.

// Checks the rules that a layout which fills its canvas has to keep, from the outside.
pub fn expect_rules(series: [Series], size: Extent, layout: Layout) {
  expect_drawn(series, size, layout)
  expect (layout.wobble - wobble_on_canvas(layout, size)).abs() <= 1e-8
  if series.any(given => given.values.any(value => value > 0.0)) {
    expect layout.bands[0].outline.top.has(0.0)
    expect layout.bands[layout.bands.size - 1].outline.bottom.has(size.height)
  }
}

// Those of them that hold at any scale.
fn expect_drawn(series: [Series], size: Extent, layout: Layout) {
  expect layout.bands.flat_map(band => band.series).sorted() == List.filled_by(series.size, k => k)
  expect layout.wobble <= layout.wobble_as_given

  for k, band in layout.bands {
    Outline { xs, top, bottom } = band.outline
    expect xs.size == series[0].values.size and top.size == xs.size and bottom.size == xs.size
    expect xs[0] == 0.0 and xs[xs.size - 1] == size.width and xs.is_sorted()
    if k > 0 { expect top == layout.bands[k - 1].outline.bottom }
    if band.label is some(box) { expect_inside(box, band.outline) }
    expect_anchored(band)

    for sample in 0..xs.size {
      expect 0.0 <= top[sample] <= bottom[sample] <= size.height
      expect (xs[sample] / size.width).is_near(F64(sample) / F64(xs.size - 1), 1e-15)

      // Each series may be rounded by a billionth of the canvas.
      wanted = band.series.sum(at => series[at].values[sample] * layout.scale / size.height)
      drawn = (bottom[sample] - top[sample]) / size.height
      expect (drawn - wanted).abs() <= 1e-9 * F64(band.series.size)
    }
  }
}

// Clips each straight piece of the outline to the box's width, and looks at both its ends.
fn expect_inside(box: Rect, outline: Outline) {
  Outline { xs, top, bottom } = outline
  expect 0.0 <= box.x and box.x + box.width <= xs[xs.size - 1]
  for at in 1..xs.size {
    (from, to) = (max(xs[at - 1], box.x), min(xs[at], box.x + box.width))
    if from > to { continue }

    rounding = 1e-12 * max(bottom[at - 1], bottom[at])
    for x in [from, to] {
      t = (x - xs[at - 1]) / (xs[at] - xs[at - 1])
      expect top[at - 1] * (1.0 - t) + top[at] * t - rounding <= box.y
      expect box.y + box.height - rounding <= bottom[at - 1] * (1.0 - t) + bottom[at] * t
    }
  }
}

// The anchor is at the first of the thickest samples, going out from the middle, left side first.
fn expect_anchored(band: Band) {
  Outline { xs, top, bottom } = band.outline
  expect (band.anchor() is none) == (top == bottom)
  anchor = band.anchor() else return

  thickness = List.filled_by(xs.size, at => bottom[at] - top[at])
  most = thickness.max() else panic("a band has samples")
  for left in reverse 0..(xs.size + 1) / 2 {
    for at in [left, xs.size - 1 - left] {
      if (most - thickness[at]) / most > 1e-6 { continue }

      expect anchor.x == xs[at] and top[at] <= anchor.y <= bottom[at]

      // If a band is only a few floats thick, there may be none that's exactly halfway.
      one_float = bottom[at] - bottom[at].nextafter(0.0)
      expect (anchor.y - top[at]).is_near(bottom[at] - anchor.y, max(1e-6 * most, one_float))
      return
    }
  }
}

// Measures the wobble again, from nothing but the outlines.
fn wobble_on_canvas(layout: Layout, size: Extent) -> F64 {
  var squares = 0.0, weights = 0.0, tallest = 0.0
  for band in layout.bands {
    top = band.outline.top.map(y => y / size.height)
    bottom = band.outline.bottom.map(y => y / size.height)
    for at in 0..top.size {
      tallest = max(tallest, bottom[at] - layout.bands[0].outline.top[at] / size.height)
      if at == 0 { continue }

      weight = (bottom[at - 1] - top[at - 1]) + (bottom[at] - top[at])
      movement = ((top[at] + bottom[at]) - (top[at - 1] + bottom[at - 1])) / 2.0
      squares += weight * movement * movement
      weights += weight
    }
  }

  if weights == 0.0 { 0.0 } else { (squares / weights).sqrt() / tallest }
}

// The series that are blank are those with no value over the limit.
pub fn expect_empty_last(series: [Series], options: Options, limit: F64) {
  layout = lay_out(series, canvas, options)
  expect_rules(series, canvas, layout)

  empty = layout.bands
    .filter(band => band.series.all(at => series[at].values.all(value => value <= limit)))
    .sorted_by(band => (band.is_shared(), band.series[0]))
  others = layout.bands[..layout.bands.size - empty.size]
  expect layout.bands[others.size..] == empty
  expect empty.all(band => band.outline.top == band.outline.bottom)
  if others.is_empty() { return }

  kept = others.flat_map(band => band.series).sorted()
  without = lay_out(kept.map(at => series[at]), canvas, options)
  renumbered = without.bands.map(band => Band { ..band, series: band.series.map(at => kept[at]) })
  expect Layout { ..layout, bands: others } == Layout { ..without, bands: renumbered }
}
