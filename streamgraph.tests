import random
import ./tests/helpers {
  Gappy, Level, Limit, Percent, abc, alone, arrangement, block, canvas, diamond, expect_rules,
  folded, named, names, rect, scaled, sized, small, steady, summary, whale_and_minnows, zeros,
  zooms,
}

test "a restless series is moved out from between steady ones" {
  series = [
    named("a", [4.0, 4.0, 4.0]),
    named("restless", [0.0, 2.0, 0.0]),
    named("b", [4.0, 4.0, 4.0]),
  ]
  layout = lay_out(series, canvas)
  expect_rules(series, canvas, layout)
  expect layout.bands[1].name != "restless"

  // As given, the steady bands have 8/9 of the weight, and each moves by a tenth of the total.
  expect layout.wobble_as_given.is_near(0.1 * (8.0 / 9.0).sqrt(), 1e-9)
  expect layout.wobble.is_near(layout.wobble_as_given / 3.0, 1e-9)
}

test "calm bands stay in the middle when no order wobbles less" {
  // Series that rise and fall in proportion wobble the same in any order.
  series = [1.0, 2.0, 3.0, 4.0, 5.0].map(size => named("tide", [size, 3.0 * size, size]))
  layout = lay_out(series, canvas)
  expect layout.wobble == layout.wobble_as_given
  expect layout.bands.flat_map(band => band.series) == [3, 1, 0, 2, 4]
}

test "a lone series swells evenly about the middle of the canvas" {
  layout = lay_out([named("rain", [2.0, 4.0, 0.0])], canvas)
  expect layout.scale == 25.0
  expect layout.bands[0].name == "rain"
  expect layout.bands[0].outline.polygon().map(corner => (corner.x, corner.y))
    == [(0.0, 25.0), (150.0, 0.0), (300.0, 50.0), (300.0, 50.0), (150.0, 100.0), (0.0, 75.0)]
}

test "series that are all zero make a line across the middle" {
  series = [named("a", [0.0, 0.0]), named("b", [-0.0, 0.0])]
  layout = lay_out(series, canvas)
  expect_rules(series, canvas, layout)
  expect layout.bands.all(band => band.outline.top == [50.0, 50.0])
  expect layout.scale == 1.0
}

test "ordinary series keep the rules, and fill the canvas" (first: [u8; 5], rest: List<[u8; 5]>) {
  var series = [named("first", first.map(n => F64(n) / 10.0 + 0.1))].list()
  for row in rest { series.push(named("another", row.map(n => F64(n) / 10.0))) }

  expect_rules(series, canvas, lay_out(series, canvas))
}

test "any floats at all are refused, or else keep the rules" (rows: List<[F64; 3]>, size: Extent) {
  series = rows.map(row => named("any", row.map(value => value.abs())))
  layout = lay_out(series, size) catch _ { return }
  expect_rules(series, size, layout)
}

test "dozens of long series keep the rules" {
  var rng = random.new(1), series = List<Series>()
  for rank in 0..60 {
    var level = 0.0, values = List<F64>()
    for _ in 0..1000 {
      level = max(0.0, level + rng.normal())
      values.push(level * 0.92.powi(rank))
    }

    series.push(named("walk", values))
  }

  size = sized(1600.0, 900.0)
  layout = lay_out(series, size)
  expect_rules(series, size, layout)
  expect layout.bands.count(band => band.is_shared()) == 1
  expect layout.bands.count(band => band.label is not none) >= 12
  expect layout.wobble < 0.9 * layout.wobble_as_given

  flexible = series.map(walk => {
    Series { ..walk, more_shapes: [sized(22.0, 16.0)], short_forms: [sized(12.0, 8.0)] }
  })

  fitted = lay_out(flexible, size, Options { min_zoom: 0.6, max_zoom: 3.0 })
  expect_rules(flexible, size, fitted)
  expect fitted.bands.count(band => band.label is not none)
    > layout.bands.count(band => band.label is not none)
}

// These give the largest sums inside, since the total is a hair under a power of two.
test "series may swing between nothing and the whole stream in one step" {
  share = each(1.0, 1.0 / 3.0) * (1.0 - 1e-12)
  series = List.filled_by(3, _ => named("swing", [each(0.0, share), each(0.0, share)]))
  expect_rules(series, canvas, lay_out(series, canvas, Options { thin_share: 0.0 }))
}

// There are more series than the proofs cover, and each is rounded up by almost half a unit, which
// carries the total past 2^30 units.
test "a crowd of specks may be rounded up beside a swinging stream" {
  speck = named("speck", [0.5001, 0.5001, 0.0])
  nearly_all = F64((1 << 30) - 10_003)
  series = [named("a", [nearly_all, 0.0, nearly_all]), named("b", [0.0, nearly_all, 0.0])].list()
    + List.filled(20_000, speck)
  layout = lay_out(series, canvas)
  expect_rules(series, canvas, layout)
  expect layout.bands.size == 3
}

test "huge and tiny values are drawn" {
  value = each(F64.max_value(), 1e-300)
  series = [named("a", [value, value / 3.0]), named("b", [value, 0.0])]
  expect_rules(series, canvas, lay_out(series, canvas))
}

test "a shared band that isn't empty is ordered like any other" {
  series = abc + [zeros("D"), named("E", [0.1, 0.1])]
  expect summary(series, Options { max_bands: 4 }) == "B C Other A: 0.0250"
  expect folded(series, Options { max_bands: 4 }) == [3, 4]
}

test "each band gets its own label, if it has a size and there's room" {
  series = [
    named("thick", [40.0, 40.0]),
    named("narrow", [7.0, 7.0]),
    Series { name: "unlabeled", values: [43.0, 43.0] },
    named("gnat", [5.0, 5.0]),
    named("flea", [5.0, 5.0]),
  ]

  options = Options { max_bands: 4, shared_label: sized(20.0, 9.0) }
  layout = lay_out(series, canvas, options)
  expect_rules(series, canvas, layout)
  labeled = layout.bands.filter_map(band => band.label.map(box => (band.name, box.x, box.height)))
  expect labeled.sorted() == [("Other", 140.0, 9.0), ("thick", 130.0, 8.0)]
}

test "a label has its own series' size, and is left out if that's too large" (
  sizes: [(u8, u8); 4],
) {
  // The bands are 10, 20, 30 and 40 high. No label is exactly as high as one of them.
  wanted = sizes.map(((across, down)) => sized(2.0 * F64(across), F64(down) + 0.5))
  series = List.filled_by(4, at => {
    Series { name: "series {at}", values: List.filled(3, F64(at + 1)), label: wanted[at] }
  })

  for band in lay_out(series, canvas).bands {
    at = band.series[0]
    has_room = wanted[at].width <= 300.0 and wanted[at].height < 10.0 * F64(at + 1)
    size = band.label.map(box => sized(box.width, box.height))
    expect band.name == "series {at}"
    expect size == if has_room { wanted[at] } else { none }
  }
}

test "a label may be exactly as high as a level stretch of its band" {
  label = sized(16.4, 100.0)
  ledge = Series { name: "ledge", values: [1.0, 1.0, 1.0, 0.0, 0.0, 0.0, 0.0, 0.0], label }
  expect lay_out([ledge], canvas).bands[0].label is not none
}

test "stripes that are exactly as high as their labels all get them" {
  stripe = Series { name: "stripe", values: [1.0, 1.0], label: sized(40.0, 14.0) }
  layout = lay_out(List.filled(11, stripe), sized(300.0, 154.0))
  expect layout.bands.count(band => band.label is not none) == 11
}

test "a steady band's label is in the middle, though the band has moved" {
  jump = Series { name: "jump", values: List.filled(2, 1.0) + List.filled(9, 4.0) }
  label = sized(20.0, 1.0)
  layout = lay_out([Series { name: "steady", values: List.filled(11, 1.0), label }, jump], canvas)
  expect layout.bands.filter_map(band => band.label?.x) == [140.0]
}

test "if the data repeats, each label is in the cycle at the middle" (cycles: [[Level; 3]; 3]) {
  label = sized(5.0, 1.0)
  series = cycles.map(cycle => {
    Series { name: "any", values: List.filled_by(7 * 3 + 1, at => F64(cycle[at % 3])), label }
  })

  half_cycle = canvas.width / 7.0 / 2.0
  for box in lay_out(series, canvas).bands.filter_map(band => band.label) {
    expect (box.x + box.width / 2.0).is_near(canvas.width / 2.0, half_cycle + 1e-9)
  }
}

test "the shared band has no label unless it's given a size" {
  series = [named("a", [1.0, 1.0]), named("b", [1.0, 1.0])]
  expect lay_out(series, canvas, Options { max_bands: 1 }).bands[0].label is none
}

// These widths bring both of a label's sides to samples at once, or a rounding error apart.
test "labels that span whole steps, or nearly, keep the rules" (
  rows: [[Level; 8]; 2],
  steps: Level,
  down: Level,
) {
  span = canvas.width * (F64(steps) / 7.0)
  width = each(span, span.nextafter(0.0), span.nextafter(F64.max_value()), span + 2e-14)
  label = sized(width, 5.0 * F64(down))
  series = rows.map(row => Series { name: "any", values: row.map(level => F64(level)), label })
  expect_rules(series, canvas, lay_out(series, canvas))
}

test "a label may have no width or height" {
  dot = Series { name: "dot", values: [1.0, 1.0], label: sized(0.0, 0.0) }
  expect lay_out([dot], canvas).bands[0].label == rect(150.0, 50.0, 0.0, 0.0)
}

test "the largest and smallest canvases are drawn on" {
  length = each(F64.smallest_normal(), F64.max_value())
  size = sized(length, length)
  label = sized(length / 4.0, length / 4.0)
  series = [Series { name: "wedge", values: [length, length / 2.0, 0.0], label }]
  layout = lay_out(series, size)
  expect_rules(series, size, layout)
  expect layout.bands[0].label is not none
}

test "a label goes where there's most room on the tallest canvas too" {
  label = sized(100.0, 1.0)
  series = [
    Series { name: "spike", values: [0.0, 0.0, 6.0, 0.0], label },
    Series { name: "late", values: [0.0, 0.0, 0.0, 2.0] },
  ]
  layout = lay_out(series, Extent { ..canvas, height: each(100.0, F64.max_value()) })
  expect layout.bands.filter_map(band => band.label.map(box => box.x.round())) == [146.0]
}

test "the canvas's height doesn't change where along its band a label goes" (
  rows: [[Level; 4]; 2],
) {
  // Heights that are a power of two apart are rounded alike.
  heights = [F64.max_value().ldexp(-1014), F64.max_value().ldexp(each(0, -500, -1500, -1900))]
  places = heights.map(height => {
    label = sized(100.0, height / 8.0)
    series =
      rows.map(row => Series { name: "any", values: row.map(level => F64(2 * level)), label })
    lay_out(series, Extent { ..canvas, height }).bands.map(band => band.label?.x)
  })

  expect places[0] == places[1]
}

fn anchor_of(values: [F64]) -> (F64, F64)? {
  anchor = try lay_out([Series { name: "unlabeled", values }], canvas).bands[0].anchor()
  (anchor.x.round_to(3), anchor.y.round_to(3))
}

test "an anchor is at the thickest sample that's nearest the middle, and then the left one" {
  expect anchor_of([0.0, 1.0, 0.0]) == (150.0, 50.0)
  expect anchor_of([1.0, 2.0, 2.0, 1.0]) == (100.0, 50.0)
  expect anchor_of([2.0, 1.0, 1.0, 2.0, 1.0]) == (225.0, 50.0)
  expect anchor_of([0.0, 0.0]) is none
}

test "for an anchor, thickness within a millionth of the most counts as equal" {
  expect anchor_of([0.0, 0.9999991, 1.0]) == (150.0, 50.0)
  expect anchor_of([0.0, 0.9999989, 1.0]) == (300.0, 50.0)
}

test "of two samples beside the middle, the anchor takes the left, however they're rounded" {
  half = each(1..=40)
  band = lay_out([named("block", List.filled(2 * half, 1.0))], canvas).bands[0]
  expect band.anchor()?.x == band.outline.xs[half - 1]
}

test "an empty band has no anchor" {
  bands = lay_out([named("speck", [0.0, 1e-15]), named("river", [1.0, 1.0])], canvas).bands
  expect bands.filter(band => band.anchor() is none).map(band => band.name) == ["speck"]
}

test "a band at the bottom of the tallest canvas has its anchor inside" {
  size = Extent { ..canvas, height: F64.max_value() }
  expect_rules(abc, size, lay_out(abc, size))
}

// The zoom may fall short by one part in 10,000, and the box by as much of its size.
fn expect_about(band: Band, zoom: F64, wanted: Rect) {
  expect band.fit is some(fit) and 0.9999 * zoom <= fit.zoom <= zoom
  box = band.label else panic("a band with a fit has a label")
  (across, down) = (1e-4 * wanted.width, 1e-4 * wanted.height)
  expect box.width.is_near(wanted.width, across) and box.height.is_near(wanted.height, down)
  expect box.x.is_near(wanted.x, across) and box.y.is_near(wanted.y, down)
}

test "a label that has room at the greatest zoom gets exactly that" {
  band = alone(block(small))
  expect band.fit?.zoom == 3.0 and band.label == rect(90.0, 38.0, 120.0, 24.0)
  expect alone(block(small), Options { max_zoom: 1.1 }).fit?.zoom == 1.1
}

test "by default, a label isn't zoomed" {
  band = alone(block(small), Options {})
  expect band.fit?.zoom == 1.0 and band.label == rect(130.0, 46.0, 40.0, 8.0)
  expect alone(block(sized(40.0, 100.001)), Options {}).fit is none
}

test "a label grows until it meets its band's edges" {
  wide = each(Options { ..zooms, max_zoom: 20.0 }, Options { min_zoom: 1e-300, max_zoom: 1e308 })
  expect_about(alone(block(small), wide), 7.5, rect(0.0, 20.0, 300.0, 60.0))

  band = alone(diamond(sized(60.0, 20.0)))
  expect_about(band, 2.5, rect(75.0, 25.0, 150.0, 50.0))
  expect band.anchor() == Point { x: 150.0, y: 50.0 }
}

test "a label shrinks to fit, but not below the least zoom" {
  series = diamond(sized(300.0, 25.0))
  (shrunk, bare) = (alone(series), alone(series, Options { ..zooms, min_zoom: 0.9 }))
  expect_about(shrunk, 0.8, rect(30.0, 40.0, 240.0, 20.0))
  expect bare.label is none and bare.fit is none
  expect each(shrunk, bare).anchor() == Point { x: 150.0, y: 50.0 }
}

test "a label with nothing to spare at the least zoom isn't left out" {
  band = alone(block(sized(40.0, 200.0)))
  expect band.fit?.zoom == 0.5 and band.label == rect(140.0, 0.0, 20.0, 100.0)
  expect alone(block(sized(500.0, 8.0)), Options { min_zoom: 0.6 }).fit?.zoom == 0.6
}

test "the zoom is found however large or small it is" {
  widest = Options { min_zoom: F64.from_bits(1), max_zoom: F64.max_value() }
  expect alone(block(sized(0.0, 0.0)), widest).fit?.zoom == F64.max_value()

  // The last of these needs a zoom below the smallest normal float.
  (width, room) = each((7e-306, 300.0), (7e307, 300.0), (7e307, 3e-8))
  band = lay_out([block(sized(width, 0.0))], sized(room, 1.0), widest).bands[0]
  expect band.label is some(box) and 0.9999 * room <= box.width <= room
}

test "each band's label is zoomed where the band is thick" {
  series = abc + [zeros("D")]
  expect summary(series, zooms) == "A C B D: 0.0201"

  bands = lay_out(series, canvas, zooms).bands
  expect bands.map(band => band.outline) == lay_out(series, canvas).bands.map(band => band.outline)
  expect bands.filter_map(band => band.fit?.zoom) == [3.0, 3.0, 3.0]
  expect bands.filter_map(band => band.label.map(box => (box.x, box.y.round_to(3))))
    == [(0.0, 9.447), (180.0, 34.754), (0.0, 61.947)]
  expect bands.filter_map(band => band.anchor().map(point => (point.x, point.y.round_to(3))))
    == [(0.0, 20.833), (300.0, 47.368), (0.0, 75.0)]
  expect bands[3].label is none and bands[3].anchor() is none
}

test "an empty band gets no label, however small or flat" {
  (label, min_zoom, y) = each((small, 1e-300, 46.0), (sized(40.0, 0.0), 1.0, 50.0))
  bands =
    lay_out([block(label), Series { ..zeros("B"), label }], canvas, Options { min_zoom }).bands
  expect bands[0].label == rect(130.0, y, 40.0, label.height) and bands[0].fit?.zoom == 1.0
  expect bands[1].label is none and bands[1].fit is none and bands[1].anchor() is none
}

fn shaped(first: Extent, second: Extent) -> Series {
  Series { ..diamond(first), more_shapes: [second] }
}

test "a later shape is used if it can be much larger" {
  series = shaped(sized(120.0, 10.0), sized(60.0, 20.0))
  expect alone(series).fit?.form == :more_shape(0)
  expect_about(alone(series), 2.5, rect(75.0, 25.0, 150.0, 50.0))

  capped = alone(series, Options { ..zooms, max_zoom: 1.5 })
  expect capped.fit == Fit { form: :label, zoom: 1.5 }
  expect capped.label == rect(60.0, 42.5, 180.0, 15.0)
}

test "the first shape is used if it's nearly as large as the best" {
  band = alone(shaped(sized(120.0, 10.0), sized(81.0, 20.0)))
  expect band.fit?.form == :label
  expect_about(band, 2.0, rect(30.0, 40.0, 240.0, 20.0))
}

test "a shape is measured against the best one, and not against the next" {
  // Their zooms are 2, 2.17 and 2.38.
  series = Series { ..block(sized(9.0, 50.0)), more_shapes: [sized(9.0, 46.0), sized(9.0, 42.0)] }
  expect alone(series).fit?.form == :more_shape(0)
}

test "a shape at exactly nine tenths of the best zoom is good enough" {
  (height, form) = each((50.0, Form.label), (50.001, Form.more_shape(0)))
  series = Series { ..block(sized(9.0, height)), more_shapes: [sized(9.0, 45.0)] }
  expect lay_out([series], sized(300.0, 90.0), zooms).bands[0].fit?.form == form
}

test "a later shape is used without zooms, if the first has no room" {
  band = alone(shaped(sized(300.0, 25.0), sized(60.0, 20.0)), Options {})
  expect band.fit == Fit { form: :more_shape(0), zoom: 1.0 }
  expect band.label == rect(120.0, 40.0, 60.0, 20.0)
}

test "more shapes keep their numbers if there's no first one" {
  band = alone(Series { ..block(none), more_shapes: [sized(601.0, 1.0), small] })
  expect band.fit == Fit { form: :more_shape(1), zoom: 3.0 }
  expect alone(block(none)).label is none and alone(block(none)).fit is none
}

test "if no shape has room, the first short form that has is used" {
  short_forms = [sized(300.0, 25.0), sized(30.0, 10.0)]
  band = alone(Series { ..diamond(sized(600.0, 20.0)), short_forms })
  expect band.fit?.form == :short_form(0)
  expect_about(band, 0.8, rect(30.0, 40.0, 240.0, 20.0))
}

test "a short form never grows" {
  label: Extent? = each(sized(600.0, 20.0), none)
  band = alone(Series { ..diamond(label), short_forms: [sized(30.0, 10.0)] })
  expect band.fit == Fit { form: :short_form(0), zoom: 1.0 }
  expect band.label == rect(135.0, 45.0, 30.0, 10.0)
}

test "a shape that has to shrink still wins over a short form" {
  band = alone(Series { ..diamond(sized(450.0, 10.0)), short_forms: [sized(30.0, 10.0)] })
  expect band.fit?.form == :label
  expect_about(band, 0.625, rect(9.375, 46.875, 281.25, 6.25))
}

test "the shared band takes its shapes and short forms from the options" {
  options = Options {
    ..zooms,
    shared_label: sized(40.0, 10.0),
    shared_short_forms: [sized(10.0, 5.0)],
  }

  expect summary(whale_and_minnows(), options) == "Other A: 0.0000"

  bands = lay_out(whale_and_minnows(), canvas, options).bands
  expect bands[0].outline.top == [0.0, 0.0] and bands[0].outline.bottom == [4.0, 4.0]
  expect bands[0].fit?.form == :short_form(0) and bands[0].anchor() == Point { x: 0.0, y: 2.0 }
  expect_about(bands[0], 0.8, rect(146.0, 0.0, 8.0, 4.0))
  expect bands[1].label == rect(90.0, 49.0, 120.0, 6.0)

  flatter = Options { ..options, shared_more_shapes: [sized(80.0, 5.0)] }
  expect lay_out(whale_and_minnows(), canvas, flatter).bands[0].fit?.form == :more_shape(0)
}

test "the shared band never takes a size from its series" {
  series = Series { ..block(small), more_shapes: [small], short_forms: [small] }
  expect lay_out([series, series], canvas, Options { ..zooms, max_bands: 1 }).bands[0].label is none
}

test "labels in any form stay inside, go where their boxes would, and change nothing else" (
  rows: [[Level; 8]; 4],
  sides: [(u8, u8); 3],
  max_bands: Limit?,
) {
  sizes = sides.map(((across, down)) => sized(F64(across), F64(down) / 5.0))
  (label, shape, short) = (sizes[0], sizes[1], sizes[2])
  bare = rows.map(row => Series { name: "any", values: row.map(level => F64(level)) })
  series = bare.map(plain => Series { ..plain, label, more_shapes: [shape], short_forms: [short] })
  (min_zoom, max_zoom) = each((0.6, 3.0), (1e-300, 1e308))
  options = Options {
    max_bands,
    shared_more_shapes: [shape],
    shared_short_forms: [short],
    min_zoom,
    max_zoom,
  }

  layout = lay_out(series, canvas, options)
  expect_rules(series, canvas, layout)

  unlabeled = layout.bands.map(band => Band { ..band, label: none, fit: none })
  expect Layout { ..layout, bands: unlabeled } == lay_out(bare, canvas, Options { max_bands })

  for k, band in layout.bands {
    box = band.label else continue
    size = sized(box.width, box.height)
    unzoomed = bare.map(plain => Series { ..plain, label: size })
    expect lay_out(unzoomed, canvas, Options { max_bands, shared_label: size }).bands[k].label
      == box
  }
}

// Each edge from the top, to three places.
fn edges(layout: Layout) -> List<List<F64>> {
  lines = [layout.bands[0].outline.top].list() + layout.bands.map(band => band.outline.bottom)
  lines.map(line => line.map(y => y.round_to(3)))
}

test "at a given scale, twice the value is twice as thick" {
  expect edges(scaled(steady([1.0]), 20.0)) == [[40.0, 40.0], [60.0, 60.0]]
  expect edges(scaled(steady([2.0]), 20.0)) == [[30.0, 30.0], [70.0, 70.0]]
}

test "labels and anchors go by the bands as they're drawn at the given scale" {
  layout = scaled([diamond(sized(60.0, 20.0))], 50.0, zooms)
  expect edges(layout) == [[50.0, 25.0, 50.0], [50.0, 75.0, 50.0]]
  expect layout.bands[0].anchor() == Point { x: 150.0, y: 50.0 }
  expect_about(layout.bands[0], 5.0 / 3.0, rect(100.0, 100.0 / 3.0, 100.0, 100.0 / 3.0))

  tall = diamond(sized(60.0, 45.0))
  expect scaled([tall], 50.0).bands[0].label is none
  expect alone(tall, Options {}).label == rect(120.0, 27.5, 60.0, 45.0)
}

test "a label keeps its size, and may be exactly as high as a round scale makes its band" {
  scale = F64(each(1..=100))
  expect scaled([block(sized(40.0, scale))], scale).bands[0].label
    == rect(130.0, 50.0 - scale / 2.0, 40.0, scale)
}

test "a dot of a label, in any form, goes in just the bands that are drawn with some thickness" (
  rows: Gappy,
  max_bands: Limit?,
) {
  dot = sized(0.0, 0.0)
  form = each(
    block(dot),
    Series { ..block(none), more_shapes: [dot] },
    Series { ..block(none), short_forms: [dot] },
  )
  series =
    rows.map(row => Series { ..form, values: (row else [0; 3]).map(n => max(F64(n), 1e-12)) })
  options = Options {
    ..zooms,
    max_bands,
    shared_label: form.label,
    shared_more_shapes: form.more_shapes,
    shared_short_forms: form.short_forms,
    scale: each(none, 1e-15, 1e-300),  // At these, some bands or all are too thin for floats.
  }

  for band in lay_out(series, canvas, options).bands {
    is_there = band.outline.top != band.outline.bottom
    expect (band.label is not none) == is_there and (band.fit is not none) == is_there
  }
}

const crossing: List<Series> = [named("A", [3.0, 1.0]), named("B", [1.0, 3.0])]

test "a stream that drifts is centered by its highest and lowest points" {
  layout = scaled(crossing, 10.0)
  expect names(layout) == "B A"
  expect edges(layout) == [[35.0, 25.0], [45.0, 55.0], [75.0, 65.0]]

  full = lay_out(crossing, canvas)
  expect names(full) == "B A" and full.scale == 20.0
  expect edges(full) == [[20.0, 0.0], [40.0, 60.0], [100.0, 80.0]]
  expect scaled(crossing, 20.0) == full
}

test "a given scale leaves the order and both wobbles as they were" {
  (layout, full) = (scaled(abc + [zeros("D")], 5.0), lay_out(abc + [zeros("D")], canvas))
  expect names(layout) == "A C B D"
  expect edges(layout)
    == [[20.0, 30.921], [45.0, 35.921], [50.0, 60.921], [80.0, 65.921], [80.0, 65.921]]
  expect (layout.wobble.to_fixed(4), layout.wobble_as_given.to_fixed(4)) == ("0.0201", "0.1841")
  expect (layout.wobble, layout.wobble_as_given) == (full.wobble, full.wobble_as_given)
}

test "the shared band is drawn at the given scale" {
  layout = scaled(whale_and_minnows(), 0.5)
  expect names(layout) == "Other A"
  expect edges(layout) == [[25.0, 25.0], [27.0, 27.0], [75.0, 75.0]]
}

test "the given scale is reported even if every value is zero" {
  layout = scaled([zeros("A"), zeros("B")], each(7.0, F64.from_bits(1), F64.max_value()))
  expect edges(layout) == [[50.0, 50.0], [50.0, 50.0], [50.0, 50.0]]
  expect layout.bands.all(band => band.anchor() is none)
}

test "a scale is refused if the stream would leave the canvas, if only by its drift" {
  // Each sample's total would fit at a scale of 25.
  scale = each(20.000001, 25.0, 1000.0, F64.max_value())
  expect lay_out(crossing, canvas, Options { scale }) fails :scale_too_large
}

test "a stream that should just fit isn't refused because its values were rounded up" {
  size = sized(300.0, 70.0)
  expect lay_out(steady([0.7]), size).scale < 100.0
  expect edges(scaled(steady([0.7]), 100.0, size: size)) == [[0.0, 0.0], [70.0, 70.0]]
}

// The roundings all add up, so a band may be out by more than its own share of them.
fn expect_just_fits(series: [Series], total: F64) {
  options = Options { thin_share: 0.0 }
  scale = canvas.height / total
  layout = lay_out(series, canvas, Options { ..options, scale })
  expect layout.scale == scale

  rounding = 1e-9 * F64(series.size + series[0].values.size) * canvas.height
  for band in layout.bands {
    for at, value in series[band.series[0]].values {
      (top, bottom) = (band.outline.top[at], band.outline.bottom[at])
      expect 0.0 <= top and bottom <= canvas.height
      expect (bottom - top).is_near(value * scale, rounding)
    }
  }
}

test "steady series fit at the canvas's height over their total" (first: u16, tenths: List<u16>) {
  values = [F64(first) / 10.0 + 0.1].list() + tenths.map(n => F64(n) / 10.0)
  expect_just_fits(steady(values), values.sum())
  expect_just_fits(steady(List.filled(60, values[0])), 60.0 * values[0])
}

test "a lone series fits at the canvas's height over its peak" (cycle: [Percent; 3]) {
  values = List.filled_by(each(3, 300), at => F64(cycle[at % 3]) / 100.0)
  expect_just_fits([named("lone", values)], values.max() else panic("it has values"))
}

test "no more is allowed for rounding than a millionth, or for series of zeros" {
  long = [named("long", List.filled(5000, 1.0))]
  expect lay_out(long, canvas, Options { scale: 100.00009 }).scale == 100.00009
  expect lay_out(long, canvas, Options { scale: 100.00011 }) fails :scale_too_large

  series = steady([1.0]) + List.filled(each(0, 50), zeros("empty"))
  expect lay_out(series, canvas, Options { scale: 100.00000029 }).scale == 100.00000029
  expect lay_out(series, canvas, Options { scale: 100.00000031 }) fails :scale_too_large
}

test "a blank series that isn't all zeros adds to what's allowed for rounding" {
  series = steady([1.0, 1e-12])
  expect lay_out(series, canvas, Options { scale: 100.00000039 }).scale == 100.00000039
  expect lay_out(series, canvas, Options { scale: 100.00000041 }) fails :scale_too_large
}

test "a smaller scale only shrinks the picture toward the middle, and a larger one is refused" (
  rows: [[Level; 5]; 6],
  eighths: Level,
  max_bands: Limit?,
  percent: Percent,
) {
  series = rows.map(row => named("any", row.map(level => F64(level) / 10.0)))
  options = Options { ..zooms, thin_share: F64(eighths) / 8.0, max_bands }
  full = lay_out(series, canvas, options)
  expect scaled(series, full.scale, options) == full

  share = F64(percent) / 100.0
  layout = scaled(series, share * full.scale, options)
  expect arrangement(layout) == arrangement(full)
  for k, band in layout.bands {
    for at, corner in band.outline.polygon() {
      was = full.bands[k].outline.polygon()[at]
      expect corner.x == was.x and corner.y.is_near(50.0 + share * (was.y - 50.0), 1e-12)
    }
  }

  if series.any(given => given.values.any(value => value > 0.0)) {
    larger = Options { ..options, scale: full.scale * each(1.0000001, 1.0 + share) }
    expect lay_out(series, canvas, larger) fails :scale_too_large
  }
}

test "charts on one scale show equal values equally thick, whatever else they hold" (
  cents: [u8; 4],
  few: [[u8; 4]; 1],
  many: [[u16; 4]; 5],
) {
  common = named("common", cents.map(n => F64(n) / 100.0))
  options = Options { thin_share: 0.0 }
  charts = [
    (few.map(row => named("few", row.map(n => F64(n) / 100.0))) + [common], sized(300.0, 100.0)),
    (many.map(row => named("many", row.map(n => F64(n) / 100.0))) + [common], sized(40.0, 250.0)),
  ]

  scales = charts.map(((series, size)) => lay_out(series, size, options).scale)
  thickness = charts.map(((series, size)) => {
    bands = scaled(series, min(scales[0], scales[1]), options, size).bands
    band = bands.first_where(other => other.name == "common") else panic("nothing is folded")
    List.filled_by(4, at => band.outline.bottom[at] - band.outline.top[at])
  })

  for at in 0..4 {
    expect thickness[0][at].is_near(thickness[1][at], 1e-9 * (100.0 + 250.0))
  }
}

test "any floats at any scale are drawn to it, unless it's larger than the one that fills" (
  rows: [[F64; 3]; 2],
  size: Extent,
  scale: F64,
) {
  series = rows.map(row => named("any", row.map(value => value.abs())))
  canvas_size = sized(size.width.abs(), size.height.abs())
  full = lay_out(series, canvas_size) catch _ { return }
  expect scaled(series, full.scale, size: canvas_size) == full

  for less in [scale.abs(), full.scale.nextafter(0.0), full.scale / 3.0] {
    if 0.0 < less <= full.scale {
      expect arrangement(scaled(series, less, size: canvas_size)) == arrangement(full)
    }
  }
}

test "a given scale draws on the largest and smallest canvases" {
  length = each(F64.smallest_normal(), F64.max_value())
  size = sized(length, length)
  series = [named("wedge", [length, length / 2.0, 0.0]), named("sliver", [0.0, length / 7.0, 0.0])]
  full = lay_out(series, size)
  expect scaled(series, full.scale, size: size) == full
  expect arrangement(scaled(series, full.scale / 3.0, size: size)) == arrangement(full)
  expect lay_out(series, size, Options { scale: 2.0 * full.scale }) fails :scale_too_large
}

test "a given scale draws values for which no float holds the scale that fills" {
  dust = [named("dust", [1e-320, 0.0])]
  expect edges(scaled(dust, each(1.0, F64.max_value()))) == [[50.0, 50.0], [50.0, 50.0]]

  (giants, size) = (steady([F64.max_value(), F64.max_value()]), sized(300.0, 1.0))
  expect lay_out(giants, size) fails :out_of_scale
  expect edges(scaled(giants, (1.0).ldexp(-1026), size: size))
    == [[0.25, 0.25], [0.5, 0.5], [0.75, 0.75]]
  expect lay_out(giants, size, Options { scale: each(1e-308, 1.0) }) fails :scale_too_large
}
