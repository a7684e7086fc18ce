// Where a band's label goes, at what zoom, and in which of its forms.

import streamgraph { Band, Extent, Fit, Form, Layout, Options, Point, Rect, Series, lay_out }
import ./helpers {
  Gappy, Level, Limit, abc, alone, block, canvas, diamond, edges, expect_rules, named, rect, scaled,
  sized, small, summary, whale_and_minnows, zeros, zooms,
}

// Which bands get a label.

test "each band gets its own label, if it has a size and there's room" {
  series = [
    named("thick", [40.0, 40.0]),
    named("narrow", [7.0, 7.0]),
    Series { name: "unlabeled", values: [43.0, 43.0] },
    named("gnat", [5.0, 5.0]),
    named("flea", [5.0, 5.0]),
  ]

  options = Options { max_bands: 4, shared_label: sized(20.0, 9.0) }
  layout = lay_out(series, canvas, options)
  expect_rules(series, canvas, layout)
  labeled = layout.bands.filter_map(band => band.label.map(box => (band.name, box.x, box.height)))
  expect labeled.sorted() == [("Other", 140.0, 9.0), ("thick", 130.0, 8.0)]
}

test "a label has its own series' size, and is left out if that's too large" (
  sizes: [(u8, u8); 4],
) {
  // The bands are 10, 20, 30 and 40 high. No label is exactly as high as one of them.
  wanted = sizes.map(((across, down)) => sized(2.0 * F64(across), F64(down) + 0.5))
  series = List.filled_by(4, at => {
    Series { name: "series {at}", values: List.filled(3, F64(at + 1)), label: wanted[at] }
  })

  for band in lay_out(series, canvas).bands {
    at = band.series[0]
    has_room = wanted[at].width <= 300.0 and wanted[at].height < 10.0 * F64(at + 1)
    size = band.label.map(box => sized(box.width, box.height))
    expect band.name == "series {at}"
    expect size == if has_room { wanted[at] } else { none }
  }
}

test "a label may be exactly as high as a level stretch of its band" {
  label = sized(16.4, 100.0)
  ledge = Series { name: "ledge", values: [1.0, 1.0, 1.0, 0.0, 0.0, 0.0, 0.0, 0.0], label }
  expect lay_out([ledge], canvas).bands[0].label is not none
}

test "stripes that are exactly as high as their labels all get them" {
  stripe = Series { name: "stripe", values: [1.0, 1.0], label: sized(40.0, 14.0) }
  layout = lay_out(List.filled(11, stripe), sized(300.0, 154.0))
  expect layout.bands.count(band => band.label is not none) == 11
}

test "a label may have no width or height" {
  dot = Series { name: "dot", values: [1.0, 1.0], label: sized(0.0, 0.0) }
  expect lay_out([dot], canvas).bands[0].label == rect(150.0, 50.0, 0.0, 0.0)
}

test "only a label with no height can lie where its band has no thickness" {
  (height, box, zoom) =
    each((0.0, some(rect(0.0, 50.0, 300.0, 0.0)), some(1.0)), (0.001, none, none))
  late = Series { name: "A", values: [0.0, 0.0, 0.0, 1.0], label: sized(300.0, height) }
  band = alone(late, Options {})
  expect band.label == box and band.fit?.zoom == zoom
  expect band.anchor() == Point { x: 300.0, y: 50.0 }
}

test "an empty band gets no label, even a tiny one or one with no height" {
  (label, min_zoom, y) = each((small, 1e-300, 46.0), (sized(40.0, 0.0), 1.0, 50.0))
  bands =
    lay_out([block(label), Series { ..zeros("B"), label }], canvas, Options { min_zoom }).bands
  expect bands[0].label == rect(130.0, y, 40.0, label.height) and bands[0].fit?.zoom == 1.0
  expect bands[1].label is none and bands[1].fit is none and bands[1].anchor() is none
}

test "a dot of a label, in any form, goes in just the bands that are drawn with some thickness" (
  rows: Gappy,
  max_bands: Limit?,
) {
  dot = sized(0.0, 0.0)
  form = each(
    block(dot),
    Series { ..block(none), more_shapes: [dot] },
    Series { ..block(none), short_forms: [dot] },
  )
  series =
    rows.map(row => Series { ..form, values: (row else [0; 3]).map(n => max(F64(n), 1e-12)) })
  options = Options {
    ..zooms,
    max_bands,
    shared_label: form.label,
    shared_more_shapes: form.more_shapes,
    shared_short_forms: form.short_forms,
    scale: each(none, 1e-15, 1e-300),  // At these, some bands or all are too thin for floats.
  }

  for band in lay_out(series, canvas, options).bands {
    has_thickness = band.outline.top != band.outline.bottom
    expect (band.label is not none) == has_thickness and (band.fit is not none) == has_thickness
  }
}

// Where it goes.

test "a steady band's label is in the middle, though the band has moved" {
  jump = Series { name: "jump", values: List.filled(2, 1.0) + List.filled(9, 4.0) }
  label = sized(20.0, 1.0)
  layout = lay_out([Series { name: "steady", values: List.filled(11, 1.0), label }, jump], canvas)
  expect layout.bands.filter_map(band => band.label?.x) == [140.0]
}

test "if the data repeats, each label is in the cycle at the middle" (cycles: [[Level; 3]; 3]) {
  label = sized(5.0, 1.0)
  series = cycles.map(cycle => {
    Series { name: "any", values: List.filled_by(7 * 3 + 1, at => F64(cycle[at % 3])), label }
  })

  half_cycle = canvas.width / 7.0 / 2.0
  for box in lay_out(series, canvas).bands.filter_map(band => band.label) {
    expect (box.x + box.width / 2.0).is_near(canvas.width / 2.0, half_cycle + 1e-9)
  }
}

// These widths bring both of a label's sides to samples at once, or a rounding error apart.
test "labels that span whole steps, or nearly, keep the rules" (
  rows: [[Level; 8]; 2],
  steps: Level,
  down: Level,
) {
  span = canvas.width * (F64(steps) / 7.0)
  width = each(span, span.nextafter(0.0), span.nextafter(F64.max_value()), span + 2e-14)
  label = sized(width, 5.0 * F64(down))
  series = rows.map(row => Series { name: "any", values: row.map(level => F64(level)), label })
  expect_rules(series, canvas, lay_out(series, canvas))
}

test "a label goes where there's most room on the tallest canvas too" {
  label = sized(100.0, 1.0)
  series = [
    Series { name: "spike", values: [0.0, 0.0, 6.0, 0.0], label },
    Series { name: "late", values: [0.0, 0.0, 0.0, 2.0] },
  ]
  layout = lay_out(series, Extent { ..canvas, height: each(100.0, F64.max_value()) })
  expect layout.bands.filter_map(band => band.label.map(box => box.x.round())) == [146.0]
}

test "the canvas's height doesn't change where along its band a label goes" (
  rows: [[Level; 4]; 2],
) {
  // Heights that are a power of two apart are rounded alike.
  heights = [F64.max_value().ldexp(-1014), F64.max_value().ldexp(each(0, -500, -1500, -1900))]
  places = heights.map(height => {
    label = sized(100.0, height / 8.0)
    series =
      rows.map(row => Series { name: "any", values: row.map(level => F64(2 * level)), label })
    lay_out(series, Extent { ..canvas, height }).bands.map(band => band.label?.x)
  })

  expect places[0] == places[1]
}

// Zooms.

// The zoom may fall short by one part in 10,000, and the box by as much of its size.
fn expect_about(band: Band, zoom: F64, wanted: Rect) {
  expect band.fit is some(fit) and 0.9999 * zoom <= fit.zoom <= zoom
  box = band.label else panic("a band with a fit has a label")
  (across, down) = (1e-4 * wanted.width, 1e-4 * wanted.height)
  expect box.width.is_near(wanted.width, across) and box.height.is_near(wanted.height, down)
  expect box.x.is_near(wanted.x, across) and box.y.is_near(wanted.y, down)
}

test "a label that has room at the greatest zoom gets exactly that" {
  band = alone(block(small))
  expect band.fit?.zoom == 3.0 and band.label == rect(90.0, 38.0, 120.0, 24.0)
  expect alone(block(small), Options { max_zoom: 1.1 }).fit?.zoom == 1.1
}

test "by default, a label isn't zoomed" {
  band = alone(block(small), Options {})
  expect band.fit?.zoom == 1.0 and band.label == rect(130.0, 46.0, 40.0, 8.0)
  expect alone(block(sized(40.0, 100.001)), Options {}).fit is none
}

test "a label grows until it meets its band's edges" {
  wide = each(Options { ..zooms, max_zoom: 20.0 }, Options { min_zoom: 1e-300, max_zoom: 1e308 })
  expect_about(alone(block(small), wide), 7.5, rect(0.0, 20.0, 300.0, 60.0))

  band = alone(diamond(sized(60.0, 20.0)))
  expect_about(band, 2.5, rect(75.0, 25.0, 150.0, 50.0))
  expect band.anchor() == Point { x: 150.0, y: 50.0 }
}

test "a label shrinks to fit, but not below the least zoom" {
  series = diamond(sized(300.0, 25.0))
  (shrunk, bare) = (alone(series), alone(series, Options { ..zooms, min_zoom: 0.9 }))
  expect_about(shrunk, 0.8, rect(30.0, 40.0, 240.0, 20.0))
  expect bare.label is none and bare.fit is none
  expect each(shrunk, bare).anchor() == Point { x: 150.0, y: 50.0 }
}

test "a label with nothing to spare at the least zoom isn't left out" {
  band = alone(block(sized(40.0, 200.0)))
  expect band.fit?.zoom == 0.5 and band.label == rect(140.0, 0.0, 20.0, 100.0)
  expect alone(block(sized(500.0, 8.0)), Options { min_zoom: 0.6 }).fit?.zoom == 0.6
}

test "the zoom is found however large or small it is" {
  widest = Options { min_zoom: F64.from_bits(1), max_zoom: F64.max_value() }
  expect alone(block(sized(0.0, 0.0)), widest).fit?.zoom == F64.max_value()

  // The last of these needs a zoom below the smallest normal float.
  (width, room) = each((7e-306, 300.0), (7e307, 300.0), (7e307, 3e-8))
  band = lay_out([block(sized(width, 0.0))], sized(room, 1.0), widest).bands[0]
  expect band.label is some(box) and 0.9999 * room <= box.width <= room
}

test "each band's label is zoomed where the band is thick" {
  series = abc + [zeros("D")]
  expect summary(series, zooms) == "A C B D: 0.0201"

  bands = lay_out(series, canvas, zooms).bands
  expect bands.map(band => band.outline) == lay_out(series, canvas).bands.map(band => band.outline)
  expect bands.filter_map(band => band.fit?.zoom) == [3.0, 3.0, 3.0]
  expect bands.filter_map(band => band.label.map(box => (box.x, box.y.round_to(3))))
    == [(0.0, 9.447), (180.0, 34.754), (0.0, 61.947)]
  expect bands.filter_map(band => band.anchor().map(point => (point.x, point.y.round_to(3))))
    == [(0.0, 20.833), (300.0, 47.368), (0.0, 75.0)]
  expect bands[3].label is none and bands[3].anchor() is none
}

// Shapes and short forms.

fn shaped(first: Extent, second: Extent) -> Series {
  Series { ..diamond(first), more_shapes: [second] }
}

test "a later shape is used if it can be much larger" {
  series = shaped(sized(120.0, 10.0), sized(60.0, 20.0))
  expect alone(series).fit?.form == :more_shape(0)
  expect_about(alone(series), 2.5, rect(75.0, 25.0, 150.0, 50.0))

  capped = alone(series, Options { ..zooms, max_zoom: 1.5 })
  expect capped.fit == Fit { form: :label, zoom: 1.5 }
  expect capped.label == rect(60.0, 42.5, 180.0, 15.0)
}

test "the first shape is used if it's nearly as large as the best" {
  band = alone(shaped(sized(120.0, 10.0), sized(81.0, 20.0)))
  expect band.fit?.form == :label
  expect_about(band, 2.0, rect(30.0, 40.0, 240.0, 20.0))
}

test "a shape is measured against the best one, and not against the next" {
  // Their zooms are 2, 2.17 and 2.38.
  series = Series { ..block(sized(9.0, 50.0)), more_shapes: [sized(9.0, 46.0), sized(9.0, 42.0)] }
  expect alone(series).fit?.form == :more_shape(0)
}

test "a shape at exactly nine tenths of the best zoom is good enough" {
  (height, form) = each((50.0, Form.label), (50.001, Form.more_shape(0)))
  series = Series { ..block(sized(9.0, height)), more_shapes: [sized(9.0, 45.0)] }
  expect lay_out([series], sized(300.0, 90.0), zooms).bands[0].fit?.form == form
}

test "a later shape is used without zooms, if the first has no room" {
  band = alone(shaped(sized(300.0, 25.0), sized(60.0, 20.0)), Options {})
  expect band.fit == Fit { form: :more_shape(0), zoom: 1.0 }
  expect band.label == rect(120.0, 40.0, 60.0, 20.0)
}

test "more shapes keep their numbers if there's no first one" {
  band = alone(Series { ..block(none), more_shapes: [sized(601.0, 1.0), small] })
  expect band.fit == Fit { form: :more_shape(1), zoom: 3.0 }
  expect alone(block(none)).label is none and alone(block(none)).fit is none
}

test "if no shape has room, the first short form that has is used" {
  short_forms = [sized(300.0, 25.0), sized(30.0, 10.0)]
  band = alone(Series { ..diamond(sized(600.0, 20.0)), short_forms })
  expect band.fit?.form == :short_form(0)
  expect_about(band, 0.8, rect(30.0, 40.0, 240.0, 20.0))
}

test "a short form never grows" {
  label: Extent? = each(sized(600.0, 20.0), none)
  band = alone(Series { ..diamond(label), short_forms: [sized(30.0, 10.0)] })
  expect band.fit == Fit { form: :short_form(0), zoom: 1.0 }
  expect band.label == rect(135.0, 45.0, 30.0, 10.0)
}

test "a shape that has to shrink still wins over a short form" {
  band = alone(Series { ..diamond(sized(450.0, 10.0)), short_forms: [sized(30.0, 10.0)] })
  expect band.fit?.form == :label
  expect_about(band, 0.625, rect(9.375, 46.875, 281.25, 6.25))
}

test "labels in any form stay inside, go where their boxes would, and change nothing else" (
  rows: [[Level; 8]; 4],
  sides: [(u8, u8); 3],
  max_bands: Limit?,
) {
  sizes = sides.map(((across, down)) => sized(F64(across), F64(down) / 5.0))
  (label, shape, short) = (sizes[0], sizes[1], sizes[2])
  bare = rows.map(row => Series { name: "any", values: row.map(level => F64(level)) })
  series = bare.map(plain => Series { ..plain, label, more_shapes: [shape], short_forms: [short] })
  (min_zoom, max_zoom) = each((0.6, 3.0), (1e-300, 1e308))
  options = Options {
    max_bands,
    shared_more_shapes: [shape],
    shared_short_forms: [short],
    min_zoom,
    max_zoom,
  }

  layout = lay_out(series, canvas, options)
  expect_rules(series, canvas, layout)

  unlabeled = layout.bands.map(band => Band { ..band, label: none, fit: none })
  expect Layout { ..layout, bands: unlabeled } == lay_out(bare, canvas, Options { max_bands })

  for k, band in layout.bands {
    box = band.label else continue
    size = sized(box.width, box.height)
    unzoomed = bare.map(plain => Series { ..plain, label: size })
    expect lay_out(unzoomed, canvas, Options { max_bands, shared_label: size }).bands[k].label
      == box
  }
}

// The shared band.

test "the shared band has no label unless it's given a size" {
  series = [named("a", [1.0, 1.0]), named("b", [1.0, 1.0])]
  expect lay_out(series, canvas, Options { max_bands: 1 }).bands[0].label is none
}

test "the shared band takes its shapes and short forms from the options" {
  options = Options {
    ..zooms,
    shared_label: sized(40.0, 10.0),
    shared_short_forms: [sized(10.0, 5.0)],
  }

  expect summary(whale_and_minnows(), options) == "Other A: 0.0000"

  bands = lay_out(whale_and_minnows(), canvas, options).bands
  expect bands[0].outline.top == [0.0, 0.0] and bands[0].outline.bottom == [4.0, 4.0]
  expect bands[0].fit?.form == :short_form(0) and bands[0].anchor() == Point { x: 0.0, y: 2.0 }
  expect_about(bands[0], 0.8, rect(146.0, 0.0, 8.0, 4.0))
  expect bands[1].label == rect(90.0, 49.0, 120.0, 6.0)

  flatter = Options { ..options, shared_more_shapes: [sized(80.0, 5.0)] }
  expect lay_out(whale_and_minnows(), canvas, flatter).bands[0].fit?.form == :more_shape(0)
}

test "the shared band never takes a size from its series" {
  series = Series { ..block(small), more_shapes: [small], short_forms: [small] }
  expect lay_out([series, series], canvas, Options { ..zooms, max_bands: 1 }).bands[0].label is none
}

// At a given scale.

test "labels and anchors go by the bands as they're drawn at the given scale" {
  layout = scaled([diamond(sized(60.0, 20.0))], 50.0, zooms)
  expect edges(layout) == [[50.0, 25.0, 50.0], [50.0, 75.0, 50.0]]
  expect layout.bands[0].anchor() == Point { x: 150.0, y: 50.0 }
  expect_about(layout.bands[0], 5.0 / 3.0, rect(100.0, 100.0 / 3.0, 100.0, 100.0 / 3.0))

  tall = diamond(sized(60.0, 45.0))
  expect scaled([tall], 50.0).bands[0].label is none
  expect alone(tall, Options {}).label == rect(120.0, 27.5, 60.0, 45.0)
}

test "a label keeps its size, and may be exactly as high as a round scale makes its band" {
  scale = F64(each(1..=100))
  expect scaled([block(sized(40.0, scale))], scale).bands[0].label
    == rect(130.0, 50.0 - scale / 2.0, 40.0, scale)
}
