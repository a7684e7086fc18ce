import ./labels

fn place_zoomed(outline: Outline, size: Extent, zoom: F64) -> Rect? {
  labels.place(outline, Extent { width: size.width * zoom, height: size.height * zoom })
}

// The greatest zoom with room, to the last digit, by plain halving. It's 0 if there's none.
fn zoom_plainly(outline: Outline, size: Extent, least: F64, greatest: F64) -> F64 {
  if place_zoomed(outline, size, greatest) is not none { return greatest }
  if place_zoomed(outline, size, least) is none { return 0.0 }

  var low = least, high = greatest
  for _ in 0..55 {
    middle = (low + high) / 2.0
    if place_zoomed(outline, size, middle) is none { high = middle } else { low = middle }
  }

  low
}

data Choice { form: Form, size: Extent, zoom: F64 }

// Chooses as README.md describes it, with share in place of nine tenths.
fn choose_plainly(
  outline: Outline,
  sizes: Sizes,
  least: F64,
  greatest: F64,
  share: F64,
) -> Choice? {
  var shapes = List<Choice>()
  if sizes.label is some(size) {
    shapes.push(Choice { form: :label, size, zoom: zoom_plainly(outline, size, least, greatest) })
  }

  for at, size in sizes.more_shapes {
    zoom = zoom_plainly(outline, size, least, greatest)
    shapes.push(Choice { form: :more_shape(at), size, zoom })
  }

  for shape in shapes {
    if shape.zoom > 0.0 and shapes.all(other => shape.zoom >= share * other.zoom) { return shape }
  }

  for at, size in sizes.short_forms {
    zoom = zoom_plainly(outline, size, least, 1.0)
    if zoom > 0.0 { return Choice { form: :short_form(at), size, zoom } }
  }

  none
}

// With so few sizes, zooms often tie, and boxes often have nothing to spare.
type Level = Int where 0 <= it <= 10
type Sides = (Level, Level)
type FewSides = List<Sides> where it.size <= 3

fn extent(sides: Sides) -> Extent {
  Extent { width: 30.0 * F64(sides.0), height: 9.0 * F64(sides.1) }
}

test "a band uses the form and the zoom that a plain version chooses" (
  samples: [(Level, Level); 4],
  label: Sides?,
  more: FewSides,
  short: FewSides,
) {
  outline = Outline {
    xs: [0.0, 100.0, 200.0, 300.0],
    top: samples.map(sample => F64(sample.0)),
    bottom: samples.map(sample => F64(sample.0) + 9.0 * F64(sample.1)),
  }

  (more_shapes, short_forms) = (more.map(extent), short.map(extent))
  sizes = Sizes { label: label.map(extent), more_shapes, short_forms }
  (least, greatest) = each((1.0, 1.0), (0.6, 3.0), (0.95, 1.05))
  chosen = choose(outline, sizes, least, greatest) else {
    expect choose_plainly(outline, sizes, least, greatest, 0.9) is none
    return
  }

  // The best zoom may fall short by one part in 10,000, and then so does nine tenths of it.
  allowed =
    [0.9, 0.9 * 0.9999].filter_map(share => choose_plainly(outline, sizes, least, greatest, share))
  plain = allowed.first_where(choice => choice.form == chosen.fit.form) else panic("wrong form")
  expect max(least, 0.9999 * plain.zoom) <= chosen.fit.zoom <= plain.zoom
  if plain.zoom == greatest { expect chosen.fit.zoom == greatest }
  expect chosen.box == place_zoomed(outline, plain.size, chosen.fit.zoom)
}
