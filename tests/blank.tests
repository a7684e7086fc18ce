// Blank series, and the empty bands that hold them. folding.tests says when they're folded.

import streamgraph { Band, Layout, Options, Outline, Rect, lay_out }
import ./helpers {
  Gappy, Level, Limit, abc, arrangement, canvas, decimal, expect_empty_last, folded, named, names,
  scaled, sized, small, steady, summary, zeros,
}

// Which series are blank, and which bands are empty.

fn names_with_anchors(layout: Layout) -> Text {
  layout.bands.filter(band => band.anchor() is not none).map(band => band.name).join(" ")
}

test "a band that's zero at only some samples isn't empty" {
  series = [named("A", [5.0, 0.0]), named("B", [6.0, 0.0]), named("C", [0.0, 5.0]), zeros("D")]
  expect summary(series) == "A C B D: 0.0220"
}

test "a series that's too small to draw has an empty band" {
  series = [zeros("zeros"), named("speck", [0.0, 1e-15]), named("river", [1.0, 1.0])]
  expect summary(series, Options { thin_share: 0.0 }) == "river zeros speck: 0.0000"
}

test "a series that's a ten-millionth of the stream isn't blank" {
  expect names(lay_out(abc + [named("D", [1e-6, 1e-6])], canvas)) == "B C D A"
}

test "the limit for blank is a share of the greatest total, at any scale and on any canvas" (
  peak: u32,
  copies: Limit,
  power: i8,
) {
  value = decimal(Int(peak) + 1, power)
  total = value * F64(copies)
  (share, last) = each((4.6e-10, "speck"), (9.4e-10, "zeros"))
  series = [zeros("zeros"), named("speck", [0.0, share * total])].list()
    + List.filled(copies, named("river", [value, 0.0]))

  (height, scale) = each((100.0, none), (1e-30, none), (1e30, some(1e-30 / total)))
  bands = lay_out(series, sized(300.0, height), Options { thin_share: 0.0, scale }).bands
  expect bands[bands.size - 1].name == last
}

test "a value that's exactly at the limit isn't blank, and the float just below it is" {
  limit = (1.0).ldexp(-30)
  (value, order, anchored) = each((limit, "C B A", "C B"), (limit.nextafter(0.0), "C A B", "C"))
  series = [zeros("A"), named("B", [value, value]), named("C", [1.0, 1.0])]
  layout = lay_out(series, canvas, Options { thin_share: 0.0 })
  expect names(layout) == order and names_with_anchors(layout) == anchored
}

test "a blank series can make another blank, by carrying the greatest total past a power of two" {
  (speck, anchored) = each((0.0, "A B"), (2e-12, "A"))
  series = [named("A", [0.999999999999, 0.0]), named("B", [0.0, 6e-10]), named("C", [speck, 0.0])]
  layout = lay_out(series, canvas, Options { thin_share: 0.0 })
  expect names(layout) == "A B C" and names_with_anchors(layout) == anchored
  if speck == 0.0 { expect layout.bands[1].anchor()?.x == 300.0 }
}

test "a shared band of nothing but zeros is empty" {
  series = abc + [zeros("D"), zeros("E")]
  expect summary(series) == "A C B Other: 0.0201"
  expect folded(series) == [3, 4]
}

test "a shared band of blank series is empty, though together they're over the limit" {
  series = [named("A", [1.0, 1.0])].list() + steady(List.filled(10, 9e-10))
  layout = lay_out(series, canvas)
  expect names(layout) == "A Other" and layout.scale == 100.0

  other = layout.bands[1]
  expect other.series == [1, 2, 3, 4, 5, 6, 7, 8, 9, 10]
  expect other.outline.top == other.outline.bottom and other.anchor() is none
}

// Where empty bands go.

fn drawing(bands: [Band]) -> List<(Text, Outline, Rect?)> {
  bands.map(band => (band.name, band.outline, band.label))
}

test "a series of zeros lies along the bottom, and leaves the others as they were" {
  expect summary(abc) == "A C B: 0.0201"
  expect summary(abc + [zeros("D")]) == "A C B D: 0.0201"

  layout = lay_out(abc + [zeros("D")], canvas)
  expect drawing(layout.bands[..3]) == drawing(lay_out(abc, canvas).bands)
  expect layout.scale.is_near(100.0 / 12.0, 1e-12)
  expect layout.wobble_as_given.to_fixed(4) == "0.1841"

  (edge, empty) = (layout.bands[2].outline.bottom, layout.bands[3])
  expect edge.map(y => y.to_fixed(3)) == ["100.000", "76.535"]
  expect empty.outline.top == edge and empty.outline.bottom == edge and empty.label is none
}

test "a series of zeros gives the same picture if it comes first" {
  bands = lay_out([zeros("D")].list() + abc, canvas).bands
  expect bands.map(band => band.series) == [[1], [3], [2], [0]]
  expect drawing(bands) == drawing(lay_out(abc + [zeros("D")], canvas).bands)
}

test "a series that's zero but for rounding lies along the bottom too" {
  series = abc + [named("D", each([0.0, 5.6e-17], [1e-12, 1e-12]))]
  expect summary(series) == "A C B D: 0.0201"

  layout = lay_out(series, canvas)
  expect drawing(layout.bands[..3]) == drawing(lay_out(abc, canvas).bands)
  expect layout.scale.is_near(100.0 / 12.0, 1e-12)
  expect layout.wobble_as_given.to_fixed(4) == "0.1841"
  expect arrangement(scaled(series, 5.0)) == arrangement(layout)
}

test "empty bands are in the order given" {
  series = [zeros("D")].list() + abc + [zeros("E")]
  expect summary(series, Options { thin_share: 0.0 }) == "A C B D E: 0.0201"
}

test "blank series and series of zeros are folded and ordered alike" {
  (d, e) = (named("D", [1e-12, 1e-12]), zeros("E"))
  expect summary(abc + [d, e]) == "A C B Other: 0.0201"
  expect folded(abc + [d, e]) == [3, 4]

  unfolded = Options { thin_share: 0.0 }
  expect summary([d].list() + abc + [e], unfolded) == "A C B D E: 0.0201"
  expect summary([e].list() + abc + [d], unfolded) == "A C B E D: 0.0201"
}

test "an empty band doesn't spoil the order over three samples" {
  series = [
    named("A", [1.0, 5.0, 5.0]),
    named("B", [5.0, 1.0, 1.0]),
    named("C", [6.0, 2.0, 1.0]),
    named("D", [0.0, 0.0, 0.0]),
  ]

  expect summary(series) == "B A C D: 0.0109"
}

test "if every band is empty, they keep the order given" {
  series = [zeros("A"), zeros("B"), zeros("C")]
  expect summary(series) == "A B C: 0.0000"

  layout = lay_out(series, canvas)
  expect (layout.scale, layout.wobble, layout.wobble_as_given) == (1.0, 0.0, 0.0)
  for band in layout.bands {
    expect band.outline.top == [50.0, 50.0] and band.outline.bottom == [50.0, 50.0]
  }
}

test "empty bands come last, and the others are drawn just as they are without them" (
  rows: Gappy,
  eighths: Level,
  max_bands: Limit?,
) {
  (unit, zero) = each((1.0, 0.0), (0.1, -0.0), (1e-200, 0.0))
  series = List.filled_by(rows.size, at => {
    named("series {at}", (rows[at] else [0; 3]).map(n => if n == 0 { zero } else { F64(n) * unit }))
  })

  options = Options { thin_share: F64(eighths) / 8.0, max_bands, shared_label: small }
  expect_empty_last(series, options, 0.0)
}

test "empty bands come last, whatever tiny values their blank series have" (
  rows: Gappy,
  specks: [[Level; 3]; 9],
  eighths: Level,
  max_bands: Limit?,
) {
  // The others are whole multiples of a power of two, so the specks can't tip how they're rounded.
  (unit, speck) = each((1.0, 5e-11), (1.0, F64.from_bits(1)), ((1.0).ldexp(60), 1.0))
  series = List.filled_by(rows.size, at => {
    (levels, size) = if rows[at] is some(row) { (row, unit) } else { (specks[at], speck) }
    named("series {at}", levels.map(n => F64(n) * size))
  })

  options = Options { thin_share: F64(eighths) / 8.0, max_bands, shared_label: small }
  expect_empty_last(series + [named("river", [unit, 0.0, unit])], options, 8.0 * speck)
}
