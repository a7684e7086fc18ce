// Lays out many series as a streamgraph: bands that are stacked like a river.

pub module

part rules, proofs/canvas, proofs/empty, proofs/thickness, proofs/thinnest

import ./stages/anchors
import ./stages/bounds
import ./stages/fitting { Sizes }
import ./stages/folding
import ./stages/geometry
import ./stages/layers { Layer, holders, total_at }
import ./stages/movement { Yardstick }
import ./stages/order
import ./stages/powers
import ./stages/projection { Projection, is_usable_length }
import ./stages/stack
import ./stages/units
import ./stages/wobble { wobble_of }

pub type Extent = geometry.Extent
pub type Fit = fitting.Fit
pub type Form = fitting.Form
pub type Outline = geometry.Outline
pub type Point = geometry.Point
pub type Rect = geometry.Rect

pub data Series {
  name: Text,
  values: List<F64>,  // One for each sample. The samples are evenly spaced in time.
  // The room that its name needs, with any margin. This is its label's first shape.
  label: Extent? = none,
  // Each of these is in order of preference. With no size at all, it gets no label.
  more_shapes: List<Extent> = [],  // Such as its name on two lines.
  short_forms: List<Extent> = [],  // Such as an abbreviation, for when no shape has room.
}

// A series is thin or thick by its peak, which is its highest value.
pub data Options {
  // A series is folded if its peak is under this share, from 0 to 1, of the highest series' peak.
  thin_share: F64 = 0.02,
  // More of the thinnest are folded if that's needed to keep to this, counting the shared band.
  max_bands: Int? = none,
  shared_name: Text = "Other",
  shared_label: Extent? = none,
  shared_more_shapes: List<Extent> = [],
  shared_short_forms: List<Extent> = [],
  // A label takes the greatest zoom, from the one to the other, at which its band has room for it.
  min_zoom: F64 = 1.0,  // Above 0, and at most 1.
  max_zoom: F64 = 1.0,  // Finite, and at least 1.
  // Canvas units for each unit of value: finite, and above 0. With none, the stream fills the
  // canvas's height.
  scale: F64? = none,
}

pub data Layout {
  bands: List<Band>,  // From the top of the canvas to the bottom.
  scale: F64,         // A band's thickness is its value times this.
  // How far the middle of a band typically moves from one sample to the next, as a share of the
  // stream's greatest thickness. Thick bands count for more.
  wobble: F64,
  wobble_as_given: F64,  // What it would be in the order given, with any shared band last.
}

pub data Band {
  name: Text,
  series: List<Int>,  // The positions, in the list that was given, of the series that it shows.
  outline: Outline,
  label: Rect?,      // None if the band has no room for it, or no size was given.
  fit: Fit? = none,  // How the label was made to fit. None just if there's no label.
}

// Whether this is the band that the thinnest series were folded into.
pub fn Band.is_shared(self) -> Bool { @series.size > 1 }

// Where to point a line or a tooltip: halfway between its edges, at the sample where it's thickest.
// It's none if the band is drawn with no thickness anywhere.
pub fn Band.anchor(self) -> Point? { anchors.find(@outline) }

// Why there's no layout. Series and samples are given by their positions, from 0.
pub type Problem =
  | no_series
  | too_few_samples
  | different_length(Int)
  | bad_value(Int, Int)
  | bad_label(Int)
  | bad_shared_label
  | bad_canvas
  | bad_thin_share
  | bad_max_bands
  | out_of_scale
  | bad_min_zoom
  | bad_max_zoom
  | bad_scale
  | scale_too_large

Problem is Shown {
  fn text(self) -> Text {
    match self {
      :no_series => "there are no series to lay out"
      :too_few_samples => "a series needs at least two samples"
      :different_length(series) => "series {series} has a different number of samples from series 0"
      :bad_value(series, sample) => "sample {sample} of series {series} is negative or not finite"
      :bad_label(series) => "the size of series {series}'s label is negative or not finite"
      :bad_shared_label => "the size of the shared band's label is negative or not finite"
      :bad_canvas => "the canvas's width and height have to be positive and finite"
      :bad_thin_share => "thin_share has to be from 0 to 1"
      :bad_max_bands => "max_bands has to be at least 1"
      :out_of_scale => "the values are too large or too small for any scale to fit the canvas"
      :bad_min_zoom => "min_zoom has to be above 0 and at most 1"
      :bad_max_zoom => "max_zoom has to be finite and at least 1"
      :bad_scale => "scale has to be finite and above 0"
      :scale_too_large => "the stream is too tall for the canvas at that scale"
    }
  }
}

// Stacks the series so that they fill the canvas, or are centered on it at the options' scale.
pub fn lay_out(series: [Series], canvas: Extent, options: Options = Options {}) -> Layout
    fails Problem {
  // Refusals.

  // What can't be drawn is refused. Nothing else is, unless no float can hold the scale that fills
  // the canvas, or the one that's given is too large.
  claim if not can_be_drawn(series, canvas, options) { fails }
  claim if can_be_drawn(series, canvas, options) and options.scale is none {
    succeeds or (fails :out_of_scale and not is_ordinary(series, canvas))
  }

  claim if can_be_drawn(series, canvas, options) and options.scale is not none {
    succeeds or fails :scale_too_large
  }

  // A scale is too large only if the stream, stacked by these rules, would leave the canvas.
  claim if is_ordinary(series, canvas)
      and options.scale is some(wanted)
      and fails :scale_too_large {
    any working: Working { working.is_too_tall_at(wanted, series, canvas) }
  }

  // Folding.

  // Every series is in exactly one band, and the bands hold nothing else.
  claim if succeeds {
    every at: Int {
      result.bands.sum(band => band.series.count_of(at)) == Int(0 <= at < series.size)
    }
  }

  // It's the thinnest series that are folded, by the caller's own numbers.
  claim if succeeds { folds_the_thinnest(result.bands, series) }

  // There are never more bands than the caller allows.
  claim if succeeds and options.max_bands is some(limit) { result.bands.size <= limit }

  // A series that isn't blank is never folded with only blank ones, unless max_bands forces it.
  claim if succeeds and options.max_bands != result.bands.size {
    every band in result.bands {
      not hides_one_among_blanks(band.series, series, exponent_of(series))
    }
  }

  // Ordering and stacking.

  // The outlines are the series' values in whole units, stacked and stretched by one projection.
  // That stack wobbles no more than the given order, and those are the two wobbles reported.
  claim if succeeds {
    any working: Working {
      working.exponent == exponent_of(series) and working.explains(result, series)
    }
  }

  // Reordering never increases the wobble that's reported.
  claim if succeeds { 0.0 <= result.wobble <= result.wobble_as_given }

  // Empty bands come after all the others, so they never keep two of those from trading places.
  claim if succeeds { has_empty_last(result.bands, series, exponent_of(series)) }

  // Neighbors meet exactly.
  claim if succeeds {
    every k in 1..result.bands.size {
      identical(result.bands[k - 1].outline.bottom, result.bands[k].outline.top)
    }
  }

  // The scale and the canvas.

  // At every sample, each band is as thick as its value on the one scale. A given scale at which
  // the stream fills the canvas is allowed a little more for rounding.
  claim if succeeds and is_ordinary(series, canvas) and has_ordinary_scale(options) {
    (every band in result.bands { is_to_scale(band, series, result.scale, canvas) })
      or (options.scale is not none and only_just_fits(result, series, canvas))
  }

  // A scale that's given is the one that's reported.
  claim if succeeds and options.scale is some(wanted) { result.scale == wanted }

  // Each band runs across the canvas, and stays on it.
  claim if succeeds {
    every band in result.bands { band.outline.is_on(canvas) }
  }

  // With no scale given, the stream reaches the canvas's top and its bottom.
  claim if succeeds and is_ordinary(series, canvas) and options.scale is none {
    fills_height(result.bands, canvas)
  }

  // At any scale, there's as much space above the stream as below it.
  claim if succeeds and is_ordinary(series, canvas) { is_centered(result.bands, canvas) }

  // Labels.

  // A label never leaves its band.
  claim if succeeds {
    every band in result.bands { has_label_inside(band) }
  }

  // A band that's drawn with no thickness anywhere has no label and no fit.
  claim if succeeds {
    every band in result.bands { has_no_label_without_thickness(band) }
  }

  // A band has its own series' name and label sizes, or else the shared ones. Its label's box is
  // the size that it says it used, times the zoom that it reports, which is within the limits.
  claim if succeeds {
    every band in result.bands { is_named_for(band, series, options) }
  }

  // A band is left without a label only if no place is found for any of its sizes at the least
  // zoom. It has a short form only if none is found for a shape, and that never grows.
  claim if succeeds {
    every band in result.bands { falls_back_in_turn(band, series, options) }
  }

  check_series(series)
  check_canvas(canvas)
  check_options(options)

  rows = series.map(one => one.values)
  samples = rows[0].size
  steps = samples - 1

  // 1. Round the values to whole units.
  exponent = units.exponent_for(rows, samples)
  singles = units.to_layers(rows, exponent)

  // 2. Fold the thinnest series into a shared band.
  max_bands = options.max_bands else series.size
  given = folding.fold(singles, rows, samples, options.thin_share, max_bands)

  // 3. Order the bands, to lower the wobble.
  ordered = order.arrange(given, steps)
  (after, before) = movement.compare(ordered, given, steps)

  // 4. Stack them on the baseline that wobbles least.
  edges = stack.edges_of(ordered, steps)

  // 5. Scale the stream to the canvas.
  full = Projection.filling(edges, canvas.height)
  spec stacked = Working { exponent, singles, given, ordered, edges, view: full }
  proof span_is_fine(stacked, series)  // So an ordinary stream is only refused if it's too tall.
  (view, scale) = if options.scale is some(wanted) {
    (full.at_scale(wanted, exponent, rows) else fail :scale_too_large, wanted)
  } else {
    (full, full.filling_scale(exponent) else fail :out_of_scale)
  }

  outlines = view.outlines(edges, canvas.width)

  // 6. Label the bands that have room.
  bands = bands_for(ordered, outlines, series, options)
  layout = Layout { bands, scale, wobble: after, wobble_as_given: before }

  // The stages' claims are about layers and units. These carry them over to bands and series.
  proof {
    spec working = Working { ..stacked, view }
    prove working.explains(layout, series)
    thinnest_are_folded(layout.bands, ordered, series)
    blank_rules_hold(working, layout.bands, series)
    if is_ordinary(series, canvas) {
      bands_fit_canvas(working, layout, series, canvas)
      scale_is_kept(working, layout, series, canvas)
    }
  }

  layout
}

fn bands_for(
  layers: [Layer],
  outlines: [Outline],
  series: [Series],
  options: Options,
) -> List<Band> {
  proved require 0.0 < options.min_zoom <= 1.0 <= options.max_zoom
  claim match_layers(result, layers)
  claim every k, band in result { identical(band.outline, outlines[k]) }
  claim every at: Int {
    result.sum(band => band.series.count_of(at)) == holders(layers, at)
  }

  claim every band in result {
    (not band.outline.is_well_formed() or has_label_inside(band))
      and has_no_label_without_thickness(band)
      and is_named_for(band, series, options)
      and falls_back_in_turn(band, series, options)
  }

  var bands = List<Band>()
  for k, layer in layers {
    invariant bands.size == k and every j in 0..k { identical(bands[j].outline, outlines[j]) }

    bands.push(band_for(layer.series, outlines[k], series, options))
  }

  bands
}

fn band_for(members: [Int], outline: Outline, series: [Series], options: Options) -> Band {
  proved require 0.0 < options.min_zoom <= 1.0 <= options.max_zoom
  claim result.series == members and identical(result.outline, outline)
  claim if outline.is_well_formed() { has_label_inside(result) }
  claim has_no_label_without_thickness(result)
  claim is_named_for(result, series, options)
  claim falls_back_in_turn(result, series, options)

  (name, sizes) = match members {
    [only] => (series[only].name, series[only].sizes())
    else => (options.shared_name, options.shared_sizes())
  }

  chosen = fitting.choose(outline, sizes, options.min_zoom, options.max_zoom)
  Band { name, series: members, outline, label: chosen?.box, fit: chosen?.fit }
}

fn Series.sizes(self) -> Sizes {
  Sizes { label: @label, more_shapes: @more_shapes, short_forms: @short_forms }
}

fn Options.shared_sizes(self) -> Sizes {
  Sizes { label: @shared_label, more_shapes: @shared_more_shapes, short_forms: @shared_short_forms }
}

fn check_series(series: [Series]) fails Problem {
  claim succeeds == are_drawable(series)

  first = series.first() else fail :no_series
  if first.values.size < 2 { fail :too_few_samples }
  for at, one in series {
    if one.values.size != first.values.size { fail :different_length(at) }
    if one.values.find_where(value => not is_amount(value)) is some(sample) {
      fail :bad_value(at, sample)
    }

    if not are_label_sizes(one.sizes()) { fail :bad_label(at) }
  }
}

fn check_canvas(canvas: Extent) fails Problem {
  if not (is_usable_length(canvas.width) and is_usable_length(canvas.height)) { fail :bad_canvas }
}

fn check_options(options: Options) fails Problem {
  if not are_label_sizes(options.shared_sizes()) { fail :bad_shared_label }
  if not (0.0 <= options.thin_share <= 1.0) { fail :bad_thin_share }
  if options.max_bands is some(limit) and limit < 1 { fail :bad_max_bands }
  if not (0.0 < options.min_zoom <= 1.0) { fail :bad_min_zoom }
  if not (1.0 <= options.max_zoom <= F64.max_value()) { fail :bad_max_zoom }
  if options.scale is some(scale) and not (0.0 < scale <= F64.max_value()) { fail :bad_scale }
}

fn are_label_sizes(sizes: Sizes) -> Bool {
  if sizes.label is some(first) and not is_label_size(first) { return false }
  sizes.more_shapes.all(is_label_size) and sizes.short_forms.all(is_label_size)
}

fn is_label_size(size: Extent) -> Bool { is_amount(size.width) and is_amount(size.height) }

fn is_amount(number: F64) -> Bool { 0.0 <= number <= F64.max_value() }
