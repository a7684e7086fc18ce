// The words that lay_out's claims use.

part of streamgraph

spec fn rows_of(series: [Series]) -> [List<F64>] { series.map(one => one.values) }

spec fn samples_of(series: [Series]) -> Int {
  if series.size > 0 { series[0].values.size } else { 0 }
}

// The unit that the values are rounded to is 2 to this power. It decides which series are blank.
spec fn exponent_of(series: [Series]) -> units.Exponent {
  units.exponent_of(rows_of(series), samples_of(series))
}

spec fn can_be_drawn(series: [Series], canvas: Extent, options: Options) -> Bool {
  are_drawable(series)
    and (canvas.width.is_finite() and canvas.width >= F64.smallest_normal())
    and (canvas.height.is_finite() and canvas.height >= F64.smallest_normal())
    and 0.0 <= options.thin_share <= 1.0
    and (options.max_bands else 1) >= 1
    and is_drawable_label(options.shared_label)
    and (every size in options.shared_more_shapes { is_drawable_label(size) })
    and (every size in options.shared_short_forms { is_drawable_label(size) })
    and 0.0 < options.min_zoom <= 1.0
    and (options.max_zoom.is_finite() and options.max_zoom >= 1.0)
    and (if options.scale is some(scale) { scale.is_finite() and scale > 0.0 } else { true })
}

spec fn are_drawable(series: [Series]) -> Bool {
  series.size > 0 and every one in series {
    one.values.size >= 2
      and one.values.size == series[0].values.size
      and is_drawable_label(one.label)
      and (every size in one.more_shapes { is_drawable_label(size) })
      and (every size in one.short_forms { is_drawable_label(size) })
      and every value in one.values { value.is_finite() and value >= 0.0 }
  }
}

spec fn is_drawable_label(label: Extent?) -> Bool {
  size = label else return true
  size.width.is_finite() and size.width >= 0.0 and size.height.is_finite() and size.height >= 0.0
}

// The input for which rounding errors are bounded by proof. Its limits are in stages/bounds.stet.
spec fn is_ordinary(series: [Series], canvas: Extent) -> Bool {
  series.size > 0
    and units.is_ordinary(rows_of(series), samples_of(series))
    and bounds.is_ordinary_height(canvas.height)
}

// No scale is given, or one that's large enough for those proofs.
spec fn has_ordinary_scale(options: Options) -> Bool {
  if options.scale is some(scale) { scale >= bounds.least_scale } else { true }
}

// The stream fills the canvas, on a scale that the reported one is over by a millionth at most.
spec fn only_just_fits(layout: Layout, series: [Series], canvas: Extent) -> Bool {
  fills_height(layout.bands, canvas) and any filling: F64 {
    projection.is_just_over(layout.scale, filling)
      and every band in layout.bands { is_to_scale(band, series, filling, canvas) }
  }
}

spec fn is_to_scale(band: Band, series: [Series], scale: F64, canvas: Extent) -> Bool {
  (every one in series { one.values.size == band.outline.xs.size })
    and every sample in 0..band.outline.xs.size {
      is_to_scale_at(band, series, scale, canvas, sample)
    }
}

// Each of the band's series may be out by a billionth of the canvas's height.
spec fn is_to_scale_at(
  band: Band,
  series: [Series],
  scale: F64,
  canvas: Extent,
  sample: Int,
) -> Bool {
  if not (0 <= sample < band.outline.xs.size) { return false }
  drawn = band.outline.bottom[sample] - band.outline.top[sample]
  wanted = value_of(band.series, series, sample) * scale
  (drawn - wanted).abs() <= 1e-9 * canvas.height * F64(band.series.size)
}

spec fn value_of(members: [Int], series: [Series], sample: Int) -> F64 {
  members.map(at => value_at(series, at, sample)).sum()
}

spec fn value_at(series: [Series], at: Int, sample: Int) -> F64 {
  one = series.get(at) else return F64.nan()
  one.values.get(sample) else F64.nan()
}

// No series in a shared band has a higher peak than one that has its own band.
spec fn folds_the_thinnest(bands: [Band], series: [Series]) -> Bool {
  every shared in bands {
    every own in bands { folding.is_fair(shared.series, own.series, rows_of(series)) }
  }
}

// Only an empty band ever follows an empty one. They're in the order given, with a shared one last.
spec fn has_empty_last(bands: [Band], series: [Series], exponent: units.Exponent) -> Bool {
  every k in 1..bands.size {
    if is_empty(bands[k - 1], series, exponent) {
      is_empty(bands[k], series, exponent)
        and folding.comes_before(bands[k - 1].series, bands[k].series)
    }
  }
}

spec fn is_empty(band: Band, series: [Series], exponent: units.Exponent) -> Bool {
  every at in band.series { is_blank(series, at, exponent) }
}

// A band with these members is the shared one, though just one of them isn't blank.
spec fn hides_one_among_blanks(members: [Int], series: [Series], exponent: units.Exponent) -> Bool {
  members.size > 1 and any only in members {
    every at in members { is_blank(series, at, exponent) == (at != only) }
  }
}

// A series is blank by the unit that the layout is drawn in, which is 2^exponent.
spec fn is_blank(series: [Series], at: Int, exponent: units.Exponent) -> Bool {
  0 <= at < series.size and units.is_blank(series[at].values, exponent)
}

spec fn fills_height(bands: [Band], canvas: Extent) -> Bool {
  bands.size > 0
    and (any y in bands[0].outline.top { y == 0.0 })
    and any y in bands[bands.size - 1].outline.bottom { y == canvas.height }
}

spec fn is_centered(bands: [Band], canvas: Extent) -> Bool {
  if bands.size == 0 { return false }
  any highest: F64 {
    any lowest: F64 {
      is_least(highest, bands[0].outline.top)
        and is_greatest(lowest, bands[bands.size - 1].outline.bottom)
        and (highest - (canvas.height - lowest)).abs() <= 1e-14 * canvas.height
    }
  }
}

spec fn is_least(least: F64, ys: [F64]) -> Bool {
  (any y in ys { y == least }) and every y in ys { least <= y }
}

spec fn is_greatest(greatest: F64, ys: [F64]) -> Bool {
  (any y in ys { y == greatest }) and every y in ys { y <= greatest }
}

spec fn has_label_inside(band: Band) -> Bool {
  if band.label is some(box) { band.outline.encloses(box) } else { true }
}

spec fn has_no_label_without_thickness(band: Band) -> Bool {
  geometry.has_thickness_spec(band.outline) or (band.label is none and band.fit is none)
}

spec fn is_named_for(band: Band, series: [Series], options: Options) -> Bool {
  (name, sizes) = given_for(band, series, options) else return false
  if band.name != name { return false }
  box = band.label else return band.fit is none
  fit = band.fit else return false
  size = sizes.get(fit.form) else return false
  identical((box.width, box.height), (size.width * fit.zoom, size.height * fit.zoom))
    and options.min_zoom <= fit.zoom <= options.max_zoom
}

spec fn falls_back_in_turn(band: Band, series: [Series], options: Options) -> Bool {
  (_, sizes) = given_for(band, series, options) else return false
  has_shape = sizes.have_shape_for(band.outline, options.min_zoom)
  has_short_form = sizes.have_short_form_for(band.outline, options.min_zoom)
  fit = band.fit else return not (has_shape or has_short_form)
  if fit.form is :short_form(_) { not has_shape and fit.zoom <= 1.0 } else { true }
}

// The name and the sizes that the caller gave for a band.
spec fn given_for(band: Band, series: [Series], options: Options) -> (Str, Sizes)? {
  if band.series.size != 1 {
    shared = Sizes {
      label: options.shared_label,
      more_shapes: options.shared_more_shapes,
      short_forms: options.shared_short_forms,
    }

    return (options.shared_name, shared)
  }

  own = try series.get(band.series[0])
  (own.name, Sizes { label: own.label, more_shapes: own.more_shapes, short_forms: own.short_forms })
}

// What each of lay_out's stages makes, in whole units. The claims say that there is such a working,
// and that it either explains the layout or is too tall to draw.
spec data Working {
  exponent: units.Exponent,  // A unit is 2 to this power.
  singles: List<Layer>,      // A layer for each series.
  given: List<Layer>,        // Those after folding.
  ordered: List<Layer>,      // Those after ordering.
  edges: List<List<Int>>,
  view: Projection,
}

spec fn Working.explains(self, layout: Layout, series: [Series]) -> Bool {
  @is_stream_of(series)
    and @is_drawn_as(layout.bands)
    and any yardstick: Yardstick { @is_reported_in(layout, yardstick, samples_of(series) - 1) }
}

// The view stretches the stream over the canvas's whole height, and the scale is larger than that.
spec fn Working.is_too_tall_at(self, scale: F64, series: [Series], canvas: Extent) -> Bool {
  @is_stream_of(series)
    and identical(@view.length, canvas.height)
    and @view.is_ordinary(@exponent)
    and scale > @view.exact_scale(@rate())
}

// The series have been rounded, folded, ordered and stacked by the rules. This holds at any scale.
spec fn Working.is_stream_of(self, series: [Series]) -> Bool {
  samples = samples_of(series)
  series.size > 0
    and @is_rounded_from(rows_of(series), samples)
    and @is_folded(samples)
    and @is_ordered(samples - 1)
    and @is_stacked(samples - 1)
}

// Each value is rounded to the nearest unit, of which an ordinary stream is over 500 million thick.
spec fn Working.is_rounded_from(self, rows: [List<F64>], samples: Int) -> Bool {
  units.is_rounding_of(@singles, rows, @exponent)
    and (not units.is_ordinary(rows, samples) or units.is_fine_enough(rows, samples, @exponent))
}

// Each layer is as thick as its series are together, and no thickness is lost.
spec fn Working.is_folded(self, samples: Int) -> Bool {
  (every sample in 0..samples { total_at(@ordered, sample) == total_at(@singles, sample) })
    and every layer in @ordered {
      layer.has_series_below(@singles.size) and folding.is_sum_of_series(layer, @singles, samples)
    }
}

// The layers wobble no more than the same ones in the caller's order, and no swap of two neighbors
// would help.
spec fn Working.is_ordered(self, steps: Int) -> Bool {
  is_permutation(@ordered, @given)
    and folding.is_in_given_order(@given)
    and wobble_of(@ordered, steps) <= wobble_of(@given, steps)
    and order.is_settled(@ordered, steps)
}

// The layers lie on the baseline that wobbles least, and the view runs from their highest point to
// their lowest.
spec fn Working.is_stacked(self, steps: Int) -> Bool {
  stack.is_stack_of(@edges, @ordered, steps)
    and @view.covers(@edges)
    and @view.is_reached_by(@edges)
}

// Each band is its layer, with the two edges where the view puts them.
spec fn Working.is_drawn_as(self, bands: [Band]) -> Bool {
  match_layers(bands, @ordered)
    and @edges.size == bands.size + 1
    and every k, band in bands { @view.draws(band.outline, @edges[k], @edges[k + 1]) }
}

// The two wobbles that are reported are those of its two orders.
spec fn Working.is_reported_in(self, layout: Layout, yardstick: Yardstick, steps: Int) -> Bool {
  identical(layout.wobble, yardstick.movement_for(wobble_of(@ordered, steps)))
    and identical(layout.wobble_as_given, yardstick.movement_for(wobble_of(@given, steps)))
}

// How many units a value of 1 comes to.
spec fn Working.rate(self) -> F64 { powers.two_to(-@exponent) }

// There's a band for each layer, in the same order and with the same series.
spec fn match_layers(bands: [Band], layers: [Layer]) -> Bool {
  bands.size == layers.size and every k, band in bands { band.series == layers[k].series }
}
