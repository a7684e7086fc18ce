// Why each band is as thick as its value on the canvas, and not only in whole units.

part of streamgraph

// The view spans the stream's greatest thickness, so a unit is a tiny part of an ordinary one.
proof fn span_is_fine(working: Working, series: [Series]) {
  spec samples = samples_of(series)

  require working.is_stream_of(series)

  claim if units.is_ordinary(rows_of(series), samples) {
    working.view.span >= bounds.least_span and working.ordered.size > 0
  }

  prove every sample in 0..samples { total_at(working.singles, sample) <= working.view.span } by {
    edge_is_total(working.edges, working.ordered, samples - 1, working.ordered.size, sample)
  }
}

proof fn edge_is_total(edges: [List<Int>], layers: [Layer], steps: Int, k: Int, sample: Int) {
  require stack.is_stack_of(edges, layers, steps) and 0 <= k <= layers.size and 0 <= sample <= steps
  claim edges[k][sample] - edges[0][sample] == total_at(layers[..k], sample)

  if k > 0 { edge_is_total(edges, layers, steps, k - 1, sample) }
}

// The reported scale is either the view's own, or just over it for a stream that fills the canvas.
proof fn scale_is_kept(working: Working, layout: Layout, series: [Series], canvas: Extent) {
  spec view = working.view
  spec exact = view.exact_scale(working.rate())
  spec is_tight =
    identical(view.length, canvas.height) and projection.is_just_over(layout.scale, exact)

  require working.explains(layout, series) and is_ordinary(series, canvas)
  require view.is_ordinary(working.exponent) and view.is_within()
  require identical(view.height, canvas.height)

  claim if view.is_scale(layout.scale, working.rate()) {
    every band in layout.bands { is_to_scale(band, series, layout.scale, canvas) }
  }

  claim if is_tight { only_just_fits(layout, series, canvas) }

  if view.is_scale(layout.scale, working.rate()) {
    bands_are_to_scale(working, layout.bands, series, layout.scale, canvas)
  }

  if is_tight {
    bands_fit_canvas(working, layout, series, canvas)
    bands_are_to_scale(working, layout.bands, series, exact, canvas)
  }
}

proof fn bands_are_to_scale(
  working: Working,
  bands: [Band],
  series: [Series],
  scale: F64,
  canvas: Extent,
) {
  require is_ordinary(series, canvas) and identical(working.view.height, canvas.height)
  require working.is_stream_of(series) and working.is_drawn_as(bands)
  require working.view.is_ordinary(working.exponent) and working.view.is_within()
  require working.view.is_scale(scale, working.rate())

  claim every band in bands { is_to_scale(band, series, scale, canvas) }

  spec rate = working.rate()
  prove every k, band in bands {
    every sample in 0..samples_of(series) { is_to_scale_at(band, series, scale, canvas, sample) }
  } by {
    spec (upper, lower) = (working.edges[k][sample], working.edges[k + 1][sample])
    layer_is_close(working, series, working.ordered[k], sample)
    projection.thickness_is_close(
      working.view,
      upper,
      lower,
      value_of(band.series, series, sample),
      band.series.size,
      rate,
      scale,
    )
  }
}

proof fn layer_is_close(working: Working, series: [Series], layer: Layer, sample: Int) {
  spec rows = rows_of(series)

  require series.size > 0
    and units.is_ordinary(rows, samples_of(series))
    and 0 <= sample < samples_of(series)
  require bounds.is_ordinary_exponent(working.exponent)
    and units.is_rounding_of(working.singles, rows, working.exponent)
  require layer.has_series_below(series.size)
    and folding.is_sum_of_series(layer, working.singles, samples_of(series))

  spec rate = working.rate()

  claim units.is_close_sum(
    layer.at(sample),
    value_of(layer.series, series, sample),
    rate,
    layer.series.size,
  )

  spec counts = layer.series.map(at => folding.thickness_of(working.singles, at, sample))
  spec values = layer.series.map(at => value_at(series, at, sample))
  prove every place, at in layer.series { units.is_close(counts[place], values[place], rate) } by {
    prove identical(values[place], rows[at][sample])
    powers.ldexp_multiplies(rows[at][sample], -working.exponent)  // That multiplies by the rate.
  }

  units.errors_add_up(counts, values, rate)
}
