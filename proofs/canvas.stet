// Why the stream is centered on the canvas, and fills its height if no scale is given.

part of streamgraph

proof fn bands_fit_canvas(working: Working, layout: Layout, series: [Series], canvas: Extent) {
  spec (view, bands) = (working.view, layout.bands)

  require working.explains(layout, series) and is_ordinary(series, canvas)
  require view.is_within() and identical(view.height, canvas.height)

  claim if identical(view.length, canvas.height) { fills_height(bands, canvas) }
  claim is_centered(bands, canvas)

  span_is_fine(working, series)
  if identical(view.length, canvas.height) { projection.ends_are_exact(view) }
  projection.margins_are_equal(view)
  prove every sample, y in bands[0].outline.top { view.y_for(view.low) <= y } by {
    projection.is_between_ends(view, working.edges[0][sample])
  }

  prove every sample, y in bands[bands.size - 1].outline.bottom {
    y <= view.y_for(view.low + view.span)
  } by {
    projection.is_between_ends(view, working.edges[bands.size][sample])
  }

  // So these two are the stream's highest and lowest points.
  prove is_least(view.y_for(view.low), bands[0].outline.top)
    and is_greatest(view.y_for(view.low + view.span), bands[bands.size - 1].outline.bottom)
}
