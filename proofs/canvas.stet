// Why the stream is centered on the canvas, and fills its height if no scale is given.

part of streamgraph

proof fn bands_fill_height(working: Working, bands: [Band], steps: Int, canvas: Extent) {
  require working.is_stacked(steps) and working.is_drawn_as(bands)
  require bands.size > 0 and working.view.span > 0
  require is_usable_length(canvas.height) and identical(working.view.height, canvas.height)
  require identical(working.view.length, canvas.height)

  claim fills_height(bands, canvas)

  projection.ends_are_exact(working.view)
}

proof fn bands_are_centered(working: Working, bands: [Band], steps: Int, canvas: Extent) {
  require working.is_stacked(steps) and working.is_drawn_as(bands)
  require bands.size > 0 and working.view.span > 0 and working.view.is_within()
  require bounds.is_ordinary_height(canvas.height) and identical(working.view.height, canvas.height)

  claim is_centered(bands, canvas)

  spec view = working.view
  projection.margins_are_equal(view)
  prove every sample, y in bands[0].outline.top { view.y_for(view.low) <= y } by {
    projection.is_between_ends(view, working.edges[0][sample])
  }

  prove every sample, y in bands[bands.size - 1].outline.bottom {
    y <= view.y_for(view.low + view.span)
  } by {
    projection.is_between_ends(view, working.edges[bands.size][sample])
  }

  // So these two are the stream's highest and lowest points.
  prove is_least(view.y_for(view.low), bands[0].outline.top)
    and is_greatest(view.y_for(view.low + view.span), bands[bands.size - 1].outline.bottom)
}
