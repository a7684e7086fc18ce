// The words that lay_out's claims use.

part of streamgraph

spec fn has_label_inside(band: Band) -> Bool {
  if band.label is some(box) { band.outline.encloses(box) } else { true }
}

spec fn is_named_for(band: Band, series: [Series], options: Options) -> Bool {
  if band.series.size != 1 {
    return is_named(band, options.shared_name, options.shared_label)
  }

  own = series.get(band.series[0]) else return false
  is_named(band, own.name, own.label)
}

spec fn is_named(band: Band, name: Str, label: Extent?) -> Bool {
  band.name == name
    and if band.label is some(box) {
      label is some(size) and identical((box.width, box.height), (size.width, size.height))
    } else {
      true
    }
}

// What a layout is drawn from, in whole units.
spec data Working {
  exponent: units.Exponent,
  singles: List<Layer>,
  given: List<Layer>,
  drawn: List<Layer>,
  edges: List<List<Int>>,
  view: Projection,
  yardstick: Yardstick,
}

// Each layer is as thick as its series' values together, each of them to the nearest unit.
spec fn Working.is_made_from(self, rows: [List<F64>], samples: Int) -> Bool {
  units.is_rounding_of(@singles, rows, @exponent)
    and every layer in @drawn { folding.is_sum_of_series(layer, @singles, samples) }
}

// The bands are the drawn layers, in their order, on the baseline that wobbles least.
spec fn Working.is_drawn_as(self, bands: [Band], steps: Int) -> Bool {
  stack.is_stack_of(@edges, @drawn, steps)
    and @view.covers(@edges)
    and bands.size == @drawn.size
    and every k, band in bands {
      band.series == @drawn[k].series and @view.draws(band.outline, @edges[k], @edges[k + 1])
    }
}

// The drawn layers wobble no more than the same ones in the caller's order, and no swap of two
// neighbors would help.
spec fn Working.is_improvement(self, steps: Int) -> Bool {
  is_permutation(@drawn, @given)
    and folding.is_in_given_order(@given)
    and wobble_of(@drawn, steps) <= wobble_of(@given, steps)
    and order.is_settled(@drawn, steps)
}

spec fn Working.is_reported_in(self, layout: Layout, steps: Int) -> Bool {
  identical(layout.wobble, @yardstick.movement_for(wobble_of(@drawn, steps)))
    and identical(layout.wobble_as_given, @yardstick.movement_for(wobble_of(@given, steps)))
}

spec fn Working.explains(self, layout: Layout, series: [Series]) -> Bool {
  first = series.first() else return false
  steps = first.values.size - 1
  @is_made_from(series.map(one => one.values), steps + 1)
    and @is_drawn_as(layout.bands, steps)
    and @is_improvement(steps)
    and @is_reported_in(layout, steps)
}
