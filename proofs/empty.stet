// Why what's proved of empty layers holds of empty bands, and of the caller's blank series.

part of streamgraph

proof fn blank_rules_hold(working: Working, bands: [Band], series: [Series]) {
  spec (exponent, singles, layers) = (working.exponent, working.singles, working.ordered)
  spec samples = samples_of(series)

  require working.is_folded(samples) and match_layers(bands, layers)
  require every layer in layers { layer.thickness.size == samples }
  require singles.size == series.size and every at, single in singles {
    single.thickness.size == samples and single.is_empty_spec() == is_blank(series, at, exponent)
  }

  claim if order.has_empty_last(layers) { has_empty_last(bands, series, exponent) }
  claim if every layer in layers { not folding.hides_one_among_blanks(layer.series, singles) } {
    every band in bands { not hides_one_among_blanks(band.series, series, exponent) }
  }

  // A layer is the sum of its series, so it's empty just if they're all blank.
  prove every layer in layers {
    layer.is_empty_spec() == every at in layer.series { is_blank(series, at, exponent) }
  }
}
