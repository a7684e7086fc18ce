// Why what's proved of empty layers holds of empty bands, and of the caller's blank series.

part of streamgraph

spec fn are_empty_just_if_blank(
  layers: [Layer],
  series: [Series],
  exponent: units.Exponent,
) -> Bool {
  every layer in layers {
    layer.is_empty_spec() == every at in layer.series { is_blank(series, at, exponent) }
  }
}

proof fn empty_means_all_blank(
  layers: [Layer],
  singles: [Layer],
  series: [Series],
  exponent: units.Exponent,
  samples: Int,
) {
  require every at, single in singles {
    single.thickness.size == samples and single.is_empty_spec() == is_blank(series, at, exponent)
  }

  require every layer in layers {
    layer.thickness.size == samples
      and layer.has_series_below(singles.size)
      and folding.is_sum_of_series(layer, singles, samples)
  }

  claim are_empty_just_if_blank(layers, series, exponent)
}

proof fn empty_bands_are_last(
  bands: [Band],
  layers: [Layer],
  series: [Series],
  exponent: units.Exponent,
) {
  require match_layers(bands, layers)
  require order.has_empty_last(layers) and are_empty_just_if_blank(layers, series, exponent)

  claim has_empty_last(bands, series, exponent)
}

proof fn none_is_hidden(
  bands: [Band],
  layers: [Layer],
  singles: [Layer],
  series: [Series],
  exponent: units.Exponent,
) {
  require match_layers(bands, layers)
  require singles.size == series.size
    and every at, single in singles { single.is_empty_spec() == is_blank(series, at, exponent) }
  require every layer in layers { not folding.hides_one_among_blanks(layer.series, singles) }

  claim every band in bands { not hides_one_among_blanks(band.series, series, exponent) }
}
