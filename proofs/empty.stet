// Why a band that's empty in the caller's numbers has no thickness in whole units, and comes last.

part of streamgraph

proof fn empty_is_flat(
  layer: Layer,
  singles: [Layer],
  rows: [List<F64>],
  exponent: units.Exponent,
  samples: Int,
) {
  require are_zeros(layer.series, rows) and every row in rows { row.size == samples }
  require units.is_rounding_of(singles, rows, exponent)
  require folding.is_sum_of_series(layer, singles, samples)
  claim layer.is_flat(samples - 1)

  prove every sample in 0..samples { layer.at(sample) == 0 } by {
    prove every at in layer.series { folding.thickness_of(singles, at, sample) == 0 } by {
      powers.zero_stays_zero(rows[at][sample], -exponent)
    }
  }
}

proof fn empty_bands_are_last(
  bands: [Band],
  layers: [Layer],
  series: [Series],
  exponent: units.Exponent,
) {
  spec rows = series.map(one => one.values)

  require bands.size == layers.size and every k, band in bands { band.series == layers[k].series }
  require order.has_empty_last(layers, rows)

  claim has_empty_last(bands, series, exponent)
}
