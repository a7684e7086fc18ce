// Why the bands are folded as fairly as the layers are.

part of streamgraph

proof fn thinnest_are_folded(bands: [Band], layers: [Layer], series: [Series]) {
  spec rows = series.map(one => one.values)

  require bands.size == layers.size and every k, band in bands { band.series == layers[k].series }
  require every shared in layers {
    every own in layers { folding.is_fair(shared.series, own.series, rows) }
  }

  claim folds_the_thinnest(bands, series)
}
