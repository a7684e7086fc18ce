// Why the bands are folded as fairly as the layers are.

part of streamgraph

proof fn thinnest_are_folded(bands: [Band], layers: [Layer], series: [Series]) {
  spec rows = rows_of(series)

  require match_layers(bands, layers)
  require every shared in layers {
    every own in layers { folding.is_fair(shared.series, own.series, rows) }
  }

  claim folds_the_thinnest(bands, series)
}
