// Folds the thinnest series into one layer.

import ./layers { Layer, holders, total_at }

// The peaks and the share have each been rounded to a float, and so has any arithmetic on them. So
// a peak is only under the share if it's under this much of it.
const clearly_under = 1.0 - 1e-15

// Takes a layer for each series, and the row of values that it was rounded from. Returns those that
// aren't folded, in the same order, and then the shared one, if there is one.
pub fn fold(
  layers: [Layer],
  rows: [List<F64>],
  samples: Size,
  thin_share: F64,
  max_bands: Int,
) -> List<Layer> {
  require not layers.is_empty() and rows.size == layers.size
  proved require every at, layer in layers { layer.series == [at] }
  claim every series: Int { holders(result, series) == Int(0 <= series < layers.size) }
  claim every layer in result { is_sum_of_series(layer, layers, samples) }
  claim every layer in result { layer.has_series_below(layers.size) }
  claim every sample in 0..samples { total_at(result, sample) == total_at(layers, sample) }
  claim if every layer in layers { layer.thickness.size == samples } {
    every layer in result { layer.thickness.size == samples }
  }

  claim is_in_given_order(result) and result.size <= max_bands
  claim every first in result {
    every second in result { is_fair(first.series, second.series, rows) }
  }

  // A series that isn't blank is never folded with only blank ones, unless max_bands forces it.
  claim (result.size == max_bands and max_bands < layers.size)
    or every layer in result { not hides_one_among_blanks(layer.series, layers) }

  is_folded = choose(rows.map(row => peak(row)), layers, thin_share, max_bands)
  var kept = List<Layer>(), shared = Layer { series: [], thickness: List.filled(samples, Size(0)) }
  for at, layer in layers {
    invariant every series: Int {
      holders(kept, series) + shared.series.count_of(series) == Int(0 <= series < at)
    }

    invariant is_in_given_order(kept)
      and every one in kept { one.series.size == 1 and one.series[0] < at }
    invariant shared.series.size == is_folded[..at].count_of(true)
    invariant kept.size + shared.series.size == at
    invariant (every one in kept { one.series[0] >= 0 and not is_folded[one.series[0]] })
      and every series in shared.series { 0 <= series < at and is_folded[series] }
    invariant every series in 0..at {
      if is_folded[series] { shared.series.has(series) }
    }

    invariant every sample in 0..samples {
      total_at(kept, sample) + shared.at(sample) == total_at(layers[..at], sample)
    }

    if is_folded[at] { absorb(edit shared, layer, samples) } else { kept.push(layer) }
  }

  if not shared.series.is_empty() { kept.push(shared) }
  kept
}

// A series is judged by its peak, so one that's thick only for a moment keeps its own band.
fn peak(row: [F64]) -> F64 { row.max() else panic("there's at least one sample") }

// Says for each series whether it's folded.
fn choose(peaks: [F64], layers: [Layer], thin_share: F64, max_bands: Int) -> List<Bool> {
  require peaks.all(own => own >= 0.0) and layers.size == peaks.size
  claim result.size == peaks.size and result.count_of(true) != 1
  claim peaks.size <= max_bands or peaks.size - result.count_of(true) < max_bands
  claim every i in 0..peaks.size {
    every j in 0..peaks.size {
      if result[i] and not result[j] { peaks[i] <= peaks[j] }
    }
  }

  // A series that isn't blank is never folded with only blank ones, unless max_bands forces it.
  claim peaks.size - result.count_of(true) + 1 == max_bands or every i in 0..peaks.size {
    if result[i] and not layers[i].is_empty_spec() {
      any j in 0..peaks.size { j != i and result[j] and not layers[j].is_empty_spec() }
    }
  }

  highest = peaks.max() else panic("there's at least one series")
  thin = peaks.count(own => highest > 0.0 and own / highest < thin_share * clearly_under)
  thinnest_first = List.filled_by(peaks.size, at => at).sorted_by(at => (peaks[at], -at))
  is_blank = thinnest_first[..thin].map(at => layers[at].is_empty())

  // The shared band takes up one of the places, so the limit never forces just one series to fold.
  forced = if peaks.size > max_bands { peaks.size - max_bands + 1 } else { 0 }
  count = max(count_to_fold(is_blank), forced)

  // No series comes up twice, so each pass folds one more.
  prove every j in 0..peaks.size {
    every i in 0..j { thinnest_first[i] != thinnest_first[j] }
  }

  var is_folded = List.filled(peaks.size, false)
  for rank, at in thinnest_first[..count] {
    invariant is_folded.size == peaks.size and is_folded.count_of(true) == rank
    invariant every earlier in 0..rank { is_folded[thinnest_first[earlier]] }
    invariant every later in rank..peaks.size { not is_folded[thinnest_first[later]] }

    is_folded[at] = true
  }

  is_folded
}

// Takes whether each thin series is blank, thinnest first, and says how many to fold. A lone thin
// series is spared, since the shared band would show nothing else, and it would lose its name.
fn count_to_fold(is_blank: [Bool]) -> Int {
  claim 0 <= result <= is_blank.size and result != 1
  claim every i in 0..result {
    is_blank[i] or any j in 0..result { j != i and not is_blank[j] }
  }

  // A series is alone if it's the only one that isn't blank, or the only one that's left to fold.
  var count = is_blank.size
  if is_blank.find(false) is some(first) and not is_blank[first + 1..].has(false) { count = first }
  if count == 1 { 0 } else { count }
}

fn absorb(edit shared: Layer, layer: Layer, samples: Size) {
  claim shared.series == old shared.series + layer.series
  claim every at in 0..samples { shared.at(at) == (old shared).at(at) + layer.at(at) }

  shared.series.extend(layer.series)
  shared.thickness = List.filled_by(samples, at => Size(shared.thickness[at] + layer.thickness[at]))
}

// The series that have layers of their own are in the caller's order, and a shared layer is last.
pub spec fn is_in_given_order(layers: [Layer]) -> Bool {
  every k in 1..layers.size { comes_before(layers[k - 1].series, layers[k].series) }
}

// Takes the series of two layers.
pub spec fn comes_before(first: [Int], second: [Int]) -> Bool {
  first.size == 1 and (second.size > 1 or (second.size == 1 and first[0] < second[0]))
}

// Takes the series of two layers. If the first is shared and the second isn't, nothing in the first
// has a higher peak than the second.
pub spec fn is_fair(shared: [Int], own: [Int], rows: [List<F64>]) -> Bool {
  if shared.size < 2 or own.size != 1 { return true }
  every at in shared { peak_of(rows, at) <= peak_of(rows, own[0]) }
}

// Takes the series of a layer. There are several, and all but one are blank.
pub spec fn hides_one_among_blanks(series: [Int], singles: [Layer]) -> Bool {
  series.size > 1 and any only in series {
    every at in series {
      (0 <= at < singles.size and singles[at].is_empty_spec()) == (at != only)
    }
  }
}

spec fn peak_of(rows: [List<F64>], series: Int) -> F64 {
  row = rows.get(series) else return F64.nan()
  row.max() else F64.nan()
}

// At every sample, the layer is as thick as its series are together.
pub spec fn is_sum_of_series(layer: Layer, singles: [Layer], samples: Int) -> Bool {
  every sample in 0..samples {
    layer.at(sample) == layer.series.sum(at => thickness_of(singles, at, sample))
  }
}

pub spec fn thickness_of(singles: [Layer], series: Int, sample: Int) -> Int {
  if 0 <= series < singles.size { singles[series].at(sample) } else { 0 }
}
