// Which series are folded into the shared band.

import streamgraph { Options, Series, lay_out }
import ./helpers {
  Level, Limit, Percent, abc, canvas, decimal, expect_empty_last, expect_rules, folded, named,
  steady, summary, zeros,
}

test "thin series share a band that's as thick as they are together" {
  series = [named("gnat", [1.0, 0.0]), named("whale", [97.0, 97.0]), named("flea", [1.0, 1.0])]
  layout = lay_out(series, canvas, Options { shared_name: "Bugs" })
  expect_rules(series, canvas, layout)
  expect layout.bands.map(band => (band.name, band.series, band.is_shared())).sorted()
    == [("Bugs", [0, 2], true), ("whale", [1], false)]

  expect lay_out(series, canvas, Options { thin_share: 0.0 }).bands.size == 3
  expect lay_out(series, canvas, Options { max_bands: 1 }).bands.map(band => band.name) == ["Other"]
}

test "a band isn't the shared one just because it has that name" {
  expect folded([named("Other", [1.0, 1.0])]) == []
}

test "by default, there's no limit on bands" {
  expect folded(List.filled(1000, named("same", [1.0, 1.0]))) == []
}

test "the thinnest are folded, however small they all are beside the highest" {
  series = steady([1e12, 1.0, 2.0, 400.0])
  expect folded(series, Options { thin_share: 0.0, max_bands: 3 }) == [1, 2]
}

test "a series of zeros counts toward max_bands, and so can get another folded with it" {
  (series, options) = (abc + [zeros("D")], Options { max_bands: 3 })
  expect summary(series, options) == "A Other B: 0.0201"
  expect folded(series, options) == [2, 3]
}

// Which series are thin.

test "a series is thin by its peak, wherever that is, and not by its sum" {
  var spike = List.filled(5, 0.0)
  spike[each(0..5)] = 3.0
  trickle = named("trickle", List.filled(5, 1.0))
  series = [named("spike", spike), trickle, trickle, named("river", List.filled(5, 100.0))]
  expect folded(series) == [1, 2]
  expect folded(series, Options { thin_share: 0.0, max_bands: 3 }) == [1, 2]
}

test "one spike can fold all the other series, unless thin_share is lowered" {
  series = [named("A", [10.0, 10.0, 1000.0, 10.0])].list()
    + ["B", "C", "D"].map(name => named(name, [15.0; 4]))
  expect summary(series) == "A Other: 0.1267" and folded(series) == [1, 2, 3]
  expect summary(series, Options { thin_share: 0.01 }) == "A C B D: 0.1267"
}

test "by default, a series is folded if it's under 2% of the highest" {
  expect folded(steady([10_000.0, 200.0, 199.0, 0.0, 1.0])) == [2, 3, 4]
}

test "a series that's exactly at the share isn't folded" {
  expect folded(steady([30.0, 0.6, 0.6])) == []
}

test "a series is at the share even if the product is rounded up" {
  expect 0.07 * 100.0 > 7.0
  expect folded(steady([100.0, 7.0, 7.0]), Options { thin_share: 0.07 }) == []
}

test "a series is thin just if it's under the share in the caller's own decimals" (
  n: u32,
  percent: Percent,
  power: i8,
) {
  hundredth = Int(n) + 1
  at_share = percent * hundredth
  digits = [100 * hundredth, at_share + 1, at_share, at_share - 1, at_share - 1, 0]
  series = steady(digits.map(peak => decimal(min(peak, digits[0]), power)))
  expect folded(series, Options { thin_share: decimal(percent, -2) }) == [3, 4, 5]
}

// A lone thin series beside blank ones.

const thick_and_thin: List<Series> = [named("A", [100.0, 100.0]), named("B", [1.0, 1.0])]

test "a blank series doesn't cost the one other thin series its band" {
  series = thick_and_thin + [named("C", [0.0, each(0.0, 5.6e-17)])]
  expect summary(series) == "B A C: 0.0000"
  expect lay_out(series, canvas).scale.is_near(100.0 / 101.0, 1e-12)
  expect summary(abc + [zeros("D"), named("E", [0.1, 0.1])]) == "B C E A D: 0.0250"
}

test "blank series are folded without the one other thin series" {
  series = thick_and_thin + [zeros("C"), zeros("D")]
  options = Options { max_bands: each(none, 3) }
  expect summary(series, options) == "B A Other: 0.0000"
  expect folded(series, options) == [2, 3]
  expect_empty_last(series, options, 0.0)
}

test "a thin series is folded with blank ones if the limit forces it, or another is thin too" {
  series = thick_and_thin + [zeros("C")]
  expect summary(series, Options { max_bands: 2 }) == "Other A: 0.0000"
  expect folded(series, Options { max_bands: 2 }) == [1, 2]

  expect summary(series + [named("D", [1.0, 1.0])]) == "Other A: 0.0000"
  expect folded(series + [named("D", [1.0, 1.0])]) == [1, 2, 3]
}

// Against a plain version.

// Folds one series at a time, as README.md describes it.
fn folded_plainly(peaks: [F64], options: Options) -> List<Int> {
  var kept = List<Int>(), shared = List<Int>()
  for at, peak in peaks {
    if peaks.any(other => peak < options.thin_share * other) {
      shared.push(at)
    } else {
      kept.push(at)
    }
  }

  // Here only zeros are blank.
  if shared.filter(at => peaks[at] > 0.0) is [only] {
    shared.retain(at => at != only)
    kept.push(only)
  }

  while options.max_bands is some(limit) and kept.size + min(shared.size, 1) > limit {
    var thinnest = 0
    for place, at in kept {
      if peaks[at] <= peaks[kept[thinnest]] { thinnest = place }
    }

    shared.push(kept.remove(thinnest))
  }

  if shared.size == 1 { [] } else { shared.sorted() }
}

test "the series that fold are those that a plain version folds" (
  rows: [[Level; 3]; 7],
  eighths: Level,
  max_bands: Limit?,
) {
  series = rows.map(row => named("any", row.map(level => F64(level))))
  peaks = rows.map(row => F64(max(row[0], max(row[1], row[2]))))
  options = Options { thin_share: F64(eighths) / 8.0, max_bands }
  expect folded(series, options) == folded_plainly(peaks, options)
  expect_rules(series, canvas, lay_out(series, canvas, options))
}

test "blank series are folded just as zeros are in the plain version" (
  peaks: [Level?; 6],
  eighths: Level,
  max_bands: Limit?,
) {
  levels = peaks.map(peak => F64(peak else 0)) + [8.0]
  speck = each(0.0, 1e-12)
  series = steady(levels.map(level => max(level, speck)))
  options = Options { thin_share: F64(eighths) / 8.0, max_bands }
  expect folded(series, options) == folded_plainly(levels, options)
}
