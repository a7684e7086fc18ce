// The order of the bands, and its wobble.

import streamgraph { Options, lay_out }
import ./helpers { abc, canvas, expect_rules, folded, named, summary, zeros }

test "a restless series is moved out from between steady ones" {
  series = [
    named("a", [4.0, 4.0, 4.0]),
    named("restless", [0.0, 2.0, 0.0]),
    named("b", [4.0, 4.0, 4.0]),
  ]
  layout = lay_out(series, canvas)
  expect_rules(series, canvas, layout)
  expect layout.bands[1].name != "restless"

  // As given, the steady bands have 8/9 of the weight, and each moves by a tenth of the total.
  expect layout.wobble_as_given.is_near(0.1 * (8.0 / 9.0).sqrt(), 1e-9)
  expect layout.wobble.is_near(layout.wobble_as_given / 3.0, 1e-9)
}

test "calm bands stay in the middle when no order wobbles less" {
  // Series that rise and fall in proportion wobble the same in any order.
  series = [1.0, 2.0, 3.0, 4.0, 5.0].map(size => named("tide", [size, 3.0 * size, size]))
  layout = lay_out(series, canvas)
  expect layout.wobble == layout.wobble_as_given
  expect layout.bands.flat_map(band => band.series) == [3, 1, 0, 2, 4]
}

test "a shared band that isn't empty is ordered like any other" {
  series = abc + [zeros("D"), named("E", [0.1, 0.1])]
  expect summary(series, Options { max_bands: 4 }) == "B C Other A: 0.0250"
  expect folded(series, Options { max_bands: 4 }) == [3, 4]
}

test "listing the series differently can give an order that wobbles less" {
  (a, b) = (named("A", [0.0, 0.0, 0.0, 8.0]), named("B", [7.0, 0.0, 0.0, 0.0]))
  (c, d) = (named("C", [0.0, 0.0, 0.0, 5.0]), named("D", [0.0, 0.0, 6.0, 0.0]))
  expect summary([a, b, c, d]) == "D B C A: 0.1826"
  expect summary([a, b, d, c]) == "A B D C: 0.0252"
}
