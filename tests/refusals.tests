// What's refused, and the reason that's given. scale.tests says which scales are too large.

import streamgraph { Options, Problem, Series, lay_out }
import ./helpers { block, canvas, named, sized, small, whale_and_minnows, zeros, zooms }

test "series that can't be drawn are refused with a reason" {
  good = named("good", [1.0, 2.0])
  expect lay_out([], canvas) fails :no_series
  expect lay_out([named("short", [1.0])], canvas) fails :too_few_samples
  expect lay_out([good, named("long", [1.0, 2.0, 3.0])], canvas) fails :different_length(1)
  expect lay_out([named("long", [1.0, 2.0, 3.0]), good], canvas) fails :different_length(1)
  expect lay_out([named("dust", [1e-320, 0.0])], canvas) fails :out_of_scale

  bad = each(-1.0, F64.nan(), F64.infinity())
  expect lay_out([good, good, named("bad", [0.0, bad])], canvas) fails :bad_value(2, 1)
}

test "a canvas has to have an area" {
  series = [named("good", [1.0, 2.0])]
  bad = each(0.0, -1.0, F64.nan(), F64.infinity())
  expect lay_out(series, sized(bad, 1.0)) fails :bad_canvas
  expect lay_out(series, sized(1.0, bad)) fails :bad_canvas
}

test "a label's size can't be negative, or not finite" {
  bad = each(-1.0, F64.nan(), F64.infinity())
  size = each(sized(bad, 1.0), sized(1.0, bad))
  good = named("good", [1.0, 2.0])
  expect lay_out([good, Series { ..good, label: size }], canvas) fails :bad_label(1)
  expect lay_out([good], canvas, Options { shared_label: size }) fails :bad_shared_label
}

test "a bad shape or short form is refused, even if it would never be used" {
  side = each(-1.0, F64.nan(), F64.infinity())
  bad = [small, each(sized(side, 5.0), sized(5.0, side))]
  var series = whale_and_minnows()
  options = each(Options { shared_more_shapes: bad }, Options { shared_short_forms: bad })
  expect lay_out(series[..1], canvas, options) fails :bad_shared_label

  series[2] =
    each(Series { ..series[2], more_shapes: bad }, Series { ..series[2], short_forms: bad })
  expect lay_out(series, canvas, zooms) fails :bad_label(2)
}

test "options that are out of range are refused" {
  series = [named("good", [1.0, 2.0])]
  thin_share = each(-0.1, 1.1, F64.nan())
  expect lay_out(series, canvas, Options { thin_share }) fails :bad_thin_share
  expect lay_out(series, canvas, Options { max_bands: each(0, -1) }) fails :bad_max_bands
}

test "zooms that are out of range are refused" {
  min_zoom = each(0.0, -0.5, 1.5, F64.nan())
  max_zoom = each(0.9, F64.infinity(), F64.nan())
  expect lay_out([block(none)], canvas, Options { ..zooms, min_zoom }) fails :bad_min_zoom
  expect lay_out([block(none)], canvas, Options { ..zooms, max_zoom }) fails :bad_max_zoom
}

test "a scale has to be finite and above 0" {
  scale = each(0.0, -0.0, -1.0, F64.nan(), F64.infinity())
  expect lay_out([each(block(none), zeros("A"))], canvas, Options { scale }) fails :bad_scale
}

test "the series are checked first, then the canvas, and then the options" {
  (sliver, options) = (sized(300.0, 1e-310), Options { max_bands: 0 })
  expect lay_out([named("A", [1.0, -1.0])], sliver, options) fails :bad_value(0, 1)
  expect lay_out([named("A", [1.0, 1.0])], sliver, options) fails :bad_canvas
  expect lay_out([named("A", [1.0, 1.0])], canvas, options) fails :bad_max_bands
}

fn reason(problem: Problem) -> Text { "{problem}" }

test reason {
  :no_series           => "there are no series to lay out"
  :too_few_samples     => "a series needs at least two samples"
  :different_length(3) => "series 3 has a different number of samples from series 0"
  :bad_value(2, 7)     => "sample 7 of series 2 is negative or not finite"
  :bad_label(4)        => "the size of series 4's label is negative or not finite"
  :bad_shared_label    => "the size of the shared band's label is negative or not finite"
  :bad_canvas          => "the canvas's width and height have to be positive and finite"
  :bad_thin_share      => "thin_share has to be from 0 to 1"
  :bad_max_bands       => "max_bands has to be at least 1"
  :out_of_scale        => "the values are too large or too small for any scale to fit the canvas"
  :bad_min_zoom        => "min_zoom has to be above 0 and at most 1"
  :bad_max_zoom        => "max_zoom has to be finite and at least 1"
  :bad_scale           => "scale has to be finite and above 0"
  :scale_too_large     => "the stream is too tall for the canvas at that scale"
}
