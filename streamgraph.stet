// Lays out many series as a streamgraph: bands that are stacked like a river.

pub module

import ./stages/geometry
import ./stages/order
import ./stages/projection { Projection, is_usable_length }
import ./stages/stack
import ./stages/units

pub type Extent = geometry.Extent
pub type Outline = geometry.Outline
pub type Point = geometry.Point

pub data Series {
  name: Text,
  values: List<F64>,  // One for each sample. The samples are evenly spaced in time.
}

pub data Layout {
  bands: List<Band>,  // From the top of the canvas to the bottom.
  scale: F64,         // A band's thickness is its value times this.
}

pub data Band {
  name: Text,
  series: List<Int>,  // The positions, in the list that was given, of the series that it shows.
  outline: Outline,
}

// Why there's no layout. Series and samples are given by their positions, from 0.
pub type Problem =
  | no_series
  | too_few_samples
  | different_length(Int)
  | bad_value(Int, Int)
  | bad_canvas
  | out_of_scale

Problem is Shown {
  fn text(self) -> Text {
    match self {
      :no_series => "there are no series to lay out"
      :too_few_samples => "a series needs at least two samples"
      :different_length(series) => "series {series} has a different number of samples from series 0"
      :bad_value(series, sample) => "sample {sample} of series {series} is negative or not finite"
      :bad_canvas => "the canvas's width and height have to be positive and finite"
      :out_of_scale => "the values are too large or too small for any scale to fit the canvas"
    }
  }
}

// Stacks the series so that they fill the canvas.
pub fn lay_out(series: [Series], canvas: Extent) -> Layout fails Problem {
  check_series(series)
  if not (is_usable_length(canvas.width) and is_usable_length(canvas.height)) { fail :bad_canvas }

  steps = series[0].values.size - 1
  rows = series.map(one => one.values)
  exponent = units.exponent_for(rows, steps + 1)
  layers = order.arrange(units.to_layers(rows, exponent), steps)

  edges = stack.edges_of(layers, steps)
  view = Projection.fitting(edges, canvas.height)
  scale = view.scale(exponent) else fail :out_of_scale
  outlines = view.outlines(edges, canvas.width)
  bands = List.filled_by(layers.size, k => Band {
    name: series[layers[k].series[0]].name,
    series: layers[k].series,
    outline: outlines[k],
  })

  Layout { bands, scale }
}

fn check_series(series: [Series]) fails Problem {
  first = series.first() else fail :no_series
  if first.values.size < 2 { fail :too_few_samples }
  for at, one in series {
    if one.values.size != first.values.size { fail :different_length(at) }
    if one.values.find_where(value => not is_amount(value)) is some(sample) {
      fail :bad_value(at, sample)
    }
  }
}

fn is_amount(number: F64) -> Bool { 0.0 <= number <= F64.max_value() }
