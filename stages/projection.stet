// Stretches stacked edges to fill the canvas, or to a given scale.

part proofs/projection

import ./bounds {
  greatest_power, is_ordinary_exponent, is_ordinary_height, least_power, least_scale, least_span,
  most_series,
}
import ./geometry { Extent, Outline, runs_across }
import ./powers { two_to }
import ./stack { is_stacked }
import ./units { Exponent }

// Half a unit is under this share of the stream's height.
const one_rounding = 1e-9

// However many roundings there were, a band is never drawn thinner by more than this share.
const most_rounding = 1e-6

// Takes the positions from low to low + span, in the layers' unit, to a stretch of this length in
// the middle of the canvas's height.
pub data Projection { low: Int, span: Int, length: F64, height: F64 }

// Stretches the edges over the whole of this height.
pub fn Projection.filling(edges: [List<Int>], height: F64) -> Projection {
  claim identical(result.height, height) and identical(result.length, height)
  claim if is_stacked(edges) { result.covers(edges) and result.is_reached_by(edges) }

  low = edges[0].min() else panic("there's at least one sample")
  high = edges[edges.size - 1].max() else panic("there's at least one sample")
  Projection { low, span: high - low, length: height, height }
}

// The scale that fills the canvas: its height for a value of 1, where a unit is 2^exponent. It's
// none if no float holds that accurately. When every value is zero, any is right, and this gives 1.
pub fn Projection.filling_scale(self, exponent: Exponent) -> F64? {
  proved require identical(@length, @height)
  claim if @is_ordinary(exponent) {
    result is some(scale) and @is_scale(scale, two_to(-exponent))
  }

  if @span == 0 { return 1.0 }
  (filling, power) = @filling_unit_height()
  scale = filling.ldexp(power - exponent)
  proof if @is_ordinary(exponent) { scale_is_close(self, exponent) }
  if is_usable_length(scale) { scale } else { none }
}

// The same positions at a given scale, where a unit is 2^exponent. It's none if they don't fit.
// If they're too tall by no more than rounding these rows explains, they fill the canvas.
pub fn Projection.at_scale(self, scale: F64, exponent: Exponent, rows: [List<F64>]) -> Projection? {
  proved require is_usable_length(@height) and identical(@length, @height)
  proved require 0.0 < scale <= F64.max_value() and rows.size > 0 and rows[0].size > 0
  claim if result is some(view) {
    view.low == @low and view.span == @span and identical(view.height, @height) and view.is_within()
  }

  spec rate = two_to(-exponent)

  claim if @is_ordinary(exponent) and scale >= least_scale and result is some(view) {
    view.is_scale(scale, rate)
      or (identical(view, self) and is_just_over(scale, @exact_scale(rate)))
  }

  claim if @is_ordinary(exponent) and result is none { scale > @exact_scale(rate) }

  if @span == 0 { return self }

  // Both are heights of one unit, divided by 2^power to keep them in a float's range. They're equal
  // if the scale is the one that `filling_scale` gives.
  (filling, power) = @filling_unit_height()
  wanted = scale.ldexp(exponent - power)
  spare = rounding_allowance(rows)
  proof if @is_ordinary(exponent) { given_scale_is_close(self, scale, exponent, spare) }
  if wanted > filling * (1.0 + spare) { return none }
  if wanted >= filling { return self }

  view = Projection { ..self, length: (wanted * F64(@span)).ldexp(power) }
  if not view.is_within() {
    panic("below the scale that fills it, a stream is on the canvas")
  }

  view
}

// The share by which rounding may have made the stream too tall. The baseline is rounded at each
// sample, and so is each series that isn't all zeros. Each of those may have added half a unit.
fn rounding_allowance(rows: [List<F64>]) -> F64 {
  roundings = rows[0].size + rows.count(row => row.any(value => value != 0.0))
  min(F64(roundings) * one_rounding, most_rounding)
}

// The height of one unit when the stream fills the canvas, as a number and the power of two to
// multiply it by. The product itself may be out of a float's range.
fn Projection.filling_unit_height(self) -> (F64, Int) {
  (_, power) = @height.frexp()
  (@height.ldexp(-power) / F64(@span), power)
}

// The space above the stream, and below it.
pub fn Projection.margin(self) -> F64 { (@height - @length) / 2.0 }

// Whether the stream's highest and lowest points are on the canvas.
pub fn Projection.is_within(self) -> Bool {
  0.0 <= @length <= @height and 0.0 <= @margin() and @margin() + @length <= @height
}

fn Projection.y(self, position: Int) -> F64 {
  claim if @low <= position <= @low + @span { identical(result, @y_for(position)) }

  if @span == 0 { return @height / 2.0 }
  @margin() + part_of(@length, position - @low, @span)
}

// Dividing first keeps rounding from carrying a position past the canvas's edge.
fn part_of(length: F64, part: Int, whole: Int) -> F64 { length * (F64(part) / F64(whole)) }

// Floats below the smallest normal one have too few digits to keep proportions.
pub fn is_usable_length(length: F64) -> Bool { F64.smallest_normal() <= length <= F64.max_value() }

// Returns the outline between each edge and the next.
pub fn Projection.outlines(self, edges: [List<Int>], width: F64) -> List<Outline> {
  proved require is_usable_length(width) and is_usable_length(@height) and @is_within()
  proved require is_stacked(edges) and @covers(edges) and edges[0].size >= 2
  claim result.size == edges.size - 1
  claim every k in 1..result.size { identical(result[k - 1].bottom, result[k].top) }
  claim every outline in result { outline.is_on(Extent { width, height: @height }) }
  claim every k, outline in result { @draws(outline, edges[k], edges[k + 1]) }

  xs = evenly_spaced(edges[0].size - 1, width)
  lines = edges.map(edge => edge.map(position => @y(position)))
  prove every k in 0..edges.size - 1 {
    every sample in 0..xs.size { 0.0 <= lines[k][sample] <= lines[k + 1][sample] <= @height }
  } by {
    keeps_order(self, edges[k][sample], edges[k + 1][sample])
  }

  List.filled_by(edges.size - 1, k => Outline { xs, top: lines[k], bottom: lines[k + 1] })
}

fn evenly_spaced(steps: Int, width: F64) -> List<F64> {
  proved require steps >= 1 and is_usable_length(width)
  claim result.size == steps + 1 and runs_across(result, width)

  prove every j in 0..=steps {
    every i in 0..=j {
      0.0 <= part_of(width, i, steps) <= part_of(width, j, steps) <= width
    }
  } by {
    parts_keep_order(width, i, j, steps)
  }

  proof parts_keep_order(width, 0, steps, steps)
  List.filled_by(steps + 1, sample => part_of(width, sample, steps))
}

pub spec fn Projection.draws(self, outline: Outline, upper: [Int], lower: [Int]) -> Bool {
  upper.size == outline.xs.size
    and lower.size == outline.xs.size
    and every sample in 0..outline.xs.size {
      identical(outline.top[sample], @y_for(upper[sample]))
        and identical(outline.bottom[sample], @y_for(lower[sample]))
    }
}

// Where a position that the projection covers is on the canvas.
pub spec fn Projection.y_for(self, position: Int) -> F64 {
  if @span <= 0 { return @height / 2.0 }
  @margin() + @length * (F64(max(0, min(position - @low, @span))) / F64(@span))
}

pub spec fn Projection.covers(self, edges: [List<Int>]) -> Bool {
  every edge in edges {
    every position in edge { @low <= position <= @low + @span }
  }
}

pub spec fn Projection.is_reached_by(self, edges: [List<Int>]) -> Bool {
  edges.size > 0
    and (any position in edges[0] { position == @low })
    and any position in edges[edges.size - 1] { position == @low + @span }
}

// The sizes for which rounding errors are bounded by proof.
pub spec fn Projection.is_ordinary(self, exponent: Exponent) -> Bool {
  is_ordinary_height(@height) and @span >= least_span and is_ordinary_exponent(exponent)
}

// The scale is the height of one unit, times the rate of units for a value of 1.
pub spec fn Projection.is_scale(self, scale: F64, rate: F64) -> Bool {
  exact = @exact_scale(rate)
  1e-58 <= scale <= 1e30 and (scale - exact).abs() <= 1e-14 * exact
}

pub spec fn Projection.exact_scale(self, rate: F64) -> F64 { @length / F64(@span) * rate }

// A scale is the one that fills the canvas, or above that by no more than about a millionth.
pub spec fn is_just_over(scale: F64, filling: F64) -> Bool {
  filling * (1.0 - 1e-14) <= scale <= filling * (1.0 + 1.001e-6)
}
