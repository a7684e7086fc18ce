// Stretches stacked edges to fill the canvas.

import ./geometry { Outline }

// Takes the positions from low to low + span, in the layers' unit, to those from 0 to height.
pub data Projection { low: Int, span: Int, height: F64 }

pub fn Projection.fitting(edges: [List<Int>], height: F64) -> Projection {
  low = edges[0].min() else panic("there's at least one sample")
  high = edges[edges.size - 1].max() else panic("there's at least one sample")
  Projection { low, span: high - low, height }
}

// Dividing first keeps rounding from carrying a position past the canvas's edge.
fn Projection.y(self, position: Int) -> F64 {
  if @span == 0 { @height / 2.0 } else { @height * (F64(position - @low) / F64(@span)) }
}

// The canvas height for a value of 1, where a unit is 2^exponent. It's none if no float holds that
// accurately. When every value is zero, any scale is right, and this gives 1.
pub fn Projection.scale(self, exponent: Int) -> F64? {
  if @span == 0 { return 1.0 }
  (fraction, power) = @height.frexp()
  scale = (fraction / F64(@span)).ldexp(power - exponent)
  if is_usable_length(scale) { scale } else { none }
}

// Floats below the smallest normal one have too few digits to keep proportions.
pub fn is_usable_length(length: F64) -> Bool { F64.smallest_normal() <= length <= F64.max_value() }

// Returns the outline between each edge and the next.
pub fn Projection.outlines(self, edges: [List<Int>], width: F64) -> List<Outline> {
  claim result.size == edges.size - 1
  claim every k in 1..result.size { identical(result[k - 1].bottom, result[k].top) }

  steps = edges[0].size - 1
  xs = List.filled_by(steps + 1, sample => width * (F64(sample) / F64(steps)))
  lines = edges.map(edge => edge.map(position => @y(position)))
  List.filled_by(edges.size - 1, k => Outline { xs, top: lines[k], bottom: lines[k + 1] })
}
