// Why rounding keeps positions in order, and thicknesses on one scale.

part of projection

proof fn keeps_order(view: Projection, upper: Int, lower: Int) {
  require is_usable_length(view.height) and view.low <= upper <= lower <= view.low + view.span
  claim 0.0 <= view.y(upper) <= view.y(lower) <= view.height

  if view.span > 0 {
    parts_keep_order(view.height, upper - view.low, lower - view.low, view.span)
  }
}

pub proof fn ends_are_exact(view: Projection) {
  require is_usable_length(view.height) and view.span > 0
  claim view.y_for(view.low) == 0.0 and view.y_for(view.low + view.span) == view.height

  parts_keep_order(view.height, 0, view.span, view.span)
}

proof fn parts_keep_order(length: F64, less: Int, more: Int, whole: Int) {
  require is_usable_length(length) and 0 <= less <= more <= whole and whole > 0
  claim 0.0 <= part_of(length, less, whole) <= part_of(length, more, whole) <= length
  claim part_of(length, 0, whole) == 0.0 and part_of(length, whole, whole) == length

  prove F64(whole) / F64(whole) == 1.0
  prove F64(0) / F64(whole) == 0.0
}

proof fn scale_is_close(view: Projection, exponent: Exponent) {
  require view.is_ordinary(exponent)

  spec power = view.height.frexp().1
  spec share = view.height.ldexp(-power) / F64(view.span)

  claim view.is_scale(share.ldexp(power - exponent), two_to(-exponent))

  powers.frexp_brackets(view.height)
  powers.ldexp_multiplies(view.height, -power)
  powers.ldexp_multiplies(share, power - exponent)
  powers.powers_add(-power, power - exponent)
  regroups(view, two_to(-power), two_to(power - exponent))
}

proof fn regroups(view: Projection, a: F64, b: F64) {
  require is_ordinary_height(view.height) and view.span >= 536_000_000
  require 1e-29 <= a <= 1e29 and 1e-29 <= b <= 1e29 and 1e-29 <= a * b <= 1e29
  require 0.49 <= view.height * a <= 1.01

  claim view.is_scale(view.height * a / F64(view.span) * b, a * b)
}

// If the units between two positions stand for the sum of some values, they're drawn as thick as
// that sum on the scale.
pub proof fn thickness_is_close(
  view: Projection,
  upper: Int,
  lower: Int,
  value: F64,
  items: Int,
  rate: F64,
  scale: F64,
) {
  require is_ordinary_height(view.height) and view.span >= 536_000_000 and 1e-29 <= rate <= 1e29
  require view.low <= upper <= lower <= view.low + view.span and view.is_scale(scale, rate)
  require items >= 1 and units.is_close_sum(lower - upper, value, rate, items)

  claim ((view.y_for(lower) - view.y_for(upper)) - value * scale).abs()
    <= 1e-9 * view.height * F64(items)

  spec (count, unit) = (F64(lower - upper), view.height / F64(view.span))
  spec drawn = view.y_for(lower) - view.y_for(upper)
  prove identical(view.y_for(upper), view.height * (F64(upper - view.low) / F64(view.span)))
  prove identical(view.y_for(lower), view.height * (F64(lower - view.low) / F64(view.span)))
  parts_subtract(view.height, upper - view.low, lower - view.low, view.span)
  sum_is_in_range(lower - upper, value, rate, items)
  value_on_scale(value, rate, unit, scale)
  errors_combine(drawn, value * scale, count, value * rate, unit, view.height, F64(items))
}

proof fn sum_is_in_range(count: Int, value: F64, rate: F64, items: Int) {
  require items >= 1 and 1e-29 <= rate <= 1e29 and units.is_close_sum(count, value, rate, items)

  claim 1.0 <= F64(items) <= 1e4 and 0.0 <= F64(count) <= 1.1e9 * F64(items)
  claim 0.0 <= value <= 1e23 and 0.0 <= value * rate <= 2e13
}

proof fn parts_subtract(height: F64, less: Int, more: Int, span: Int) {
  require is_ordinary_height(height)
    and 0 <= less <= more <= span
    and 536_000_000 <= span <= Int.max_value()

  spec drawn = height * (F64(more) / F64(span)) - height * (F64(less) / F64(span))

  claim (drawn - F64(more - less) * (height / F64(span))).abs() <= 1e-14 * height
  claim 1e-28 <= height / F64(span) <= 1.87e-9 * height
}

proof fn value_on_scale(value: F64, rate: F64, unit: F64, scale: F64) {
  require 0.0 <= value <= 1e23 and 1e-29 <= rate <= 1e29 and 1e-28 <= unit <= 2.0
  require 1e-58 <= scale <= 1e30 and (scale - unit * rate).abs() <= 1e-14 * (unit * rate)
  require value * rate <= 2e13

  claim (value * scale - value * rate * unit).abs() <= 1e-13 * (value * rate * unit) + 1e-33
}

// Nearly all of the error is the half unit that each item was rounded by.
proof fn errors_combine(
  drawn: F64,
  wanted: F64,
  count: F64,
  exact: F64,
  unit: F64,
  height: F64,
  items: F64,
) {
  require is_ordinary_height(height) and 1e-28 <= unit <= 1.87e-9 * height and 1.0 <= items <= 1e4
  require 0.0 <= count <= 1.1e9 * items
    and 0.0 <= exact <= 2e13
    and (count - exact).abs() <= 0.52 * items
  require (drawn - count * unit).abs() <= 1e-14 * height
  require (wanted - exact * unit).abs() <= 1e-13 * (exact * unit) + 1e-33

  claim (drawn - wanted).abs() <= 1e-9 * height * items

  prove exact <= 1.2e9 * items
  prove (count * unit - exact * unit).abs() <= 0.521 * (items * unit)
  prove exact * unit <= 1.3e9 * (items * unit)
  prove (wanted - count * unit).abs() <= 0.522 * (items * unit)
  prove items * unit <= 1.871e-9 * (height * items)
  prove height <= height * items
}
