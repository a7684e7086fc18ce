// Why rounding keeps positions in order, and thicknesses on one scale.

part of projection

proof fn keeps_order(view: Projection, upper: Int, lower: Int) {
  require is_usable_length(view.height) and view.is_within()
  require view.low <= upper <= lower <= view.low + view.span
  claim 0.0 <= view.y_for(upper) <= view.y_for(lower) <= view.height

  if view.span > 0 {
    parts_keep_order(view.length, upper - view.low, lower - view.low, view.span)
  }
}

pub proof fn ends_are_exact(view: Projection) {
  require is_usable_length(view.height) and identical(view.length, view.height) and view.span > 0
  claim view.y_for(view.low) == 0.0 and view.y_for(view.low + view.span) == view.height

  parts_keep_order(view.height, 0, view.span, view.span)
}

pub proof fn margins_are_equal(view: Projection) {
  require is_ordinary_height(view.height) and view.is_within() and view.span > 0

  spec (highest, lowest) = (view.y_for(view.low), view.y_for(view.low + view.span))

  claim (highest - (view.height - lowest)).abs() <= 1e-14 * view.height
}

pub proof fn is_between_ends(view: Projection, position: Int) {
  require is_ordinary_height(view.height) and view.is_within() and view.span > 0
  require view.low <= position <= view.low + view.span
  claim view.y_for(view.low) <= view.y_for(position) <= view.y_for(view.low + view.span)
}

proof fn parts_keep_order(length: F64, less: Int, more: Int, whole: Int) {
  require 0.0 <= length <= F64.max_value() and 0 <= less <= more <= whole
  require 0 < whole <= Int.max_value()
  claim 0.0 <= part_of(length, less, whole) <= part_of(length, more, whole) <= length
  claim part_of(length, 0, whole) == 0.0 and part_of(length, whole, whole) == length

  prove F64(whole) / F64(whole) == 1.0
  prove F64(0) / F64(whole) == 0.0
}

// What `filling_scale` works out is the exact scale, but for rounding.
proof fn scale_is_close(view: Projection, exponent: Exponent) {
  require view.is_ordinary(exponent) and identical(view.length, view.height)

  spec power = view.height.frexp().1
  spec share = view.height.ldexp(-power) / F64(view.span)

  claim view.is_scale(share.ldexp(power - exponent), two_to(-exponent))

  powers.frexp_brackets(view.height)
  powers.ldexp_multiplies(view.height, -power)
  powers.ldexp_multiplies(share, power - exponent)
  powers.powers_add(-power, power - exponent)
  regroups(view, two_to(-power), two_to(power - exponent))
}

// This is the arithmetic of `scale_is_close`. Multiplying by one power of two before the division
// and by another after it comes to nearly the same as multiplying by their product.
proof fn regroups(view: Projection, a: F64, b: F64) {
  require is_ordinary_height(view.height) and view.span >= least_span
  require identical(view.length, view.height)
  require least_power <= a <= greatest_power and least_power <= b <= greatest_power
  require least_power <= a * b <= greatest_power
  require 0.49 <= view.height * a <= 1.01

  claim view.is_scale(view.height * a / F64(view.span) * b, a * b)
}

// Comparing the heights of a unit, as `at_scale` does, comes to the same as comparing the scales.
proof fn given_scale_is_close(view: Projection, scale: F64, exponent: Exponent, spare: F64) {
  require view.is_ordinary(exponent) and identical(view.length, view.height)
  require 0.0 < scale <= F64.max_value() and one_rounding <= spare <= most_rounding

  spec (power, rate) = (view.height.frexp().1, two_to(-exponent))
  spec wanted = scale.ldexp(exponent - power)
  spec filling = view.height.ldexp(-power) / F64(view.span)
  spec smaller = Projection { ..view, length: (wanted * F64(view.span)).ldexp(power) }

  claim if wanted > filling * (1.0 + spare) {
    scale > view.exact_scale(rate)
  } else if wanted >= filling {
    is_just_over(scale, view.exact_scale(rate))
  } else {
    scale < least_scale or smaller.is_scale(scale, rate)
  }

  spec (down, up, shift) = (two_to(-power), two_to(power), two_to(exponent - power))
  powers.frexp_brackets(view.height)
  powers.ldexp_multiplies(view.height, -power)
  powers.ldexp_multiplies(scale, exponent - power)
  powers.powers_add(exponent - power, -exponent)
  powers.powers_add(power, -power)
  prove two_to(0) == 1.0
  if scale > 1e30 {
    prove scale * shift >= 1e30 * shift
    prove wanted >= 9.0 and 0.0 <= filling <= 1e-8
    prove view.exact_scale(rate) <= 1e30
  } else {
    scales_compare(view.height, F64(view.span), scale, spare, shift, rate, down)
    if wanted < filling and scale >= least_scale {
      powers.ldexp_multiplies(wanted * F64(view.span), power)
      prove smaller.length == scale * shift * F64(view.span) * up
      powers.powers_add(exponent - power, power)
      powers.powers_add(exponent, -exponent)
      length_gives_scale(smaller, scale, shift, up, two_to(exponent), rate)
    }
  }
}

// This is the arithmetic of `given_scale_is_close`, for a scale that fills the canvas or more.
proof fn scales_compare(
  height: F64,
  span: F64,
  scale: F64,
  spare: F64,
  shift: F64,
  rate: F64,
  down: F64,
) {
  require is_ordinary_height(height) and F64(least_span) <= span <= 1e19
  require 0.0 < scale <= 1e30 and one_rounding <= spare <= most_rounding
  require least_power <= shift <= greatest_power and least_power <= rate <= greatest_power
  require least_power <= down <= greatest_power and shift * rate == down
  require 0.49 <= height * down <= 1.01

  spec (wanted, filling, exact) = (scale * shift, height * down / span, height / span * rate)

  claim if wanted > filling * (1.0 + spare) { scale > exact }
  claim if filling <= wanted <= filling * (1.0 + spare) { is_just_over(scale, exact) }
}

// For a smaller scale, the length that `at_scale` works out gives that scale back. The proof is in
// four lemmas so that each is easy enough for a program that imports the package to prove again.
proof fn length_gives_scale(
  view: Projection,
  scale: F64,
  shift: F64,
  up: F64,
  unit: F64,
  rate: F64,
) {
  require view.span >= least_span and view.length == scale * shift * F64(view.span) * up
  require least_scale <= scale <= 1e30
    and scale * shift <= 1e-8
    and are_factors(shift, up, unit, rate)
  claim view.is_scale(scale, rate)

  powers_cancel(scale, shift, up, unit, rate)
  span_cancels(F64(view.span), scale * shift, up)
  stays_close(view.length / F64(view.span), scale * shift * up, scale * unit, rate)
  both_are_close(view.exact_scale(rate), scale * unit * rate, scale)
}

// The first two powers multiply to the unit, and the rate undoes that.
spec fn are_factors(shift: F64, up: F64, unit: F64, rate: F64) -> Bool {
  (least_power <= shift <= greatest_power and 1e-10 <= up <= 1e10 and shift * up == unit)
    and (least_power <= unit <= greatest_power
      and least_power <= rate <= greatest_power
      and unit * rate == 1.0)
}

// Multiplying the scale by the powers of two, and then undoing that, loses only rounding.
proof fn powers_cancel(scale: F64, shift: F64, up: F64, unit: F64, rate: F64) {
  require least_scale <= scale <= 1e30
    and scale * shift <= 1e-8
    and are_factors(shift, up, unit, rate)

  claim (scale * shift * up - scale * unit).abs() <= 2e-15 * (scale * unit)
  claim (scale * unit * rate - scale).abs() <= 2e-15 * scale
  claim 1e-54 <= scale * shift and 5e-54 <= scale * unit <= 200.0
}

// Multiplying a unit's height by the span, and then dividing by it, loses only rounding.
proof fn span_cancels(span: F64, wanted: F64, up: F64) {
  require F64(least_span) <= span <= 1e19 and 1e-54 <= wanted <= 1e-8
  require 1e-10 <= up <= 1e10 and 1e-54 <= wanted * up
  claim (wanted * span * up / span - wanted * up).abs() <= 2e-15 * (wanted * up)
}

// Adds up the errors that the last two lemmas leave in a unit's height. They're still small once
// the rate turns that height into a scale.
proof fn stays_close(near: F64, nearer: F64, exact: F64, rate: F64) {
  require 1e-54 <= exact <= 200.0 and (nearer - exact).abs() <= 2e-15 * exact
  require (near - nearer).abs() <= 2e-15 * nearer
  require least_power <= rate <= greatest_power and 1e-25 <= exact * rate
  claim (near * rate - exact * rate).abs() <= 7e-15 * (exact * rate)

  prove (near - exact).abs() <= 5e-15 * exact
}

// The view's exact scale and the given one are both close to a third number, and so to each other.
proof fn both_are_close(exact: F64, between: F64, scale: F64) {
  require least_scale <= scale <= 1e30 and (between - scale).abs() <= 2e-15 * scale
  require (exact - between).abs() <= 7e-15 * between
  claim (scale - exact).abs() <= 1e-14 * exact
}

// If the units between two positions stand for the sum of some values, they're drawn as thick as
// that sum on the scale.
pub proof fn thickness_is_close(
  view: Projection,
  upper: Int,
  lower: Int,
  value: F64,
  items: Int,
  rate: F64,
  scale: F64,
) {
  require is_ordinary_height(view.height)
    and view.span >= least_span
    and least_power <= rate <= greatest_power
  require view.low <= upper <= lower <= view.low + view.span and view.is_scale(scale, rate)
  require view.is_within()
  require items >= 1 and units.is_close_sum(lower - upper, value, rate, items)

  claim ((view.y_for(lower) - view.y_for(upper)) - value * scale).abs()
    <= 1e-9 * view.height * F64(items)

  spec (count, unit) = (F64(lower - upper), view.length / F64(view.span))
  spec drawn = view.y_for(lower) - view.y_for(upper)
  spec (less, more) = (F64(upper - view.low), F64(lower - view.low))
  prove identical(view.y_for(upper), view.margin() + view.length * (less / F64(view.span)))
  prove identical(view.y_for(lower), view.margin() + view.length * (more / F64(view.span)))
  parts_subtract(
    view.height,
    view.margin(),
    view.length,
    upper - view.low,
    lower - view.low,
    view.span,
  )
  sum_is_in_range(lower - upper, value, rate, items)
  value_on_scale(value, rate, unit, scale)
  errors_combine(drawn, value * scale, count, value * rate, unit, view.height, F64(items))
}

proof fn sum_is_in_range(count: Int, value: F64, rate: F64, items: Int) {
  require items >= 1
    and least_power <= rate <= greatest_power
    and units.is_close_sum(count, value, rate, items)

  claim 1.0 <= F64(items) <= F64(most_series) and 0.0 <= F64(count) <= 1.1e9 * F64(items)
  claim 0.0 <= value <= 1e23 and 0.0 <= value * rate <= 2e13
}

// Two positions are drawn as far apart as the units between them are high. One unit is at most
// 1 / least_span of the height, which is under 1.87e-9.
proof fn parts_subtract(height: F64, margin: F64, length: F64, less: Int, more: Int, span: Int) {
  require is_ordinary_height(height)
    and 0 <= less <= more <= span
    and least_span <= span <= Int.max_value()

  require 0.0 <= margin <= height and 0.0 <= length <= height

  spec drawn =
    (margin + length * (F64(more) / F64(span))) - (margin + length * (F64(less) / F64(span)))

  claim (drawn - F64(more - less) * (length / F64(span))).abs() <= 1e-14 * height
  claim 0.0 <= length / F64(span) <= 1.87e-9 * height
}

// A value times the scale is nearly its exact number of units times a unit's height.
proof fn value_on_scale(value: F64, rate: F64, unit: F64, scale: F64) {
  require 0.0 <= value <= 1e23 and least_power <= rate <= greatest_power and 0.0 <= unit <= 2.0
  require 1e-58 <= scale <= 1e30 and (scale - unit * rate).abs() <= 1e-14 * (unit * rate)
  require value * rate <= 2e13

  claim (value * scale - value * rate * unit).abs() <= 1e-13 * (value * rate * unit) + 1e-33
}

// Nearly all of the error is the half unit that each item was rounded by.
proof fn errors_combine(
  drawn: F64,
  wanted: F64,
  count: F64,
  exact: F64,
  unit: F64,
  height: F64,
  items: F64,
) {
  require is_ordinary_height(height)
    and 0.0 <= unit <= 1.87e-9 * height
    and 1.0 <= items <= F64(most_series)
  require 0.0 <= count <= 1.1e9 * items
    and 0.0 <= exact <= 2e13
    and (count - exact).abs() <= 0.52 * items
  require (drawn - count * unit).abs() <= 1e-14 * height
  require (wanted - exact * unit).abs() <= 1e-13 * (exact * unit) + 1e-33

  claim (drawn - wanted).abs() <= 1e-9 * height * items

  prove exact <= 1.2e9 * items
  prove (count * unit - exact * unit).abs() <= 0.521 * (items * unit) + 1e-40
  prove (wanted - count * unit).abs() <= 0.522 * (items * unit) + 1e-32
  prove items * unit <= 1.871e-9 * (height * items)
  prove height <= height * items
}
