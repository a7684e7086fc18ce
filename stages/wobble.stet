// Measures how much a stack of layers wobbles, and finds the baseline that makes it wobble least.
//
// Over one step, a layer's slope is how far its two edges move, added together. The step's wobble
// is the sum of each layer's weight times its slope squared, which is Byron and Wattenberg's
// "weighted wiggle". The baseline is the first layer's outer edge, and shifting it moves them all.

import ./layers { Layer }

// All that one step's wobble depends on. The slopes are those with the baseline held still.
pub data Motion {
  weight: Int,
  slopes: Int,    // The sum of weight * slope.
  squares: i128,  // The sum of weight * slope * slope.
}

pub fn Motion.of(layers: [Layer], step: Int) -> Motion {
  claim result.describes(layers, step)

  var weight = 0, slopes = 0, squares: i128 = 0, push = 0
  for at, layer in layers {
    invariant push == push_of(layers[..at], step)
    invariant Motion { weight, slopes, squares }.describes(layers[..at], step)

    slope = 2 * push + layer.growth(step)
    weighted = layer.weight(step) * slope
    weight += layer.weight(step)
    slopes += weighted
    squares += i128(weighted) * slope
    push += layer.growth(step)
  }

  Motion { weight, slopes, squares }
}

// How far to shift the baseline over this step: against the weighted mean of the layers' movements,
// to the nearest unit.
pub fn Motion.best_shift(self) -> Int {
  claim result == shift_for(@weight, @slopes)

  if @weight <= 0 { 0 } else { (@weight - @slopes).floor_div(2 * @weight) }
}

// The wobble that's left after the best shift.
pub fn Motion.wobble(self) -> i128 {
  claim result == least_wobble(@weight, @slopes, @squares)

  shift = @best_shift()
  @squares + i128(4 * shift) * (@slopes + shift * @weight)
}

// The motion after two neighbors trade places, which changes no other layer's slope. push is how
// far the layers above them grow over the step.
pub fn Motion.after_swap(self, upper: Layer, lower: Layer, step: Int, push: Int) -> Motion {
  claim result.weight == @weight
  claim result.slopes == @slopes + 2 * twist_of(upper, lower, step)
  claim result.squares
    == @squares + 4 * twist_of(upper, lower, step) * (2 * push + push_of([upper, lower], step))

  twist = upper.weight(step) * lower.growth(step) - lower.weight(step) * upper.growth(step)
  pair_slope = 2 * push + upper.growth(step) + lower.growth(step)
  Motion {
    weight: @weight,
    slopes: @slopes + 2 * twist,
    squares: @squares + i128(twist) * (4 * pair_slope),
  }
}

pub fn measure(layers: [Layer], steps: Size) -> i128 {
  claim result == wobble_of(layers, steps)

  var total: i128 = 0
  for step in 0..steps {
    proof expand(layers, step, best_shift_of(layers, step))
    total += Motion.of(layers, step).wobble()
  }

  total
}

// What wobble means, for the claims.

// The wobble of the first steps of a stack whose baseline takes the best shift at each.
pub spec fn wobble_of(layers: [Layer], steps: Int) -> Int {
  claim result >= 0

  if steps <= 0 { return 0 }
  wobble_of(layers, steps - 1) + step_wobble(layers, steps - 1, best_shift_of(layers, steps - 1))
}

pub spec fn step_wobble(layers: [Layer], step: Int, shift: Int) -> Int {
  claim result >= 0

  last = layers.last() else return 0
  before = layers[..layers.size - 1]
  slope = (shift + push_of(before, step)) + (shift + push_of(layers, step))
  step_wobble(before, step, shift) + weighted_square(last.at(step) + last.at(step + 1), slope)
}

spec fn weighted_square(weight: Int, slope: Int) -> Int {
  claim if weight >= 0 { result >= 0 }

  weight * slope * slope
}

// How far these layers push the edge that comes after them.
pub spec fn push_of(layers: [Layer], step: Int) -> Int {
  layers.sum(layer => layer.at(step + 1) - layer.at(step))
}

pub spec fn weight_of(layers: [Layer], step: Int) -> Int {
  claim result >= 0

  layers.sum(layer => layer.at(step) + layer.at(step + 1))
}

pub spec fn slopes_of(layers: [Layer], step: Int) -> Int {
  claim if weight_of(layers, step) == 0 { result == 0 }

  last = layers.last() else return 0
  before = layers[..layers.size - 1]
  slope = push_of(before, step) + push_of(layers, step)
  slopes_of(before, step) + (last.at(step) + last.at(step + 1)) * slope
}

pub spec fn Motion.describes(self, layers: [Layer], step: Int) -> Bool {
  @weight == weight_of(layers, step)
    and @slopes == slopes_of(layers, step)
    and @squares == step_wobble(layers, step, 0)
}

pub spec fn best_shift_of(layers: [Layer], step: Int) -> Int {
  shift_for(weight_of(layers, step), slopes_of(layers, step))
}

pub spec fn shift_for(weight: Int, slopes: Int) -> Int {
  if weight <= 0 { 0 } else { (weight - slopes).floor_div(2 * weight) }
}

pub spec fn least_wobble(weight: Int, slopes: Int, squares: Int) -> Int {
  shift = shift_for(weight, slopes)
  squares + 4 * shift * (slopes + shift * weight)
}

// A step's wobble is a quadratic in the shift, which is why a Motion is enough to work it out.
pub proof fn expand(layers: [Layer], step: Int, shift: Int) {
  claim step_wobble(layers, step, shift)
    == step_wobble(layers, step, 0)
      + 4 * shift * (slopes_of(layers, step) + shift * weight_of(layers, step))

  if layers.size > 0 { expand(layers[..layers.size - 1], step, shift) }
}

// Nothing calls this, but keep it. README.md relies on it to say that no other shift of the
// baseline would lower the wobble.
pub proof fn no_shift_is_better(layers: [Layer], step: Int, other: Int) {
  claim step_wobble(layers, step, best_shift_of(layers, step)) <= step_wobble(layers, step, other)

  expand(layers, step, best_shift_of(layers, step))
  expand(layers, step, other)  // Both shifts are points on the same parabola.
  nearest_is_lowest(weight_of(layers, step), slopes_of(layers, step), other)
}

// The whole number that's nearest to the bottom of a parabola is lower than any other.
proof fn nearest_is_lowest(weight: Int, slopes: Int, other: Int) {
  require weight > 0 or (weight == 0 and slopes == 0)

  spec best = shift_for(weight, slopes)

  claim best * (slopes + best * weight) <= other * (slopes + other * weight)

  spec gap = other - best
  spec lean = slopes + 2 * best * weight
  prove -weight <= lean <= weight
  prove gap * (lean + gap * weight) >= 0
}

pub spec fn twist_of(upper: Layer, lower: Layer, step: Int) -> Int {
  2 * (upper.at(step) * lower.at(step + 1) - upper.at(step + 1) * lower.at(step))
}

// What swapping layers k and k + 1 does to a step's sums. This is why `after_swap` is right.
pub proof fn swap_effect(layers: [Layer], k: Int, step: Int) {
  require 0 <= k < layers.size - 1

  spec after = layers.swapped(k, k + 1)
  spec twist = twist_of(layers[k], layers[k + 1], step)
  spec pair_slope = 2 * push_of(layers[..k], step) + push_of([layers[k], layers[k + 1]], step)

  claim push_of(after, step) == push_of(layers, step)
  claim weight_of(after, step) == weight_of(layers, step)
  claim slopes_of(after, step) == slopes_of(layers, step) + 2 * twist
  claim step_wobble(after, step, 0) == step_wobble(layers, step, 0) + 4 * twist * pair_slope

  spec before = layers[..layers.size - 1]
  if k + 2 < layers.size {
    swap_effect(before, k, step)
  } else {
    swap_last_two(layers[..k], layers[k], layers[k + 1], step)
  }
}

proof fn swap_last_two(above: [Layer], upper: Layer, lower: Layer, step: Int) {
  spec before = above + [upper] + [lower]
  spec after = above + [lower] + [upper]
  spec twist = twist_of(upper, lower, step)
  spec pair_slope = 2 * push_of(above, step) + push_of([upper, lower], step)

  claim slopes_of(after, step) == slopes_of(before, step) + 2 * twist
  claim step_wobble(after, step, 0) == step_wobble(before, step, 0) + 4 * twist * pair_slope

  add_two_layers(above, upper, lower, step)
  add_two_layers(above, lower, upper, step)
  pair_after_swap(upper, lower, step, push_of(above, step), twist, pair_slope)
}

// What two layers add to a step's slopes and to its squares, when those above them grow by push.
spec fn pair_sums(upper: Layer, lower: Layer, step: Int, push: Int) -> (Int, Int) {
  opaque

  (a, b, c, d) = (upper.at(step), upper.at(step + 1), lower.at(step), lower.at(step + 1))
  (first, second) = (2 * push + (b - a), 2 * (push + (b - a)) + (d - c))
  (
    (a + b) * first + (c + d) * second,
    weighted_square(a + b, first) + weighted_square(c + d, second),
  )
}

proof fn pair_after_swap(
  upper: Layer,
  lower: Layer,
  step: Int,
  push: Int,
  twist: Int,
  pair_slope: Int,
) {
  require twist == twist_of(upper, lower, step)
  require pair_slope == 2 * push + push_of([upper, lower], step)

  spec (before, after) = (pair_sums(upper, lower, step, push), pair_sums(lower, upper, step, push))

  claim after.0 == before.0 + 2 * twist
  claim after.1 == before.1 + 4 * twist * pair_slope
}

proof fn add_two_layers(above: [Layer], upper: Layer, lower: Layer, step: Int) {
  spec added = pair_sums(upper, lower, step, push_of(above, step))

  claim slopes_of(above + [upper] + [lower], step) == slopes_of(above, step) + added.0
  claim step_wobble(above + [upper] + [lower], step, 0) == step_wobble(above, step, 0) + added.1

  add_layer(above, upper, step)
  add_layer(above + [upper], lower, step)
}

pub proof fn add_layer(above: [Layer], layer: Layer, step: Int) {
  spec weight = layer.at(step) + layer.at(step + 1)
  spec growth = layer.at(step + 1) - layer.at(step)
  spec slope = 2 * push_of(above, step) + growth

  claim push_of(above + [layer], step) == push_of(above, step) + growth
  claim slopes_of(above + [layer], step) == slopes_of(above, step) + weight * slope
  claim step_wobble(above + [layer], step, 0)
    == step_wobble(above, step, 0) + weighted_square(weight, slope)
}
