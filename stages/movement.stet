// Reports a wobble in terms that don't depend on the unit or the number of samples.

import ./layers { Layer }
import ./wobble { measure, wobble_of }

// The root is worked out to this many bits after the point, which is about as fine as a float.
const fraction_bits = 30
const root_limit = 1 << 62

// Takes the same layers in two orders, and returns the wobble to report for each.
pub fn compare(ordered: [Layer], given: [Layer], steps: Size) -> (F64, F64) {
  claim any yardstick: Yardstick {
    identical(result.0, yardstick.movement_for(wobble_of(ordered, steps)))
      and identical(result.1, yardstick.movement_for(wobble_of(given, steps)))
  }

  claim if wobble_of(ordered, steps) <= wobble_of(given, steps) { 0.0 <= result.0 <= result.1 }

  yardstick = Yardstick.of(given, steps)
  (after, before) = (measure(ordered, steps), measure(given, steps))
  proof if after <= before { less_wobble_is_less_movement(yardstick, after, before) }
  (yardstick.typical_movement(after), yardstick.typical_movement(before))
}

// What a stack's wobble is set against. It's the same for any order of the layers.
pub data Yardstick {
  weight: Int,   // Of all the layers, over all the steps.
  tallest: Int,  // The greatest total at any sample.
}

fn Yardstick.of(layers: [Layer], steps: Size) -> Yardstick {
  var weight = 0, tallest = 0
  for sample in 0..=steps {
    total = layers.sum(layer => Int(layer.thickness[sample]))
    weight += if 0 < sample < steps { 2 * total } else { total }
    tallest = max(tallest, total)
  }

  Yardstick { weight, tallest }
}

// The weighted root mean square of how far a layer's middle moves in a step, as a share of the
// greatest total. It's in whole numbers until the end, so that it provably keeps wobbles in order.
fn Yardstick.typical_movement(self, wobble: i128) -> F64 {
  claim identical(result, @movement_for(wobble))

  if @weight <= 0 or @tallest <= 0 { return 0.0 }
  mean_square = wobble.mul_div(1 << (2 * fraction_bits), @weight, :floor)
    else panic("a slope is at most twice the greatest total")

  // A slope is twice the movement of the middle.
  F64(whole_root(mean_square)) / (F64(@tallest) * F64(2 << fraction_bits))
}

fn whole_root(square: i128) -> Int {
  require 0 <= square < root_limit * root_limit
  claim result == root_of(square) and result <= root_limit

  var low = 0, high = root_limit
  while high - low > 1 {
    invariant 0 <= low < high <= root_limit and low * low <= square < high * high

    middle = low + (high - low) / 2
    if i128(middle) * middle <= square { low = middle } else { high = middle }
  }

  low
}

pub spec fn Yardstick.movement_for(self, wobble: Int) -> F64 {
  if @weight <= 0 or @tallest <= 0 { return 0.0 }
  slope = min(root_of(fine_mean(wobble, @weight)), root_limit)
  F64(slope) / (F64(@tallest) * F64(2 << fraction_bits))
}

spec fn fine_mean(wobble: Int, weight: Int) -> Int {
  require weight > 0

  (wobble << (2 * fraction_bits)).floor_div(weight)
}

// The square root, rounded down.
spec fn root_of(square: Int) -> Int {
  claim result >= 0
    and if square >= 0 {
      result * result <= square < (result + 1) * (result + 1)
    } else {
      result == 0
    }

  if square <= 0 { return 0 }
  next = root_of(square - 1) + 1
  if next * next <= square { next } else { next - 1 }
}

proof fn less_wobble_is_less_movement(yardstick: Yardstick, less: Int, more: Int) {
  require 0 <= less <= more

  claim 0.0 <= yardstick.movement_for(less) <= yardstick.movement_for(more)

  if yardstick.weight > 0 and yardstick.tallest > 0 {
    spec (small, large) = (fine_mean(less, yardstick.weight), fine_mean(more, yardstick.weight))
    shares_keep_order(
      min(root_of(small), root_limit),
      min(root_of(large), root_limit),
      yardstick.tallest,
    )
  }
}

proof fn shares_keep_order(less: Int, more: Int, tallest: Int) {
  require 0 <= less <= more <= root_limit and 0 < tallest <= Int.max_value()

  spec whole = F64(tallest) * F64(2 << fraction_bits)

  claim 0.0 <= F64(less) / whole <= F64(more) / whole
}
