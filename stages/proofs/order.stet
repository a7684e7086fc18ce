// Why the empty layers can be set aside, and put back at the end.

part of order

// The two stacks have the same sums over this step.
spec fn move_alike(a: [Layer], b: [Layer], step: Int) -> Bool {
  push_of(a, step) == push_of(b, step)
    and wobble.weight_of(a, step) == wobble.weight_of(b, step)
    and wobble.slopes_of(a, step) == wobble.slopes_of(b, step)
    and wobble.step_wobble(a, step, 0) == wobble.step_wobble(b, step, 0)
}

proof fn wobble_alike(a: [Layer], b: [Layer], steps: Int) {
  require every step in 0..steps { move_alike(a, b, step) }
  claim wobble_of(a, steps) == wobble_of(b, steps)

  if steps > 0 {
    wobble_alike(a, b, steps - 1)
    wobble.expand(a, steps - 1, wobble.best_shift_of(a, steps - 1))
    wobble.expand(b, steps - 1, wobble.best_shift_of(b, steps - 1))  // It's the same parabola.
  }
}

proof fn empty_can_go(layers: [Layer], steps: Int) {
  spec nonempty = layers.filter(layer => not layer.is_flat())

  claim wobble_of(nonempty, steps) == wobble_of(layers, steps)

  prove every step in 0..steps { move_alike(nonempty, layers, step) } by {
    empty_add_nothing(layers, step)
  }

  wobble_alike(nonempty, layers, steps)
}

proof fn empty_add_nothing(layers: [Layer], step: Int) {
  claim move_alike(layers.filter(layer => not layer.is_flat()), layers, step)

  if layers.last() is some(last) {
    spec before = layers[..layers.size - 1]
    empty_add_nothing(before, step)
    wobble.add_layer(before.filter(layer => not layer.is_flat()), last, step)
  }
}

proof fn flat_can_follow(layers: [Layer], flat: [Layer], steps: Int) {
  require every layer in flat { layer.is_flat() }
  claim wobble_of(layers + flat, steps) == wobble_of(layers, steps)

  if flat.last() is some(last) {
    spec before = layers + flat[..flat.size - 1]
    flat_can_follow(layers, flat[..flat.size - 1], steps)
    wobble_alike(before + [last], before, steps)
  }
}

proof fn stays_settled(layers: [Layer], flat: [Layer], steps: Int) {
  require is_settled(layers, steps) and every layer in flat { layer.is_flat() }
  claim is_settled(layers + flat, steps)

  spec all = layers + flat
  flat_can_follow(layers, flat, steps)
  prove every k in 0..all.size - 1 { not swap_helps(all, k, steps) } by {
    if k + 1 < layers.size {
      flat_can_follow(layers.swapped(k, k + 1), flat, steps)
    } else {
      flat_swap_is_idle(all, k, steps)
    }
  }
}

proof fn flat_swap_is_idle(layers: [Layer], k: Int, steps: Int) {
  require 0 <= k < layers.size - 1 and layers[k + 1].is_flat()
  claim wobble_of(layers.swapped(k, k + 1), steps) == wobble_of(layers, steps)

  prove every step in 0..steps { move_alike(layers.swapped(k, k + 1), layers, step) } by {
    swap_effect(layers, k, step)
  }

  wobble_alike(layers.swapped(k, k + 1), layers, steps)
}

proof fn empty_keep_order(layers: [Layer]) {
  require is_in_given_order(layers)

  spec empty = layers.filter(layer => layer.is_flat())

  claim is_in_given_order(empty)
  claim if empty.last() is some(last) {
    last == layers[layers.size - 1] or comes_before(last.series, layers[layers.size - 1].series)
  }

  if layers.last() is some(last) { empty_keep_order(layers[..layers.size - 1]) }
}
