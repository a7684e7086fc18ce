// Why the empty layers can be set aside, and put back at the end.

part of order

// The two stacks have the same sums over this step.
spec fn move_alike(a: [Layer], b: [Layer], step: Int) -> Bool {
  push_of(a, step) == push_of(b, step)
    and wobble.weight_of(a, step) == wobble.weight_of(b, step)
    and wobble.slopes_of(a, step) == wobble.slopes_of(b, step)
    and wobble.step_wobble(a, step, 0) == wobble.step_wobble(b, step, 0)
}

proof fn wobble_alike(a: [Layer], b: [Layer], steps: Int) {
  require every step in 0..steps { move_alike(a, b, step) }
  claim wobble_of(a, steps) == wobble_of(b, steps)

  if steps > 0 {
    wobble_alike(a, b, steps - 1)
    wobble.expand(a, steps - 1, wobble.best_shift_of(a, steps - 1))
    wobble.expand(b, steps - 1, wobble.best_shift_of(b, steps - 1))  // It's the same parabola.
  }
}

proof fn empty_can_go(layers: [Layer], steps: Int) {
  spec nonempty = layers.filter(layer => not layer.is_empty_spec())

  claim wobble_of(nonempty, steps) == wobble_of(layers, steps)

  prove every step in 0..steps { move_alike(nonempty, layers, step) } by {
    empty_add_nothing(layers, step)
  }

  wobble_alike(nonempty, layers, steps)
}

proof fn empty_add_nothing(layers: [Layer], step: Int) {
  claim move_alike(layers.filter(layer => not layer.is_empty_spec()), layers, step)

  if layers.last() is some(last) {
    spec before = layers[..layers.size - 1]
    empty_add_nothing(before, step)
    wobble.add_layer(before.filter(layer => not layer.is_empty_spec()), last, step)
  }
}

proof fn empty_can_follow(layers: [Layer], empty: [Layer], steps: Int) {
  require every layer in empty { layer.is_empty_spec() }
  claim wobble_of(layers + empty, steps) == wobble_of(layers, steps)

  if empty.last() is some(last) {
    spec before = layers + empty[..empty.size - 1]
    empty_can_follow(layers, empty[..empty.size - 1], steps)
    wobble_alike(before + [last], before, steps)
  }
}

proof fn stays_settled(layers: [Layer], empty: [Layer], steps: Int) {
  require is_settled(layers, steps) and every layer in empty { layer.is_empty_spec() }
  claim is_settled(layers + empty, steps)

  spec all = layers + empty
  empty_can_follow(layers, empty, steps)
  prove every k in 0..all.size - 1 { not swap_helps(all, k, steps) } by {
    if k + 1 < layers.size {
      empty_can_follow(layers.swapped(k, k + 1), empty, steps)
    } else {
      empty_swap_is_idle(all, k, steps)
    }
  }
}

proof fn empty_swap_is_idle(layers: [Layer], k: Int, steps: Int) {
  require 0 <= k < layers.size - 1 and layers[k + 1].is_empty_spec()
  claim wobble_of(layers.swapped(k, k + 1), steps) == wobble_of(layers, steps)

  prove every step in 0..steps { move_alike(layers.swapped(k, k + 1), layers, step) } by {
    swap_effect(layers, k, step)
  }

  wobble_alike(layers.swapped(k, k + 1), layers, steps)
}

proof fn empty_keep_order(layers: [Layer]) {
  require is_in_given_order(layers)

  spec empty = layers.filter(layer => layer.is_empty_spec())

  claim is_in_given_order(empty)
  claim if empty.last() is some(last) {
    last == layers[layers.size - 1] or comes_before(last.series, layers[layers.size - 1].series)
  }

  if layers.last() is some(last) { empty_keep_order(layers[..layers.size - 1]) }
}
