// Chooses the order of the layers.

part proofs/order

import ./folding { comes_before, is_in_given_order }
import ./layers { Layer }
import ./wobble { Motion, measure, push_of, swap_effect, wobble_of }

// The empty layers go last, in the order they came in. A swap with one gains nothing, so among the
// others it would be a wall.
pub fn arrange(layers: [Layer], steps: Size) -> List<Layer> {
  claim is_permutation(result, layers)
  claim if is_in_given_order(layers) { has_empty_last(result) }
  claim wobble_of(result, steps) <= wobble_of(layers, steps)
  claim is_settled(result, steps)
  claim terminates

  nonempty = layers.filter(layer => not layer.is_empty())
  empty = layers.filter(layer => layer.is_empty())
  settled = settle(nonempty, steps)
  proof {
    empty_can_go(layers, steps)
    empty_can_follow(settled, empty, steps)
    stays_settled(settled, empty, steps)
    if is_in_given_order(layers) { empty_keep_order(layers) }
  }

  settled + empty
}

// Returns the layers in an order that wobbles no more than the one they came in.
fn settle(layers: [Layer], steps: Size) -> List<Layer> {
  claim is_permutation(result, layers)
  claim wobble_of(result, steps) <= wobble_of(layers, steps)
  claim is_settled(result, steps)
  claim terminates

  var stack = calm_inside(layers, steps)
  improve(edit stack, steps)

  // The caller's own order is sometimes better than the one that the swaps reach from there.
  if measure(layers, steps) < measure(stack, steps) {
    stack = layers.list()
    improve(edit stack, steps)
  }

  stack
}

// Starts with the calmest layer, and adds the others outward, each on the side that has less area
// so far. A restless layer pushes all that lie outside it, so it does least harm at the edge.
fn calm_inside(layers: [Layer], steps: Size) -> List<Layer> {
  claim is_permutation(result, layers)

  calmest_first = layers.sorted_by(layer => restlessness(layer, steps))
  var stack = List<Layer>(), area_above = 0, area_below = 0
  for at, layer in calmest_first {
    invariant is_permutation(stack, calmest_first[..at])

    if area_above < area_below {
      area_above += area(layer)
      stack.insert(0, layer)
    } else {
      area_below += area(layer)
      stack.push(layer)
    }
  }

  stack
}

fn restlessness(layer: Layer, steps: Size) -> i128 {
  var sum: i128 = 0
  for step in 0..steps { sum += i128(layer.growth(step)) * layer.growth(step) }
  sum
}

fn area(layer: Layer) -> Int { layer.thickness.sum(units => Int(units)) }

// Swaps neighbors for as long as some swap lowers the wobble.
fn improve(edit layers: List<Layer>, steps: Size) {
  claim is_permutation(layers, old layers)
  claim wobble_of(layers, steps) <= wobble_of(old layers, steps)
  claim is_settled(layers, steps)

  loop {
    decreases wobble_of(layers, steps)

    if not sweep(edit layers, steps) { return }
  }
}

// Tries each pair of neighbors once, from the top down. Returns whether it swapped any.
fn sweep(edit layers: List<Layer>, steps: Size) -> Bool {
  claim is_permutation(layers, old layers)
  claim if result {
    wobble_of(layers, steps) < wobble_of(old layers, steps)
  } else {
    layers == old layers and is_settled(layers, steps)
  }

  var motions = List.filled_by(steps, step => Motion.of(layers, step))
  var pushes = List.filled(steps, 0), least = total(motions), has_swapped = false
  proof adds_up(motions, layers, steps)
  for k in 0..layers.size - 1 {
    invariant layers.size == (old layers).size and is_permutation(layers, old layers)
    invariant describe(motions, layers, steps) and least == wobble_of(layers, steps)
    invariant pushes.size == steps
    invariant every step in 0..steps { pushes[step] == push_of(layers[..k], step) }
    invariant if has_swapped {
      least < wobble_of(old layers, steps)
    } else {
      layers == old layers and every j in 0..k { not swap_helps(layers, j, steps) }
    }

    trial = try_swap(motions, layers, k, pushes)
    proof adds_up(trial, layers.swapped(k, k + 1), steps)
    trial_wobble = total(trial)
    if trial_wobble < least {
      layers.swap(k, k + 1)
      (motions, least, has_swapped) = (trial, trial_wobble, true)
    }

    pushes = List.filled_by(steps, step => pushes[step] + layers[k].growth(step))
  }

  has_swapped
}

// Returns each step's motion as it would be if layers k and k + 1 traded places.
fn try_swap(motions: [Motion], layers: [Layer], k: Size, pushes: [Int]) -> List<Motion> {
  proved require k < layers.size - 1 and pushes.size == motions.size
  proved require describe(motions, layers, motions.size)
  proved require every step, push in pushes { push == push_of(layers[..k], step) }
  claim describe(result, layers.swapped(k, k + 1), motions.size)

  var trial = List<Motion>()
  trial.reserve(motions.size)
  for step, motion in motions {
    proof swap_effect(layers, k, step)
    trial.push(motion.after_swap(layers[k], layers[k + 1], step, pushes[step]))
  }

  trial
}

fn total(motions: [Motion]) -> i128 {
  claim result == total_of(motions)

  motions.sum(motion => motion.wobble())
}

// Only an empty layer ever follows an empty one, and they're in the order given.
pub spec fn has_empty_last(layers: [Layer]) -> Bool {
  every k in 1..layers.size {
    if layers[k - 1].is_empty_spec() {
      layers[k].is_empty_spec() and comes_before(layers[k - 1].series, layers[k].series)
    }
  }
}

// No swap of two neighbors would lower the wobble.
pub spec fn is_settled(layers: [Layer], steps: Int) -> Bool {
  every k in 0..layers.size - 1 { not swap_helps(layers, k, steps) }
}

spec fn swap_helps(layers: [Layer], k: Int, steps: Int) -> Bool {
  0 <= k < layers.size - 1 and wobble_of(layers.swapped(k, k + 1), steps) < wobble_of(layers, steps)
}

spec fn describe(motions: [Motion], layers: [Layer], steps: Int) -> Bool {
  motions.size == steps and every step, motion in motions { motion.describes(layers, step) }
}

spec fn total_of(motions: [Motion]) -> Int {
  motions.sum(motion => wobble.least_wobble(motion.weight, motion.slopes, motion.squares))
}

proof fn adds_up(motions: [Motion], layers: [Layer], steps: Int) {
  require describe(motions, layers, steps)
  claim total_of(motions) == wobble_of(layers, steps)

  if steps > 0 {
    adds_up(motions[..steps - 1], layers, steps - 1)
    wobble.expand(layers, steps - 1, wobble.best_shift_of(layers, steps - 1))
  }
}
