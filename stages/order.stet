// Chooses the order of the layers.

import ./layers { Layer }

// Starts with the calmest layer, and adds the others outward, each on the side that has less area
// so far. A restless layer pushes all that lie outside it, so it does least harm at the edge.
pub fn calm_inside(layers: [Layer], steps: Size) -> List<Layer> {
  claim is_permutation(result, layers)

  calmest_first = layers.sorted_by(layer => restlessness(layer, steps))
  var stack = List<Layer>(), area_above = 0, area_below = 0
  for at, layer in calmest_first {
    invariant is_permutation(stack, calmest_first[..at])

    if area_above < area_below {
      area_above += area(layer)
      stack.insert(0, layer)
    } else {
      area_below += area(layer)
      stack.push(layer)
    }
  }

  stack
}

fn restlessness(layer: Layer, steps: Size) -> i128 {
  var total: i128 = 0
  for step in 0..steps { total += i128(layer.growth(step)) * layer.growth(step) }
  total
}

fn area(layer: Layer) -> Int { layer.thickness.sum(units => Int(units)) }
