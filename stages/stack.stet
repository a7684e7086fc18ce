// Stacks layers on the baseline that wobbles least.

import ./layers { Layer }
import ./wobble { Motion, best_shift_of }

// Returns each edge's position at each sample, in the layers' unit. Layer k lies between edges k
// and k + 1, so neighbors share an edge. Edge 0 is the baseline, which starts at 0.
pub fn edges_of(layers: [Layer], steps: Size) -> List<List<Int>> {
  claim is_stack_of(result, layers, steps) and is_stacked(result)

  var edges: List<List<Int>> = [baseline(layers, steps)]
  for k, layer in layers {
    edges.push(List.filled_by(steps + 1, sample => edges[k][sample] + layer.thickness[sample]))
  }

  edges
}

fn baseline(layers: [Layer], steps: Size) -> List<Int> {
  claim result.size == steps + 1
  claim every step in 0..steps {
    result[step + 1] - result[step] == best_shift_of(layers, step)
  }

  var line: List<Int> = [0]
  for step in 0..steps { line.push(line[step] + Motion.of(layers, step).best_shift()) }
  line
}

// The baseline takes the best shift at each step, and each layer is as thick as it should be.
pub spec fn is_stack_of(edges: [List<Int>], layers: [Layer], steps: Int) -> Bool {
  edges.size == layers.size + 1
    and (every edge in edges { edge.size == steps + 1 })
    and (every step in 0..steps {
      edges[0][step + 1] - edges[0][step] == best_shift_of(layers, step)
    })
    and every k, layer in layers {
      every sample in 0..=steps { edges[k + 1][sample] - edges[k][sample] == layer.at(sample) }
    }
}

// The edges have the same samples, and none is ever above one that comes before it.
pub spec fn is_stacked(edges: [List<Int>]) -> Bool {
  edges.size >= 1
    and (every edge in edges { edge.size == edges[0].size })
    and every k in 0..edges.size {
      every j in 0..k {
        every sample in 0..edges[0].size { edges[j][sample] <= edges[k][sample] }
      }
    }
}
