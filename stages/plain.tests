// Slow, obvious versions that the tests compare the real code with.

import ./layers { Layer }

// A generated stack has four samples, and so three steps.
pub type Row = [u8; 4]

pub fn layers_of(rows: [Row]) -> List<Layer> {
  List.filled_by(rows.size, k => Layer { series: [k], thickness: rows[k].map(n => Size(n)) })
}

// One step's wobble, from where each layer's two edges are before it and after it.
pub fn step_wobble(layers: [Layer], step: Int, shift: Int) -> Int {
  var before = 0, after = shift, total = 0
  for layer in layers {
    (was, now) = (layer.thickness[step], layer.thickness[step + 1])
    slope = (after + after + now) - (before + before + was)
    total += (was + now) * slope * slope
    before += was
    after += now
  }

  total
}

// Walks downhill from no shift at all. A parabola has only one valley.
pub fn least_step_wobble(layers: [Layer], step: Int) -> Int {
  var shift = 0
  for direction in [1, -1] {
    while step_wobble(layers, step, shift + direction) < step_wobble(layers, step, shift) {
      shift += direction
    }
  }

  step_wobble(layers, step, shift)
}

pub fn wobble(layers: [Layer]) -> Int { [0, 1, 2].sum(step => least_step_wobble(layers, step)) }
