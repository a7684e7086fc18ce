// Shapes on the canvas. Its origin is the top left corner, and y grows downward, as in SVG.

pub data Extent { width: F64, height: F64 }
pub data Point { x: F64, y: F64 }

// x and y are its top left corner.
pub data Rect { x: F64, y: F64, width: F64, height: F64 }

// A band's two edges, with a position for each sample. They run straight from one to the next.
pub data Outline { xs: List<F64>, top: List<F64>, bottom: List<F64> }
  where xs.size >= 2 and top.size == xs.size and bottom.size == xs.size

// The corners of the band as a closed shape: along the top from the left, and back along the
// bottom.
pub fn Outline.polygon(self) -> List<Point> {
  var corners = List<Point>()
  for at, x in @xs { corners.push(Point { x, y: @top[at] }) }
  for at, x in reverse @xs { corners.push(Point { x, y: @bottom[at] }) }
  corners
}

// Whether a box lies within the band. It may touch the edges. Since they run straight between
// samples, they can only enter the box at a sample or at one of its sides.
pub fn Outline.contains(self, box: Rect) -> Bool {
  claim if result { @clears_samples(box) }

  (left, right) = (box.x, box.x + box.width)
  (upper, lower) = (box.y, box.y + box.height)
  if not (@xs[0] <= left <= right <= @xs[@xs.size - 1] and upper <= lower) { return false }

  for at, x in @xs {
    if left <= x <= right and not (@top[at] <= upper and lower <= @bottom[at]) { return false }
  }

  [left, right].all(x => {
    step = min(@xs.partition_point(sample => sample <= x), @xs.size - 1) - 1
    edge_at(@xs, @top, step, x) <= upper and lower <= edge_at(@xs, @bottom, step, x)
  })
}

// Where an edge is at x, which lies between the sample numbered step and the next.
pub fn edge_at(xs: [F64], edge: [F64], step: Int, x: F64) -> F64 {
  // The formula could be a rounding error away from the sample at this end.
  if x >= xs[step + 1] { return edge[step + 1] }
  edge[step] + (edge[step + 1] - edge[step]) * ((x - xs[step]) / (xs[step + 1] - xs[step]))
}

// At each sample that the box spans, it's between the two edges.
pub spec fn Outline.clears_samples(self, box: Rect) -> Bool {
  every at, x in @xs {
    if box.x <= x <= box.x + box.width { @top[at] <= box.y and box.y + box.height <= @bottom[at] }
  }
}

// The band runs from the canvas's left side to its right, and its top is never below its bottom.
pub spec fn Outline.is_on(self, canvas: Extent) -> Bool {
  runs_across(@xs, canvas.width)
    and every at in 0..@xs.size { 0.0 <= @top[at] <= @bottom[at] <= canvas.height }
}

pub spec fn runs_across(xs: [F64], width: F64) -> Bool {
  xs.size >= 2
    and xs[0] == 0.0
    and xs[xs.size - 1] == width
    and (every x in xs { 0.0 <= x <= width })
    and every j in 0..xs.size {
      every i in 0..j { xs[i] <= xs[j] }
    }
}
