// Shapes on the canvas. Its origin is the top left corner, and y grows downward, as in SVG.

part proofs/geometry

pub data Extent { width: F64, height: F64 }
pub data Point { x: F64, y: F64 }

// x and y are its top left corner.
pub data Rect { x: F64, y: F64, width: F64, height: F64 }

// A band's two edges, with a position for each sample. They run straight from one to the next.
pub data Outline { xs: List<F64>, top: List<F64>, bottom: List<F64> }
  where xs.size >= 2 and top.size == xs.size and bottom.size == xs.size

// The corners of the band as a closed shape: along the top from the left, and back along the
// bottom.
pub fn Outline.polygon(self) -> List<Point> {
  var corners = List<Point>()
  for at, x in @xs { corners.push(Point { x, y: @top[at] }) }
  for at, x in reverse @xs { corners.push(Point { x, y: @bottom[at] }) }
  corners
}

// Whether a box lies within the band. It may touch the edges. Since they run straight between
// samples, they can only enter the box at a sample or at one of its sides.
pub fn Outline.contains(self, box: Rect) -> Bool {
  claim if result { @clears_samples(box) }
  claim if result and @is_well_formed() { @encloses(box) }

  (left, right) = (box.x, box.x + box.width)
  (upper, lower) = (box.y, box.y + box.height)
  if not (@xs[0] <= left <= right <= @xs[@xs.size - 1] and upper <= lower) { return false }

  for at, x in @xs {
    if left <= x <= right and not (@top[at] <= upper and lower <= @bottom[at]) { return false }
  }

  proof sides_are_enough(self, box)
  @clears_side(box, left) and @clears_side(box, right)
}

// Whether the band has room for the box's height at x, which is one of its sides.
fn Outline.clears_side(self, box: Rect, x: F64) -> Bool {
  claim if result and @is_well_formed() { @clears_at(box, x) }

  step = min(@xs.partition_point(sample => sample <= x), @xs.size - 1) - 1
  edge_at(@xs, @top, step, x) <= box.y and box.y + box.height <= edge_at(@xs, @bottom, step, x)
}

// Whether the band is drawn with any thickness. An empty band has none, and a tiny scale can leave
// others with none too. This isn't a method, since the package's users can call those.
pub fn has_thickness(outline: Outline) -> Bool {
  claim result == has_thickness_spec(outline)

  for at in 0..outline.xs.size {
    if outline.top[at] < outline.bottom[at] { return true }
  }

  false
}

// The same idea, for claims. It's kept apart from the code, so that one slip can't change both.
pub spec fn has_thickness_spec(outline: Outline) -> Bool {
  any at in 0..outline.xs.size { outline.top[at] < outline.bottom[at] }
}

// Where an edge is at x, which lies between the sample numbered step and the next.
pub fn edge_at(xs: [F64], edge: [F64], step: Int, x: F64) -> F64 {
  // The formula could be a rounding error away from the sample at this end.
  if x >= xs[step + 1] { return edge[step + 1] }
  edge[step] + (edge[step + 1] - edge[step]) * ((x - xs[step]) / (xs[step + 1] - xs[step]))
}

// The box doesn't pass either end of the band, and it's between the edges all the way across.
pub spec fn Outline.encloses(self, box: Rect) -> Bool {
  @xs[0] <= box.x <= box.x + box.width <= @xs[@xs.size - 1]
    and box.y <= box.y + box.height
    and @clears_samples(box)
    and every x: F64 {
      if box.x <= x <= box.x + box.width { @clears_at(box, x) }
    }
}

// If x is between two samples, the box is between the two edges there.
spec fn Outline.clears_at(self, box: Rect, x: F64) -> Bool {
  every step in 0..@xs.size - 1 {
    if @xs[step] < x < @xs[step + 1] { @clears_in_step(box, step, x) }
  }
}

// Rounding can carry a point on a line just past the line's end, so that's as far as one counts.
spec fn Outline.clears_in_step(self, box: Rect, step: Int, x: F64) -> Bool {
  require 0 <= step < @xs.size - 1

  (from, to) = (@xs[step], @xs[step + 1])
  top = on_line(from, to, @top[step], @top[step + 1], x)
  bottom = on_line(from, to, @bottom[step], @bottom[step + 1], x)
  min(top, max(@top[step], @top[step + 1])) <= box.y
    and box.y + box.height <= max(bottom, min(@bottom[step], @bottom[step + 1]))
}

// The height at x of the straight line from (from, start) to (to, end).
spec fn on_line(from: F64, to: F64, start: F64, end: F64, x: F64) -> F64 {
  start + (end - start) * ((x - from) / (to - from))
}

// At each sample that the box spans, it's between the two edges.
pub spec fn Outline.clears_samples(self, box: Rect) -> Bool {
  every at, x in @xs {
    if box.x <= x <= box.x + box.width { @top[at] <= box.y and box.y + box.height <= @bottom[at] }
  }
}

// The band runs from the canvas's left side to its right, and its top is never below its bottom.
pub spec fn Outline.is_on(self, canvas: Extent) -> Bool {
  runs_across(@xs, canvas.width)
    and every at in 0..@xs.size { 0.0 <= @top[at] <= @bottom[at] <= canvas.height }
}

pub spec fn runs_across(xs: [F64], width: F64) -> Bool {
  xs.size >= 2
    and xs[0] == 0.0
    and xs[xs.size - 1] == width
    and (every x in xs { 0.0 <= x <= width })
    and is_rising(xs)
}

// The samples run from left to right, and no position is negative or infinite.
pub spec fn Outline.is_well_formed(self) -> Bool {
  is_rising(@xs) and every at in 0..@xs.size {
    is_position(@xs[at]) and is_position(@top[at]) and is_position(@bottom[at])
  }
}

spec fn is_position(n: F64) -> Bool { 0.0 <= n <= F64.max_value() }

spec fn is_rising(xs: [F64]) -> Bool {
  every j in 0..xs.size {
    every i in 0..j { xs[i] <= xs[j] }
  }
}
