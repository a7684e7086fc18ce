// Shapes on the canvas. Its origin is the top left corner, and y grows downward, as in SVG.

pub data Extent { width: F64, height: F64 }
pub data Point { x: F64, y: F64 }

// A band's two edges, with a position for each sample. They run straight from one to the next.
pub data Outline { xs: List<F64>, top: List<F64>, bottom: List<F64> }

// The corners of the band as a closed shape: along the top from the left, and back along the
// bottom.
pub fn Outline.polygon(self) -> List<Point> {
  var corners = List<Point>()
  for at, x in @xs { corners.push(Point { x, y: @top[at] }) }
  for at, x in reverse @xs { corners.push(Point { x, y: @bottom[at] }) }
  corners
}
