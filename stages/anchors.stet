// Finds the point in a band that a line or a tooltip can aim at.

import ./geometry { Outline, Point, has_thickness }

// A sample that has this share of the greatest thickness counts as being as thick.
const as_thick = 1.0 - 1e-6

// Halfway between the edges, at the thickest sample that's nearest the middle, and then leftmost.
pub fn find(outline: Outline) -> Point? {
  if not has_thickness(outline) { return none }

  Outline { xs, top, bottom } = outline
  var most = 0.0
  for at in 0..xs.size { most = max(most, bottom[at] - top[at]) }

  // The distance is counted in samples, since rounding in xs could break a tie the wrong way.
  thickest = try List
    .filled_by(xs.size, at => at)
    .filter(at => bottom[at] - top[at] >= as_thick * most)
    .min_by(at => (2 * at - (xs.size - 1)).abs())

  // The sum of the two edges could overflow.
  Point { x: xs[thickest], y: top[thickest] + (bottom[thickest] - top[thickest]) / 2.0 }
}
