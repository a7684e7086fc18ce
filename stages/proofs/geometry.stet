// Why it's enough to check a box at the samples and at its two sides.

part of geometry

// An edge that's clear of the box at the samples and at its sides is clear of it everywhere.
proof fn sides_are_enough(outline: Outline, box: Rect) {
  spec (left, right) = (box.x, box.x + box.width)

  spec is_checked = outline.is_well_formed()
    and outline.clears_samples(box)
    and outline.clears_at(box, left)
    and outline.clears_at(box, right)

  claim every x: F64 {
    every step in 0..outline.xs.size - 1 {
      if is_checked and left <= x <= right and outline.xs[step] < x < outline.xs[step + 1] {
        outline.clears_in_step(box, step, x)
      }
    }
  } by {
    clear_in_step(outline, box, step, x)
  }
}

proof fn clear_in_step(outline: Outline, box: Rect, step: Int, x: F64) {
  spec (left, right) = (box.x, box.x + box.width)

  require 0 <= step < outline.xs.size - 1
  require outline.is_well_formed() and outline.clears_samples(box)
  require outline.clears_at(box, left) and outline.clears_at(box, right)
  require left <= x <= right and outline.xs[step] < x < outline.xs[step + 1]

  claim outline.clears_in_step(box, step, x)

  spec (from, to) = (outline.xs[step], outline.xs[step + 1])
  spec (top, bottom) = (outline.top, outline.bottom)
  line_never_turns(from, to, top[step], top[step + 1], x, x)
  line_never_turns(from, to, bottom[step], bottom[step + 1], x, x)
  if from < left {
    line_never_turns(from, to, top[step], top[step + 1], left, x)
    line_never_turns(from, to, bottom[step], bottom[step + 1], left, x)
  }

  if right < to {
    line_never_turns(from, to, top[step], top[step + 1], x, right)
    line_never_turns(from, to, bottom[step], bottom[step + 1], x, right)
  }
}

proof fn line_never_turns(from: F64, to: F64, start: F64, end: F64, x: F64, later: F64) {
  require is_position(from) and is_position(to) and is_position(start) and is_position(end)
  require from <= x <= later < to

  spec (first, second) = (on_line(from, to, start, end, x), on_line(from, to, start, end, later))

  claim if start <= end { start <= first <= second }
  claim if start >= end { start >= first >= second }
}
