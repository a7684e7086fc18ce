// Finds where a band has most room for its label.
//
// A window as wide as the label slides along the band. The room in it is the gap from the lowest
// point of the top edge to the highest point of the bottom one. That changes along straight lines,
// so the most room is at a place where it bends, and only those places are tried. The time taken is
// in proportion to the number of samples, however wide the label is.
//
// A label may have nothing to spare, so the window has to round just as `Outline.contains` does.

import ./geometry { Extent, Outline, Rect, edge_at, has_thickness, has_thickness_spec }

// A gap that has this share of another's room counts as having as much. Equal rooms seldom come out
// exactly equal, since the edges have been rounded to whole units and then to floats.
const as_much_room = 1.0 - 1e-6

// Returns the label's box, or none if the band has no room for it anywhere.
pub fn place(outline: Outline, size: Extent) -> Rect? {
  claim if result is some(box) {
    outline.contains(box) and identical((box.width, box.height), (size.width, size.height))
  }

  claim if not has_thickness_spec(outline) { result is none }

  // A band with no thickness has no room, even for a box with no height.
  if not has_thickness(outline) { return none }
  gap = try best_gap(outline, size)
  box = Rect { x: gap.left, y: gap.top_for(size.height), width: size.width, height: size.height }
  if not outline.contains(box) { panic("a box that's within a gap is within the band") }
  box
}

// What's clear all across a window that starts at left. The room is negative if nothing is.
data Gap { left: F64, ceiling: F64, floor: F64 }

fn Gap.room(self) -> F64 { @floor - @ceiling }

fn Gap.holds(self, height: F64) -> Bool { @ceiling + height <= @floor }

// Centers a label that the gap holds, unless rounding would then push it through an edge.
fn Gap.top_for(self, height: F64) -> F64 {
  centered = @ceiling + (@room() - height) / 2.0
  if @ceiling <= centered and centered + height <= @floor { centered } else { @ceiling }
}

// Of the gaps that hold the label and have the most room, the one nearest the middle of the canvas.
fn best_gap(outline: Outline, size: Extent) -> Gap? {
  middle = (outline.xs[outline.xs.size - 1] - size.width) / 2.0
  var roomiest = List<Gap>(), enough = 0.0
  each_gap(outline, size, middle, gap => {
    if gap.holds(size.height) and gap.room() >= enough {
      enough = max(enough, as_much_room * gap.room())
      roomiest.push(gap)
    }
  })

  roomiest.retain(gap => gap.room() >= enough)
  roomiest.min_by(gap => (gap.left - middle).abs())
}

// Visits each gap that could be the best.
fn each_gap(outline: Outline, size: Extent, middle: F64, visit: fn(Gap)) {
  Extent { width, height } = size
  last_left = last_start(outline.xs[outline.xs.size - 1], width)
  if last_left < 0.0 { return }

  var window = Window { width }, from = 0.0
  window.slide_to(outline, from)
  visit(window.gap(outline, from))
  while from < last_left {
    to = window.next_stop(outline.xs)
    if window.may_hold(height) {
      window.each_bend(outline, from, to, middle, left => visit(window.gap(outline, left)))
    }

    from = to
    window.slide_to(outline, from)
  }
}

// Where a label starts if it's to reach end and not pass it, once start + width is rounded.
fn last_start(end: F64, width: F64) -> F64 {
  start = end - width
  if start + width > end { start.nextafter(-F64.infinity()) } else { start }
}

type Window {
  width: F64,
  left_step: Int = 0,  // The steps that its two sides are in.
  right_step: Int = 0,
  tops: SlidingMax = SlidingMax {},  // The samples between its sides.
  negated_bottoms: SlidingMax = SlidingMax {},
}

fn Window.slide_to(edit self, outline: Outline, left: F64) {
  last_step = outline.xs.size - 2
  while @right_step < last_step and last_start(outline.xs[@right_step + 1], @width) <= left {
    @right_step += 1
    @tops.add(@right_step, outline.top[@right_step])
    @negated_bottoms.add(@right_step, -outline.bottom[@right_step])
  }

  while @left_step < last_step and outline.xs[@left_step + 1] <= left {
    @left_step += 1
    @tops.remove(@left_step)
    @negated_bottoms.remove(@left_step)
  }
}

// Where the window starts when one of its sides next reaches a sample.
fn Window.next_stop(self, xs: [F64]) -> F64 {
  min(xs[@left_step + 1], last_start(xs[@right_step + 1], @width))
}

// Whether the samples between its sides leave enough room. The sides can only leave less.
fn Window.may_hold(self, height: F64) -> Bool { @tops.max() + height <= -@negated_bottoms.max() }

// Where an edge crosses the window's left and right sides.
fn Window.sides(self, xs: [F64], edge: [F64], left: F64) -> (F64, F64) {
  (edge_at(xs, edge, @left_step, left), edge_at(xs, edge, @right_step, left + @width))
}

fn Window.gap(self, outline: Outline, left: F64) -> Gap {
  top = @sides(outline.xs, outline.top, left)
  bottom = @sides(outline.xs, outline.bottom, left)
  Gap {
    left,
    ceiling: max(max(top.0, top.1), @tops.max()),
    floor: min(min(bottom.0, bottom.1), -@negated_bottoms.max()),
  }
}

// Visits each place where the best gap could be, after one stop and up to the next. Each edge
// limits the gap at the left side, at the right side or at a sample between them, and the room
// bends where one of those three takes over from another.
fn Window.each_bend(self, outline: Outline, from: F64, to: F64, middle: F64, visit: fn(F64)) {
  visit(to)
  if from < middle < to { visit(middle) }

  for (edge, inner) in [
    (outline.top[..], @tops.max()),
    (outline.bottom[..], -@negated_bottoms.max()),
  ] {
    start = @sides(outline.xs, edge, from)
    end = @sides(outline.xs, edge, to)
    for (before, after) in [
      (start.0 - start.1, end.0 - end.1),
      (start.0 - inner, end.0 - inner),
      (start.1 - inner, end.1 - inner),
    ] {
      if before < 0.0 < after or after < 0.0 < before {
        // This takes their ratio, since their difference could overflow.
        bend = from + (to - from) / (1.0 - after / before)
        if from < bend < to { visit(bend) }
      }
    }
  }
}

// The greatest of some samples that leave in the order they came. It keeps only those that could
// still become the greatest, so their values fall from front to back.
type SlidingMax { entries: Deque<(Int, F64)> = Deque() }

fn SlidingMax.add(edit self, sample: Int, value: F64) {
  while @entries.last() is some(entry) and entry.1 <= value { _ = @entries.pop_back() }
  @entries.push_back((sample, value))
}

fn SlidingMax.remove(edit self, sample: Int) {
  if @entries.first() is some(entry) and entry.0 == sample { _ = @entries.pop_front() }
}

fn SlidingMax.max(self) -> F64 {
  if @entries.first() is some(entry) { entry.1 } else { -F64.infinity() }
}
