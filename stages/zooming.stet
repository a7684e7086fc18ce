// Finds the greatest zoom at which a band has room for a label.
//
// A box that has room still has it when it shrinks, so this is a binary search. Each trial places
// a box of that size, so room is judged just as it is for a label that isn't zoomed.

import ./geometry { Extent, Outline, Rect, has_thickness_spec }
import ./labels

// A zoom may fall short by one part in 10,000. This leaves some of that for rounding.
const precision = 0.9e-4

pub data Zoomed { box: Rect, zoom: F64 }

// Returns none if the band has no room for the label, even at the least zoom.
pub fn largest(outline: Outline, size: Extent, least: F64, greatest: F64) -> Zoomed? {
  proved require 0.0 < least <= greatest
  claim if result is some(found) {
    found.is_of(size, outline) and least <= found.zoom <= greatest
  }

  claim if has_room(outline, size, least) { result is not none }
  claim if has_room(outline, size, greatest) { result?.zoom == greatest }

  if at_zoom(outline, size, greatest) is some(full) { return full }
  if least == greatest { return none }
  var best = try at_zoom(outline, size, least)

  // Positive floats are in the same order as their bits. Settling those from the highest down takes
  // few trials however far apart the limits are, and tries round zooms, such as 1, exactly.
  var settled = 0.0
  for bit in reverse 0..63 {
    trial = F64.from_bits(settled.bits() | (u64(1) << bit))
    is_last = trial / settled <= 1.0 + precision
    if trial <= least {
      settled = trial
    } else if trial < greatest and at_zoom(outline, size, trial) is some(larger) {
      (best, settled) = (larger, trial)
    }

    if is_last { break }
  }

  best
}

// A side that overflows is infinite, and no band has room for that.
pub fn at_zoom(outline: Outline, size: Extent, zoom: F64) -> Zoomed? {
  claim if result is some(found) { found.is_of(size, outline) and identical(found.zoom, zoom) }
  claim (result is not none) == has_room(outline, size, zoom)

  box = try labels.place(outline, Extent { width: size.width * zoom, height: size.height * zoom })
  Zoomed { box, zoom }
}

// The box is inside a band that has some thickness, and is the size times the zoom.
pub spec fn Zoomed.is_of(self, size: Extent, outline: Outline) -> Bool {
  identical((@box.width, @box.height), (size.width * @zoom, size.height * @zoom))
    and has_thickness_spec(outline)
    and if outline.is_well_formed() { outline.encloses(@box) } else { true }
}

// Whether a label of the zoomed size would be given a place. This has to ask whether the search
// returns, since a program that imports the package can't assume so in its proofs.
pub spec fn has_room(outline: Outline, size: Extent, zoom: F64) -> Bool {
  zoomed = Extent { width: size.width * zoom, height: size.height * zoom }
  labels.place(outline, zoomed) returns _ and labels.place(outline, zoomed) is not none
}
