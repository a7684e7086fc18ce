// Chooses which of a label's shapes or short forms a band uses.

import ./geometry { Extent, Outline, Rect }
import ./zooming { Zoomed }

// A shape is good enough if it has room at this share of the best shape's zoom.
const nearly_best = 0.9

// One of a label's sizes, by the field that gave it and its position there, from 0.
pub type Form = label | more_shape(Int) | short_form(Int)

// A label's box is its form's size times its zoom.
pub data Fit { form: Form, zoom: F64 }

pub data Fitted { box: Rect, fit: Fit }

fn Fitted.new(form: Form, found: Zoomed) -> Fitted {
  Fitted { box: found.box, fit: Fit { form, zoom: found.zoom } }
}

// The shapes are label and then more_shapes.
pub data Sizes { label: Extent?, more_shapes: [Extent], short_forms: [Extent] }

// Returns none if the band has no room for any of the sizes, even at the least zoom.
pub fn choose(outline: Outline, sizes: Sizes, least: F64, greatest: F64) -> Fitted? {
  proved require 0.0 < least <= 1.0 <= greatest
  claim if result is some(chosen) {
    chosen.is_of(sizes, outline) and least <= chosen.fit.zoom <= greatest
  }

  if choose_shape(outline, sizes, least, greatest) is some(chosen) { return chosen }
  for at, size in sizes.short_forms {
    if zooming.largest(outline, size, least, 1.0) is some(found) {
      return Fitted(:short_form(at), found)
    }
  }

  none
}

// A shape that has room, at the greatest zoom that it can have.
data Candidate { form: Form, size: Extent, largest: Zoomed }

fn choose_shape(outline: Outline, sizes: Sizes, least: F64, greatest: F64) -> Fitted? {
  proved require 0.0 < least <= greatest

  var candidates = List<Candidate>(), best = least
  for (form, size) in sizes.shapes() {
    largest = zooming.largest(outline, size, least, greatest) else continue
    candidates.push(Candidate { form, size, largest })
    best = max(best, largest.zoom)
  }

  enough = nearly_best * best
  for shape in candidates {
    if shape.largest.zoom >= enough { return Fitted(shape.form, shape.largest) }

    // The search can stop just short, which mustn't cost a shape its turn.
    if zooming.at_zoom(outline, shape.size, enough) is some(found) {
      return Fitted(shape.form, found)
    }
  }

  none
}

fn Sizes.shapes(self) -> List<(Form, Extent)> {
  var shapes = List<(Form, Extent)>()
  if @label is some(size) { shapes.push((:label, size)) }
  for at, size in @more_shapes { shapes.push((:more_shape(at), size)) }
  shapes
}

pub spec fn Sizes.get(self, form: Form) -> Extent? {
  match form {
    :label => @label
    :more_shape(at) => @more_shapes.get(at)
    :short_form(at) => @short_forms.get(at)
  }
}

pub spec fn Fitted.is_of(self, sizes: Sizes, outline: Outline) -> Bool {
  sizes.get(@fit.form) is some(size) and Zoomed { box: @box, zoom: @fit.zoom }.is_of(size, outline)
}
