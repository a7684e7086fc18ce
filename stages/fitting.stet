// Chooses which of a label's shapes or short forms a band uses.

import ./geometry { Extent, Outline, Rect }
import ./zooming { Zoomed, has_room }

// A shape is good enough if it has room at this share of the best shape's zoom.
const nearly_best = 0.9

// One of a label's sizes, by the field that gave it and its position there, from 0.
pub type Form = label | more_shape(Int) | short_form(Int)

// A label's box is its form's size times its zoom.
pub data Fit { form: Form, zoom: F64 }

pub data Fitted { box: Rect, fit: Fit }

fn Fitted.new(form: Form, found: Zoomed) -> Fitted {
  Fitted { box: found.box, fit: Fit { form, zoom: found.zoom } }
}

// The shapes are label and then more_shapes.
pub data Sizes { label: Extent?, more_shapes: [Extent], short_forms: [Extent] }

// Returns none if the band has no room for any of the sizes, even at the least zoom.
pub fn choose(outline: Outline, sizes: Sizes, least: F64, greatest: F64) -> Fitted? {
  proved require 0.0 < least <= 1.0 <= greatest
  claim if result is some(chosen) {
    chosen.is_of(sizes, outline) and least <= chosen.fit.zoom <= greatest
  }

  claim if sizes.have_shape_for(outline, least) or sizes.have_short_form_for(outline, least) {
    result is not none
  }

  claim if result is some(chosen) and chosen.fit.form is :short_form(_) {
    chosen.fit.zoom <= 1.0 and not sizes.have_shape_for(outline, least)
  }

  if choose_shape(outline, sizes, least, greatest) is some(chosen) { return chosen }
  for at, size in sizes.short_forms {
    if zooming.largest(outline, size, least, 1.0) is some(found) {
      return Fitted(:short_form(at), found)
    }
  }

  none
}

// A shape that has room, at the greatest zoom that it can have.
data Candidate { form: Form, size: Extent, largest: Zoomed }

fn choose_shape(outline: Outline, sizes: Sizes, least: F64, greatest: F64) -> Fitted? {
  proved require 0.0 < least <= greatest
  claim if sizes.have_shape_for(outline, least) { result is not none }
  claim if result is some(chosen) {
    chosen.is_of(sizes, outline)
      and least <= chosen.fit.zoom <= greatest
      and chosen.fit.form is not :short_form(_)
  }

  shapes = sizes.shapes()
  var candidates = List<Candidate>(), best = least
  for at, (form, size) in shapes {
    invariant every shape in candidates {
      shape.form is not :short_form(_)
        and identical(sizes.get(shape.form), some(shape.size))
        and shape.largest.is_of(shape.size, outline)
        and least <= shape.largest.zoom <= greatest
    }

    invariant if candidates.is_empty() {
      best == least and every k in 0..at { not has_room(outline, shapes[k].1, least) }
    } else {
      any shape in candidates { shape.largest.zoom >= best }
    }

    largest = zooming.largest(outline, size, least, greatest) else continue
    candidates.push(Candidate { form, size, largest })
    best = max(best, largest.zoom)
  }

  enough = nearly_best * best
  proof share_is_no_more(best)
  for shape in candidates {
    if shape.largest.zoom >= enough { return Fitted(shape.form, shape.largest) }

    // The search can stop just short, which mustn't cost a shape its turn.
    if zooming.at_zoom(outline, shape.size, enough) is some(found) {
      return Fitted(shape.form, found)
    }
  }

  none
}

fn Sizes.shapes(self) -> List<(Form, Extent)> {
  claim every shape in result {
    shape.0 is not :short_form(_) and identical(@get(shape.0), some(shape.1))
  }

  claim result.size == Int(@label is not none) + @more_shapes.size
  claim if @label is some(size) { identical(result[0].1, size) }
  claim every at, size in @more_shapes { identical(result[Int(@label is not none) + at].1, size) }

  var shapes = List<(Form, Extent)>()
  if @label is some(size) { shapes.push((:label, size)) }
  for at, size in @more_shapes { shapes.push((:more_shape(at), size)) }
  shapes
}

pub spec fn Sizes.get(self, form: Form) -> Extent? {
  match form {
    :label => @label
    :more_shape(at) => @more_shapes.get(at)
    :short_form(at) => @short_forms.get(at)
  }
}

pub spec fn Fitted.is_of(self, sizes: Sizes, outline: Outline) -> Bool {
  sizes.get(@fit.form) is some(size) and Zoomed { box: @box, zoom: @fit.zoom }.is_of(size, outline)
}

// Whether the band has room for any of the shapes at this zoom.
pub spec fn Sizes.have_shape_for(self, outline: Outline, zoom: F64) -> Bool {
  (@label is some(first) and has_room(outline, first, zoom))
    or any size in @more_shapes { has_room(outline, size, zoom) }
}

pub spec fn Sizes.have_short_form_for(self, outline: Outline, zoom: F64) -> Bool {
  any size in @short_forms { has_room(outline, size, zoom) }
}

// So the best shape is always good enough, even after rounding.
proof fn share_is_no_more(zoom: F64) {
  require zoom > 0.0
  claim nearly_best * zoom <= zoom
}
