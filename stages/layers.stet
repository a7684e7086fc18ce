// A band before it has a place on the canvas.

// Thicknesses are whole numbers of one small unit, so that stacking them and comparing two wobbles
// involve no rounding.
pub data Layer {
  series: List<Int>,      // The positions, in the caller's list, of the series that it stands for.
  thickness: List<Size>,  // One for each sample.
}

// A step goes from the sample with its number to the next one. A layer's weight over a step is
// twice its mean thickness there.
pub fn Layer.weight(self, step: Int) -> Int { @thickness[step] + @thickness[step + 1] }

pub fn Layer.growth(self, step: Int) -> Int { @thickness[step + 1] - @thickness[step] }

// Whether all its series are blank, which is to say that each of their values was rounded to 0.
pub fn Layer.is_empty(self) -> Bool {
  claim result == @is_empty_spec()

  @thickness.all(units => units == 0)
}

// The same idea, for claims. It's kept apart from the code, so that one slip can't change both.
pub spec fn Layer.is_empty_spec(self) -> Bool {
  every units in @thickness { units == 0 }
}

// A layer's thickness, for claims, which need an answer for any sample.
pub spec fn Layer.at(self, sample: Int) -> Int {
  claim result >= 0

  if 0 <= sample < @thickness.size { @thickness[sample] } else { 0 }
}

// How many times a series appears in these layers.
pub spec fn holders(layers: [Layer], series: Int) -> Int {
  layers.sum(layer => layer.series.count_of(series))
}

pub spec fn total_at(layers: [Layer], sample: Int) -> Int { layers.sum(layer => layer.at(sample)) }

// It stands for at least one of the caller's series, of which there are count, and for nothing
// else.
pub spec fn Layer.has_series_below(self, count: Int) -> Bool {
  1 <= @series.size <= count and every at in @series { 0 <= at < count }
}
