# streamgraph
This Stet package lays out a streamgraph, which shows many quantities changing over time as bands
that are stacked like a river. You give it your series of values, the sizes of their labels and the
size of a canvas. It returns each band's outline, and a box for the label in each band that has
room. You then draw those however you like.

A streamgraph is hard to read if its bands *wobble*, which means that they swing up and down as
their neighbors grow and shrink. The package orders and stacks the bands to keep that small.

## Laying out and drawing a chart
Add the package with `stet add PATH/TO/THIS/FOLDER charts/streamgraph`. This program lays out three
series, and draws them as an SVG picture:

```stet
import markup
import charts/streamgraph { Extent, Series }

fn main() {
  label = Extent { width: 60.0, height: 16.0 }
  series = [
    Series { name: "Tea", values: [4.0, 5.0, 5.0, 4.0], label },
    Series { name: "Cocoa", values: [6.0, 1.0, 0.0, 5.0], label },
    Series { name: "Coffee", values: [8.0, 8.0, 9.0, 8.0], label },
  ]

  layout = streamgraph.lay_out(series, Extent { width: 600.0, height: 300.0 })

  colors = ["khaki", "peru", "tan"]
  var shapes = List<Html>()
  for position, band in layout.bands {
    points = band.outline.polygon().map(point => "{point.x.round()},{point.y.round()}").join(" ")
    shapes.push("<polygon points='{points}' fill='{colors[position % colors.size]}'/>\n")
    if band.label is some(box) {
      (x, y) = ((box.x + box.width / 2.0).round(), (box.y + box.height / 2.0).round())
      shapes.push("<text x='{x}' y='{y}' dominant-baseline='central'>{band.name}</text>\n")
    }
  }

  picture: Html = """
    <svg xmlns='http://www.w3.org/2000/svg' viewBox='0 0 600 300' text-anchor='middle'>
    {shapes}</svg>
    """

  Console.print(picture.text())
}
```

It prints this, which you can save as chart.svg and open in a browser:

```svg
<svg xmlns='http://www.w3.org/2000/svg' viewBox='0 0 600 300' text-anchor='middle'>
<polygon points='0,8 200,11 400,0 600,10 600,140 400,146 200,141 0,138' fill='khaki'/>
<text x='401' y='73' dominant-baseline='central'>Coffee</text>
<polygon points='0,138 200,141 400,146 600,140 600,205 400,227 200,222 0,203' fill='peru'/>
<text x='381' y='186' dominant-baseline='central'>Tea</text>
<polygon points='0,203 200,222 400,227 600,205 600,286 400,227 200,238 0,300' fill='tan'/>
<text x='30' y='245' dominant-baseline='central'>Cocoa</text>
</svg>
```

- **A series** has a value for each *sample*, and the samples are evenly spaced in time. All the
  series need the same number of values, at least two. Values have to be finite and not negative.
  Otherwise `lay_out` fails with a `Problem` that says what's wrong.
- **The canvas** has its origin at the top left. The bands together are the *stream*, which runs
  the canvas's whole width and fills its height.
- **The bands** in `layout.bands` run from top to bottom. A band is `layout.scale` times its value
  thick, and `band.series` has the positions in your list of the series that it shows.
- **Draw the edges as straight lines** between samples. A smoothed curve could cut into a label.
- **A label** goes where its band has most height to spare, and may touch the edges, so include any
  margin in its size. `band.label` is none if the band has no room.
- **`band.anchor()`** is a point for a line or a tooltip, with or without a label. It's halfway
  between the edges at the sample where the band is drawn thickest.

Your first `stet prove` or `stet release` proves many of the package's claims again, which takes
about a minute.

For a larger example, demo/main.stet draws thirty series:

    stet build demo/main.stet -o tmp/demo && tmp/demo > tmp/demo.svg

## What `lay_out` does
Once it has checked your input, it works in six stages.

1. It **rounds** the values to whole units, each a billionth or two of the stream's thickness.
2. It **folds** the thinnest series into one *shared band*, which is named "Other".
3. It **orders** the bands. The calm ones, which change least, start in the middle, and then
   neighbors swap places for as long as that lowers the wobble.
4. It **stacks** them on a *baseline*, which is the stream's top edge. From each sample to the next,
   it shifts that up or down to make the wobble least.
5. It **scales** the stream to the canvas. The shifts can add up, so that the stream *drifts* up or
   down over a few seasonal cycles. It's then drawn thinner, to fit, unless you give the scale.
6. It **labels** each band that has room.

To measure wobble, it takes how far the middle of each band moves from one sample to the next,
squares that, and weights it by the band's thickness. `layout.wobble` reports the root mean square,
as a share of the stream's greatest thickness. `layout.wobble_as_given` is what that would have been
without reordering.

Sixty series of 1,000 samples take about 20 ms, and of 100,000 samples about 3 s.

## Options
`lay_out` takes `Options` as a third argument, as in `Options { max_bands: 12 }`.

A series' *peak* is its highest value. A series is *thin* if its peak is less than `thin_share`
times the highest peak of all, which by default is 2% of it. Thin series are folded into the shared
band, but a lone one keeps its own band. One tall spike can make all the other series thin, and then
you'll want a lower `thin_share`.

| Option | Default | What it does |
|-|-|-|
| `thin_share` | 0.02 | It decides which series are thin, and is from 0 to 1. With 0, none is thin. |
| `max_bands` | none | More of the series with the lowest peaks are folded, until there are at most this many bands, counting the shared one. It has to be at least 1. |
| `scale` | none | A value of 1 is drawn this thick. It has to be finite and above 0. With none, the stream fills the canvas. |
| `min_zoom` | 1 | A label may shrink to this many times its size. It has to be above 0 and at most 1. |
| `max_zoom` | 1 | A label may grow to this many times its size. It has to be finite and at least 1. |
| `shared_name` | "Other" | This is the shared band's name. |
| `shared_label` | none | This is the size of the shared band's label. That band never takes a size from its series. |
| `shared_more_shapes` | empty | These are that label's other shapes, which are described below. |
| `shared_short_forms` | empty | These are its short forms. |

## Two charts on one scale
Give both the same `scale`, and equal values are equally thick in both. Each stream still runs the
whole width, and is centered from top to bottom. Its folding, order and wobbles don't change, and
nor do your label sizes, though a thinner band has less room for them.

If a stream would be too tall for its canvas, `lay_out` fails with `scale_too_large`. The scale that
it reports when you give none is the largest that fits, so take the least of those. A chart of
nothing but zeros reports 1 and fits at any scale, so it has no say:

```stet
import charts/streamgraph { Extent, Options, Series }

fn main() {
  canvas = Extent { width: 300.0, height: 100.0 }
  years: List<List<Series>> = [
    [Series { name: "Drama", values: [1.0, 2.0] }, Series { name: "Comedy", values: [2.0, 2.0] }],
    [Series { name: "Drama", values: [4.0, 5.0] }, Series { name: "Comedy", values: [2.0, 2.0] }],
  ]

  // If every year is all zeros, the scale is none, and they're still drawn.
  nonzero = years.filter(year => year.any(series => series.values.any(value => value > 0.0)))
  scale = nonzero.map(year => streamgraph.lay_out(year, canvas).scale).min()
  for year in years {
    for band in streamgraph.lay_out(year, canvas, Options { scale }).bands {
      thickness = band.outline.bottom[0] - band.outline.top[0]
      Console.print("{band.name} starts {thickness.to_fixed(1)} thick")
    }
  }
}
```

Use the same other options both times, since folding changes how far a stream drifts.

## Labels that fit their bands
A label can zoom, change shape or be shortened to fit its band.

A series' *shapes* are its `label` and then its `more_shapes`, such as its name on two lines. It may
have `short_forms` too, such as an abbreviation. Each is a size, and each list is in your order of
preference. Give any of the three without the others. With no size at all, there's no label.

- A label's box is its size times its zoom. It takes the greatest zoom at which its band has room,
  to within one part in 10,000, and exactly `max_zoom` if there's room for that.
- Of the shapes that have room, the band uses the first whose zoom is at least nine tenths of the
  best one's.
- If no shape has room at `min_zoom`, it uses the first short form that has. That never grows past 1.

A band with a label has a `fit` too. Its `form` says which text to set, and is `:label`,
`:more_shape(at)` or `:short_form(at)`, where `at` is a position in that list, from 0. Multiply your
font size by its `zoom`, and center the text in the box:

```stet
import charts/streamgraph { Extent, Options, Series }

fn main() {
  font_size = 14.0  // The sizes are measured at this.
  film = Series {
    name: "The Long Goodbye",
    values: [0.0, 9.0, 2.0, 0.0],
    label: Extent { width: 140.0, height: 14.0 },
    more_shapes: [Extent { width: 70.0, height: 28.0 }],
    short_forms: [Extent { width: 30.0, height: 14.0 }],
  }

  options = Options { min_zoom: 0.6, max_zoom: 3.0 }
  for band in streamgraph.lay_out([film], Extent { width: 300.0, height: 200.0 }, options).bands {
    if band.label is some(box) and band.fit is some(fit) {
      lines: List<Text> = match fit.form {
        :label => [band.name]
        :more_shape(_) => ["The Long", "Goodbye"]
        :short_form(_) => ["TLG"]
      }

      size = font_size * fit.zoom
      for row, line in lines {
        (x, y) = (box.x + box.width / 2.0, box.y + (F64(row) + 0.5) * size)
        Console.print("set {line} at size {size.to_fixed(1)}, centered on {x.round()}, {y.round()}")
      }
    } else if band.anchor() is some(point) {
      Console.print("point at {band.name} at {point.x.round()}, {point.y.round()}")
    }
  }
}
```

Zooming takes longer. With zooms from 0.6 to 3 and three shapes for each series, sixty series of
1,000 samples take about 0.15 s, and of 100,000 samples about 15 s.

## When there's nothing to draw
- **A series is blank** if each of its values is zero or too small to draw, which is under about a
  billionth of the stream. If just one of the thin series isn't blank, it keeps its own band, unless
  `max_bands` can't be met without folding it. The blank ones are then folded as if they were the
  only thin ones.
- **A band is empty** if all its series are blank. Empty bands come last, as lines along the
  stream's bottom edge, in the order given and with a shared one last. The other bands, the scale
  and both wobbles are what they'd be without them, apart from rounding.
- **A band has no thickness** if its top and bottom edges are the same at every sample. That's so of
  every empty band, and of others if you give a tiny enough scale. Such a band has no room for any
  label, and its anchor is none.

## What's proved
The compiler proves these rules for every input that they cover. They're `lay_out`'s claims in
streamgraph.stet, which use the words in rules.stet. They're about calls that return or fail, and
don't rule out a panic.

These hold for every layout:
- Every series is in exactly one band. A band has its own series' name and label sizes. The shared
  band has the ones in the options.
- There are no more than `max_bands` bands, and no folded series has a higher peak than one that
  keeps its own band.
- Empty bands come after all the others, in the order given, with a shared one last. Here a series
  is blank if all its values are rounded to nothing for drawing. Just where that limit lies is only
  tested.
- A series that isn't blank is never folded with only blank ones, unless there are already
  `max_bands` bands.
- Neighbors meet exactly: at every sample, a band's bottom is the next one's top. That a sample has
  the same x in every band is only tested.
- Each band runs from the canvas's left side to its right, stays on it, and is never upside down.
  At a given scale, staying on it is checked on every call, as described below.
- If you give a scale, `layout.scale` is exactly that.
- The bands wobble no more than they would in the order given. No swap of two neighbors, and no
  other shift of the baseline, would lower the wobble, though another order might. This is measured
  on the values as they're rounded for drawing. The swapping always comes to an end. The part about
  the baseline also rests on `no_shift_is_better`, in stages/wobble.stet.
- `layout.wobble` is never more than `layout.wobble_as_given`. That each is the right number is only
  tested.
- A band has both a label and a `fit`, or neither. The label's box is exactly the size that the fit
  names times its zoom, and that zoom is within your limits. A short form never grows past 1.
- A band that's drawn with no thickness anywhere has neither.
- A band gets a label if room is found for any of its sizes at `min_zoom`, and uses a short form
  only if none is found for a shape. Finding the room is only tested.

These hold for *ordinary* input, which is at most 10,000 series whose highest value is from 1e-9 to
1e18, on a canvas whose height is from 1e-9 to 1e9:
- At every sample, a band's thickness is its value times `layout.scale`, to within a billionth of
  the canvas's height for each series in the band. If you give the scale, it has to be at least
  1e-24 for this, and a stream that only just fits may be thinner by about one part in a million.
- With no scale given, the stream touches the canvas's top and its bottom, though not always at the
  same sample.
- The space above the stream's highest point equals the space below its lowest, to within 1e-14 of
  the canvas's height.

These say what is refused:
- A bad series, label size, canvas or option is always refused.
- With no scale given, good input can only be refused as `out_of_scale`, and never if it's ordinary.
- With a scale given, good input can only be refused as `scale_too_large`. That a scale is accepted
  whenever your stream fits is only tested. The proof says less: if ordinary input is refused, then
  some way to fold and order your series, which no swap would improve, is too tall.

## What's checked on every call
A label's box, at any zoom and in any form, is returned only if it passes a check that it lies
inside its band. Only a bug could make it fail, so the call would then panic. That check is proved:
a box that passes is within the band's two ends, and between its edges at every x across the box,
whether or not there's a sample there. Between samples, an edge is the straight line as floats work
it out, which can be a rounding error from the exact one.

A stream that a given scale makes shorter than the canvas is checked to have its highest and lowest
points on the canvas. Only a bug could make that fail too.

## What's only tested
Tests check these rules on many inputs, but no proof covers them.

- Bands are as thick as their values, and the stream is centered and fills the canvas, for input
  that isn't ordinary too, such as the largest and smallest floats. Thickness is also right at a
  given scale under 1e-24. A chart of nothing but zeros gives lines across the middle.
- The samples are evenly spaced in every band, and `polygon()` gives the right corners.
- As many series are folded as a plain version folds, which covers all that `thin_share` does.
- Calm is judged as NOTES.md says, and calm bands start in the middle.
- The reported wobbles are in the terms given above, as a share of the greatest thickness. The
  proofs would allow both to be reported as 0.
- The rest of the layout is what it would be without the empty bands.
- A given scale never changes the folding, the order or either wobble, and giving back a reported
  scale draws the same layout.
- A scale at which the stream fits is accepted, even if it only just fits. With thousands of series,
  rounding can still get an exact fit refused.
- A place is found for a box whenever a scan along its band finds room, and it's the right place.
- A label has the greatest zoom, and the same shape or short form that a plain version chooses.
- Labels and zooms never change the order, the outlines, the scale or the wobble.
- Anchors are where this page says, and the options have the defaults that it gives.
- A refusal gives the right reason.
- Nothing overflows or panics, and the search for a label's place comes to an end.
- Each example above can be released in a new program, and the first prints just what's shown.

## Fine points of rounding
- A series is blank if all its values are under half a unit. That limit is the next power of two
  above the greatest total at any sample, divided by 2^31. It's between 4.6e-10 and 9.4e-10 of that
  total, whatever the canvas, the scale and the labels.
- An empty band of zeros leaves the rest of the layout exactly as it would be without it. One that
  holds tiny values can tip how the others are rounded.
- For an anchor, samples within a millionth of the band's greatest thickness count as equally thick.
  It takes the one nearest the middle of the canvas, and then the left one.

NOTES.md has the rules for other ties and close calls.
