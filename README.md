# streamgraph
A Stet package that lays out many series as a streamgraph: bands stacked like a river. You give it
the series, the sizes of their labels and a canvas. It returns each band's outline, and a box for
the label in each band that has room. The drawing is up to you.

It folds the thinnest series into a shared band, puts the calm bands in the middle, swaps neighbors
for as long as that lowers the wobble, and shifts the baseline at each step to flatten the slopes.

## Using it
Add the package with `stet add PATH/TO/THIS/FOLDER charts/streamgraph`. Then:

```stet
import charts/streamgraph { Extent, Series }

fn main() {
  label = Extent { width: 60.0, height: 14.0 }
  series = [
    Series { name: "Tea", values: [4.0, 5.0, 5.0, 4.0], label },
    Series { name: "Cocoa", values: [6.0, 1.0, 0.0, 5.0], label },
    Series { name: "Coffee", values: [8.0, 8.0, 9.0, 8.0], label },
  ]

  layout = streamgraph.lay_out(series, Extent { width: 600.0, height: 300.0 })
  for band in layout.bands {
    Console.print("{band.name} has {band.outline.polygon().size} corners")
    if band.label is some(box) { Console.print("  its label is at {box.x.round()}, {box.y.round()}") }
  }
}
```

demo/main.stet draws thirty series as an SVG picture:

    stet build demo/main.stet -o tmp/demo && tmp/demo > tmp/demo.svg

- **Series** all need the same number of values, at least two, evenly spaced in time. Values have to
  be finite and not negative. Otherwise `lay_out` fails with a `Problem` that says what's wrong.
- **The canvas** has its origin at the top left, and `layout.bands` runs from top to bottom. A band
  is `layout.scale` times its value thick, and `band.series` says which series it shows.
- **Draw the edges as straight lines** between samples. A smoothed curve could cut into a label.
- **A label** goes where its band has most height to spare, and may touch the edges, so include any
  margin in its size.
- **Wobble** is how far the middles of the bands move from one sample to the next, squared and
  weighted by thickness. `layout.wobble` and `layout.wobble_as_given` report its root mean square,
  as a share of the stream's greatest thickness, after reordering and before.

`lay_out` takes `Options` as a third argument. A series' peak is its highest value.

| Option | Default | What it does |
|-|-|-|
| `thin_share` | 0.02 | Folds the series whose peaks are under this share of the highest peak. 0 folds none. |
| `max_bands` | none | Folds more of the thinnest, until there are this many bands, counting the shared one. |
| `shared_name` | "Other" | Names the shared band. |
| `shared_label` | none | The size of the shared band's label. Without it, that band gets no label. |

Sixty series of 1,000 samples take about 20 ms, and of 100,000 samples about 2 s.

## What's proved
Of every layout that `lay_out` returns:
- Every series is in exactly one band.
- Each band's bottom edge is identical to the next one's top edge.

The work in between is done in whole units, each about a billionth of the stream's greatest
thickness. Of those stages, and in those units:
- Folding makes a band exactly as thick as its series together, and stacking keeps that thickness,
  at every sample.
- The chosen order wobbles no more than the given one, and the swaps never raise the wobble. They
  come to an end, and then no swap of two neighbors would lower it. That needn't be the best of all
  orders.
- At each step, no other shift of the baseline would wobble less.

## What's checked on every call
A label's box is returned only if it passes a check that it lies inside its band. That check is
proved right at each sample under the box. At the box's two sides, between samples, it's only tested.

## What's only tested
- Turning values into units, and units into canvas positions. So on the canvas, it's only tested
  that thickness follows one scale (to a billionth of the canvas's height for each series), that
  nothing falls outside, and that the two reported wobbles match the outlines.
- That a band with room for its label gets one, by comparing with a scan along the band.
- Which series are folded, and that calm bands start in the middle.
- That bad input is refused, that good input isn't, and that nothing overflows or panics.
