# Notes

## Open questions about the spec
None.

## Rules that must always hold
1. A band is as thick as its value at every sample, on one scale. All the bands share it, and so do
   all the charts that I give that scale.
2. Neighboring bands meet exactly, with no gap and no overlap.
3. Nothing is drawn outside my canvas.
4. Each of my series is in exactly one band, even if it's all zeros.
5. No series is ever folded alone. One that isn't blank is never folded with only blank ones either,
   unless `max_bands` forces it.
6. Reordering never makes my graph wobble more.
7. An empty band comes after all the others, and never changes how they're drawn, wherever its
   series were in my list. For zeros that's exact. Tiny values may tip how the others are rounded.
8. A label never leaves its band, at any zoom and in any form, and a band that has room for any of
   its sizes at the least zoom gets a label. One that's drawn with no thickness anywhere has no
   room.
9. A label is never squashed: its box is the size that the band says it used, times the zoom that it
   reports, and that zoom is within my limits.
10. Neither the labels nor the scale ever change which series are folded, the bands' order or either
    wobble. Nor do the labels change the outlines or the scale.
11. Data that can't be drawn is refused with a reason, and never drawn wrongly.
12. A program that uses the package as README.md shows can be released.

## Other rules that a user would notice

### Folding
- Of series with equal peaks, the later ones are folded first.
- A peak that's exactly at `thin_share`, such as 0.6 beside 30, isn't thin. To allow for rounding,
  nor is one that falls short of it by about one part in 1e15 or less.
- A blank series can be folded like any other, and an empty band counts toward `max_bands`.
- Each series is judged blank by itself, so a shared band of them is empty whatever they add up to.

### Order and baseline
- A shared band that isn't empty is ordered like any other, so it may lie in the middle.
- A band is calm if the sum of its squared changes is small, whatever its thickness.
- The result wobbles no more than the order with the calm bands in the middle. Less wobble wins over
  calm, so a calm band can end up on the outside.
- Listing my series differently, or changing their unit, can give another order.
- Rounding can decide a close choice of order, since any gain in wobble counts. Series that are
  fixed decimal shares of one total come out in an arbitrary order. A blank series can tip a choice
  too, since it counts toward the greatest total. If it carries that up to a power of two, the
  others are rounded twice as coarsely.
- The baseline takes the least wobble at each step, and is never pulled back toward the middle.

### Scale
- If every value is zero, the bands are lines across the middle of the canvas, and the scale is the
  one given, or else 1.
- With no scale given, values so far from the canvas's size that no float can hold the scale are
  refused. A canvas whose width or height is under about 2e-308 always is.
- A stream's height counts its drift, so my scale can be too large even if every sample's total
  would fit.
- Rounding can make a stream that should just fit a little too tall, such as 0.7 at a scale of 100
  on a canvas 70 high. So a given scale may be too large by a billionth for each sample and each
  series that isn't all zeros, up to a millionth in all. The stream then exactly fills the canvas.

### Labels
- A label that has equal room in several places goes in the one nearest the middle of the canvas.
  Room that's within a millionth of the most counts as equal.
- A shape that has room at exactly nine tenths of the best one's zoom is good enough, even if the
  search for its own zoom fell short of that.
- Room is judged on the outline as it's returned, with nothing allowed for rounding. So a label with
  nothing to spare is left out if its band is drawn a rounding error too thin, and may be if it
  would have to touch a sloping edge.
- A box with no height, or so little that rounding loses it, can have room where its band has no
  thickness, if the band has some elsewhere. Rounding can decide whether such a box has room, so its
  zoom may not be the greatest.
