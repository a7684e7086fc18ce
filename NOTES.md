# Notes

## Open questions about the spec
None.

## Rules that must always hold
1. A band is as thick as its value at every sample, on one scale that all the bands share.
2. Neighboring bands meet exactly, with no gap and no overlap.
3. Each of my series is in exactly one band, even if it's all zeros. None is lost, and none is
   counted twice.
4. Reordering never makes my graph wobble more.
5. A label never leaves its band, at any zoom and in any form, and a band that has room for any of
   its sizes at the least zoom gets a label. One that's drawn with no thickness anywhere has no
   room.
6. Nothing is drawn outside my canvas.
7. Data that can't be drawn is refused with a reason, and never drawn wrongly.
8. A band of nothing but blank series is empty. It comes after all the others, and never changes
   how they're drawn, wherever its series were in my list. For zeros that's exact. Tiny values may
   tip how the others are rounded.
9. A label is never squashed: its box is the size that the band says it used, times the zoom that it
   reports, and that zoom is within my limits.
10. Nothing about labels ever changes the bands' order, outlines, scale or wobble.
11. Charts that are drawn with the same given scale show equal values equally thick.
12. The scale never changes which series are folded, the bands' order or either wobble.
13. A program that uses the package as README.md shows can be released.
14. A series that isn't blank is never folded with only blank ones, unless `max_bands` forces it.

## Other rules that a user would notice
- A lone thin series keeps its own band, since folding it would save nothing and lose its name.
- `max_bands` is always met by folding the thinnest. A thicker series is never folded to let a thin
  one keep its band.
- Of series with equal peaks, the later ones are folded first.
- A peak that's exactly at `thin_share`, such as 0.6 beside 30, isn't thin. To allow for rounding,
  nor is one that falls short of it by about one part in 1e15 or less.
- One spike can fold all the other series, unless I lower `thin_share`. By default, that takes a
  peak over 50 times theirs.
- A blank series can be folded like any other, and an empty band counts toward `max_bands`.
- A shared band that holds anything is ordered like any other, so it may lie in the middle.
- A blank series' values still count toward the stream's greatest total. If they carry it up to a
  power of two, the others are rounded twice as coarsely, which can tip a close choice of order.
- Each series is judged blank by itself, so a shared band of them is empty whatever they add up to.
- A band is calm if the sum of its squared changes is small, whatever its thickness.
- The result wobbles no more than the order given, and no more than the order with the calm bands in
  the middle. Less wobble wins over calm, so a calm band can end up on the outside.
- Only neighbors are swapped, so the order may not be the best one. Listing my series differently,
  or changing their unit, can give another order.
- Any gain in wobble counts, even one that's only rounding. So series that are fixed decimal shares
  of one total come out in an arbitrary order.
- The baseline takes the least wobble at each step, and is never pulled back toward the middle.
- A label that has equal room in several places goes in the one nearest the middle of the canvas.
  Room that's within a millionth of the most counts as equal.
- Room is judged on the outline as it's returned, and a label is never let out by a rounding error.
  So one with nothing to spare is left out if its band is drawn that much too thin, and may be if
  it would have to touch a sloping edge.
- A shape that has room at exactly nine tenths of the best one's zoom is good enough, even if the
  search for its own zoom fell short of that.
- A box with no height, or one so flat that rounding loses its height, can have room where its band
  has no thickness, if the band has some elsewhere. Rounding can decide whether such a box has room,
  so its zoom may not be the greatest.
- If every value is zero, the bands are lines across the middle of the canvas, and the scale is the
  one given, or else 1.
- With no scale given, values so far from the canvas's size that no float can hold the scale are
  refused. A canvas whose width or height is under about 2e-308 always is.
- A scale that I give has to be finite and above 0. It's reported exactly, and the stream is
  centered. Giving back a reported scale draws the same outlines.
- A stream that's too tall at my scale is refused. Its height counts its drift, so that can happen
  even if every sample's total would fit.
- Rounding can make a stream that should just fit a little too tall, such as 0.7 at a scale of 100
  on a canvas 70 high. So a given scale may be too large by a billionth for each sample and each
  series that isn't all zeros, up to a millionth in all. The stream then exactly fills the canvas.
  With thousands of series, rounding can come to more than that, and get an exact fit refused.
- A new field or a new reason for refusal may need an edit in a caller that lists them all.
