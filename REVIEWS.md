# Reviews

## 2027-01-08, at a845eb1
**No bug found.** I called the package from another program, and checked its answers against plain
versions of my own. I tried:
- README.md's three examples.
- 5,000 small charts, each with no scale and then with one: thickness, centering, folding, both
  wobbles, anchors, giving a scale back, and about 19,000 labels' places, zooms and forms.
- 1,500 charts full of ties for a label's place, and 3,000 with an empty series put in anywhere.
- 60,000 calls whose values, canvases, labels, zooms and scales ran from 0 to the largest float.
  None panicked or hung, and the 23,000 that weren't refused were drawn to scale.
- Eight kinds of data, with nothing folded. 60 series of 100,000 samples took at most 4 s, and 1,000
  of 365 took 3 s. 10,000 of 24 took up to 25 s. Zooming three shapes for each of 60 series of
  100,000 samples took up to 13 s.

### For the owner to decide
README.md or NOTES.md allows each of these, but a user could be hurt by it. The canvas is 300 by 100.

1. **A series that's zero but for rounding still spoils the order.** A = 5, 1, B = 6, 1, C = 1, 5
   and D = 0, 0 give A, C, B, D, with a wobble of 0.0201. Make D's second value 0.1 + 0.2 - 0.3,
   which is 5.6e-17. D still draws nothing, but the order is C, D, A, B, and the wobble is 0.1809,
   nine times as much. Should a band that's too thin to draw count as empty?
2. **Drift can get a modest scale refused.** Take ten years of months, t from 0 to 119, and three
   series, k from 0 to 2, of round(100 × (1 + sin(2π × (t/12 + k/3)))). They total 300 at most, so
   at a scale of 0.1 the stream is only 30 thick. That's refused as `scale_too_large`, and the most
   that fits is 0.0805. This bears on the open question in NOTES.md.
3. **A year of zeros shrinks the other years in README.md's recipe for one scale.** Such a year
   reports a scale of 1, which is then the least, and the example's first Drama starts 1 thick, not
   14.3. The text warns of this, but the code that people will copy doesn't leave that year out.
4. **Equal bands can differ in whether they get a label that just fits.** Eleven series 1, 1 at a
   scale of 9, each with a label 40 by 9, leave two bands with no label. One runs from 18.5 to
   27.499999999999996. It's rare: 1 of the 408 such charts that I tried.
5. **With thousands of series, a scale that should just fit can be refused.** 10,000 series 0.1, 0.1
   at a scale of 0.1 should fill the canvas, and give `scale_too_large`. No exact fit that I tried
   with up to 1,000 series was refused.
