# Reviews

## 2027-01-08, at a845eb1
**No bug found.** I called the package from another program, and checked its answers against plain
versions of my own. I tried:
- README.md's three examples.
- 5,000 small charts, each with no scale and then with one: thickness, centering, folding, both
  wobbles, anchors, giving a scale back, and about 19,000 labels' places, zooms and forms.
- 1,500 charts full of ties for a label's place, and 3,000 with an empty series put in anywhere.
- 60,000 calls whose values, canvases, labels, zooms and scales ran from 0 to the largest float.
  None panicked or hung, and the 23,000 that weren't refused were drawn to scale.
- Eight kinds of data, with nothing folded. 60 series of 100,000 samples took at most 4 s, and 1,000
  of 365 took 3 s. 10,000 of 24 took up to 25 s. Zooming three shapes for each of 60 series of
  100,000 samples took up to 13 s.

### For the owner to decide
README.md or NOTES.md allows each of these, but a user could be hurt by it. The canvas is 300 by 100.

1. **A series that's zero but for rounding still spoils the order.** A = 5, 1, B = 6, 1, C = 1, 5
   and D = 0, 0 give A, C, B, D, with a wobble of 0.0201. Make D's second value 0.1 + 0.2 - 0.3,
   which is 5.6e-17. D still draws nothing, but the order is C, D, A, B, and the wobble is 0.1809,
   nine times as much. Should a band that's too thin to draw count as empty?
2. **Drift can get a modest scale refused.** Take ten years of months, t from 0 to 119, and three
   series, k from 0 to 2, of round(100 × (1 + sin(2π × (t/12 + k/3)))). They total 300 at most, so
   at a scale of 0.1 the stream is only 30 thick. That's refused as `scale_too_large`, and the most
   that fits is 0.0805. This bears on the open question in NOTES.md.
3. **A year of zeros shrinks the other years in README.md's recipe for one scale.** Such a year
   reports a scale of 1, which is then the least, and the example's first Drama starts 1 thick, not
   14.3. The text warns of this, but the code that people will copy doesn't leave that year out.
4. **Equal bands can differ in whether they get a label that just fits.** Eleven series 1, 1 at a
   scale of 9, each with a label 40 by 9, leave two bands with no label. One runs from 18.5 to
   27.499999999999996. It's rare: 1 of the 408 such charts that I tried.
5. **With thousands of series, a scale that should just fit can be refused.** 10,000 series 0.1, 0.1
   at a scale of 0.1 should fill the canvas, and give `scale_too_large`. No exact fit that I tried
   with up to 1,000 series was refused.

## 2027-01-08, at 7d9c84f
**One bug found.** I looked where the review above didn't, and tried:
- Adding the package to a new project, and then running, building, proving and releasing that.
- 700 lifelike charts of up to 60 series and 365 samples, such as films that open and fade, closed
  weekends, percentages and running totals. Thickness, wobble, `polygon()` and the x positions were
  right. None of about 7,200 labels left its band in exact arithmetic, and a scan found no better
  place or zoom, and no label missed. JavaScript and Wasm builds gave exactly the native answers.
- The order, against every other order of four series, and against films listed by opening date.
- The same data in other units, backward in time, and laid out a second time.
- Folding 500,000 series (1 s), 2,000 unfolded films (0.4 s), 96 nearly proportional series of
  20,000 samples (3 s), and 128 shapes for each of 60 labels (2 s).
- Odd names, negative zeros, options that are NaN, `Outline.contains`, and the demo's SVG as XML.

### Bug: a program that imports the package can't be released
- **Input.** Run `stet new app tool`, and delete the starter's sources and tests. Add the package as
  README.md says, and make README.md's first example src/main.stet. Commit, and run `stet release`.
- **Right answer.** It releases out/main. SPEC.md asks for "a package that other programs import",
  and the same steps do release it with the package as it was at 4b52070, before the scale ticket.
- **What it did.** After two minutes, it built nothing, and printed:

      deps/charts.streamgraph/stages/fitting.stet:26: not proved: its proof doesn't get past `place`, and Stet can't say why.
      release: FAILED: the claim at deps/charts.streamgraph/stages/fitting.stet:26 isn't proved.

  It does so with an empty `STET_CACHE`, with `--no-tests`, and for a second program of my own. The
  program's `stet prove` fails in the same way. Its `stet run`, `stet build` and `stet prove deps`
  pass, and so does the package's own `stet release`, so nothing in this project shows the failure.
  Stet adds that it may be a gap in Stet itself. This was stet 20270105-b000e3838.

### For the owner to decide
README.md or NOTES.md allows each of these, but a user could be hurt by it.

1. **Short-lived series can get stuck in a poor order.** A = 0, 0, 0, 8, B = 7, 0, 0, 0,
   C = 0, 0, 0, 5 and D = 0, 0, 6, 0 give D, B, C, A, with a wobble of 0.1826. Listed as A, B, D, C,
   they keep that order, with 0.0252, a seventh as much. On 240 made-up box-office charts, listing
   the films by opening date usually made little difference, but without it the wobble was up to 1.4
   times as much. Should the search try more than swaps of neighbors?
2. **A series of zeros can cost another its name.** A = 100, 100 and B = 1, 1 each have a band. Add
   C = 0, 0, and B is folded with it, so "Other" shows nothing but B. Should zeros count when
   deciding whether a thin series is alone?
3. **One spike can fold all the other series.** A = 10, 10, 1000, 10 and three series that are
   always 15 give just A and "Other", though each of the three is thicker than A at all samples but
   one. Should a series be thin by its peak against the highest peak?
4. **Changing the unit can change the order.** A = 6, 6, 8, B = 2, 6, 0, C = 6, 8, 2 and D = 4, 1, 0
   give D, C, A, B, with a wobble of 0.0663. Times 1,000, they give C, A, D, B, with 0.0583. Dividing
   by a million changed the order of 37 of 600 lifelike charts.
