// Where a band's anchor is.

import streamgraph { Extent, Series, lay_out }
import ./helpers { abc, canvas, expect_rules, named }

fn anchor_of(values: [F64]) -> (F64, F64)? {
  anchor = try lay_out([Series { name: "unlabeled", values }], canvas).bands[0].anchor()
  (anchor.x.round_to(3), anchor.y.round_to(3))
}

test "an anchor is at the thickest sample that's nearest the middle, and then the left one" {
  expect anchor_of([0.0, 1.0, 0.0]) == (150.0, 50.0)
  expect anchor_of([1.0, 2.0, 2.0, 1.0]) == (100.0, 50.0)
  expect anchor_of([2.0, 1.0, 1.0, 2.0, 1.0]) == (225.0, 50.0)
  expect anchor_of([0.0, 0.0]) is none
}

test "for an anchor, thickness within a millionth of the most counts as equal" {
  expect anchor_of([0.0, 0.9999991, 1.0]) == (150.0, 50.0)
  expect anchor_of([0.0, 0.9999989, 1.0]) == (300.0, 50.0)
}

test "of two samples beside the middle, the anchor takes the left, however they're rounded" {
  half = each(1..=40)
  band = lay_out([named("block", List.filled(2 * half, 1.0))], canvas).bands[0]
  expect band.anchor()?.x == band.outline.xs[half - 1]
}

test "an empty band has no anchor" {
  bands = lay_out([named("speck", [0.0, 1e-15]), named("river", [1.0, 1.0])], canvas).bands
  expect bands.filter(band => band.anchor() is none).map(band => band.name) == ["speck"]
}

test "a band at the bottom of the tallest canvas has its anchor inside" {
  size = Extent { ..canvas, height: F64.max_value() }
  expect_rules(abc, size, lay_out(abc, size))
}
