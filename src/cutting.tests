import random

import ../tests/support/checks { trios_among }
import ../tests/support/samples { page_of_lists }
import ./geometry { Rect }
import ./sketches { shape, sketch_of }

expect shape([], 2) == ""
expect shape([Rect(5, 5, 10, 10)], 2) == "0"

test "rows and columns are in reading order, whatever the order of the input" {
  expect shape([Rect(60, 0, 20, 20), Rect(0, 1, 20, 20), Rect(31, 0, 20, 20)], 1) == "row(1 2 0)"
  expect shape([Rect(0, 30, 20, 20), Rect(0, 0, 20, 20)], 1) == "column(1 0)"
}

test "a page is cut along its empty bands, inside boxes too" {
  header = Rect(0, 0, 400, 40)
  sidebar = Rect(0, 50, 100, 250)
  body = Rect(110, 50, 290, 250)
  expect shape([header, sidebar, body, Rect(5, 5, 30, 30), Rect(365, 5, 30, 30)], 2)
    == "column(0[row(3 4)] row(1 2))"
}

test "boxes that are closer together are grouped first" {
  boxes = [0, 100, 124, 149].map(x => Rect(x, 0, 20, 20))
  expect shape(boxes, 1) == "row(0 row(1 2 3))"
  expect shape(boxes, 0) == "row(0 row(row(1 2) 3))"
}

test "where both axes can be cut, the wider band wins" {
  expect shape([Rect(0, 0, 10, 10), Rect(40, 15, 10, 10)], 0) == "row(0 1)"
  expect shape([Rect(0, 0, 10, 10), Rect(15, 40, 10, 10)], 0) == "column(0 1)"
}

test "a cut may go through an overlap of up to the tolerance, and no more" {
  expect shape([Rect(0, 0, 50, 50), Rect(48, 0, 50, 50)], 2) == "row(0 1)"
  expect shape([Rect(0, 0, 50, 50), Rect(47, 0, 50, 50)], 2) == "rigid(0 1)"
}

test "a cut doesn't shave a box down past what's inside it" {
  boxes = [Rect(0, 0, 50, 50), Rect(48, 40, 3, 50)]
  expect shape(boxes, 2) == "row(0 1)"
  expect shape(boxes + [Rect(49, 9, 1, 1)], 2) == "rigid(0[2] 1)"
}

test "a pinwheel is rigid though nothing in it overlaps, and its neighbor stays out of it" {
  boxes = [
    Rect(0, 0, 60, 30),
    Rect(70, 0, 30, 60),
    Rect(40, 70, 60, 30),
    Rect(0, 40, 30, 60),
    Rect(120, 0, 30, 100),
  ]

  expect shape(boxes, 1) == "row(rigid(0 1 2 3) 4)"
}

test "lists change nothing where the usual cut splits none" (seed: u64) {
  var rng = random.new(seed)
  drawn = page_of_lists(edit rng)
  sketch = sketch_of(drawn, rng.below(5))
  across = Slicing(sketch, sketch.outermost, :horizontal)
  down = Slicing(sketch, sketch.outermost, :vertical)
  if across.cuts.is_empty() and down.cuts.is_empty() { return }

  usual = usual_cut(sketch, across, down)
  columns = Slicing { ..across, cuts: usual.across }.strips()
  rows = Slicing { ..down, cuts: usual.down }.strips()
  for trio in trios_among(sketch.outermost, drawn, sketch.tolerance) {
    strips = if trio.is_vertical { rows } else { columns }
    if strips.any(strip => trio.boxes.count(box => strip.has(box)) == 2) { return }
  }

  expect cut_around_lists(sketch, Lists(sketch), across, down) == usual
}
