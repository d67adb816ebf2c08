import ./sketches { sketch_of }

test "a box goes in the smallest box around it" {
  sketch = sketch_of([Rect(20, 20, 10, 10), Rect(0, 0, 100, 100), Rect(10, 10, 50, 50)], 0)
  expect sketch.outermost == [1]
  expect sketch.contents == [[], [2], [0]]
}

test "of two that overlap, the smaller is the one with less width plus height" {
  bar = each(Rect(0, 100, 400, 20), Rect(100, 0, 20, 400))
  expect sketch_of([bar, Rect(50, 50, 120, 120), Rect(105, 105, 10, 10)], 0).contents
    == [[], [2], []]
}

test "a box may poke out of its parent by the tolerance, and no more" {
  expect sketch_of([Rect(0, 0, 100, 100), Rect(-2, 10, 50, 92)], 2).outermost == [0]
  expect sketch_of([Rect(0, 0, 100, 100), Rect(-3, 10, 50, 50)], 2).outermost == [0, 1]
}

test "a hairline just outside a box isn't pulled into it" {
  expect sketch_of([Rect(0, 0, 100, 100), Rect(0, 100, 100, 1)], 3).outermost == [0, 1]
}

test "of two identical boxes, the later one is inside" {
  expect sketch_of([Rect(0, 0, 9, 9), Rect(0, 0, 9, 9)], 1).contents == [[1], []]
}

test "sloppiness doesn't add up through the levels" {
  // Each box pokes 2 out of the last, which leaves the innermost 4 outside the outermost.
  sketch = sketch_of([Rect(0, 0, 100, 100), Rect(52, 10, 50, 50), Rect(84, 20, 20, 20)], 2)
  expect sketch.outermost == [0, 1]
}

type Small = Int where 0 <= it <= 12

test "no box is left outside one that contains it" (
  corners: List<(Small, Small, Small, Small)>,
  tolerance: Small,
) {
  drawn = corners.map(((x, y, width, height)) => Rect(x, y, width, height))
  sketch = sketch_of(drawn, tolerance)
  expect (sketch.outermost + sketch.contents.flatten()).sorted()
    == List.filled_by(drawn.size, i => i)
  for a in sketch.outermost {
    expect sketch.outermost.all(b => a == b or not drawn[a].contains(drawn[b]))
  }
}

test "a box is kept out of one that it crosses if it's twice as long, and no less" {
  (y, height, outermost) = each((-2, 8, 2), (-2, 7, 1), (-1, 8, 2), (0, 7, 1))
  expect sketch_of([Rect(0, 0, 100, 4), Rect(50, y, 1, height)], 3).outermost.size == outermost
}

test "a tick isn't nested in its axis by way of a third box" {
  expect sketch_of([Rect(0, 2, 100, 2), Rect(10, 1, 80, 3), Rect(50, 0, 1, 5)], 2).contents
    == [[], [2], []]
}
