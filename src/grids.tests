import ./geometry { Rect }
import ./sketches { shape, tiles }

expect shape(tiles(6, 3), 1) == "grid3(0 1 2 3 4 5)"
expect shape(tiles(5, 3), 1) == "grid3(0 1 2 3 4)"
expect shape(tiles(3, 3), 1) == "row(0 1 2)"

test "a sloppy grid is a grid" {
  boxes = [Rect(1, 0, 39, 31), Rect(49, -1, 42, 30), Rect(-1, 41, 41, 29), Rect(51, 40, 39, 31)]
  expect shape(boxes, 2) == "grid2(0 1 2 3)"
}

test "a hole in the middle isn't a short last row" {
  var boxes = tiles(9, 3)
  boxes.remove(4)
  expect not shape(boxes, 1).starts_with("grid")
}

test "a grid stays whole beside a sidebar, though the gaps are all the same" {
  expect shape(tiles(4, 2, x: 70) + [Rect(0, 0, 60, 70)], 1) == "row(4 grid2(0 1 2 3))"
}

test "a grid stays whole under a title, however short or close that is" {
  title = Rect(0, 0, each(25, 140), 12)
  expect shape(tiles(8, 3, y: each(15, 22, 50)) + [title], 1) == "column(8 grid3(0 1 2 3 4 5 6 7))"
}

fn captioned(y: Int) -> List<Rect> {
  [(0, y), (60, y), (0, y + 60), (60, y + 60)].flat_map(((left, top)) => {
    [Rect(left, top, 40, 30), Rect(left, top + 32, 30, 8)]
  })
}

test "a cell can have several boxes" {
  grid = "grid2(column(0 1) column(2 3) column(4 5) column(6 7))"
  expect shape(captioned(0), 1) == grid
  expect shape(captioned(32) + [Rect(0, 0, 100, 12)], 1) == "column(8 {grid})"
}

test "a form with ragged labels is a grid" {
  boxes = [Rect(0, 4, 30, 12), Rect(70, 0, 200, 20), Rect(0, 34, 55, 12), Rect(70, 30, 200, 20)]
  expect shape(boxes, 1) == "grid2(0 1 2 3)"
}

test "four panels in which nothing repeats aren't a grid" {
  boxes = [Rect(0, 0, 50, 20), Rect(60, 0, 200, 20), Rect(0, 30, 50, 90), Rect(60, 30, 200, 90)]
  expect shape(boxes, 1) == "column(row(0 1) row(2 3))"
}

test "a button under one of three cards doesn't make a grid with the next card" {
  expect shape(tiles(3, 3) + [Rect(50, 50, 40, 12)], 1) == "column(row(0 1 2) 3)"
}

test "two grids side by side stay two" {
  expect shape(tiles(4, 2) + tiles(4, 2, x: 130), 1) == "row(grid2(0 1 2 3) grid2(4 5 6 7))"
}

test "a grid can be made of grids" {
  boxes = [(0, 0), (130, 0), (0, 110), (130, 110)].flat_map(((x, y)) => tiles(4, 2, x, y))
  expect shape(boxes, 1)
    == "grid2(grid2(0 1 2 3) grid2(4 5 6 7) grid2(8 9 10 11) grid2(12 13 14 15))"
}
