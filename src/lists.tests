import ./geometry { Rect }
import ./sketches { shape }

// Four posts that are 20 apart, and then a sidebar that's nearer and closes their first gap.
fn feed() -> List<Rect> {
  [0, 60, 120, 180].map(y => Rect(60, y, 100, 40)) + [Rect(0, 0, 50, 90)]
}

// A row of boxes with these gaps.
fn spaced(gaps: [Int]) -> List<Rect> {
  List.filled_by(gaps.size + 1, at => Rect(20 * at + gaps[..at].sum(), 0, 20, 20))
}

test "a list's side edges and gaps may differ by twice the tolerance, and no more" {
  (left, right, down) = each((1, 0, 0), (0, 1, 0), (0, -1, 0), (0, 0, 1))
  (by, tree) = each((2, "row(4 column(0 1 2 3))"), (3, "column(row(4 column(0 1 2)) 3)"))
  var boxes = feed()
  boxes[3] = Rect(60 + by * left, 180 + by * down, 100 + by * (right - left), 40)
  expect shape(boxes, 1) == tree
}

test "boxes that each line up with only the one before aren't a list" {
  var boxes = feed()
  for at in 0..4 { boxes[at].x += 2 * at }
  expect shape(boxes, 1) == "column(row(4 column(0 1)) 2 3)"
}

test "a list is kept together inside a box, whatever is inside its own boxes" {
  expect shape(feed() + [Rect(-10, -10, 200, 300), Rect(70, 130, 20, 20)], 1)
    == "5[row(4 column(0 1 2[6] 3))]"
}

test "a heading in a gap ends a list" {
  expect shape(feed() + [Rect(60, 112, 30, 4)], 1)
    == "column(column(row(4 column(0 1)) column(5 2)) 3)"
}

test "a button that floats over a gap doesn't end a list" {
  expect shape(feed() + [Rect(150, each(90, 105), 30, 40)], 1).starts_with("row(4 ")
}

test "no band of a gap is cut, if a box beside it makes two" {
  expect shape(feed() + [Rect(165, 169, 30, 2)], 1) == "row(4 row(column(0 1 2 3) 5))"
}

test "the next choice doesn't split another list" {
  menu = [0, 35, 70].map(y => Rect(0, y, 50, 20))
  posts = [60, 120, 180].map(y => Rect(60, y, 100, 40))
  expect shape(menu + posts + [Rect(165, 90, 30, 40)], 1)
    == "row(column(0 1 2) row(column(3 4 5) 6))"
}

test "lists that share a gap are one, and lists that share just a box are two" {
  expect shape(spaced([3, 10, 12, 14]), 1) == "row(0 row(row(1 2) 3 4))"
  expect shape(spaced([10, 10, 30, 30]), 1) == "row(row(0 1 2) 3 4)"
}

test "a sloppy list isn't split by a gap that's like only some of its own" {
  label = Rect(-33, 0, 20, 10)
  expect shape([label] + spaced([11, 9, 11]), 1) == "row(0 row(1 2 3 4))"
}

test "a list that can be cut at every gap is, though two that can't have wider bands" {
  expect shape(spaced([24, 27, 30, 50, 54, 58, 27, 24]), 2).ends_with(" 6) 7 8)")
}
