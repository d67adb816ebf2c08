import sketchlayout { Rect, infer }

import ./support/inputs { jittered, page }
import ./support/samples { dashboard }

fn tidied(boxes: [Rect], tolerance: Int) -> List<Rect> { infer(boxes, page, tolerance).tidied() }

test "a sloppy row gets one size, one gap and one top" {
  expect tidied([Rect(20, 31, 50, 39), Rect(81, 30, 49, 40), Rect(140, 30, 50, 40)], 2)
    == [Rect(20, 30, 50, 40), Rect(80, 30, 50, 40), Rect(140, 30, 50, 40)]
}

test "a box that's nearly centered is centered, and keeps its size" {
  expect tidied([Rect(151, 108, 100, 80)], 2) == [Rect(150, 110, 100, 80)]
}

test "an odd amount of room leaves the spare unit after the box" {
  expect tidied([Rect(151, 20, 99, 80)], 2) == [Rect(150, 20, 99, 80)]
}

test "a bar that nearly spans the frame does" {
  expect tidied([Rect(1, -1, 397, 41)], 2) == [Rect(0, 0, 400, 41)]
}

test "right edges are lined up by moving the boxes" {
  expect tidied([Rect(300, 20, 80, 10), Rect(331, 40, 50, 10), Rect(350, 60, 30, 10)], 2)
    == [Rect(300, 20, 80, 10), Rect(330, 40, 50, 10), Rect(350, 60, 30, 10)]
}

test "neighbors' edges are lined up from twice the tolerance apart, and no further" {
  (left, step) = each((24, 0), (25, 5))
  rects = tidied([Rect(20, 20, 200, 30), Rect(left, 60, 100, 30)], 2)
  expect rects[1].x - rects[0].x == step
}

test "the same thing in several cards ends up the same" {
  cards = [20, 140, 260].map(x => Rect(x, 20, 100, 100))
  icons = [Rect(32, 32, 24, 24), Rect(151, 33, 25, 24), Rect(272, 32, 24, 23)]
  expect tidied(cards + icons, 2) == cards + [32, 152, 272].map(x => Rect(x, 32, 24, 24))
}

test "a row isn't squeezed to match a size that's usual elsewhere" {
  row = [Rect(20, 20, 52, 30), Rect(82, 20, 52, 30), Rect(144, 20, 50, 30)]
  others = [100, 150, 200, 250].map(y => Rect(300, y, 50, 40))
  expect tidied(row + others, 2)[..3] == [20, 82, 144].map(x => Rect(x, 20, 52, 30))
}

test "rigid groups move as wholes to even out their gaps" {
  boxes = [20, 81, 140].flat_map(x => [Rect(x, 30, 40, 40), Rect(x + 30, 20, 20, 20)])
  expect tidied(boxes, 2).map(rect => rect.x) == [20, 50, 80, 110, 140, 170]
}

test "a rigid group moves into its card, whether or not the card is in one too" {
  boxes: List<Rect> = [Rect(20, 20, 200, 100), Rect(30, 18, 40, 40), Rect(50, 18, 40, 40)]
  badge: List<Rect> = [Rect(205, 5, 30, 30)]
  rects = infer(boxes + badge[..each(0, 1)], Rect(0, 0, 300, 200), 2).tidied()
  expect rects[1..3].all(rect => rect.width == 40 and rect.height == 40 and rect.y == rects[0].y)
  expect rects[2].x - rects[1].x == 20
}

test "hairlines keep their thickness, even if that leaves their gaps uneven" {
  lines = [10, 20, 30, 40, 50, 62, 74, 86, 98].map(y => Rect(20, y, 100, 1))
  expect tidied(lines, 1).all(rect => rect.height == 1)
}

test "what's already tidy stays as it is" {
  expect tidied(dashboard(), each(0, 1, 2, 3)) == dashboard()
}

test "noise of half the tolerance doesn't change the tree" (seed: u64) {
  kinds = infer(dashboard(), page, 0).nodes.map(node => node.kind)
  expect infer(jittered(dashboard(), 1, seed), page, 2).nodes.map(node => node.kind) == kinds
}

type Count = Int where 2 <= it <= 9

test "noise of half the tolerance is taken out of a grid" (columns: Count, rows: Count, seed: u64) {
  unit = each(1, 100)
  neat = List.filled_by(columns * rows, at => {
    Rect(unit * (9 + 42 * (at % columns)), unit * (9 + 30 * (at / columns)), unit * 30, unit * 20)
  })

  rects = infer(jittered(neat, unit, seed), Rect(0, 0, 400 * unit, 300 * unit), 2 * unit).tidied()
  (first, step_x, step_y) = (rects[0], rects[1].x - rects[0].x, rects[columns].y - rects[0].y)
  for at, rect in rects {
    expect rect == Rect {
      ..first,
      x: first.x + step_x * (at % columns),
      y: first.y + step_y * (at / columns),
    }
  }
}
