import random
import sketchlayout { Rect, infer }

import ./support/checks { check_anchors, check_rules }
import ./support/inputs { jittered, page }

test "a title stays centered between an icon and a button" {
  boxes = [Rect(0, 0, 800, 56), Rect(16, 16, 24, 24), Rect(340, 16, 120, 24), Rect(700, 16, 84, 24)]
  (width, title, button) = each((1200, 540, 1100), (500, 190, 400))
  expect infer(boxes, Rect(0, 0, 800, 600), 2).refit(width, 600)[1..]
    == [boxes[1], Rect(title, 16, 120, 24), Rect(button, 16, 84, 24)]
}

test "a title stays centered beside a back arrow" {
  boxes = [Rect(0, 0, 376, 56), Rect(16, 16, 24, 24), Rect(128, 16, 120, 24)]
  (width, title) = each((768, 324), (320, 100))
  expect infer(boxes, Rect(0, 0, 376, 600), 2).refit(width, 600)[1..]
    == [boxes[1], Rect(title, 16, 120, 24)]
}

test "a search field that's centered isn't a title, and stretches" {
  boxes = [Rect(0, 0, 376, 56), Rect(16, 16, 24, 24), Rect(56, 16, 264, 24), Rect(328, 16, 32, 24)]
  expect infer(boxes, Rect(0, 0, 376, 600), 2).refit(768, 600)[2..]
    == [Rect(56, 16, 656, 24), Rect(720, 16, 32, 24)]
}

// Up to three boxes in a bar that starts at 0, the last of which ends at `end`. They may be in a
// row, stacked, overlapping or nested.
fn side_of_bar(edit rng: random.Rng, end: Int) -> List<Rect> {
  List.filled_by(1 + rng.below(3), at => {
    width = 8 + rng.below(20)
    x = if at == 0 { end - width } else { rng.below(end - width) }
    Rect(x, 4 + 30 * rng.below(3), width, 8 + 10 * at)
  })
}

test "a title stays centered whatever is beside it, until a gap is down to a tenth" (seed: u64) {
  var rng = random.new(seed)
  x = 130 + rng.below(60)
  title = Rect(x, 4 + rng.below(2) * rng.below(240), 400 - 2 * x, 48)
  (near, far) = (45 + rng.below(20), 75 + rng.below(25))
  (left_gap, right_gap) = if rng.below(2) == 0 { (near, far) } else { (far, near) }
  left = side_of_bar(edit rng, x - left_gap)
  right =
    side_of_bar(edit rng, x - right_gap).map(box => Rect { ..box, x: 400 - box.x - box.width })
  drawn = jittered([page, title] + each(left, right, left + right), rng.below(2), seed)
  check_rules(drawn, page, 2)

  layout = infer(drawn, page, 2)
  expect layout.nodes[layout.node_of_box[1]].horizontal.anchor == :center

  tidied = layout.tidied()
  gaps = tidied[2..].map(
    box => max(tidied[1].x - box.x - box.width, box.x - tidied[1].x - tidied[1].width)
  )
  narrowest = gaps.sorted()[0]
  skew = off_center(tidied[1], tidied[0]).abs()
  tightest = 400 - 2 * (narrowest - narrowest.ceil_div(10)) + skew
  for width in [tightest, tightest + rng.below(400 - tightest), 401, 402 + rng.below(2000)] {
    rects = layout.refit(width, 300)
    expect rects[1].width == tidied[1].width and off_center(rects[1], rects[0]) is 0 | 1
    for box in 2..drawn.size {
      shift = if drawn[box].x < x { 0 } else { width - 400 }
      expect rects[box] == Rect { ..tidied[box], x: tidied[box].x + shift }
    }

    check_anchors(layout, Rect { ..page, width }, :horizontal)
  }
}

// How much more room a box has on its right than on its left.
fn off_center(box: Rect, parent: Rect) -> Int { parent.width - box.width - 2 * (box.x - parent.x) }

// Whether a bar 400 wide has a title among these boxes. Each is a left edge and a width.
fn has_title(spans: [(Int, Int)], tolerance: Int = 2) -> Bool {
  boxes = spans.map(((x, width)) => Rect(x, 16, width, 24)) + [Rect(0, 0, 400, 56)]
  infer(boxes, page, tolerance).nodes.any(node => node.horizontal.title is not none)
}

test "a title is centered by the usual threshold" {
  expect has_title([(152, 100), (16, 24)]) and not has_title([(152, 101), (16, 24)])
  expect has_title([(150, 101), (16, 24)], 0) and not has_title([(151, 100), (16, 24)], 0)
}

test "each gap next to a title is at least a tenth of its parent" {
  expect has_title([(150, 100), (16, 94)]) and not has_title([(150, 100), (16, 95)])
  expect has_title([(150, 100), (16, 24), (290, 50)])
  expect not has_title([(150, 100), (16, 24), (each(289, 240), 50)])
}

test "a box with alike gaps, or in a list, isn't a title" {
  bar: List<Rect> = [Rect(0, 0, 400, 56), Rect(150, 4, 100, 48), Rect(50, 16, 40, 24)]
  (x, rows) = each((314, 0), (315, 1))
  layout = infer(bar + [Rect(x, 16, 40, 24)], page, 2)
  expect layout.nodes.count(node => node.horizontal.title is not none) == rows

  expect not has_title([(180, 40), (20, 20), (100, 20)])
  expect not has_title([(180, 40), (280, 20), (360, 20)])
  expect has_title([(180, 40), (10, 20), (100, 20)])
}

test "a list that runs past a centered box keeps its equal gaps" {
  list: List<Rect> = [Rect(0, 60, 10, 24), Rect(120, 60, 20, 24), Rect(250, 60, 30, 24)]
  drawn = list + [Rect(0, 0, 400, 100), Rect(190, 10, 20, 24)]
  check_rules(drawn, page, 2)
  [a, b, c, ..] = infer(drawn, page, 2).refit(800, 300) else panic("each box is refitted")
  expect b.x - a.x - a.width == c.x - b.x - b.width
}

test "in a tight bar a title leaves the center, and nothing shrinks until both gaps have" {
  boxes = [Rect(0, 0, 800, 56), Rect(16, 16, 24, 24), Rect(340, 16, 120, 24), Rect(700, 16, 84, 24)]
  layout = infer(boxes, Rect(0, 0, 800, 600), 2)
  (width, spans) = each(
    (368, [(16, 24), (124, 120), (268, 84)]),
    (340, [(16, 24), (96, 120), (240, 84)]),
    (314, [(16, 24), (70, 120), (214, 84)]),
    (251, [(16, 18), (64, 87), (175, 60)]),
  )

  expect layout.refit(width, 600)[1..].map(rect => (rect.x, rect.width)) == spans
}

test "a title is centered when it's tidied" {
  boxes = [Rect(0, 0, 400, 56), Rect(16, 16, 24, 24), Rect(each(148, 151), 16, 100, 24)]
  expect infer(boxes, page, 2).tidied()[2] == Rect(150, 16, 100, 24)
}
