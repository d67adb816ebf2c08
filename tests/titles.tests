import random
import sketchlayout { Rect, infer }

import ./fitting { check_anchors }
import ./rules { check_rules }
import ./samples { jittered, page }

test "a title stays centered between an icon and a button" {
  boxes = [Rect(0, 0, 800, 56), Rect(16, 16, 24, 24), Rect(340, 16, 120, 24), Rect(700, 16, 84, 24)]
  (width, title, button) = each((1200, 540, 1100), (500, 190, 400))
  expect infer(boxes, Rect(0, 0, 800, 600), 2).refit(width, 600)[1..]
    == [boxes[1], Rect(title, 16, 120, 24), Rect(button, 16, 84, 24)]
}

test "a title stays centered beside a back arrow" {
  boxes = [Rect(0, 0, 376, 56), Rect(16, 16, 24, 24), Rect(128, 16, 120, 24)]
  (width, title) = each((768, 324), (320, 100))
  expect infer(boxes, Rect(0, 0, 376, 600), 2).refit(width, 600)[1..]
    == [boxes[1], Rect(title, 16, 120, 24)]
}

test "a search field that's centered isn't a title, and stretches" {
  boxes = [Rect(0, 0, 376, 56), Rect(16, 16, 24, 24), Rect(56, 16, 264, 24), Rect(328, 16, 32, 24)]
  expect infer(boxes, Rect(0, 0, 376, 600), 2).refit(768, 600)[2..]
    == [Rect(56, 16, 656, 24), Rect(720, 16, 32, 24)]
}

// Up to three boxes in a bar that starts at 0, the last of which ends at `end`. They may be in a
// row, stacked, overlapping or nested.
fn side_of_bar(edit rng: random.Rng, end: Int) -> List<Rect> {
  List.filled_by(1 + rng.below(3), at => {
    width = 8 + rng.below(20)
    x = if at == 0 { end - width } else { rng.below(end - width) }
    Rect(x, 4 + 30 * rng.below(3), width, 8 + 10 * at)
  })
}

test "a title stays centered whatever is beside it, until a gap is down to a tenth" (seed: u64) {
  var rng = random.new(seed)
  x = 130 + rng.below(60)
  title = Rect(x, 4 + rng.below(2) * rng.below(240), 400 - 2 * x, 48)
  (near, far) = (45 + rng.below(20), 75 + rng.below(25))
  (left_gap, right_gap) = if rng.below(2) == 0 { (near, far) } else { (far, near) }
  left = side_of_bar(edit rng, x - left_gap)
  right =
    side_of_bar(edit rng, x - right_gap).map(box => Rect { ..box, x: 400 - box.x - box.width })
  drawn = jittered([page, title] + each(left, right, left + right), rng.below(2), seed)
  check_rules(drawn, page, 2)

  layout = infer(drawn, page, 2)
  expect layout.nodes[layout.node_of_box[1]].horizontal.anchor == :center

  tidied = layout.tidied()
  gaps = tidied[2..].map(
    box => max(tidied[1].x - box.x - box.width, box.x - tidied[1].x - tidied[1].width)
  )
  narrowest = gaps.sorted()[0]
  skew = off_center(tidied[1], tidied[0]).abs()
  tightest = 400 - 2 * (narrowest - narrowest.ceil_div(10)) + skew
  for width in [tightest, tightest + rng.below(400 - tightest), 401, 402 + rng.below(2000)] {
    rects = layout.refit(width, 300)
    expect rects[1].width == tidied[1].width and off_center(rects[1], rects[0]) is 0 | 1
    for box in 2..drawn.size {
      shift = if drawn[box].x < x { 0 } else { width - 400 }
      expect rects[box] == Rect { ..tidied[box], x: tidied[box].x + shift }
    }

    check_anchors(layout, Rect { ..page, width }, :horizontal)
  }
}

// How much more room a box has on its right than on its left.
fn off_center(box: Rect, parent: Rect) -> Int { parent.width - box.width - 2 * (box.x - parent.x) }
