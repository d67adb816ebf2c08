import random
import sketchlayout { Layout, Rect, infer }

import ./support/checks { check_rules, trios_among }
import ./support/reading { boxes_under, members_of }
import ./support/samples { sloppy_page }

const phone = Rect(0, 0, 375, 812)

// A header, its icon, a card and a button, as they should be in a frame of this width.
fn screen(width: Int) -> List<Rect> {
  [
    Rect(0, 0, width, 56),
    Rect(width - 40, 16, 24, 24),
    Rect(16, 72, width - 32, 180),
    Rect(16, 268, width - 32, 48),
  ]
}

test "a closed drawer stays closed, and the screen refits without it" {
  (drawer, item) = (Rect(each(-280, -279), 0, 280, 812), Rect(-264, 16, 248, 48))
  layout = infer(screen(375) + [drawer, item], phone, 2)
  (width, height) = each((320, 812), (768, 1024))
  rects = layout.refit(width, height)
  expect rects[..4] == screen(width)
  if drawer.x == -280 { expect rects[4..] == [Rect { ..drawer, height }, item] }
}

test "a drawer and a stray box keep their distances from the right edge" {
  layout = infer(screen(375) + [Rect(375, 0, 280, 812), Rect(2000, 100, 100, 100)], phone, 2)
  (width, stray) = each((320, 1945), (768, 2393))
  expect layout.refit(width, 812)
    == screen(width) + [Rect(width, 0, 280, 812), Rect(stray, 100, 100, 100)]
}

test "a carousel's hidden cards aren't parked, though none crosses the edge" {
  layout = infer(screen(375) + [391, 766].map(x => Rect(x, 72, 343, 180)), phone, 2)
  expect layout.nodes[0].children.size == 1
  rects = layout.refit(768, 812)
  expect [rects[2], rects[4], rects[5]] == [16, 522, 1028].map(x => Rect(x, 72, 474, 180))
}

// The boxes of each rigid group, and of each list three at a time.
fn bound_together(layout: Layout, drawn: [Rect], tolerance: Int) -> List<List<Int>> {
  layout.nodes.flat_map(node => {
    members = node.children.flat_map(child => members_of(layout, child))
    match node.kind {
      :rigid => [members]
      :frame | :box(_) =>
        trios_among(members, drawn, tolerance).map(trio => trio.boxes.map(box => box))
      else => []
    }
  })
}

// The boxes that README.md says are parked on the left and on the right. It reads the tree from a
// frame that's too large to park any.
fn parked_boxes(drawn: [Rect], frame: Rect, tolerance: Int) -> List<List<Int>> {
  layout = infer(drawn, Rect(-9000, -9000, 18000, 18000), tolerance)
  groups = bound_together(layout, drawn, tolerance)
  [(frame.x, -1), (frame.x + frame.width, 1)].map(((edge, outward)) => {
    is_past = drawn.map(box => (2 * (box.x - edge) + box.width).sign() == outward)
    is_clear = drawn.all(box => min(edge - box.x, box.x + box.width - edge) <= tolerance)
      and groups.all(boxes => boxes.all(box => is_past[box] == is_past[boxes[0]]))
    members_of(layout, 0)
      .filter(box => is_clear and is_past[box])
      .flat_map(box => boxes_under(layout, layout.node_of_box[box]))
  })
}

fn check_parking(drawn: [Rect], frame: Rect, tolerance: Int) {
  [left, right] = parked_boxes(drawn, frame, tolerance) else panic("a frame has two sides")
  others = List.filled_by(drawn.size, box => box).filter(box => not (left + right).has(box))
  layout = infer(drawn, frame, tolerance)
  alone = infer(others.map(box => drawn[box]), frame, tolerance)
  expect layout.nodes[0].children.map(child => boxes_under(layout, child).sorted())
    == [left.sorted(), others, right.sorted()].filter(boxes => not boxes.is_empty())

  // A box that's tidied to inside the frame has to stay inside, even if it's parked.
  tidied = layout.tidied()
  (min_width, min_height) = layout.minimum_size()
  across = frame.along(:horizontal)
  expect min_width == alone.minimum_size().0
    or (left + right).any(box => across.contains(tidied[box].along(:horizontal)))

  for width in [min_width, (min_width + frame.width) / 2, frame.width, 2 * frame.width + 1] {
    for height in [min_height, frame.height, 2 * frame.height + 1] {
      rects = layout.refit(width, height)
      expect others.map(box => rects[box]) == alone.refit(width, height)
      for box in left + right {
        expect rects[box].width == tidied[box].width
        expect rects[box].x - tidied[box].x == if left.has(box) { 0 } else { width - frame.width }
      }
    }
  }

  check_rules(drawn, frame, tolerance)
}

test "a page is tidied and refitted as if the pages parked beside it weren't there" (seed: u64) {
  var rng = random.new(seed)
  noise = rng.below(3)
  var drawn = sloppy_page(edit rng, noise)
  for outward in [-1, 1] {
    if rng.below(3) == 0 { continue }
    (right, down) = (outward * (380 + rng.below(2) * rng.below(900)), rng.below(2) * rng.below(600))
    for box in sloppy_page(edit rng, noise) {
      drawn.push(Rect { ..box, x: box.x + right, y: box.y + down })
    }
  }

  rng.shuffle(edit drawn)
  check_parking(drawn, Rect(10, 10, 380, 280), rng.below(7))
}

test "small boxes around the frame's edges are parked just when README.md says" (seed: u64) {
  var rng = random.new(seed)
  for _ in 0..10 {
    drawn = List.filled_by(1 + rng.below(9), _ => {
      Rect(30 * rng.below(2) + rng.below(16) - 10, rng.below(40) - 5, rng.below(9), rng.below(15))
    })

    check_parking(drawn, Rect(0, 0, 30, 30), rng.below(4))
  }
}

test "a parked box counts toward the minimum height, but not the minimum width" {
  drawer: List<Rect> = [Rect(-280, 0, 280, 812), Rect(-264, 300, 248, 48)]
  expect infer(screen(375) + drawer, phone, 2).minimum_size()
    == (infer(screen(375), phone, 2).minimum_size().0, 301)
}

test "a drawer may reach into the frame by the tolerance, and no more" {
  (x, zones) = each((-278, 2), (-277, 1), (373, 2), (372, 1))
  expect infer(screen(375) + [Rect(x, 400, 280, 400)], phone, 2).nodes[0].children.size == zones
}

test "a box above or below the frame isn't parked, but it can block an edge" {
  y = each(-200, 900)
  expect infer(screen(375) + [Rect(16, y, 343, 48)], phone, 2).refit(768, 812)[4].width == 736

  blocked = infer(screen(375) + [Rect(-280, 0, 280, 812), Rect(-20, y, 40, 40)], phone, 2)
  expect blocked.nodes[0].children.size == 1
}
