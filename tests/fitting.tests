import random
import sketchlayout { Axis, Rect, infer }

import ./support/checks { check_anchors }
import ./support/inputs { page }
import ./support/reading { across }
import ./support/samples { dashboard, sloppy_page }

fn refit(boxes: [Rect], width: Int, height: Int) -> List<Rect> {
  infer(boxes, page, 2).refit(width, height)
}

expect refit([], 10, 10) == []
expect refit([Rect(10, 10, 50, 50)], 800, 600) == [Rect(10, 10, 50, 50)]
expect refit([Rect(340, 240, 50, 50)], 800, 600) == [Rect(740, 540, 50, 50)]
expect refit([Rect(150, 100, 100, 100)], 800, 600) == [Rect(350, 250, 100, 100)]
expect refit([Rect(10, 260, 380, 40)], 800, 600) == [Rect(10, 560, 780, 40)]
expect refit([Rect(-30, 0, 460, 40)], 100, 600) == [Rect(-30, 0, 160, 40)]

test "the frame's corner stays where it is" {
  layout = infer([Rect(-90, 1010, 80, 80)], Rect(-100, 1000, 100, 100), 0)
  expect layout.refit(200, 50) == [Rect(-90, 1010, 180, 30)]
}

test "a centered box keeps its size until its margins are gone" {
  expect across(infer([Rect(100, 20, 200, 50)], page, 2), 220) == [(10, 200)]
  expect across(infer([Rect(100, 20, 200, 50)], page, 2), 150) == [(0, 150)]
}

test "a sidebar keeps its width until the main panel has lost half of its own" {
  panels = [Rect(0, 0, 90, 300), Rect(100, 0, 300, 300)]
  expect across(infer(panels, page, 2), 1000) == [(0, 90), (100, 900)]
  expect across(infer(panels, page, 2), 250) == [(0, 90), (100, 150)]
  expect across(infer(panels, page, 2), 130) == [(0, 45), (55, 75)]
}

test "equal cards shrink together, though only one has padding to keep" {
  boxes = [Rect(0, 0, 195, 300), Rect(205, 0, 195, 300), Rect(20, 20, 155, 260)]
  expect across(infer(boxes, page, 2), 110) == [(0, 50), (60, 50), (20, 10)]
  expect across(infer(boxes, page, 2), 70) == [(0, 41), (51, 19), (20, 1)]
}

test "icons that are spread along a bar stay spread, and keep their size" {
  icons = [20, 132, 244, 356].map(x => Rect(x, 260, 24, 24))
  expect across(infer(icons, page, 2), 700) == [(20, 24), (232, 24), (444, 24), (656, 24)]
  expect across(infer(icons, page, 2), 702) == [(21, 24), (233, 24), (445, 24), (657, 24)]
  expect across(infer(icons, page, 2), 250) == [(20, 24), (82, 24), (144, 24), (206, 24)]
}

test "a frame that's too small is overrun, and nothing piles up" {
  boxes = [Rect(10, 10, 200, 40), Rect(150, 30, 100, 40), Rect(260, 10, 130, 60)]
  expect infer(boxes, page, 2).minimum_size() == (262, 70)
  expect across(infer(boxes, page, 2), 100) == [(10, 200), (150, 100), (251, 1)]
}

test "a dashboard grows where it should" {
  rects = refit(dashboard(), 700, 500)
  expect rects[..3] == [Rect(0, 0, 700, 48), Rect(12, 12, 60, 24), Rect(0, 60, 76, 440)]
  expect rects[3..6] == [600, 632, 664].map(x => Rect(x, 12, 24, 24))
  expect rects[21..] == [Rect(504, 286, 196, 214), Rect(512, 294, 180, 172), Rect(512, 474, 50, 18)]
}

test "dragging the frame's edge never makes a box jump" {
  layout = infer(dashboard(), page, 2)
  var last = layout.refit(0, 300)
  for width in 1..=800 {
    rects = layout.refit(width, 300)
    for box, rect in rects {
      expect (rect.x - last[box].x).abs() <= 3 and (rect.width - last[box].width).abs() <= 3
    }

    last = rects
  }
}

// Fields with centered labels, some of which nearly fill a column that doesn't grow.
fn ragged_form(edit rng: random.Rng) -> List<Rect> {
  [20, 60, 100, 140].flat_map(y => {
    margin = rng.below(20)
    [Rect(10 + margin, y, 110 - 2 * margin, 20), Rect(130, y, 260, 20)]
  })
}

test "a refit does to each box what its anchor says" (seed: u64) {
  var rng = random.new(seed)
  noise = rng.below(4)
  drawn = if each(true, false) { sloppy_page(edit rng, noise) } else { ragged_form(edit rng) }
  layout = infer(drawn, page, rng.below(7))
  (width, height) = layout.minimum_size()
  for extra in [0, rng.below(200), rng.below(1000)] {
    for axis in Axis.all {
      check_anchors(layout, Rect(0, 0, width + extra, height + extra), axis)
    }
  }
}
