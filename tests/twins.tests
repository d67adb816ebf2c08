import random
import sketchlayout { Axis, Dimension, Hint, Layout, Rect, infer, infer_with_hints }

import ./support/checks { check_rules }
import ./support/inputs { page }
import ./support/reading { parents_in, visible_gaps }

test "a badge on one of four icons leaves them identical" {
  icons = [32, 128, 224, 320].map(x => Rect(x, 16, 24, 24))
  layout = infer(icons + [Rect(144, 12, 12, 12)], Rect(0, 0, 376, 56), 2)
  tidied = layout.tidied()
  for icon in tidied[..4] { expect icon == Rect(icon.x, tidied[0].y, 24, 24) }
  expect layout.nodes[1].horizontal.gap is not none
}

test "a list's avatars stay identical, and so do its arrows" {
  var boxes: List<Rect> = [Rect(0, 0, 375, 56)]
  for at, (name, line) in [(140, 220), (110, 200), (180, 150), (90, 210), (160, 120)] {
    y = 72 + 64 * at
    boxes.extend([
      Rect(16, y, 48, 48),
      Rect(76, y + 4, name, 18),
      Rect(76, y + 28, line, 14),
      Rect(335, y + 12, 24, 24),
    ])
  }

  tidied = infer(boxes, Rect(0, 0, 375, 812), 3).tidied()
  first = each(1, 4)
  for box in first..boxes.size by 4 {
    expect tidied[box] == Rect { ..tidied[first], y: tidied[box].y }
  }
}

// Rows of identical icons, with a badge on some, and labels that are nearly in line with others.
fn icons_among_others(edit rng: random.Rng) -> List<Rect> {
  var boxes = List<Rect>()
  columns = 1 + rng.below(4)
  for at in 0..columns * (1 + rng.below(3)) {
    (x, y) = (2 + 100 * (at % columns), 2 + 60 * (at / columns))
    boxes.push(Rect(x, y, 24, 24))
    match rng.below(5) {
      0 => boxes.push(Rect(x + 18, y - rng.below(7), 12, 12))
      1 => boxes.push(Rect(x + 32, y + rng.below(9) - 4, 30, 16 + rng.below(16)))
      2 => boxes.push(Rect(x + rng.below(9) - 4, y + 28, 16 + rng.below(16), 10))
      else => {}
    }
  }

  boxes
}

// Whether the tree's gaps on an axis are all as they should be in the drawing itself.
fn are_drawn_evenly(layout: Layout, drawn: [Rect], axis: Axis) -> Bool {
  List
    .filled_by(layout.nodes.size, id => visible_gaps(layout, drawn, id, axis is :vertical))
    .all(gaps => { gaps.all(gap => 0 <= gap == gaps[0]) })
}

fn random_keeps(edit rng: random.Rng, count: Int) -> List<Hint> {
  List.filled_by(rng.below(3), _ => Hint.keep(rng.below(count), Dimension.all[rng.below(2)]))
}

test "siblings that are drawn identical and in line stay so, if no gap has to change" (seed: u64) {
  var rng = random.new(seed)
  drawn = icons_among_others(edit rng)
  tolerance = 1 + rng.below(3)
  check_rules(drawn, page, tolerance)

  keeps = random_keeps(edit rng, drawn.size)
  layout = infer_with_hints(drawn, page, tolerance, keeps)
  (tidied, parents) = (layout.tidied(), parents_in(layout))
  for axis in Axis.all.filter(each => are_drawn_evenly(layout, drawn, each)) {
    for a, one in drawn {
      for b, other in drawn[..a] {
        if parents[a] != parents[b] or (one.width, one.height) != (other.width, other.height) {
          continue
        }

        if one.x != other.x and one.y != other.y { continue }
        expect tidied[a].along(axis).size() == tidied[b].along(axis).size()
        if one.along(axis) == other.along(axis) {
          expect tidied[a].along(axis) == tidied[b].along(axis)
        }
      }
    }
  }
}

test "twins can still be resized together" {
  cards = [20, 140].flat_map(x => [Rect(x, 20, 100, 40), Rect(x + 1, 70, 98, 40)])
  expect infer(cards, page, 2).tidied().all(card => card.width == 99)
}

test "a kept icon's twin is centered along with it" {
  boxes = [Rect(0, 0, 376, 56), Rect(16, 16, 24, 24), Rect(56, 12, 264, 32), Rect(336, 16, 24, 24)]
  expect infer_with_hints(boxes, Rect(0, 0, 376, 812), 2, [:keep(1, :height)]).tidied() == boxes
}

test "gaps take the width that lets twins keep their size" {
  icons = [0, 50, 102, 154].map(x => Rect(x, 16, 24, 24))
  expect infer(icons, page, 1).tidied() == [0, 51, 102, 153].map(x => Rect(x, 16, 24, 24))
}

test "equal gaps outrank twins" {
  layout = infer([20, 70, 120, 170, 224, 278].map(x => Rect(x, 20, 24, 24)), page, 2)
  expect layout.nodes[1].horizontal.gap is not none
  expect layout.tidied().any(icon => icon.width != 24)
  expect layout.tidied().all(icon => icon.y == 20 and icon.height == 24)
}

// These only come out alike if they're matched, on each axis.
const badged_icons = [32, 128, 224, 320].map(x => Rect(x, 16, 24, 24)) + [Rect(144, 12, 12, 12)]

fn check_set_apart(drawn: [Rect], keeps: [Hint]) {
  alone = infer_with_hints(drawn, page, 2, keeps).tidied()
  floats = List.filled_by(badged_icons.size, at => Hint.float(drawn.size + at))
  parked = badged_icons.map(icon => Rect { ..icon, x: icon.x + 500 })
  expect infer_with_hints(drawn + badged_icons, page, 2, keeps + floats).tidied()[..drawn.size]
    == alone
  expect infer_with_hints(drawn + parked, page, 2, keeps).tidied()[..drawn.size] == alone
}

test "matching twins that float or are parked doesn't change a page with keeps" {
  drawn = [
    Rect(20, 20, 70, 52),
    Rect(110, 20, 72, 52),
    Rect(200, 20, 72, 50),
    Rect(290, 20, 72, 50),
    Rect(20, 90, 70, 52),
  ]
  check_set_apart(drawn, [:keep(3, :height)])
}

test "twins that float or are parked change no page of nearly identical cards" (seed: u64) {
  var rng = random.new(seed)
  drawn = List.filled_by(3 + rng.below(6), at => {
    Rect(20 + 90 * (at % 4), 20 + 70 * (at / 4), 70 + 2 * rng.below(2), 50 + 2 * rng.below(2))
  })

  check_set_apart(drawn, random_keeps(edit rng, drawn.size))
}

test "gaps that were drawn equal keep their width, where the usual one would distort a twin" {
  icons = [2, 62].flat_map(y => [2, 102, 202, 302].map(x => Rect(x, y, 24, 24)))
  others = [Rect(3, 30, 21, 10), Rect(234, 2, 30, 24), Rect(120, 56, 12, 12), Rect(220, 62, 12, 12)]
  expect infer(icons + others + [Rect(301, 90, 25, 10)], page, 1)
    .tidied()[..8]
    .all(icon => icon.width == 24)
}
