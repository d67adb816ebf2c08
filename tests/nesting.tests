import random
import sketchlayout { Kind, Rect, infer }

import ./support/checks { check_rules }
import ./support/inputs { jittered, page }
import ./support/reading { boxes_under, members_of }

test "a picture that pokes out of its card is brought in, though that made it the larger" {
  (card, picture) = (Rect(20, 20, 360, 100), Rect(19, 19, 363, 98))
  layout = infer([card, picture], page, 2)
  expect layout.nodes.map(node => node.kind) == [:frame, :box(0), :box(1)]
  expect layout.refit(800, 300).all(rect => rect.width == 760)
}

// Fills an area with boxes that nearly fill one another, and that are sometimes split in two.
fn fill_snugly(edit rng: random.Rng, area: Rect, depth: Int, edit boxes: List<Rect>) {
  if depth == 0 { return }

  if rng.below(6) == 0 {
    left = Rect { ..area, width: area.width / 2 - rng.below(3) }
    fill_snugly(edit rng, left, depth - 1, edit boxes)
    fill_snugly(edit rng, Rect { ..left, x: area.x + area.width / 2 }, depth - 1, edit boxes)
    return
  }

  boxes.push(area)
  by = List.filled_by(4, _ => if rng.below(3) == 0 { rng.below(5) } else { 0 })
  inside =
    Rect(area.x + by[0], area.y + by[1], area.width - by[0] - by[2], area.height - by[1] - by[3])
  fill_snugly(edit rng, inside, depth - 1, edit boxes)
}

test "noise of half the tolerance never makes a rigid group of nested boxes" (seed: u64) {
  var rng = random.new(seed), neat = List<Rect>()
  for at in 0..10 {
    fill_snugly(edit rng, Rect(0, 100 * at, 4000, 100), 6, edit neat)
  }

  noise = 1 + rng.below(2)
  layout = infer(jittered(neat, noise, seed), Rect(0, 0, 4000, 4000), 2 * noise)
  expect layout.nodes.count(node => node.kind is :rigid) == 0
}

test "in a pile of similar boxes, none is left beside one that contains it" (seed: u64) {
  drawn = jittered(List.filled(30, Rect(50, 50, 100, 100)), each(2, 3, 4), seed)
  layout = infer(drawn, page, 2)
  for node in layout.nodes {
    siblings = node.children.flat_map(child => members_of(layout, child))
    expect siblings.all(a => siblings.all(b => a == b or not drawn[a].contains(drawn[b])))
  }
}

test "a row that pokes out of its panel is nested, with the divider on its edge" {
  layout = infer([Rect(20, 20, 360, 100), Rect(20, 70, 360, 51), Rect(30, 120, 340, 1)], page, 2)
  expect layout.nodes.map(node => node.kind) == [:frame, :box(0), :box(1), :box(2)]

  rects = layout.refit(800, 300)
  expect rects.map(rect => (rect.x, rect.width)) == [(20, 760), (20, 760), (30, 740)]
  expect rects[2].height == 1
}

// Turns a rectangle about the origin, by quarters.
fn rotated(rect: Rect, quarters: Int) -> Rect {
  if quarters == 0 { return rect }
  rotated(Rect(-rect.y - rect.height, rect.x, rect.height, rect.width), quarters - 1)
}

// A divider along the bottom of a row, and perhaps a label, two cells or a second box around it.
fn row_contents(edit rng: random.Rng, row: Rect, tolerance: Int) -> List<Rect> {
  (thickness, bottom) = (rng.below(tolerance + 1), row.y + row.height)
  divider = Rect(30, bottom - thickness, 340, thickness)
  match rng.below(4) {
    0 => [divider]
    1 => [divider, Rect(40, row.y + 10, 100, 20)]
    2 => [divider] + [30, 210].map(x => Rect(x, row.y, 160, row.height - thickness))
    else => [divider, Rect(25, bottom - 30, 350, 30)]
  }
}

test "a row that pokes out within the tolerance is nested, whatever it holds" (seed: u64) {
  var rng = random.new(seed)
  tolerance = 1 + rng.below(4)
  row = Rect(20, 70, 360, 50 + rng.below(tolerance + 1))
  panel = [Rect(20, 20, 360, 100), row] + row_contents(edit rng, row, tolerance)

  // The panel may have room below it, or be against the frame's edge or the next panel.
  next: List<Rect> = [Rect(0, 120 - rng.below(tolerance + 1), 400, 150)]
  (others, height) = each((next[..0], 300), (next[..0], 120), (next[..], 300))
  quarters = rng.below(4)
  drawn = (panel + others).map(box => rotated(box, quarters))
  frame = rotated(Rect(0, 0, 400, height), quarters)

  layout = infer(drawn, frame, tolerance)
  expect boxes_under(layout, layout.node_of_box[0]).size == panel.size
  expect layout.nodes.count(node => node.kind is :rigid) == 0
  check_rules(drawn, frame, tolerance)
}

test "the rules hold for thin boxes that are packed around a panel's edge" (seed: u64) {
  var rng = random.new(seed)
  for quarters in 0..4 {
    var drawn =
      List.filled_by(3, at => Rect(5 * at, 5 * at, 60 - 10 * at, 39 - 5 * at + rng.below(4)))
    for _ in 0..rng.below(7) {
      drawn.push(Rect(rng.below(60), 36 + rng.below(8), rng.below(20), rng.below(4)))
    }

    frame = Rect(0, each(0, 38 + rng.below(5)), 80, 38 + rng.below(10))
    check_rules(drawn.map(box => rotated(box, quarters)), rotated(frame, quarters), rng.below(4))
  }
}

test "a double divider is nested unless the panel is against the frame's edge" {
  dividers = [119, 120].map(y => Rect(30, y, 340, 1))
  (height, kind) = each((300, Kind.box(0)), (120, Kind.rigid))
  drawn = [Rect(20, 20, 360, 100), Rect(20, 70, 360, 51)] + dividers
  expect infer(drawn, Rect { ..page, height }, 2).nodes[1].kind == kind
}

test "ticks aren't flattened into their axis" {
  drawn = [Rect(20, 40, 200, 1)] + [40, 80, 120, 160, 200].map(x => Rect(x, 38, 1, 5))
  layout = infer(drawn, Rect(0, 0, 240, 200), 2)
  expect layout.nodes[1].kind == :rigid and layout.nodes[1].children.size == 6
  expect layout.tidied() == drawn
  expect layout.refit(480, 200) == drawn.map(box => Rect { ..box, x: box.x + 120 })
}
