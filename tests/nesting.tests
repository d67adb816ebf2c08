import random
import sketchlayout { Rect, infer }

import ./rules { members_of }
import ./samples { jittered, page }

test "a picture that pokes out of its card is brought in, though that made it the larger" {
  (card, picture) = (Rect(20, 20, 360, 100), Rect(19, 19, 363, 98))
  layout = infer([card, picture], page, 2)
  expect layout.nodes.map(node => node.kind) == [:frame, :box(0), :box(1)]
  expect layout.refit(800, 300).all(rect => rect.width == 760)
}

// Fills an area with boxes that nearly fill one another, and that are sometimes split in two.
fn fill_snugly(edit rng: random.Rng, area: Rect, depth: Int, edit boxes: List<Rect>) {
  if depth == 0 { return }

  if rng.below(6) == 0 {
    left = Rect { ..area, width: area.width / 2 - rng.below(3) }
    fill_snugly(edit rng, left, depth - 1, edit boxes)
    fill_snugly(edit rng, Rect { ..left, x: area.x + area.width / 2 }, depth - 1, edit boxes)
    return
  }

  boxes.push(area)
  by = List.filled_by(4, _ => if rng.below(3) == 0 { rng.below(5) } else { 0 })
  inside =
    Rect(area.x + by[0], area.y + by[1], area.width - by[0] - by[2], area.height - by[1] - by[3])
  fill_snugly(edit rng, inside, depth - 1, edit boxes)
}

test "noise of half the tolerance never makes a rigid group of nested boxes" (seed: u64) {
  var rng = random.new(seed), neat = List<Rect>()
  for at in 0..10 {
    fill_snugly(edit rng, Rect(0, 100 * at, 4000, 100), 6, edit neat)
  }

  noise = 1 + rng.below(2)
  layout = infer(jittered(neat, noise, seed), Rect(0, 0, 4000, 4000), 2 * noise)
  expect layout.nodes.count(node => node.kind is :rigid) == 0
}

test "in a pile of similar boxes, none is left beside one that contains it" (seed: u64) {
  drawn = jittered(List.filled(30, Rect(50, 50, 100, 100)), each(2, 3, 4), seed)
  layout = infer(drawn, page, 2)
  for node in layout.nodes {
    siblings = node.children.flat_map(child => members_of(layout, child))
    expect siblings.all(a => siblings.all(b => a == b or not drawn[a].contains(drawn[b])))
  }
}

test "a row that pokes out of its panel is nested, with the divider on its edge" {
  layout = infer([Rect(20, 20, 360, 100), Rect(20, 70, 360, 51), Rect(30, 120, 340, 1)], page, 2)
  expect layout.nodes.map(node => node.kind) == [:frame, :box(0), :box(1), :box(2)]

  rects = layout.refit(800, 300)
  expect rects.map(rect => (rect.x, rect.width)) == [(20, 760), (20, 760), (30, 740)]
  expect rects[2].height == 1
}
