import random
import sketchlayout { Rect, infer }

import ./support/checks { check_rules, trios_among }
import ./support/inputs { jittered }
import ./support/reading { group_of, members_of }
import ./support/samples { transposed }

const frame = Rect(0, 0, 376, 400)

// A row at a time.
fn cards_at(xs: [Int], ys: [Int], width: Int, height: Int) -> List<Rect> {
  ys.flat_map(y => xs.map(x => Rect(x, y, width, height)))
}

test "a heading and a link just above a grid stay out of it" {
  above = [Rect(16, 16, 120, 24), Rect(300, 16, 60, 24)].first_items(each(1, 2))
  layout = infer(cards_at([16, 196], [48, 224], 164, 160) + above, frame, 2)
  expect layout.refit(376, 600) == cards_at([16, 196], [48, 324], 164, 260) + above
  expect group_of(layout, [0, 1, 2, 3])?.kind == :grid(2)
}

test "an icon just beside a grid stays out of it" {
  icon = Rect(16, 16, 32, 32)
  layout = infer(cards_at([56, 216], [16, 132], 144, 100) + [icon], frame, 2)
  expect layout.refit(768, 400) == cards_at([56, 412], [16, 132], 340, 100) + [icon]
}

test "pictures share their cells with their captions" {
  boxes = cards_at([16, 196], [16, 208], 164, 148) + cards_at([16, 196], [172, 364], 120, 20)
  layout = infer(boxes, frame, 2)
  expect layout.nodes[1].kind == :grid(2)
  for picture in 0..4 {
    expect group_of(layout, [picture, picture + 4])?.kind == :column
  }

  expect layout.refit(376, 600)[..4] == cards_at([16, 196], [16, 308], 164, 248)
}

test "captions above and below four pictures stay out of their grid" {
  boxes = cards_at([16, 196], [44, 208], 164, 148) + cards_at([16, 196], [16, 364], 120, 20)
  layout = infer(boxes, frame, 2)
  expect group_of(layout, [0, 1, 2, 3])?.kind == :grid(2)
  expect layout.refit(376, 600)
    == cards_at([16, 196], [44, 308], 164, 248) + cards_at([16, 196], [16, 564], 120, 20)
}

// Up to two small boxes at this height, at the left and the right of a grid.
fn labels(edit rng: random.Rng, grid: Rect, y: Int, count: Int) -> List<Rect> {
  var both = [Rect(grid.x, y, 10 + rng.below(30), 12), Rect(grid.x + grid.width - 20, y, 20, 12)]
  rng.shuffle(edit both)
  both[..count]
}

// One to three grids under headings, perhaps with boxes beside and below them, at any distances.
// Returns the cards of each grid, and the other boxes.
fn sections(edit rng: random.Rng) -> (List<List<Rect>>, List<Rect>) {
  (columns, across, down) = (2 + rng.below(3), 4 + rng.below(24), 4 + rng.below(24))
  var grids = List<List<Rect>>(), others = List<Rect>(), y = 0
  for _ in 0..1 + rng.below(3) {
    top = y + 12 + rng.below(30)
    xs = List.filled_by(columns, at => 200 + (60 + across) * at)
    cards = cards_at(xs, List.filled_by(2 + rng.below(2), at => top + (50 + down) * at), 60, 50)
    hull = cards[0].hull(cards[cards.size - 1])
    grids.push(cards[..cards.size - rng.below(columns)])

    (above, below) = (1 + rng.below(2), rng.below(3))
    others += labels(edit rng, hull, y, above)
    y = top + hull.height + rng.below(30)
    others += labels(edit rng, hull, y, below)
    for x in [176 - rng.below(30), 200 + hull.width + rng.below(30)] {
      if rng.below(3) == 0 { others.push(Rect(x, top, 24, 24)) }
    }

    y += 30 + rng.below(30)
  }

  if rng.below(3) == 0 { others.push(Rect(0, 0, 140, y)) }
  (grids, others)
}

test "no box that's outside a grid shares a cell with its cards, however close it is" (seed: u64) {
  var rng = random.new(seed)
  (grids, others) = sections(edit rng)
  upright = jittered(grids.flatten() + others, rng.below(2), seed)
  drawn = each(upright, upright.map(transposed))
  check_rules(drawn, Rect(0, 0, 1200, 1200), 2)

  // A list that reaches outside one grid may have to be left whole instead.
  grid_of = (grids.flatten() + others).map(box => grids.find_where(cards => cards.has(box)))
  for trio in trios_among(List.filled_by(drawn.size, box => box), drawn, 2) {
    if trio.boxes.any(box => grid_of[box] is none or grid_of[box] != grid_of[trio.boxes[0]]) {
      return
    }
  }

  layout = infer(drawn, Rect(0, 0, 1200, 1200), 2)
  for node in layout.nodes {
    for boxes in node.children.map(child => members_of(layout, child)) {
      for grid, cards in grids {
        count = boxes.count(box => grid_of[box] == grid)
        is_cell = count == 1 or (node.kind is :grid(_) and 0 < count < cards.size)
        if is_cell { expect boxes.size == count }
      }
    }
  }
}

test "a heading stays with a column of cards if they make a list" {
  boxes = cards_at([16, 196], [48, 160, 276], 164, 100) + [Rect(16, 16, 164, 24)]
  check_rules(boxes, frame, 2)
  layout = infer(boxes, frame, 2)
  expect members_of(layout, layout.nodes[1].children[0]) == [6, 0, 2, 4]
}
