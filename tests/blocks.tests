import sketchlayout { Rect, infer }

import ./lists { group_of }

const frame = Rect(0, 0, 376, 400)

// A row at a time.
fn cards_at(xs: [Int], ys: [Int], width: Int, height: Int) -> List<Rect> {
  ys.flat_map(y => xs.map(x => Rect(x, y, width, height)))
}

test "a heading and a link just above a grid stay out of it" {
  above = [Rect(16, 16, 120, 24), Rect(300, 16, 60, 24)].first_items(each(1, 2))
  layout = infer(cards_at([16, 196], [48, 224], 164, 160) + above, frame, 2)
  expect layout.refit(376, 600) == cards_at([16, 196], [48, 324], 164, 260) + above
  expect group_of(layout, [0, 1, 2, 3])?.kind == :grid(2)
}

test "an icon just beside a grid stays out of it" {
  icon = Rect(16, 16, 32, 32)
  layout = infer(cards_at([56, 216], [16, 132], 144, 100) + [icon], frame, 2)
  expect layout.refit(768, 400) == cards_at([56, 412], [16, 132], 340, 100) + [icon]
}

test "pictures share their cells with their captions" {
  boxes = cards_at([16, 196], [16, 208], 164, 148) + cards_at([16, 196], [172, 364], 120, 20)
  layout = infer(boxes, frame, 2)
  expect layout.nodes[1].kind == :grid(2)
  for picture in 0..4 {
    expect group_of(layout, [picture, picture + 4])?.kind == :column
  }

  expect layout.refit(376, 600)[..4] == cards_at([16, 196], [16, 308], 164, 248)
}
