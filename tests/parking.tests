import sketchlayout { Rect, infer }

const phone = Rect(0, 0, 375, 812)

// A header, its icon, a card and a button, as they should be in a frame of this width.
fn screen(width: Int) -> List<Rect> {
  [
    Rect(0, 0, width, 56),
    Rect(width - 40, 16, 24, 24),
    Rect(16, 72, width - 32, 180),
    Rect(16, 268, width - 32, 48),
  ]
}

test "a closed drawer stays closed, and the screen refits without it" {
  (drawer, item) = (Rect(each(-280, -279), 0, 280, 812), Rect(-264, 16, 248, 48))
  layout = infer(screen(375) + [drawer, item], phone, 2)
  (width, height) = each((320, 812), (768, 1024))
  rects = layout.refit(width, height)
  expect rects[..4] == screen(width)
  if drawer.x == -280 { expect rects[4..] == [Rect { ..drawer, height }, item] }
}

test "a drawer and a stray box keep their distances from the right edge" {
  layout = infer(screen(375) + [Rect(375, 0, 280, 812), Rect(2000, 100, 100, 100)], phone, 2)
  (width, stray) = each((320, 1945), (768, 2393))
  expect layout.refit(width, 812)
    == screen(width) + [Rect(width, 0, 280, 812), Rect(stray, 100, 100, 100)]
}

test "a carousel's hidden cards aren't parked, though none crosses the edge" {
  layout = infer(screen(375) + [391, 766].map(x => Rect(x, 72, 343, 180)), phone, 2)
  expect layout.nodes[0].children.size == 1
  rects = layout.refit(768, 812)
  expect [rects[2], rects[4], rects[5]] == [16, 522, 1028].map(x => Rect(x, 72, 474, 180))
}
