import sketchlayout { Rect, infer }

import ./support/reading { group_of }

const phone = Rect(0, 0, 375, 812)

test "a feed that runs past its sidebar and the frame is one column" {
  others: List<Rect> = [Rect(0, 0, 800, 56), Rect(0, 56, 200, 544)]
  posts = [80, 246, 412, 578, 744, 910].map(y => Rect(224, y, 552, 150))
  layout = infer(others + posts, Rect(0, 0, 800, 600), 2)
  feed = group_of(layout, [2, 3, 4, 5, 6, 7])
  expect feed?.kind == :column
  expect feed?.vertical.gap == 16
  expect layout.refit(1200, 600)[2..].all(post => post.x == 224 and post.width == 952)
  expect layout.refit(800, 400)[1] == Rect(0, 56, 200, 344)
  expect layout.refit(800, 1000)[1] == Rect(0, 56, 200, 944)
}

test "posts of different heights are one column beside a short sidebar" {
  sidebar = Rect(24, 24, 200, 300)
  spans = [(24, 140), (188, 200), (412, 140), (576, 260), (860, 140)]
  posts = spans.map(((y, height)) => Rect(248, y, 528, height))
  layout = infer([sidebar] + posts, Rect(0, 0, 800, 1024), 2)
  expect group_of(layout, [1, 2, 3, 4, 5])?.kind == :column

  wider = layout.refit(1200, 1024)
  expect wider[0] == sidebar
  expect wider[1..].all(post => post.x == 248 and post.width == 928)
}

test "a screen refits around a carousel whose cards are further apart than its rows" {
  others: List<Rect> = [Rect(0, 0, 375, 56), Rect(335, 16, 24, 24), Rect(16, 268, 343, 48)]
  cards = each(
    [16, 180, 344, 508].map(x => Rect(x, 72, 140, 180)),
    [-273, -109, 55, 219].map(x => Rect(x, 72, 140, 180)),
    [16, 391, 766].map(x => Rect(x, 72, 343, 180)),
  )

  layout = infer(others + cards, phone, 2)
  expect group_of(layout, List.filled_by(cards.size, at => 3 + at))?.kind == :row
  expect layout.refit(320, 812)[..3]
    == [Rect(0, 0, 320, 56), Rect(280, 16, 24, 24), Rect(16, 268, 288, 48)]
  expect layout.refit(768, 812)[..3]
    == [Rect(0, 0, 768, 56), Rect(728, 16, 24, 24), Rect(16, 268, 736, 48)]
}

test "the ends of two shelves don't make a grid" {
  boxes = [16, 252].flat_map(y => {
    cards = [16, 168, 320, 472, 624].map(x => Rect(x, y + 32, 140, 180))
    [Rect(16, y, 200, 24), Rect(299, y, 60, 24)] + cards
  })

  layout = infer(boxes, phone, 2)
  expect group_of(layout, [2, 3, 4, 5, 6])?.kind == :row
  expect group_of(layout, [9, 10, 11, 12, 13])?.kind == :row

  (width, x) = each((320, 244), (768, 692))
  link = layout.refit(width, 812)[each(1, 8)]
  expect (link.x, link.width) == (x, 60)
}

test "a grid may cut a list at all of its gaps" {
  boxes = [(16, 200), (88, 120), (160, 160)].flat_map(((y, width)) => {
    [Rect(16, y, 48, 48), Rect(76, y, width, 20)]
  })

  expect group_of(infer(boxes, phone, 2), [0, 1, 2, 3, 4, 5])?.kind == :grid(2)
}

test "a list is cut at some of its gaps if there's no other band" {
  rows = [16, 112, 208, 304].map(y => Rect(16, y, 343, 80))
  layout = infer(rows + [Rect(295, 268, 56, 56)], phone, 2)
  expect layout.nodes[1].kind == :column
  expect layout.nodes[1].children.map(id => layout.nodes[id].kind) == [:box(0), :box(1), :rigid]
  expect group_of(layout, [2, 3, 4])?.kind == :rigid
}
