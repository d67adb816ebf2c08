import sketchlayout { Rect, infer }

import ./samples { page }

test "a picture that pokes out of its card is brought in, though that made it the larger" {
  (card, picture) = (Rect(20, 20, 360, 100), Rect(19, 19, 363, 98))
  layout = infer([card, picture], page, 2)
  expect layout.nodes.map(node => node.kind) == [:frame, :box(0), :box(1)]
  expect layout.refit(800, 300).all(rect => rect.width == 760)
}
