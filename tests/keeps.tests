import sketchlayout { Rect, infer, infer_with_hints }

import ./samples { page }

test "a sidebar keeps its width" {
  (boxes, frame) = ([Rect(0, 0, 400, 600), Rect(416, 0, 584, 600)], Rect(0, 0, 1000, 600))
  layout = infer_with_hints(boxes, frame, 2, [:keep(0, :width)])
  expect layout.refit(1400, 600) == [boxes[0], Rect(416, 0, 984, 600)]
  expect layout.refit(500, 600) == [boxes[0], Rect(416, 0, 84, 600)]
  expect layout.minimum_size() == (417, 1)
  expect infer(boxes, frame, 2).refit(1400, 600)[0].width == 562
}

test "a kept button is centered under a field that stretches" {
  boxes = [Rect(0, 0, 376, 56), Rect(24, 96, 328, 48), Rect(24, 160, 328, 48)]
  expect infer_with_hints(boxes, Rect(0, 0, 376, 812), 2, [:keep(2, :width)]).refit(768, 812)
    == [Rect(0, 0, 768, 56), Rect(24, 96, 720, 48), Rect(220, 160, 328, 48)]
}

test "a box that's kept on both axes refits as a rigid group in its place does" {
  boxes: List<Rect> = [
    Rect(0, 0, 400, 48),
    Rect(0, 60, 76, 240),
    Rect(88, 60, 312, 114),
    Rect(88, 186, 200, 114),
  ]
  kept = each(0..4)
  Rect { x, y, width, height } = boxes[kept]
  var with_pair = boxes + [Rect(x + 10, y + 10, width - 10, height - 10)]
  with_pair[kept] = Rect(x, y, width - 10, height - 10)

  size = each(0, 350, 901)
  var rects = infer(with_pair, page, 0).refit(size, size)
  rects[kept] = rects[kept].hull(rects[4])
  layout = infer_with_hints(boxes, page, 0, [:keep(kept, :width), :keep(kept, :height)])
  expect layout.refit(size, size) == rects[..4]
}
