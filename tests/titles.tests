import sketchlayout { Rect, infer }

test "a title stays centered between an icon and a button" {
  boxes = [Rect(0, 0, 800, 56), Rect(16, 16, 24, 24), Rect(340, 16, 120, 24), Rect(700, 16, 84, 24)]
  (width, title, button) = each((1200, 540, 1100), (500, 190, 400))
  expect infer(boxes, Rect(0, 0, 800, 600), 2).refit(width, 600)[1..]
    == [boxes[1], Rect(title, 16, 120, 24), Rect(button, 16, 84, 24)]
}

test "a title stays centered beside a back arrow" {
  boxes = [Rect(0, 0, 376, 56), Rect(16, 16, 24, 24), Rect(128, 16, 120, 24)]
  (width, title) = each((768, 324), (320, 100))
  expect infer(boxes, Rect(0, 0, 376, 600), 2).refit(width, 600)[1..]
    == [boxes[1], Rect(title, 16, 120, 24)]
}

test "a search field that's centered isn't a title, and stretches" {
  boxes = [Rect(0, 0, 376, 56), Rect(16, 16, 24, 24), Rect(56, 16, 264, 24), Rect(328, 16, 32, 24)]
  expect infer(boxes, Rect(0, 0, 376, 600), 2).refit(768, 600)[2..]
    == [Rect(56, 16, 656, 24), Rect(720, 16, 32, 24)]
}
