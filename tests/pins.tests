import sketchlayout { Hint, Rect, infer }

import ./support/reading { across, met }
import ./support/samples { row_of, strip }

test "a kept button is pinned to either side" {
  boxes = [Rect(0, 0, 376, 56), Rect(24, 96, 328, 48), Rect(24, 160, 328, 48)]
  (pin, x) = each((Hint.pin(2, :left), 24), (Hint.pin(2, :right), 416))
  expect met(boxes, Rect(0, 0, 376, 812), [:keep(2, :width), pin]).refit(768, 812)
    == [Rect(0, 0, 768, 56), Rect(24, 96, 720, 48), Rect(x, 160, 328, 48)]
}

test "a form is pinned to the top, and its button to the bottom" {
  fields = [48, 104, 160].map(y => Rect(40, y, 520, 36))
  (boxes, frame) = (fields + [Rect(468, 340, 92, 36)], Rect(0, 0, 600, 400))
  expect infer(boxes, frame, 2).refit(600, 600) == boxes.map(box => Rect { ..box, y: box.y + 200 })
  expect met(boxes, frame, [:pin(0, :top)]).refit(600, 600) == boxes
  expect met(boxes, frame, [:pin(0, :top), :pin(3, :bottom)]).refit(600, 600)
    == fields + [Rect(468, 540, 92, 36)]
}

test "a name that's pinned to both sides stretches" {
  boxes = [Rect(16, 16, 48, 48), Rect(76, 31, 120, 18), Rect(335, 28, 24, 24)]
  frame = Rect(0, 0, 375, 80)
  layout = met(boxes, frame, [:pin(1, :left), :pin(1, :right)])
  expect layout.refit(768, 80) == [boxes[0], Rect(76, 31, 513, 18), Rect(728, 28, 24, 24)]
  expect layout.refit(320, 80) == [boxes[0], Rect(76, 31, 65, 18), Rect(280, 28, 24, 24)]
  expect layout.minimum_size().0 == 256
  expect infer(boxes, frame, 2).refit(each(768, 320), 80)[1].width == 120
}

test "a carousel that's pinned runs further past the edge of a narrower frame" {
  cards = [16, 168, 320, 472].map(x => Rect(x, 72, 140, 180))
  boxes = [Rect(0, 0, 375, 56)] + cards + [Rect(16, 268, 343, 48)]
  layout = met(boxes, Rect(0, 0, 375, 812), [:keep(4, :width), :pin(4, :left)])
  (width, button) = each((768, 736), (320, 288))
  expect layout.refit(width, 812) == [Rect(0, 0, width, 56)] + cards + [Rect(16, 268, button, 48)]
}

test "a row whose large track is held is pinned, and can still shrink" {
  boxes = row_of([(0, 300), (310, 90)])
  expect across(met(boxes, strip, [:pin(1, :left)]), 700) == [(0, 300), (310, 90)]
  expect across(met(boxes, strip, [:pin(1, :left)]), 350) == [(0, 300), (310, 40)]
  expect across(met(boxes, strip, [:pin(0, :left)]), 700) == [(0, 600), (610, 90)]
}

test "units that gaps can't share are left at the end that isn't pinned" {
  icons = row_of([20, 132, 244, 356].map(x => (x, 24)))
  expect across(met(icons, strip, [:pin(0, :left)]), 702) == [20, 232, 444, 656].map(x => (x, 24))
  expect across(met(icons, strip, [:pin(3, :right)]), 702) == [22, 234, 446, 658].map(x => (x, 24))
}

test "a track with no pin takes the room, if nothing between two pins usually would" {
  boxes = row_of([(0, 250), (260, 40), (310, 40), (360, 40)])
  expect across(met(boxes, strip, [:pin(1, :left), :pin(3, :right)]), 500)
    == [(0, 250), (260, 40), (310, 140), (460, 40)]
}

test "a title stays centered unless a pin says otherwise" {
  bar = row_of([(16, 24), (150, 100), (340, 44)]) + [strip]
  harmless: List<Hint> = [:pin(0, :left), :pin(2, :right), :keep(1, :width)]
  expect across(met(bar, strip, harmless), 600)[..3] == [(16, 24), (250, 100), (540, 44)]
  expect across(met(bar, strip, [:pin(1, :left)]), 600)[..3] == [(16, 24), (150, 100), (540, 44)]
  expect across(met(bar, strip, [:pin(1, :right)]), 600)[..3] == [(16, 24), (350, 100), (540, 44)]
  expect across(met(bar, strip, [:pin(2, :left)]), 600)[..3] == [(16, 24), (150, 100), (340, 44)]
}

test "a back arrow stays where it is when its title is pinned to the other side" {
  bar = row_of([(16, 24), (150, 100)]) + [strip]
  expect across(met(bar, strip, [:pin(1, :right)]), 600)[..2] == [(16, 24), (350, 100)]
}
