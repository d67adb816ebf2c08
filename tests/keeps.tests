import sketchlayout { Hint, Rect, infer, infer_with_hints }

import ./support/inputs { page }
import ./support/reading { met }

test "a sidebar keeps its width" {
  (boxes, frame) = ([Rect(0, 0, 400, 600), Rect(416, 0, 584, 600)], Rect(0, 0, 1000, 600))
  layout = infer_with_hints(boxes, frame, 2, [:keep(0, :width)])
  expect layout.refit(1400, 600) == [boxes[0], Rect(416, 0, 984, 600)]
  expect layout.refit(500, 600) == [boxes[0], Rect(416, 0, 84, 600)]
  expect layout.minimum_size() == (417, 1)
  expect infer(boxes, frame, 2).refit(1400, 600)[0].width == 562
}

test "a kept button is centered under a field that stretches" {
  boxes = [Rect(0, 0, 376, 56), Rect(24, 96, 328, 48), Rect(24, 160, 328, 48)]
  expect infer_with_hints(boxes, Rect(0, 0, 376, 812), 2, [:keep(2, :width)]).refit(768, 812)
    == [Rect(0, 0, 768, 56), Rect(24, 96, 720, 48), Rect(220, 160, 328, 48)]
}

test "a box that's kept on both axes refits as a rigid group in its place does" {
  boxes: List<Rect> = [
    Rect(0, 0, 400, 48),
    Rect(0, 60, 76, 240),
    Rect(88, 60, 312, 114),
    Rect(88, 186, 200, 114),
  ]
  kept = each(0..4)
  Rect { x, y, width, height } = boxes[kept]
  var with_pair = boxes + [Rect(x + 10, y + 10, width - 10, height - 10)]
  with_pair[kept] = Rect(x, y, width - 10, height - 10)

  size = each(0, 350, 901)
  var rects = infer(with_pair, page, 0).refit(size, size)
  rects[kept] = rects[kept].hull(rects[4])
  layout = infer_with_hints(boxes, page, 0, [:keep(kept, :width), :keep(kept, :height)])
  expect layout.refit(size, size) == rects[..4]
}

fn widths(boxes: [Int]) -> List<Hint> { boxes.map(box => Hint.keep(box, :width)) }

fn heights(boxes: [Int]) -> List<Hint> { boxes.map(box => Hint.keep(box, :height)) }

fn tidied(boxes: [Rect], hints: [Hint]) -> List<Rect> { met(boxes, page, hints).tidied() }

test "a kept box is moved as a whole" {
  layout = infer_with_hints([Rect(2, 2, 100, 40)], page, 2, widths([0]) + heights([0]))
  expect layout.dropped == [] and layout.tidied() == [Rect(0, 0, 100, 40)]
  expect layout.refit(700, 300) == layout.tidied()
}

test "what's nested in a kept box is still tidied" {
  boxes = [Rect(20, 20, 100, 60), Rect(21, 30, 97, 20)]
  expect tidied(boxes, widths([0])) == [boxes[0], Rect(20, 30, 100, 20)]
}

test "other cards take a kept card's height, unless they're kept too" {
  shift = each(0, -400, 400)  // They may be parked.
  cards = [(20, 60), (144, 60), (268, 62)].map(((x, height)) => Rect(x + shift, 20, 112, height))
  expect tidied(cards, []) == cards.map(card => Rect { ..card, height: 60 })
  expect tidied(cards, heights([2])) == cards.map(card => Rect { ..card, height: 62 })
  expect tidied(cards, heights([0, 1, 2])) == cards
}

test "kept widths outrank equal gaps" {
  boxes = [20, 70, 120, 170, 224, 278, 332].map(x => Rect(x, 20, 40, 60))
  frame = Rect(0, 0, 392, 100)
  plain = infer(boxes, frame, 2)
  sizes = plain.tidied().map(rect => rect.width)
  expect plain.nodes[1].horizontal.gap == 12 and sizes.min() == 38 and sizes.max() == 42

  layout = infer_with_hints(boxes, frame, 2, widths([0, 1, 2, 3, 4, 5, 6]))
  row = layout.nodes[1]
  expect row.kind is :row and row.children.size == 7 and row.horizontal.gap is none
  expect layout.dropped == [] and layout.tidied().all(rect => rect.width == 40)
}

test "a parent grows around a kept box, but if it's kept too, the inner keep is dropped" {
  boxes = [Rect(20, 20, 100, 60), Rect(18, 30, 104, 20)]
  expect tidied(boxes, widths([1])) == [Rect(18, 20, 104, 60), boxes[1]]

  layout = infer_with_hints(boxes, page, 2, widths([1, 0, 1]))
  expect layout.dropped == [0, 2] and layout.tidied() == [boxes[0], Rect(20, 30, 100, 20)]
  expect layout.nodes == infer_with_hints(boxes, page, 2, widths([0])).nodes
}

test "kept boxes that overlap sloppily move apart, until the tolerance runs out" {
  boxes = [20, 68, 116, 164].map(x => Rect(x, 20, 50, 40))
  layout = infer_with_hints(boxes, page, 2, widths([3, 2, 1, 0]))

  // The third would end at 168, and the last has to start by 166.
  expect layout.dropped == [1]
  expect layout.tidied().map(rect => (rect.x, rect.width))
    == [(18, 50), (68, 50), (118, 48), (166, 50)]
}

const phone = Rect(0, 0, 376, 812)
const search_bar: List<Rect> = [Rect(0, 0, 376, 56), Rect(16, 16, 24, 24), Rect(56, 12, 264, 32)]

test "an icon keeps its drawn height beside a taller field" {
  floats = List.filled_by(each(0, 3), box => Hint.float(box))
  layout = infer_with_hints(search_bar, phone, 2, heights([1]) + floats)
  expect layout.dropped == [] and layout.tidied() == search_bar and layout.minimum_size().1 == 24
  expect layout.refit(768, 812) == [Rect(0, 0, 768, 56)] + search_bar[1..]
}

test "keeping the icon's width and pinning it don't stop it from being lined up" {
  layout = infer_with_hints(search_bar, phone, 2, [:keep(1, :width), :pin(1, :top)])
  expect layout.dropped == []
  expect layout.tidied() == [search_bar[0], Rect(16, 14, 24, 28), Rect(56, 14, 264, 28)]
}

test "a kept banner that can't span the frame is centered in it" {
  banner: List<Rect> = [Rect(2, 0, 372, 56)]
  expect infer(banner, phone, 2).tidied() == [Rect(0, 0, 376, 56)]

  layout = infer_with_hints(banner, phone, 2, widths([0]))
  expect layout.dropped == [] and layout.tidied() == banner and layout.minimum_size().0 == 372
  expect layout.refit(768, 812) == [Rect(198, 0, 372, 56)]

  pinned = infer_with_hints(banner, phone, 2, [:keep(0, :width), :pin(0, :right)])
  expect pinned.dropped == [] and pinned.minimum_size().0 == 374
  expect pinned.refit(768, 812) == [Rect(394, 0, 372, 56)]
}

test "a shorter kept card goes to the center or the nearer side, and a tie goes to the side" {
  (y, height, tidied_y) = each(
    (22, 60, 22),
    (21, 60, 20),
    (23, 60, 24),
    (22, 58, 23),
    (24, 58, 23),
    (21, 61, 21),
    (22, 61, 23),
  )
  cards = [Rect(20, 20, 112, 64), Rect(144, y, 112, height)]
  expect tidied(cards, heights([0, 1])) == [cards[0], Rect(144, tidied_y, 112, height)]
}

test "the boxes beside a centered icon are still lined up with each other" {
  boxes = search_bar + [Rect(336, 16, 30, 24)]
  expect infer_with_hints(boxes, phone, 2, heights([1])).tidied()[1..]
    == [boxes[1], Rect(56, 14, 264, 28), Rect(336, 14, 30, 28)]
}

test "rows with centered icons still get one height" {
  rows = [(20, 32), (100, 30), (180, 32)]
  boxes = rows.flat_map(((y, height)) => [Rect(16, y + 4, 24, 24), Rect(56, y, 264, height)])
  expect tidied(boxes, []).all(rect => rect.height == 28)
  expect tidied(boxes, heights([0, 2, 4]))
    == rows.flat_map(((y, _)) => [Rect(16, y + 4, 24, 24), Rect(56, y + 2, 264, 28)])
}

test "a kept box that wouldn't have been lined up with both sides is lined up as before" {
  // The other two are a rigid group that's 32 high, and the icon can only grow to 28.
  boxes = [Rect(16, 16, 24, 24), Rect(56, 12, 40, 20), Rect(76, 24, 40, 20)]
  expect tidied(boxes, heights([0])) == tidied(boxes, [])
  expect tidied(boxes, [])[..2] == [Rect(16, 14, 24, 24), Rect(56, 14, 40, 20)]

  // The first card goes to the frame's top, which is too far for the second.
  cards = [Rect(20, 2, 112, 64), Rect(144, 3, 112, 60)]
  expect tidied(cards, heights([0, 1])).map(rect => rect.y + rect.height) == [64, 64]
}

test "a kept card makes the larger move if the tolerance doesn't allow the smaller" {
  // The first card moves 2 to the frame's edge, so the second would have to move 3 that way.
  (y, height, tidied_y) = each((239, 60, 238), (242, 57, 243))
  cards = [Rect(20, 238, 112, 64), Rect(144, y, 112, height)]
  plain = tidied(cards, [])
  expect plain[0].along(:vertical) == plain[1].along(:vertical)
  expect tidied(cards, heights([0, 1])).map(rect => rect.y) == [236, tidied_y]
}

test "a kept banner makes the smallest move, even if it runs past the frame" {
  (x, after) = (each(-4..=4), each(-4..=4))
  width = 400 - x - after
  places = [0, 400 - width, (400 - width).floor_div(2)]
  layout = infer_with_hints([Rect(x, 20, width, 56)], page, 4, widths([0]))
  expect layout.tidied()[0].x == places.min_by(place => (place - x).abs())
  expect layout.dropped == [] and layout.refit(0, 0)[0].width == width
}

test "a group that a keep stops from filling its track is lined up with the start" {
  boxes = [Rect(2, 0, 396, 56), Rect(24, 80, 352, 48)]
  expect tidied(boxes, []) == [Rect(0, 0, 400, 56), Rect(23, 79, 354, 48)]
  expect tidied(boxes, widths([0])) == [Rect(0, 0, 396, 56), Rect(22, 79, 352, 48)]
}
