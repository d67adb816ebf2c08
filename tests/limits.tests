// The limits that README.md names, and their cures.
import sketchlayout { Hint, Rect, infer, infer_with_hints }

import ./support/reading { group_of, met }

const phone = Rect(0, 0, 376, 812)

test "a background freezes a page that scrolls, unless it floats" {
  posts = [72, 288, 504, 720, 936].map(y => Rect(16, y, 344, 200))
  boxes = [phone] + posts
  expect infer(boxes, phone, 2).refit(768, 812) == boxes.map(box => Rect { ..box, x: box.x + 196 })
  expect infer_with_hints(boxes, phone, 2, [:float(0)]).refit(768, 812)
    == [Rect(0, 0, 768, 812)] + posts.map(post => Rect { ..post, width: 736 })
}

test "a kept banner stops the content under it from stretching, unless that's pinned" {
  boxes = [Rect(2, 0, 372, 56), Rect(16, 80, 344, 400)]
  kept = infer_with_hints(boxes, phone, 2, [:keep(0, :width)])
  expect kept.dropped == []
  expect kept.refit(768, 812) == [Rect(0, 0, 372, 56), Rect(14, 80, 344, 400)]

  pinned = infer_with_hints(boxes, phone, 2, [:keep(0, :width), :pin(1, :left), :pin(1, :right)])
  expect pinned.dropped == []
  expect pinned.refit(768, 812) == [Rect(196, 0, 372, 56), Rect(14, 80, 736, 400)]
}

// Four rows of a label and two fields, in a frame that's 224 high.
fn form(field_width: Int) -> List<Rect> {
  [16, 68, 120, 172].flat_map(y => {
    fields = [104, 120 + field_width].map(x => Rect(x, y, field_width, 36))
    [Rect(16, y + 8, 80, 20)] + fields
  })
}

test "a table's alike columns are a grid by themselves" {
  layout = infer(form(120), Rect(0, 0, 376, 224), 2)
  expect layout.nodes[1].kind == :row
  expect layout.nodes[1].children.map(id => layout.nodes[id].kind) == [:column, :grid(2)]
  expect group_of(layout, [0, 3, 6, 9])?.kind == :column
  expect group_of(layout, [1, 2, 4, 5, 7, 8, 10, 11])?.kind == :grid(2)
  expect layout.refit(752, 224) == form(308)
}

test "such a table's rows can drift out of line in a taller frame, unless each has a box" {
  rows = [16, 68, 120, 172].map(y => Rect(16, y, 344, 40))
  cells = rows.flat_map(row => {
    [Rect(16, row.y + 10, 80, 20)] + [104, 240].map(x => Rect(x, row.y, 120, 40))
  })

  (count, is_in_line) = each((0, false), (4, true))
  rects = infer(cells + rows[..count], Rect(0, 0, 376, 228), 2).refit(376, 456)
  middles = rects[..12].map(rect => rect.y + rect.height / 2)
  expect middles.chunks(3).all(row => row[0] == row[1] == row[2]) == is_in_line
}

test "a table of left-aligned text loses its columns, unless each cell has a box" {
  widths = [60, 60, 60, 100, 40, 80, 50, 70, 104]
  texts = List.filled_by(9, at => Rect(16 + 120 * (at % 3), 16 + 24 * (at / 3), widths[at], 16))
  cells = texts.map(text => Rect { ..text, width: 104 })
  (count, last_column) = each((0, [256, 648, 413]), (9, [517, 517, 517]))
  rects = infer(texts + cells[..count], phone, 2).refit(768, 812)
  expect [2, 5, 8].map(box => rects[box].x) == last_column
}

test "a centered box leaves the center under a heading, unless it floats or the heading is wide" {
  (heading, box) = (Rect(16, 16, 200, 24), Rect(128, 100, 120, 40))
  expect infer([heading, box], phone, 2).refit(768, 812)[1].x == 128
  expect infer_with_hints([heading, box], phone, 2, [:float(1)]).refit(768, 812)[1].x == 324
  expect infer([Rect { ..heading, width: 344 }, box], phone, 2).refit(768, 812)[1].x == 324
}

test "icons in different cards are tidied differently, unless they're kept" {
  icons = [32, 104].map(y => Rect(32, y, 24, 24))
  cards = [16, 88].map(y => Rect(16, y, 344, 56))
  boxes = icons + cards + [Rect(72, 28, 200, 32), Rect(72, 104, 200, 24)]
  expect infer(boxes, phone, 2).tidied()[..2].map(icon => icon.height) == [28, 24]
  expect met(boxes, phone, [:keep(0, :height), :keep(1, :height)]).tidied()[..2] == icons
}

test "a generous tolerance gives labels and fields one height, unless they're kept" {
  boxes = [16, 68, 120, 172].flat_map(y => [Rect(16, y + 8, 80, 20), Rect(104, y, 256, 36)])
  expect infer(boxes, phone, 4).tidied().all(rect => rect.height == 28)
  expect infer(boxes, phone, 3).tidied() == boxes

  keeps = List.filled_by(boxes.size, box => Hint.keep(box, :height))
  expect infer_with_hints(boxes, phone, 4, keeps).tidied().map(rect => rect.height)
    == boxes.map(box => box.height)
}

test "a keep that tidying had already met can move the boxes by a unit" {
  (boxes, frame) =
    ([Rect(12, 10, 2, 9), Rect(11, 5, 10, 8), Rect(10, 5, 9, 12)], Rect(0, 0, 12, 12))
  plain = infer(boxes, frame, 4).tidied()
  expect plain[2].width == boxes[2].width
  expect infer_with_hints(boxes, frame, 4, [:keep(2, :width)]).tidied()
    == plain.map(rect => Rect { ..rect, x: rect.x + 1 })
}

test "a title with a subtitle leaves the center, unless a box is drawn around the two" {
  (bar, icon, button) = (Rect(0, 0, 376, 64), Rect(16, 20, 24, 24), Rect(300, 20, 60, 24))
  boxes = [bar, icon, Rect(128, 12, 120, 16), Rect(148, 36, 80, 16), button]
  around: List<Rect> = [Rect(128, 12, 120, 40)]
  (count, title, subtitle) = each((0, 520, 540), (1, 324, 344))
  expect infer(boxes + around[..count], phone, 2).refit(768, 812)[1..5].map(rect => rect.x)
    == [16, title, subtitle, 692]
}

test "the hidden card of a carousel of two is parked" {
  boxes = [Rect(16, 16, 250, 150), Rect(400, 16, 250, 150), Rect(16, 200, 344, 100)]
  layout = infer(boxes, phone, 2)
  expect layout.nodes[0].children.last() == layout.node_of_box[1]
  expect layout.refit(768, 812) == [boxes[0], Rect(792, 16, 250, 150), Rect(16, 200, 736, 100)]
}

test "a keep is dropped to hold one edge of an overhanging box in the frame" {
  boxes = [Rect(20, 0, 200, 400), Rect(40, -1, 100, 301)]
  layout = infer_with_hints(boxes, Rect(0, 0, 400, 300), 2, [:keep(1, :height)])
  expect layout.dropped == [0] and layout.tidied()[1] == Rect(40, 0, 100, 300)
}
