// The limits that README.md names, and their cures.
import sketchlayout { Rect, infer, infer_with_hints }

import ./support/reading { group_of }

const phone = Rect(0, 0, 376, 812)

test "a background freezes a page that scrolls, unless it floats" {
  posts = [72, 288, 504, 720, 936].map(y => Rect(16, y, 344, 200))
  boxes = [phone] + posts
  expect infer(boxes, phone, 2).refit(768, 812) == boxes.map(box => Rect { ..box, x: box.x + 196 })
  expect infer_with_hints(boxes, phone, 2, [:float(0)]).refit(768, 812)
    == [Rect(0, 0, 768, 812)] + posts.map(post => Rect { ..post, width: 736 })
}

test "a kept banner stops the content under it from stretching, unless that's pinned" {
  boxes = [Rect(2, 0, 372, 56), Rect(16, 80, 344, 400)]
  kept = infer_with_hints(boxes, phone, 2, [:keep(0, :width)])
  expect kept.dropped == []
  expect kept.refit(768, 812) == [Rect(0, 0, 372, 56), Rect(14, 80, 344, 400)]

  pinned = infer_with_hints(boxes, phone, 2, [:keep(0, :width), :pin(1, :left), :pin(1, :right)])
  expect pinned.dropped == []
  expect pinned.refit(768, 812) == [Rect(196, 0, 372, 56), Rect(14, 80, 736, 400)]
}

// Four rows of a label and two fields, in a frame that's 224 high.
fn form(field_width: Int) -> List<Rect> {
  [16, 68, 120, 172].flat_map(y => {
    fields = [104, 120 + field_width].map(x => Rect(x, y, field_width, 36))
    [Rect(16, y + 8, 80, 20)] + fields
  })
}

test "a table's alike columns are a grid by themselves" {
  layout = infer(form(120), Rect(0, 0, 376, 224), 2)
  expect layout.nodes[1].kind == :row
  expect layout.nodes[1].children.map(id => layout.nodes[id].kind) == [:column, :grid(2)]
  expect group_of(layout, [0, 3, 6, 9])?.kind == :column
  expect group_of(layout, [1, 2, 4, 5, 7, 8, 10, 11])?.kind == :grid(2)
  expect layout.refit(752, 224) == form(308)
}

test "a title with a subtitle leaves the center, unless a box is drawn around the two" {
  (bar, icon, button) = (Rect(0, 0, 376, 64), Rect(16, 20, 24, 24), Rect(300, 20, 60, 24))
  boxes = [bar, icon, Rect(128, 12, 120, 16), Rect(148, 36, 80, 16), button]
  around: List<Rect> = [Rect(128, 12, 120, 40)]
  (count, title, subtitle) = each((0, 520, 540), (1, 324, 344))
  expect infer(boxes + around[..count], phone, 2).refit(768, 812)[1..5].map(rect => rect.x)
    == [16, title, subtitle, 692]
}

test "the hidden card of a carousel of two is parked" {
  boxes = [Rect(16, 16, 250, 150), Rect(400, 16, 250, 150), Rect(16, 200, 344, 100)]
  layout = infer(boxes, phone, 2)
  expect layout.nodes[0].children.last() == layout.node_of_box[1]
  expect layout.refit(768, 812) == [boxes[0], Rect(792, 16, 250, 150), Rect(16, 200, 736, 100)]
}

test "a keep is dropped to hold one edge of an overhanging box in the frame" {
  boxes = [Rect(20, 0, 200, 400), Rect(40, -1, 100, 301)]
  layout = infer_with_hints(boxes, Rect(0, 0, 400, 300), 2, [:keep(1, :height)])
  expect layout.dropped == [0] and layout.tidied()[1] == Rect(40, 0, 100, 300)
}
