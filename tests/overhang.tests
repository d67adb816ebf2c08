import sketchlayout { Anchor, Layout, Rect, infer }

// The horizontal anchors of the first few boxes.
fn anchors(layout: Layout, count: Int) -> List<Anchor> {
  layout.node_of_box[..count].map(id => layout.nodes[id].horizontal.anchor)
}

// A header, its icon, a button, and four cards of which the first is at `left`.
fn phone(left: Int) -> Layout {
  others: List<Rect> = [Rect(0, 0, 375, 56), Rect(335, 16, 24, 24), Rect(16, 268, 343, 48)]
  cards = List.filled_by(4, at => Rect(left + 152 * at, 72, 140, 180))
  infer(others + cards, Rect(0, 0, 375, 812), 2)
}

test "a screen refits around a carousel, at either end of its scroll" {
  layout = phone(each(16, -237))
  expect layout.refit(320, 812)[..3]
    == [Rect(0, 0, 320, 56), Rect(280, 16, 24, 24), Rect(16, 268, 288, 48)]
  expect layout.refit(768, 812)[..3]
    == [Rect(0, 0, 768, 56), Rect(728, 16, 24, 24), Rect(16, 268, 736, 48)]
  expect anchors(layout, 3) == [:stretch, :end, :stretch]
}

test "a carousel's first card keeps its margin" {
  expect phone(16).refit(each(320, 768), 812)[3].x == 16
}

test "the minimum size has room for what's beside a carousel" {
  layout = phone(each(16, -237))
  (width, height) = layout.minimum_size()
  expect layout.refit(width, height)[..3].all(rect => Rect(0, 0, width, height).contains(rect))
}

test "a sidebar refits beside a feed that runs past the bottom" {
  posts = [24, 200, 376, 552, 728].map(y => Rect(224, y, 552, 160))
  layout = infer([Rect(0, 0, 200, 600)] + posts, Rect(0, 0, 800, 600), 2)
  height = each(400, 1000)
  expect layout.refit(800, height)[0] == Rect(0, 0, 200, height)
}

test "a screen refits around a banner, or slides that overhang both sides" {
  others: List<Rect> = [Rect(0, 0, 400, 56), Rect(170, 268, 60, 12), Rect(324, 296, 60, 32)]
  banner: List<Rect> = [Rect(16, 72, 600, 180)]
  slides = [-220, 70, 360].map(x => Rect(x, 72, 260, 180))
  layout = infer(others + each(banner, slides), Rect(0, 0, 400, 800), 0)
  expect layout.refit(320, 800)[..3]
    == [Rect(0, 0, 320, 56), Rect(130, 268, 60, 12), Rect(244, 296, 60, 32)]
  expect layout.refit(800, 800)[..3]
    == [Rect(0, 0, 800, 56), Rect(370, 268, 60, 12), Rect(724, 296, 60, 32)]
  expect anchors(layout, 3) == [:stretch, :center, :end]
}
