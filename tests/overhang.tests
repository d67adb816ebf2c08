import random
import sketchlayout { Anchor, Axis, Layout, Rect, infer }

import ./support/inputs { page }
import ./support/reading { across, may_cross_edge }
import ./support/samples { transposed }

// The horizontal anchors of the first few boxes.
fn anchors(layout: Layout, count: Int) -> List<Anchor> {
  layout.node_of_box[..count].map(id => layout.nodes[id].horizontal.anchor)
}

// A header, its icon, a button, and four cards of which the first is at `left`.
fn phone(left: Int) -> Layout {
  others: List<Rect> = [Rect(0, 0, 375, 56), Rect(335, 16, 24, 24), Rect(16, 268, 343, 48)]
  cards = List.filled_by(4, at => Rect(left + 152 * at, 72, 140, 180))
  infer(others + cards, Rect(0, 0, 375, 812), 2)
}

test "a screen refits around a carousel, at either end of its scroll" {
  layout = phone(each(16, -237))
  expect layout.refit(320, 812)[..3]
    == [Rect(0, 0, 320, 56), Rect(280, 16, 24, 24), Rect(16, 268, 288, 48)]
  expect layout.refit(768, 812)[..3]
    == [Rect(0, 0, 768, 56), Rect(728, 16, 24, 24), Rect(16, 268, 736, 48)]
  expect anchors(layout, 3) == [:stretch, :end, :stretch]
}

test "a carousel's first card keeps its margin" {
  expect phone(16).refit(each(320, 768), 812)[3].x == 16
}

test "the minimum size has room for what's beside a carousel" {
  layout = phone(each(16, -237))
  (width, height) = layout.minimum_size()
  expect layout.refit(width, height)[..3].all(rect => Rect(0, 0, width, height).contains(rect))
}

test "a sidebar refits beside a feed that runs past the bottom" {
  posts = [24, 200, 376, 552, 728].map(y => Rect(224, y, 552, 160))
  layout = infer([Rect(0, 0, 200, 600)] + posts, Rect(0, 0, 800, 600), 2)
  height = each(400, 1000)
  expect layout.refit(800, height)[0] == Rect(0, 0, 200, height)
}

test "a screen refits around a banner, or slides that overhang both sides" {
  others: List<Rect> = [Rect(0, 0, 400, 56), Rect(170, 268, 60, 12), Rect(324, 296, 60, 32)]
  banner: List<Rect> = [Rect(16, 72, 600, 180)]
  slides = [-220, 70, 360].map(x => Rect(x, 72, 260, 180))
  layout = infer(others + each(banner, slides), Rect(0, 0, 400, 800), 0)
  expect layout.refit(320, 800)[..3]
    == [Rect(0, 0, 320, 56), Rect(130, 268, 60, 12), Rect(244, 296, 60, 32)]
  expect layout.refit(800, 800)[..3]
    == [Rect(0, 0, 800, 56), Rect(370, 268, 60, 12), Rect(724, 296, 60, 32)]
  expect anchors(layout, 3) == [:stretch, :center, :end]
}

test "a header refits between a sidebar and the edge that a banner crosses" {
  boxes = [Rect(0, 0, 80, 300), Rect(100, 0, 300, 40), Rect(100, 50, 500, 100)]
  expect across(infer(boxes, page, 0), 300) == [(0, 80), (100, 200), (100, 400)]
  expect across(infer(boxes, page, 0), 800) == [(0, 80), (100, 700), (100, 900)]

  mirrored = boxes.map(box => Rect { ..box, x: 400 - box.x - box.width })
  expect across(infer(mirrored, page, 0), 300) == [(220, 80), (0, 200), (-200, 400)]
  expect across(infer(mirrored, page, 0), 800) == [(720, 80), (0, 700), (-200, 900)]
}

test "indented content keeps to both of its sides, however far its banner runs" {
  boxes = [Rect(60, 0, 100, 30), Rect(330, 40, 60, 30), Rect(60, 80, each(341, 2000), 100)]
  expect across(infer(boxes, page, 0), 300)[..2] == [(60, 100), (230, 60)]
  expect across(infer(boxes, page, 0), 800)[..2] == [(60, 100), (730, 60)]
}

test "a narrow drawer's button follows the edge, however far the drawer runs" {
  width = each(101, 2000)
  expect across(infer([Rect(300, 0, 40, 30), Rect(300, 40, width, 200)], page, 0), 800)[0]
    == (700, 40)
  expect across(infer([Rect(60, 0, 40, 30), Rect(100 - width, 40, width, 200)], page, 0), 800)[0]
    == (60, 40)
}

test "a rigid header that fills the frame is centered above a banner" {
  boxes = [Rect(0, 0, 300, 40), Rect(100, 20, 300, 40), Rect(16, 70, 600, 100)]
  expect across(infer(boxes, page, 0), 800) == [(200, 300), (300, 300), (16, 1000)]
}

test "an overhang that can't shrink runs further past the edge that it crosses" {
  (left, right, moved) = each((16, 600, 0), (-200, 384, -100), (-100, 500, -50), (-200, 410, -100))
  width = right - left - 10
  boxes = [Rect(0, 0, 400, 40), Rect(left, 50, width, 60), Rect(left + 10, 90, width, 60)]
  expect across(infer(boxes, page, 0), 300)
    == [(0, 300), (left + moved, width), (left + 10 + moved, width)]
}

test "what's nested in a picture that bleeds over the edges is still refitted" {
  boxes = [Rect(-30, -30, 460, 360), Rect(0, 0, 400, 40)]
  expect across(infer(boxes, page, 0), 800) == [(-30, 860), (0, 800)]
}

// One box, a box with another inside, a rigid pair, some cards, or cards with rigid badges.
fn strip(edit rng: random.Rng, left: Int, right: Int, y: Int) -> List<Rect> {
  width = right - left
  step = (width + 8) / 3
  cards = [left, left + step, left + 2 * step].map(x => Rect(x, y, width - 2 * step, 100))
  match rng.below(5) {
    0 => [Rect(left, y, width, 100)]
    1 => [Rect(left, y, width, 100), Rect(left + 20, y + 20, width - 40, 60)]
    2 => [Rect(left, y, width - 10, 60), Rect(left + 10, y + 40, width - 10, 60)]
    3 => cards
    else => {
      cards.flat_map(card => {
        [Rect { ..card, width: card.width - 4 }, Rect(card.x + card.width - 8, y, 8, 8)]
      })
    }
  }
}

fn turned(rect: Rect, is_turned: Bool) -> Rect {
  if is_turned { transposed(rect) } else { rect }
}

test "beside an overhang, boxes refit just as they do beside a box that fits" (seed: u64) {
  var rng = random.new(seed)
  var others: List<Rect> = [Rect(0, 0, 400, 40)]
  for y in [56, 112, 168] {
    x = rng.below(200)
    others.push(
      Rect(x, y, if rng.below(3) == 0 { 400 - 2 * x } else { 1 + rng.below(400 - x) }, 40)
    )
  }

  (past_left, past_right, margin) = (-1 - rng.below(300), 401 + rng.below(300), rng.below(340))
  (left, right) = each((margin, past_right), (past_left, 400 - margin), (past_left, past_right))
  overhanging = strip(edit rng, left, right, 224)

  is_turned = each(false, true)
  frame = Rect(0, 0, 400, 400)
  layout = infer((others + overhanging).map(rect => turned(rect, is_turned)), frame, 0)
  plain = infer((others + [Rect(0, 224, 400, 100)]).map(rect => turned(rect, is_turned)), frame, 0)
  axis: Axis = if is_turned { :vertical } else { :horizontal }
  for box in 0..others.size {
    expect layout.nodes[layout.node_of_box[box]].along(axis).anchor
      == plain.nodes[plain.node_of_box[box]].along(axis).anchor
  }

  for size in [0, rng.below(400), 400 + rng.below(800)] {
    new_frame = turned(Rect(0, 0, size, 400), is_turned)
    expect layout.refit(new_frame.width, new_frame.height)[..others.size]
      == plain.refit(new_frame.width, new_frame.height)[..others.size]
  }
}

fn beside_feed(sidebar_height: Int) -> Layout {
  posts = [24, 200, 376, 552, 728].map(y => Rect(224, y, 552, 160))
  infer([Rect(0, 0, 200, sidebar_height)] + posts, Rect(0, 0, 800, 600), 2)
}

test "a sidebar that's about as high as the frame is tidied to it, beside a feed" {
  layout = beside_feed(each(599, 601, 602))
  (height, post_height) = each((600, 160), (400, 120), (1000, 240))
  rects = layout.refit(800, height)
  expect rects[0] == Rect(0, 0, 200, height)
  expect rects[1..].all(post => post.height == post_height)
}

test "a sidebar that's too high by more than the tolerance is an overhang" {
  expect beside_feed(603).refit(800, each(400, 600, 1000))[0] == Rect(0, 0, 200, 603)
}

test "a header that's one unit too wide is tidied to the frame, above a carousel" {
  cards = [16, 168, 320, 472].map(x => Rect(x, 72, 140, 180))
  layout = infer([Rect(0, 0, 377, 56), Rect(336, 16, 24, 24)] + cards, Rect(0, 0, 376, 812), 2)
  (icon, width) = (layout.tidied()[1], each(376, 768, 320))
  expect layout.refit(width, 812)[..2]
    == [Rect(0, 0, width, 56), Rect { ..icon, x: icon.x + width - 376 }]
}

// Cards with uneven gaps, which aren't a list, so the last may be cut from all the rest.
const uneven_cards: List<Rect> = [
  Rect(16, 60, 284, 100),
  Rect(310, 60, 130, 100),
  Rect(490, 60, 100, 100),
]

test "an edge that's within the tolerance of the frame's goes to it, whatever overhangs beside it" (
  seed: u64,
) {
  var rng = random.new(seed)
  tolerance = 1 + rng.below(4)
  off = List.filled_by(2, _ => rng.below(2 * tolerance + 1) - tolerance)
  (left, right) = [(off[0], 400 + off[1]), (off[0], 150), (250, 400 + off[1])][rng.below(3)]
  header = if rng.below(2) == 0 {
    [Rect(left, 0, right - left, 40), Rect(left + 10, 10, 20, 20)]
  } else {
    [Rect(left, 0, 50, 40), Rect(left + 60, 0, right - left - 60, 40)]
  }

  past = tolerance + 1 + rng.below(2) * rng.below(100)
  overhanging = each(
    strip(edit rng, 16, 400 + past, 60),
    strip(edit rng, -past, 384, 60),
    strip(edit rng, -past, 400 + past, 60),
    uneven_cards,
  )

  is_turned = each(false, true)
  drawn = (header + overhanging).map(rect => turned(rect, is_turned))
  frame = Rect(0, 0, 400, 400)
  layout = infer(drawn, frame, tolerance)

  // If the tree puts it before or after an overhang, it needn't keep to the edge in a refit.
  goes_with_overhang = may_cross_edge(layout, frame, is_turned).any(box => box < header.size)
  for size in [400, 320, 768].first_items(if goes_with_overhang { 1 } else { 3 }) {
    rects = layout.refit(size, size)
    hull = turned(rects[0].hull(rects[1]), is_turned)
    if left == off[0] { expect hull.x == 0 }
    if right == 400 + off[1] { expect hull.x + hull.width == size }
  }
}

test "a feed's own boxes aren't tidied to the edge that it runs past" {
  posts = [33, 209, 385, 561, 737].flat_map(y => [Rect(224, y, 40, 40), Rect(280, y, 496, 160)])
  boxes = [Rect(0, 0, 200, 600)] + posts
  expect infer(boxes, Rect(0, 0, 800, each(600, 720)), 2).tidied() == boxes
}
