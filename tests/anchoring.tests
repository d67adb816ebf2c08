import sketchlayout { Anchor, Rect, infer }

import ./support/inputs { page }
import ./support/samples { dashboard }

fn anchors(box: Rect) -> (Anchor, Anchor) {
  node = infer([box], page, 2).nodes[1]
  (node.horizontal.anchor, node.vertical.anchor)
}

expect anchors(Rect(10, 10, 50, 50)) == (:start, :start)
expect anchors(Rect(340, 240, 50, 50)) == (:end, :end)
expect anchors(Rect(151, 99, 100, 100)) == (:center, :center)
expect anchors(Rect(0, 260, 400, 40)) == (:stretch, :end)
expect anchors(Rect(60, 10, 280, 270)) == (:stretch, :stretch)
expect anchors(Rect(-30, -30, 460, 100)) == (:stretch, :start)

test "a rigid group that fills the frame is centered, since it can't stretch" {
  layout = infer([Rect(0, 0, 300, 200), Rect(100, 100, 300, 200)], page, 2)
  expect layout.outline() == """
    frame 400x300
      rigid 400x300 (center, center)
        box 0 300x200 (fixed, fixed)
        box 1 300x200 (fixed, fixed)

    """
}

test "gaps that can't be evened out within the tolerance aren't called equal" {
  lines = [10, 20, 30, 40, 50, 62, 74, 86, 98].map(y => Rect(20, y, 100, 1))
  expect infer(lines, page, 1).nodes[1].vertical.gap is none
  expect infer(lines, page, 1).outline().contains("gap uneven")
  expect infer(lines, page, 2).nodes[1].vertical.gap == 10
}

test "a dashboard is read as a person would read it" {
  cards = [6, 9, 12, 15, 18, 21].map(card => """
            box {card} 96x114 (stretch, stretch)
              column 80x98 (stretch, stretch) gap 8
                box {card + 1} 80x72 (stretch, stretch)
                box {card + 2} 50x18 (start, fixed)

    """)

  expect infer(dashboard(), page, 1).outline() == """
    frame 400x300
      column 400x300 (stretch, stretch) gap 12
        box 0 400x48 (stretch, fixed)
          row 376x24 (stretch, center) gap 228 spreading
            box 1 60x24 (fixed, stretch)
            row 88x24 (fixed, stretch) gap 8
              box 3 24x24 (stretch, stretch)
              box 4 24x24 (stretch, stretch)
              box 5 24x24 (stretch, stretch)
        row 400x240 (stretch, stretch) gap 12
          box 2 76x240 (fixed, stretch)
          grid 312x240 (stretch, stretch) 3 columns, gaps 12 and 12
    {cards.join("")}
    """
}

test "a box stretches from within a tenth of both sides, and no further" {
  expect anchors(Rect(10, 10, 350, 50)).0 == :stretch
  expect anchors(Rect(10, 10, 349, 50)).0 == :start
}

test "a centered box stretches if it fills two thirds of its room, and no less" {
  expect anchors(Rect(10, 50, 50, 200)).1 == :stretch
  expect anchors(Rect(10, 51, 50, 198)).1 == :center
}

test "gaps spread if they make up a quarter of their group, and no less" {
  (gap, spreads) = each((100, true), (99, false))
  layout = infer([Rect(0, 0, 150, 50), Rect(150 + gap, 0, 250 - gap, 50)], page, 0)
  expect layout.nodes[1].horizontal.spreads == spreads
}
