import random
import sketchlayout { Hint, Layout, Rect, infer, infer_with_hints }

import ./support/checks { check_hints }
import ./support/inputs { Sample, page }
import ./support/reading { frames_for }
import ./support/samples { random_sample }

test "a floating button doesn't freeze the rows under it" {
  rows = List.filled_by(8, at => Rect(16, 72 + 88 * at, 343, 80))
  boxes = [Rect(0, 0, 375, 56)] + rows + [Rect(303, 660, 56, 56), Rect(319, 676, 24, 24)]
  phone = Rect(0, 0, 375, 812)
  layout = infer_with_hints(boxes, phone, 2, [:float(9), :float(10)])
  expect not layout.nodes.any(node => node.kind is :rigid)
  expect layout.nodes[0].children.map(id => layout.nodes[id].floats) == [false, true]
  expect layout.nodes[0].children[1] == layout.node_of_box[9]
  expect layout.outline().ends_with("""
      floating box 9 56x56 (end, end)
        box 10 24x24 (center, center)

    """)

  rects = layout.refit(768, 812)
  expect rects[1..9] == rows.map(row => Rect { ..row, width: 736 })
  expect rects[9..] == [Rect(696, 660, 56, 56), Rect(712, 676, 24, 24)]
  expect layout.minimum_size() == (33, 125)
  expect infer(boxes, phone, 2).refit(768, 812)[7..9]
    == rows[6..].map(row => Rect { ..row, x: 212 })
}

test "a banner in one sketch doesn't stop a drawer in the other from being parked" {
  boxes = [Rect(-20, 0, 420, 40), Rect(-280, 0, 280, 300), Rect(10, 50, 380, 200)]
  floating: List<Int> = each([0], [1, 2])
  layout = infer_with_hints(boxes, page, 2, floating.map(box => Hint.float(box)))
  expect layout.refit(800, 300) == [Rect(-20, 0, 820, 40), boxes[1], Rect(10, 50, 780, 200)]
}

fn renumbered(hints: [Hint], positions: [Int]) -> List<Hint> {
  hints.map(hint => match hint {
    :keep(box, dimension) => Hint.keep(positions[box], dimension)
    :pin(box, side) => Hint.pin(positions[box], side)
    :float(box) => Hint.float(positions[box])
  })
}

// The lines of an outline below the frame's, without the boxes' numbers.
fn shape(layout: Layout) -> List<Text> {
  layout.outline().replace("floating ", "").lines()[1..].map(line => {
    (before, after) = line.cut_text("box ")
    "{before}{after?.cut(' ').1 else ""}"
  })
}

test "each of two sketches is laid out as if the other weren't there" (seed: u64) {
  var rng = random.new(seed)
  under = random_sample(edit rng)
  over = Sample { ..random_sample(edit rng), tolerance: under.tolerance }

  // The two are mixed at random, each in its own order.
  var order = List.filled_by(under.drawn.size + over.drawn.size, at => at)
  rng.shuffle(edit order)
  (lower, upper) = (order[..under.drawn.size].sorted(), order[under.drawn.size..].sorted())
  (positions, boxes) = (lower + upper, under.drawn + over.drawn)
  var drawn = copy boxes
  for at, position in positions { drawn[position] = boxes[at] }
  hints = renumbered(under.hints, lower)
    + renumbered(over.hints, upper)
    + upper.map(box => Hint.float(box))
  sample = Sample { drawn, tolerance: under.tolerance, hints }
  check_hints(sample)

  (both, first, second) = (sample.layout(), under.layout(), over.layout())
  expect shape(both) == shape(first) + shape(second)
  for id, node in both.nodes { expect node.floats == (id >= first.nodes.size) }

  (a, b) = (first.minimum_size(), second.minimum_size())
  expect both.minimum_size() == (max(a.0, b.0), max(a.1, b.1))
  for Rect { width, height, .. } in frames_for(both) + [page] {
    rects = both.refit(width, height)
    expect positions.map(box => rects[box])
      == first.refit(width, height) + second.refit(width, height)
  }
}
