import random
import sketchlayout { Hint, Layout, Rect, Side, infer_with_hints }

import ./support/inputs { Sample, page }
import ./support/reading { across, members_of, met, parents_in }
import ./support/samples { random_sample, row_of, stiff_sample, strip, without_dropped }

const cards = row_of([(20, 112), (144, 112), (268, 112)])
const kept: List<Hint> = [:keep(0, :width), :keep(1, :width), :keep(2, :width)]

test "a right pin is dropped if cards would cross" {
  layout = infer_with_hints(cards, strip, 2, [:pin(0, :right), :pin(2, :left)])
  expect layout.dropped == [0]
  expect layout.refit(700, 100) == cards[..2] + [Rect(268, 20, 412, 60)]
}

test "a right pin is dropped if gaps would differ" {
  layout = infer_with_hints(cards, strip, 2, kept + [:pin(1, :left), :pin(2, :right)])
  expect layout.dropped == [4]
  expect layout.refit(700, 100) == cards
}

test "a right pin is dropped if gaps can't share an odd unit" {
  layout = infer_with_hints(cards, strip, 2, kept + [:pin(0, :left), :pin(2, :right)])
  expect layout.dropped == [4]
  expect layout.refit(each(700, 701), 100) == row_of([(20, 112), (294, 112), (568, 112)])
}

test "a rigid group is pinned to one side at most" {
  (boxes, frame) = ([Rect(20, 20, 100, 60), Rect(80, 50, 100, 60)], Rect(0, 0, 400, 200))
  right = infer_with_hints(boxes, frame, 2, [:pin(1, :right)])
  expect right.dropped == []
  expect right.refit(700, 200) == boxes.map(box => Rect { ..box, x: box.x + 300 })

  both = infer_with_hints(boxes, frame, 2, [:pin(1, :right), :pin(0, :left)])
  expect both.dropped == [0]
  expect both.refit(700, 200) == boxes
}

test "uneven gaps take the room between two pins" {
  lines = [10, 20, 30, 40, 50, 62, 74, 86, 98].map(y => Rect(20, y, 100, 1))
  hints = [2, 3, 4].map(box => Hint.keep(box, :height)) + [:pin(2, :top), :pin(4, :bottom)]
  layout = infer_with_hints(lines, page, 1, hints)
  expect layout.nodes[1].vertical.gap is none and layout.dropped == []

  (tidied, rects) = (layout.tidied(), layout.refit(400, 401))
  expect List.filled_by(9, box => rects[box].y - tidied[box].y)
    == [0, 0, 0, 51, 101, 101, 101, 101, 101]
}

test "a parked box is only pinned to its own edge, but what's in it is pinned to any side" {
  (x, dropped) = each((-200, 1), (400, 0))
  boxes = [Rect(x, 10, 200, 100), Rect(x + 10, 20, 180, 40), page]
  hints = [0, 1].flat_map(box => Side.all.map(side => Hint.pin(box, side)))
  layout = infer_with_hints(boxes, page, 2, hints)
  expect layout.dropped == [dropped]

  moved = if x < 0 { x } else { 700 }
  expect layout.refit(700, 400)[..2] == [Rect(moved, 10, 200, 200), Rect(moved + 10, 20, 180, 140)]
}

test "a pin is dropped if its box is all that holds a gap that a left pin keeps" {
  (sidebar, banner) = (Rect(0, 0, 80, 300), Rect(100, 0, 300, 40))
  boxes = [sidebar, banner, Rect(120, 50, 60, 40), Rect(300, 100, 60, 40)]
  layout = infer_with_hints(boxes, page, 2, [
    :keep(1, :width),
    :pin(1, :right),
    :pin(2, :left),
    :pin(3, :right),
  ])
  expect layout.dropped == [1]
  expect layout.refit(500, 300) == boxes[..3] + [Rect(400, 100, 60, 40)]
}

test "a column's widest box needn't follow its end if there's no gap there, or a header does" {
  form: List<Rect> = [Rect(0, 100, 300, 40), Rect(20, 150, 60, 40)]
  others: List<Rect> = each([], [Rect(0, 0, 300, 40), Rect(320, 0, 80, 300)])
  layout =
    infer_with_hints(form + others, page, 2, [:keep(0, :width), :pin(0, :left), :pin(1, :right)])
  expect layout.dropped == []
  expect layout.refit(500, 300)[..2] == [form[0], Rect(120, 150, 60, 40)]
}

test "no pin is dropped in a parent that never grows" {
  boxes = [Rect(10, 10, 100, 80), Rect(20, 20, 60, 40)]
  hints: List<Hint> = [:keep(1, :width), :pin(1, :left), :pin(1, :right)]
  expect across(met(boxes, strip, hints), each(0, 700)) == [(10, 100), (20, 60)]

  stretched = infer_with_hints(boxes, strip, 2, hints + [:pin(0, :left), :pin(0, :right)])
  expect stretched.dropped == [2]
  expect stretched.refit(700, 100) == [Rect(10, 10, 400, 80), boxes[1]]
}

test "a pin that can be met isn't dropped along with one that can't" {
  boxes = [
    Rect(0, 0, 600, 126),
    Rect(93, 134, 187, 57),
    Rect(320, 138, 280, 55),
    Rect(2, 202, 598, 198),
  ]
  hints: List<Hint> = [
    :pin(0, :top),
    :pin(2, :bottom),
    :keep(1, :height),
    :keep(0, :height),
    :pin(1, :bottom),
  ]
  frame = Rect(0, 0, 600, 400)
  layout = infer_with_hints(boxes, frame, 2, hints)
  expect layout.dropped == [4]
  expect layout.refit(1200, 800)[2] == Rect(920, 138, 280, 456)
  expect layout.nodes == infer_with_hints(boxes, frame, 2, hints[..4]).nodes
}

test "a pin that holds isn't listed along with one that's dropped" {
  boxes = [(16, 80), (112, 80), (208, 32), (244, 32)].map(((x, width)) => Rect(x, 12, width, 32))
  hints = kept + [:keep(3, :width), :pin(0, :left), :pin(2, :right), :pin(3, :right)]
  frame = Rect(0, 0, 292, 56)
  layout = infer_with_hints(boxes, frame, 2, hints)
  expect layout.dropped == [5]
  expect layout.refit(600, 56)[3].x == 552
  expect layout.nodes == infer_with_hints(boxes, frame, 2, hints[..5] + hints[6..]).nodes
}

// Whether a box is outermost, and all that's in its child of the frame is centered past one edge.
fn is_parked(layout: Layout, drawn: [Rect], box: Int, side: Side) -> Bool {
  layout.nodes[0].children.map(child => members_of(layout, child)).any(members => {
    middles = members.map(member => 2 * drawn[member].x + drawn[member].width)
    members.has(box)
      and middles.all(middle => if side is :left { middle < 0 } else { middle > 800 })
  })
}

test "a pin is only dropped on a parked box, or for an opposite one in the same parent" (
  seed: u64,
) {
  var rng = random.new(seed)
  sample = random_sample(edit rng)
  layout = sample.layout()
  expect layout.dropped == Set.of(layout.dropped).keys().sorted()

  parents = parents_in(layout)
  for at in layout.dropped {
    if sample.hints[at] is :keep(_, _) { continue }  // See leeway.tests.
    :pin(box, side) = sample.hints[at] else panic("a float is never dropped")
    beside = sample.hints.filter_map(hint => {
      if hint is :pin(other, its_side) and parents[other] == parents[box] { its_side } else { none }
    })

    expect match side {
      :left => is_parked(layout, sample.drawn, box, :right)
      :right => beside.has(:left) or is_parked(layout, sample.drawn, box, :left)
      :top => false
      :bottom => beside.has(:top)
    }
  }
}

test "a layout is as if its dropped hints hadn't been given" (seed: u64) {
  var rng = random.new(seed)
  sample = random_sample(edit rng)
  layout = sample.layout()
  again = without_dropped(sample, layout).layout()
  expect again.dropped == [] and again.nodes == layout.nodes
}

// Puts a few of the dropped hints back, one at a time.
fn check_dropped_alone(sample: Sample, edit rng: random.Rng) {
  layout = sample.layout()
  met = without_dropped(sample, layout)
  expect met.layout().dropped == []

  var dropped = copy layout.dropped
  rng.shuffle(edit dropped)
  for at in dropped.first_items(8) {
    again = Sample { ..met, hints: [sample.hints[at]] + met.hints }
    expect again.layout().dropped == [0]
  }
}

test "a hint is only dropped if it would be with the other dropped hints left out" (seed: u64) {
  var rng = random.new(seed)
  samples = [random_sample(edit rng)] + List.filled_by(4, _ => stiff_sample(edit rng))
  for sample in samples { check_dropped_alone(sample, edit rng) }
}

test "repeating hints or changing their order changes nothing" (seed: u64) {
  var rng = random.new(seed)
  sample = random_sample(edit rng)
  var hints = sample.hints + sample.hints.filter(_ => rng.below(2) == 0)
  rng.shuffle(edit hints)

  (layout, other) = (sample.layout(), Sample { ..sample, hints }.layout())
  expect other.nodes == layout.nodes
  dropped = layout.dropped.map(at => sample.hints[at])
  expect other.dropped.map(at => hints[at]) == hints.filter(hint => dropped.has(hint))
}
