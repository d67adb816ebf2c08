// The rules on hints, checked on random sketches with random hints.
import random
import sketchlayout {
  Axis, Dimension, Hint, Layout, Rect, Side, infer, infer_with_hints, max_magnitude,
}

import ./fitting { check_anchors }
import ./rules { check_refits, members_of, sloppy_page }
import ./samples { dashboard, jittered, page }

pub data Sample { drawn: List<Rect>, tolerance: Int, hints: List<Hint> }

pub fn Sample.layout(self) -> Layout { infer_with_hints(@drawn, page, @tolerance, @hints) }

// A bar with a title, and a box or two on one side of it or both.
fn bar(edit rng: random.Rng) -> List<Rect> {
  sides = [Rect(10, 8, 20, 24), Rect(36, 8, 30, 24), Rect(310, 8, 40, 24), Rect(356, 8, 34, 24)]
  sides.filter(_ => rng.below(3) > 0) + [Rect(0, 0, 400, 40), Rect(150, 8, 100, 24)]
}

// Boxes on a coarse grid, so that many of them line up.
fn blocks(edit rng: random.Rng) -> List<Rect> {
  List.filled_by(1 + rng.below(10), _ => {
    (width, height) = ([20, 40, 40, 90][rng.below(4)], [0, 20, 40, 40, 90][rng.below(5)])
    Rect(5 + 50 * rng.below(8), 5 + 50 * rng.below(6), width, height)
  })
}

// A sketch of any kind, which may run past the frame or be parked, with keeps and pins.
pub fn random_sample(edit rng: random.Rng) -> Sample {
  noise = rng.below(4)
  boxes = match rng.below(6) {
    0 => bar(edit rng)
    1 => jittered(dashboard(), noise, u64(rng.below(1000)))
    2 | 3 => blocks(edit rng)
    else => sloppy_page(edit rng, noise)
  }

  shift = List.filled_by(2, _ => if rng.below(4) == 0 { rng.below(400) - 200 } else { 0 })
  drawn = boxes.map(box => Rect { ..box, x: box.x + shift[0], y: box.y + shift[1] })
  most = [min(drawn.size, 4), drawn.size, 4 * drawn.size][rng.below(3)]
  hints = List.filled_by(rng.below(most + 1), _ => random_hint(edit rng, drawn.size))
  Sample { drawn, tolerance: rng.below(5), hints }
}

fn random_hint(edit rng: random.Rng, count: Int) -> Hint {
  box = rng.below(count)
  if rng.below(3) == 0 {
    :keep(box, Dimension.all[rng.below(2)])
  } else {
    :pin(box, Side.all[rng.below(4)])
  }
}

// Frames at or above the minimum size.
pub fn frames_for(layout: Layout) -> List<Rect> {
  (width, height) = layout.minimum_size()
  [(width, height), ((width + 400) / 2, (height + 300) / 2), (401, 301), (1009, 907)].map(
    size => Rect(0, 0, size.0, size.1)
  )
}

// The box that each box is nested in, if there is one.
pub fn parents_in(layout: Layout) -> List<Int?> {
  var parents = List<Int?>.filled(layout.node_of_box.size, none)
  for parent, id in layout.node_of_box {
    for box in layout.nodes[id].children.flat_map(child => members_of(layout, child)) {
      parents[box] = parent
    }
  }

  parents
}

// A box's distance from one side of its parent.
pub fn margin(rects: [Rect], frame: Rect, parents: [Int?], box: Int, side: Side) -> Int {
  (inner, outer) = (rects[box], parents[box].map(parent => rects[parent]) else frame)
  match side {
    :left => inner.x - outer.x
    :top => inner.y - outer.y
    :right => outer.x + outer.width - inner.x - inner.width
    :bottom => outer.y + outer.height - inner.y - inner.height
  }
}

pub fn without_dropped(sample: Sample, layout: Layout) -> Sample {
  positions = List.filled_by(sample.hints.size, at => at).filter(at => not layout.dropped.has(at))
  Sample { ..sample, hints: positions.map(at => sample.hints[at]) }
}

fn check_met(sample: Sample, layout: Layout, frame: Rect) {
  (tidied, rects) = (layout.tidied(), layout.refit(frame.width, frame.height))
  parents = parents_in(layout)
  for hint in without_dropped(sample, layout).hints {
    match hint {
      :keep(box, :width) => expect rects[box].width == sample.drawn[box].width
      :keep(box, :height) => expect rects[box].height == sample.drawn[box].height
      :pin(box, side) =>
        expect margin(rects, frame, parents, box, side) == margin(tidied, page, parents, box, side)
      :float(box) => expect layout.nodes[layout.node_of_box[box]].floats
    }
  }
}

pub fn check_hints(sample: Sample) {
  layout = sample.layout()
  check_refits(layout, sample.drawn, page)
  check_met(sample, layout, page)
  for frame in frames_for(layout) {
    check_met(sample, layout, frame)
    for axis in Axis.all { check_anchors(layout, frame, axis) }
  }
}

test "hints are met, and the other rules still hold" (seed: u64) {
  var rng = random.new(seed)
  check_hints(random_sample(edit rng))
}

test "keeps and pins don't change the tree's shape" (seed: u64) {
  var rng = random.new(seed)
  sample = random_sample(edit rng)
  (layout, plain) = (sample.layout(), infer(sample.drawn, page, sample.tolerance))
  expect layout.nodes.map(node => (node.kind, node.children))
    == plain.nodes.map(node => (node.kind, node.children))
}

test "neither pins nor keeps on the other axis change how an axis is tidied" (seed: u64) {
  var rng = random.new(seed)
  (sample, axis) = (random_sample(edit rng), each(Axis.all))
  keeps = sample.hints.filter(hint => hint is :keep(_, dimension) and dimension.axis == axis)
  expect sample.layout().nodes.map(node => node.along(axis).span)
    == Sample { ..sample, hints: keeps }.layout().nodes.map(node => node.along(axis).span)
}

test "a keep changes nothing on the other axis" (seed: u64) {
  var rng = random.new(seed)
  (sample, axis) = (random_sample(edit rng), each(Axis.all))
  hints = sample.hints.filter(hint => not (hint is :keep(_, dimension) and dimension.axis != axis))
  expect sample.layout().nodes.map(node => node.along(axis))
    == Sample { ..sample, hints }.layout().nodes.map(node => node.along(axis))
}

test "a pin never stops its parent from growing" (seed: u64) {
  var rng = random.new(seed)
  sample = random_sample(edit rng)
  layout = sample.layout()
  parents = parents_in(layout)
  var outer = Sample { ..sample, hints: sample.hints.filter(hint => parents[hint.box()] is none) }

  // A nested box's keep can change how its parent is tidied.
  if outer.layout().tidied() != layout.tidied() {
    outer.hints += sample.hints.filter(hint => hint is :keep(_, _))
  }

  (rects, without) = (layout.refit(1009, 907), outer.layout().refit(1009, 907))
  for box, parent in parents { expect parent is not none or rects[box] == without[box] }
}

test "the rules hold with hints at the largest numbers" (seed: u64) {
  var rng = random.new(seed)
  sizes = [0, 1, max_magnitude / 3, max_magnitude - 1, max_magnitude]
  rects = List.filled_by(7, _ => {
    (x, y) = (sizes[rng.below(5)] - sizes[rng.below(5)], sizes[rng.below(5)] - sizes[rng.below(5)])
    Rect(x, y, sizes[rng.below(5)], sizes[rng.below(5)])
  })

  hints = List.filled_by(rng.below(12), _ => random_hint(edit rng, 6)) + [Hint.float(0)]
  layout = infer_with_hints(rects[1..], rects[0], sizes[rng.below(5)], hints)
  check_refits(layout, rects[1..], rects[0])
}

test "keeps that tidying would have met anyway change no tidied box" (seed: u64) {
  var rng = random.new(seed)
  sample = random_sample(edit rng)
  plain = infer(sample.drawn, page, sample.tolerance).tidied()
  hints = sample.hints.filter(hint => {
    hint is :keep(box, dimension)
      and plain[box].along(dimension.axis).size() == sample.drawn[box].along(dimension.axis).size()
  })

  expect Sample { ..sample, hints }.layout().tidied() == plain
}
