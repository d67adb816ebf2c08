// The rules on hints, checked on random sketches with random hints.
import random
import sketchlayout { Axis, Hint, infer, infer_with_hints }

import ./support/checks { check_hints, check_refits }
import ./support/inputs { Sample, page }
import ./support/reading { parents_in }
import ./support/samples { extreme_rect, extremes, random_hint, random_sample }

test "hints are met, and the other rules still hold" (seed: u64) {
  var rng = random.new(seed)
  check_hints(random_sample(edit rng))
}

test "keeps and pins don't change the tree's shape" (seed: u64) {
  var rng = random.new(seed)
  sample = random_sample(edit rng)
  (layout, plain) = (sample.layout(), infer(sample.drawn, page, sample.tolerance))
  expect layout.nodes.map(node => (node.kind, node.children))
    == plain.nodes.map(node => (node.kind, node.children))
}

test "neither pins nor keeps on the other axis change how an axis is tidied" (seed: u64) {
  var rng = random.new(seed)
  (sample, axis) = (random_sample(edit rng), each(Axis.all))
  keeps = sample.hints.filter(hint => hint is :keep(_, dimension) and dimension.axis == axis)
  expect sample.layout().nodes.map(node => node.along(axis).span)
    == Sample { ..sample, hints: keeps }.layout().nodes.map(node => node.along(axis).span)
}

test "a keep changes nothing on the other axis" (seed: u64) {
  var rng = random.new(seed)
  (sample, axis) = (random_sample(edit rng), each(Axis.all))
  hints = sample.hints.filter(hint => not (hint is :keep(_, dimension) and dimension.axis != axis))
  expect sample.layout().nodes.map(node => node.along(axis))
    == Sample { ..sample, hints }.layout().nodes.map(node => node.along(axis))
}

test "a pin never stops its parent from growing" (seed: u64) {
  var rng = random.new(seed)
  sample = random_sample(edit rng)
  layout = sample.layout()
  parents = parents_in(layout)
  var outer = Sample { ..sample, hints: sample.hints.filter(hint => parents[hint.box()] is none) }

  // A nested box's keep can change how its parent is tidied.
  if outer.layout().tidied() != layout.tidied() {
    outer.hints += sample.hints.filter(hint => hint is :keep(_, _))
  }

  (rects, without) = (layout.refit(1009, 907), outer.layout().refit(1009, 907))
  for box, parent in parents { expect parent is not none or rects[box] == without[box] }
}

test "the rules hold with hints at the largest numbers" (seed: u64) {
  var rng = random.new(seed)
  rects = List.filled_by(7, _ => extreme_rect(edit rng))
  hints = List.filled_by(rng.below(12), _ => random_hint(edit rng, 6)) + [Hint.float(0)]
  layout = infer_with_hints(rects[1..], rects[0], extremes[rng.below(5)], hints)
  check_refits(layout, rects[1..], rects[0])
}

test "keeps that tidying would have met anyway change no tidied box" (seed: u64) {
  var rng = random.new(seed)
  sample = random_sample(edit rng)
  plain = infer(sample.drawn, page, sample.tolerance).tidied()
  hints = sample.hints.filter(hint => {
    hint is :keep(box, dimension)
      and plain[box].along(dimension.axis).size() == sample.drawn[box].along(dimension.axis).size()
  })

  expect Sample { ..sample, hints }.layout().tidied() == plain
}
