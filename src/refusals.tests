import random

import ./sketches { add_near }

test "it answers just as the solver would" (seed: u64, is_frame: Bool) {
  var rng = random.new(seed), solver = Solver(), margins = List<(Measure, Measure)>()

  // The frame's edges can't move, and its members needn't be inside it.
  first = add_near(edit solver, 0, if is_frame { 0 } else { 9 })
  last = add_near(edit solver, 50, if is_frame { 0 } else { 9 })
  for _ in 0..12 {
    start = add_near(edit solver, rng.below(11) - 5, 4)
    end = add_near(edit solver, rng.below(11) + 45, 4)
    if not is_frame {
      expect solver.keep_apart(first, start, 0) and solver.keep_apart(end, last, 0)
    }

    if rng.below(2) == 0 {
      solver.settle(Measure { from: start, to: end }, 45 + rng.below(11))
    }

    // It may be tied to a twin.
    if rng.below(4) == 0 and margins.last() is some((twin, _)) {
      _ = solver.fix(Measure { from: twin.to, to: start }, rng.below(2))
    }

    margins.push((Measure { from: first, to: start }, Measure { from: end, to: last }))
  }

  var refusals = Refusals(), plain = copy solver
  for _ in 0..100 {
    (before, after) = margins[rng.below(margins.size)]
    choices: List<List<Measure>> = [[before], [after], [before, after]]
    measures = choices[rng.below(3)]
    sides = Sides { start: measures.has(before), end: measures.has(after) }
    expect refusals.align(edit solver, before, after, sides) == plain.fix_all(measures, 0)
  }
}

test "members that are each a little longer are refused just until one is long enough" {
  var solver = Solver(), refusals = Refusals()
  (first, last) = (add_near(edit solver, 0, 500), add_near(edit solver, 1000, 500))
  expect solver.keep_apart(first, last, 1000)
  for length in 800..=1000 {
    (start, end) = (add_near(edit solver, 0, 500), add_near(edit solver, 1000, 500))
    expect solver.fix(Measure { from: start, to: end }, length)
    (before, after) = (Measure { from: first, to: start }, Measure { from: end, to: last })
    expect refusals.align(edit solver, before, after, Sides { start: true, end: true })
      == (length == 1000)
  }
}
