import random

import ./sketches { add_near }

test "edges with no rules stay where they were drawn" {
  var solver = Solver()
  for drawn in [7, -3] { _ = add_near(edit solver, drawn, 5) }
  expect solver.finish() == [0, 7, -3]
}

test "edges that are tied go where most of them were drawn" {
  var solver = Solver()
  edges = [10, 12, 12].map(drawn => add_near(edit solver, drawn, 3))
  expect edges.all(to => solver.fix(Measure { from: edges[0], to }, 0))
  expect solver.finish() == [0, 12, 12, 12]
}

test "steps that are alike aren't made equal if the drift would be too large" {
  var solver = Solver()
  edges = [0, 10, 20, 30, 40, 52, 64, 76, 88].map(drawn => add_near(edit solver, drawn, 1))
  steps = List.filled_by(8, i => Measure { from: edges[i], to: edges[i + 1] })
  expect not solver.equalize(steps, 10)
  expect solver.equalize(steps[..4], 10)
}

test "a distant length is found in a few trials, however fine the unit" {
  var solver = Solver()
  from = add_near(edit solver, 0, 1_000_000_000)
  to = add_near(edit solver, 5_000_000_000, 1_000_000_000)
  solver.settle(Measure { from, to }, 0)
  expect solver.finish() == [0, 1_000_000_000, 4_000_000_000]
}

test "a long chain gets the nearest length that it can have" (seed: u64) {
  var rng = random.new(seed), solver = Solver()
  edges = List.filled_by(60, at => add_near(edit solver, 100_000 * at + rng.below(2000), 5000))
  steps = List.filled_by(59, at => Measure { from: edges[at], to: edges[at + 1] })
  side = each(-1, 1)
  var before = copy solver
  expect solver.equalize(steps, 100_000 + side * (500 + rng.below(20_000)))
  expect not before.fix_all(steps, solver.length_now(steps[0]) + side)
}

type Pick = Int where 1 <= it <= 4
type Length = Int where -6 <= it <= 6
type Pairs = List<(Pick, Pick)> where 1 <= it.size <= 3
type Rule = apart(Pick, Pick, Length) | exactly(Pick, Pick, Length) | equal(Pairs, Length)

// The model lists every placement of four edges that the rules so far allow.
test "it agrees with trying every placement" (rules: List<Rule>) {
  var solver = Solver(), allowed: List<List<Int>> = [[0]]
  for drawn in [0, 2, 3, 6] {
    _ = add_near(edit solver, drawn, 2)
    allowed = allowed.flat_map(places => [-2, -1, 0, 1, 2].map(shift => places + [drawn + shift]))
  }

  for rule in rules {
    var left = List<List<Int>>()
    match rule {
      :apart(from, to, distance) => {
        left = allowed.filter(places => places[to] - places[from] >= distance)
        expect solver.keep_apart(from, to, distance) == not left.is_empty()
      }
      :exactly(from, to, length) => {
        left = allowed.filter(places => places[to] - places[from] == length)
        expect solver.fix(Measure { from, to }, length) == not left.is_empty()
      }
      :equal(pairs, preferred) => {
        (a, b) = pairs[0]
        equal = allowed.filter(places => {
          pairs.all(((from, to)) => places[to] - places[from] == places[b] - places[a])
        })

        miss = equal.map(places => (places[b] - places[a] - preferred).abs()).min()
        left = equal.filter(places => (places[b] - places[a] - preferred).abs() == miss)
        measures = pairs.map(((from, to)) => Measure { from, to })
        expect solver.equalize(measures, preferred) == not left.is_empty()
      }
    }

    if not left.is_empty() { allowed = left }
  }

  expect allowed.has(solver.finish())
}
