// What's true of the tree while it's being built.
part of building

// Whether a box's turn has come, because it's outermost or its parent has a branch.
spec fn is_due(sketch: Sketch, homes: [Int], box: Int) -> Bool {
  sketch.parents.get(box) is some(parent) and (parent == -1 or (homes.get(parent) else 0) > 0)
}

// A box that's due is waiting just once or has a branch, and any other has neither.
spec fn is_counted(sketch: Sketch, homes: [Int], pending: [(Int, List<Int>)]) -> Bool {
  every box: Int {
    pending.sum(entry => entry.1.count_of(box)) + Int((homes.get(box) else 0) > 0)
      == Int(is_due(sketch, homes, box))
  }
}

// When nothing is waiting, each box has a branch, since its parent has.
proof fn has_a_home(sketch: Sketch, homes: [Int], box: Int) {
  require 0 <= box < homes.size == sketch.drawn.size, is_counted(sketch, homes, [])
  decreases sketch.drawn.size - sketch.ranks[box]
  claim homes[box] > 0

  if sketch.parents[box] >= 0 { has_a_home(sketch, homes, sketch.parents[box]) }
}

// The parts that are still to be made into children of this branch, in their order.
spec fn owed_to(pending: [(Int, List<Int>)], id: Int) -> [List<Int>] {
  (parent, boxes) = pending.last() else return []
  rest = owed_to(pending[..pending.size - 1], id)
  if parent == id { [boxes] + rest } else { rest }
}

proof fn owes_nothing_to(pending: [(Int, List<Int>)], id: Int) {
  require every entry in pending { entry.0 != id }
  claim owed_to(pending, id).is_empty()
}

// Whether each branch has, or is still owed, the parts that it was divided into.
spec fn follows_plans(
  sketch: Sketch,
  branches: [Branch],
  plans: [[List<Int>]],
  pending: [(Int, List<Int>)],
) -> Bool {
  plans.size == branches.size and every id in 1..branches.size {
    divides(branches[id].kind, sketch, branches[id].boxes, plans[id])
      and plans[id] == parts_of(branches, branches[id]) + owed_to(pending, id)
  }
}
