// Builds the tree from the frame down, dividing each branch as cutting.stet says.
part proofs/building

import ./cutting { Division, Patterns, divide }
import ./nesting { Sketch, Zone }
import ./tree { Branch, divides, is_built_from, is_tree, parts_of }

// Returns the branches in reading order, with the frame first and each parent before its children.
// It keeps its own stack, since a sketch can be nested deeper than calls can.
pub fn build(sketch: Sketch) -> List<Branch> {
  claim is_built_from(result, sketch)
  claim terminates

  patterns = Patterns(sketch)
  var branches: List<Branch> = [Branch { kind: :frame }]
  var pending = List<(Int, List<Int>)>()
  spec var homes = sketch.drawn.map(_ => 0)
  spec var plans: [[List<Int>]] = [[]]
  for at, zone in reverse Zone.all {
    // Without this invariant, the proof is slow.
    invariant every box: Int {
      pending.sum(entry => entry.1.count_of(box))
        == Int(sketch.parents.get(box) == -1 and Int(sketch.zones[box]) >= at)
    }

    boxes = sketch.outermost_in(zone)
    if not boxes.is_empty() { pending.push((0, boxes)) }
  }

  spec var queued = pending
  while pending.pop() is some((parent, boxes)) {
    decreases (homes.count(home => home == 0), pending.sum(entry => 2 * entry.1.size - 1))
    invariant is_tree(branches),
      every entry in pending { 0 <= entry.0 < branches.size and not entry.1.is_empty() }
    invariant queued == pending, follows_plans(sketch, branches, plans, pending)
    invariant homes.size == sketch.drawn.size and is_counted(sketch, homes, pending)
    invariant every box, home in homes {
      home == 0 or (0 < home < branches.size and branches[home].kind == :box(box))
    }

    invariant every id, branch in branches {
      if branch.kind is :box(box) { id > 0 and homes.get(box) == id }
    }

    invariant every id: Int {
      branches.sum(branch => branch.children.count_of(id))
        == if 1 <= id < branches.size { 1 } else { 0 }
    }

    Division { kind, parts, has_title, .. } = divide(sketch, patterns, boxes)
    id = branches.size
    spec earlier = branches
    branches[parent].children.push(id)
    branches.push(Branch {
      kind,
      zone: sketch.zones[boxes[0]],
      has_title,
      boxes: proof_only(boxes),
    })

    spec waiting = pending
    proof owes_nothing_to(waiting, id)
    for at, part in reverse parts {
      invariant every entry in pending { 0 <= entry.0 <= id and not entry.1.is_empty() }
      invariant every other in 0..=id {
        owed_to(pending, other) == if other == id { parts[at..] } else { owed_to(waiting, other) }
      }

      invariant pending.sum(entry => 2 * entry.1.size - 1)
        == waiting.sum(entry => 2 * entry.1.size - 1)
          + 2 * parts[at..].sum(each => each.size)
          - (parts.size - at)
      invariant every box: Int {
        pending.sum(entry => entry.1.count_of(box))
          == waiting.sum(entry => entry.1.count_of(box))
            + parts[at..].sum(each => each.count_of(box))
      }

      pending.push((id, part))
    }

    prove every other in 0..id {
      owed_to(queued, other)
        == (if other == parent { [boxes] } else { [] }) + owed_to(pending, other)
    }

    prove every other in 0..id {
      parts_of(branches, branches[other])
        == parts_of(earlier, earlier[other]) + if other == parent { [boxes] } else { [] }
    }

    spec plans = plans + [parts]
    spec queued = pending
    prove if kind is :box(box) { homes[box] == 0 } by {
      prove waiting.sum(entry => entry.1.count_of(boxes[0])) >= 0
    }

    spec homes = if kind is :box(box) { homes.with_item_at(box, id) } else { homes }
  }

  prove every box in 0..homes.size { homes[box] > 0 } by { has_a_home(sketch, homes, box) }
  prove every box in 0..homes.size { branches[homes[box]].kind == :box(box) }

  branches
}
