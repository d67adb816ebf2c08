// Anchors a tree on one axis as its hints ask.
import ./anchoring { are_anchored }
import ./geometry { Axis, Span }
import ./hints { Hint, Wish }
import ./nodes { Placement }
import ./pinning
import ./tree { Branch, is_tree, is_true_of }

// Returns a placement for each branch.
pub fn place_all(
  branches: [Branch],
  spans: [Span],
  axis: Axis,
  tolerance: Int,
  hints: [Hint],
  node_of_box: [Int],
) -> List<Placement> {
  proved require is_tree(branches), is_true_of(branches, spans, axis)
  claim are_anchored(result, branches, spans, axis)

  var wishes = List.filled(branches.size, Wish {})
  for hint in hints {
    if hint is :keep(box, dimension) and dimension.axis == axis {
      wishes[node_of_box[box]].is_kept = true
    }
  }

  usual = anchoring.place_all(branches, spans, axis, tolerance, wishes)
  if not hints.any(hint => hint is :pin(_, side) and side.axis == axis) { return usual }

  for hint in hints {
    :pin(box, side) = hint else continue
    if side.axis != axis { continue }
    edit pins = wishes[node_of_box[box]].pins
    if side.is_start { pins.start = true } else { pins.end = true }
  }

  anchoring.place_all(branches, spans, axis, tolerance, pinning.plan(branches, usual, wishes))
}
