// Anchors a tree on one axis as its hints ask.
import ./anchoring { are_anchored }
import ./geometry { Axis, Span, end_of, length_of, start_of }
import ./hints { Hint, Wish }
import ./motion
import ./nesting { Sketch }
import ./nodes { Placement }
import ./pinning
import ./tree { Branch, is_tree, is_true_of }

// Returns a placement for each branch, and the positions of the hints that are dropped.
pub fn place_all(
  sketch: Sketch,
  branches: [Branch],
  spans: [Span],
  axis: Axis,
  hints: [Hint],
  node_of_box: [Int],
) -> (List<Placement>, List<Int>) {
  proved require is_tree(branches), is_true_of(branches, spans, axis)
  claim are_anchored(result.0, branches, spans, axis)
  claim every at in result.1 { hints.get(at) is some(:keep(_, _) | :pin(_, _)) }
  claim every at, hint in hints {
    if hint is :keep(box, dimension) and dimension.axis == axis and not result.1.has(at) {
      sketch.drawn.get(box) is some(drawn)
        and node_of_box.get(box) is some(id)
        and spans.get(id) is some(span)
        and length_of(span) == end_of(drawn, axis) - start_of(drawn, axis)
    }
  }

  var wishes = List.filled(branches.size, Wish {}), dropped = List<Int>()
  for at, hint in hints {
    :keep(box, dimension) = hint else continue
    if dimension.axis != axis { continue }

    // Tidying has given the box its drawn length, unless it couldn't.
    id = node_of_box[box]
    if spans[id].size() == sketch.drawn[box].along(axis).size() {
      wishes[id].is_kept = true
    } else {
      dropped.push(at)
    }
  }

  tolerance = sketch.tolerance
  usual = anchoring.place_all(branches, spans, axis, tolerance, wishes)
  if not hints.any(hint => hint is :pin(_, side) and side.axis == axis) { return (usual, dropped) }

  parents = tree.parents_of(branches)
  var end_pins = List<(Int, Int)>()
  for at, hint in hints {
    invariant every pin in end_pins { is_pin(hints, pin.0) }

    :pin(box, side) = hint else continue
    if side.axis != axis { continue }

    // A parked box keeps to its own edge without a pin, and can't keep to the other.
    id = node_of_box[box]
    area = branches[id].zone.area
    if axis is :horizontal and area is not :page and parents[id] == 0 {
      if side.is_start != (area is :left) { dropped.push(at) }
    } else if side.is_start {
      wishes[id].pins.start = true
    } else {
      end_pins.push((at, id))
    }
  }

  refused = pinning.find_unmet(branches, usual, wishes, end_pins.map(((_, id)) => id))
  unmet = end_pins.filter(((_, id)) => refused.has(id))
  for (_, id) in end_pins { wishes[id].pins.end = not refused.has(id) }
  wishes = pinning.plan(branches, usual, wishes)
  pinned = anchoring.place_all(branches, spans, axis, tolerance, wishes)

  // A parent that never grows meets any pins, so long as it doesn't shrink either.
  motions = motion.find(pinned)
  spec dropped_keeps = dropped
  for (at, id) in unmet {
    // Without this invariant, the proof is slow.
    invariant every keep in dropped_keeps { dropped.has(keep) }

    if motions[parents[id]].grows {
      dropped.push(at)
    } else {
      wishes[parents[id]].never_shrinks = true
    }
  }

  if not wishes.any(wish => wish.never_shrinks) { return (pinned, dropped) }
  (anchoring.place_all(branches, spans, axis, tolerance, wishes), dropped)
}

spec fn is_pin(hints: [Hint], at: Int) -> Bool { hints.get(at) is some(:pin(_, _)) }
