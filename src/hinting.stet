// Anchors a tree on one axis as its hints ask.
import ./anchoring { are_anchored }
import ./geometry { Axis, Span, end_of, length_of, start_of }
import ./hints { Hint, Wish }
import ./motion
import ./nesting { Sketch }
import ./nodes { Placement }
import ./pinning
import ./tree { Branch, is_tree, is_true_of }

// Returns a placement for each branch, and the positions of the hints that are dropped.
pub fn place_all(
  sketch: Sketch,
  branches: [Branch],
  spans: [Span],
  axis: Axis,
  hints: [Hint],
  node_of_box: [Int],
) -> (List<Placement>, List<Int>) {
  proved require is_tree(branches), is_true_of(branches, spans, axis)
  claim are_anchored(result.0, branches, spans, axis)
  claim every at in result.1 { hints.get(at) is some(:keep(_, _) | :pin(_, _)) }
  claim are_kept_or_dropped(sketch, spans, axis, hints, node_of_box, result.1)

  (kept, dropped_keeps) = judge_keeps(sketch, spans, axis, hints, node_of_box)
  (pins, dropped_parked) = find_pins(branches, axis, hints, node_of_box)
  dropped = dropped_keeps + dropped_parked

  // Pins are worked out against what the tree would do without them.
  usual = anchoring.place_all(branches, spans, axis, sketch.tolerance, kept)
  if pins.is_empty() { return (usual, dropped) }

  (wishes, unmet) = admit_pins(branches, usual, kept, pins)
  (pinned, lost) = place_pinned(branches, spans, axis, sketch.tolerance, wishes, unmet)
  (pinned, dropped + lost.map(pin => pin.at))
}

// Returns a wish for each branch, with no pins yet, and the positions of the keeps that are
// dropped.
fn judge_keeps(
  sketch: Sketch,
  spans: [Span],
  axis: Axis,
  hints: [Hint],
  node_of_box: [Int],
) -> (List<Wish>, List<Int>) {
  claim every at in result.1 { hints.get(at) is some(:keep(_, _)) }
  claim are_kept_or_dropped(sketch, spans, axis, hints, node_of_box, result.1)

  var wishes = List.filled(spans.size, Wish {}), dropped = List<Int>()
  for at, hint in hints {
    :keep(box, dimension) = hint else continue
    if dimension.axis != axis { continue }

    // Tidying has given the box its drawn length, unless it couldn't.
    id = node_of_box[box]
    if spans[id].size() == sketch.drawn[box].along(axis).size() {
      wishes[id].is_kept = true
    } else {
      dropped.push(at)
    }
  }

  (wishes, dropped)
}

// A pin's position in the hints, and the branches of its box and of that box's parent.
data Pin { at: Int, id: Int, parent: Int, is_start: Bool }

// Returns the pins on this axis that the anchors have to meet, and the positions of those that a
// parked box loses. It keeps to its own edge without a pin, and can't keep to the other.
fn find_pins(
  branches: [Branch],
  axis: Axis,
  hints: [Hint],
  node_of_box: [Int],
) -> (List<Pin>, List<Int>) {
  claim every pin in result.0 { is_pin(hints, pin.at) }
  claim every at in result.1 { is_pin(hints, at) }

  if not hints.any(hint => hint is :pin(_, side) and side.axis == axis) { return ([], []) }

  parents = tree.parents_of(branches)
  var pins = List<Pin>(), dropped = List<Int>()
  for at, hint in hints {
    :pin(box, side) = hint else continue
    if side.axis != axis { continue }

    id = node_of_box[box]
    area = branches[id].zone.area
    is_parked = axis is :horizontal and area is not :page and parents[id] == 0
    if not is_parked {
      pins.push(Pin { at, id, parent: parents[id], is_start: side.is_start })
    } else if side.is_start != (area is :left) {
      dropped.push(at)
    }
  }

  (pins, dropped)
}

// Adds every start pin to the wishes, and then each end pin that could be met in a parent that
// grows. Returns what all those ask of each branch, and the end pins that were left out.
fn admit_pins(
  branches: [Branch],
  usual: [Placement],
  take wishes: List<Wish>,
  pins: [Pin],
) -> (List<Wish>, List<Pin>) {
  claim every pin in result.1 { pins.has(pin) }

  for pin in pins {
    if pin.is_start { wishes[pin.id].pins.start = true }
  }

  end_pins = pins.filter(pin => not pin.is_start)
  refused = pinning.find_unmet(branches, usual, wishes, end_pins.map(pin => pin.id))
  for pin in end_pins { wishes[pin.id].pins.end = not refused.has(pin.id) }
  (pinning.plan(branches, usual, wishes), end_pins.filter(pin => refused.has(pin.id)))
}

// Anchors the tree, and returns those of the unmet pins that have to be dropped. A parent that
// turns out never to grow meets any pins, so long as it doesn't shrink either, which takes another
// pass.
fn place_pinned(
  branches: [Branch],
  spans: [Span],
  axis: Axis,
  tolerance: Int,
  take wishes: List<Wish>,
  unmet: [Pin],
) -> (List<Placement>, List<Pin>) {
  proved require is_tree(branches), is_true_of(branches, spans, axis)
  claim are_anchored(result.0, branches, spans, axis)
  claim every pin in result.1 { unmet.has(pin) }

  pinned = anchoring.place_all(branches, spans, axis, tolerance, wishes)
  motions = motion.find(pinned)
  lost = unmet.filter(pin => motions[pin.parent].grows)
  if lost.size == unmet.size { return (pinned, lost) }

  for pin in unmet {
    if not motions[pin.parent].grows { wishes[pin.parent].never_shrinks = true }
  }

  (anchoring.place_all(branches, spans, axis, tolerance, wishes), lost)
}

// Whether each box that's kept on this axis has its drawn length, unless that keep is dropped.
pub spec fn are_kept_or_dropped(
  sketch: Sketch,
  spans: [Span],
  axis: Axis,
  hints: [Hint],
  node_of_box: [Int],
  dropped: [Int],
) -> Bool {
  every at, hint in hints {
    if hint is :keep(box, dimension) and dimension.axis == axis and not dropped.has(at) {
      sketch.drawn.get(box) is some(drawn)
        and node_of_box.get(box) is some(id)
        and spans.get(id) is some(span)
        and length_of(span) == end_of(drawn, axis) - start_of(drawn, axis)
    }
  }
}

spec fn is_pin(hints: [Hint], at: Int) -> Bool { hints.get(at) is some(:pin(_, _)) }
