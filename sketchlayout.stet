// Recovers nested rows, columns, grids, gaps and alignments from hand-placed rectangles, and then
// tidies them or refits them to another size.

pub module

import ./src/assurance { are_assured }
import ./src/building
import ./src/fitting
import ./src/geometry
import ./src/hinting
import ./src/hints as hint_types { floating_boxes, kept_boxes }
import ./src/nesting { Sketch, Zone }
import ./src/nodes
import ./src/outline
import ./src/parking
import ./src/plan { Plan, have_a_plan, is_plan_of }
import ./src/promises {
  Change, are_in_order, are_nested, have_drawn_lengths, keep_their_substance, lies_in,
  only_move_rigid_groups, show_equal_gaps, stay_in_frame,
}
import ./src/proofs/hints as hint_proofs
import ./src/proofs/promises as proofs
import ./src/scaffold { Scaffold }
import ./src/tidying
import ./src/tree { Branch, is_built_from }

pub type Rect = geometry.Rect
pub type Axis = geometry.Axis
pub type Span = geometry.Span
pub type Node = nodes.Node
pub type Kind = tree.Kind
pub type Placement = nodes.Placement
pub type Anchor = nodes.Anchor
pub type Track = nodes.Track
pub type Title = nodes.Title
pub type Spread = nodes.Spread
pub type Leftover = nodes.Leftover
pub type Hint = hint_types.Hint
pub type Dimension = hint_types.Dimension
pub type Side = hint_types.Side
pub type Sides = geometry.Sides

// No coordinate, size or tolerance may be further from 0 than this, which leaves the arithmetic
// room not to overflow. It's more than a double can count exactly.
pub const max_magnitude = 10_000_000_000_000_000

// A size or a tolerance was negative, or a number was beyond `max_magnitude`. A box is named by its
// position in the list.
pub type InvalidInput = box(Int) | frame | tolerance

InvalidInput is Shown {
  fn text(self) -> Text {
    limit = max_magnitude.with_commas()
    match self {
      :box(box) => "box {box} has a negative size, or a number beyond {limit}"
      :frame => "the frame has a negative size, or a number beyond {limit}"
      :tolerance => "the tolerance is negative, or beyond {limit}"
    }
  }
}

// A hint named no box. `hint` is its position in the list.
pub data InvalidHint { hint: Int }

InvalidHint is Shown {
  fn text(self) -> Text { "hint {@hint} names no box" }
}

pub type Layout {
  // The tree, in reading order. The frame is first, and each node comes before its children.
  pub readonly nodes: List<Node>,
  // For each of the caller's boxes, its position in `nodes`.
  pub readonly node_of_box: List<Int>,
  // The keeps and pins that can't be met, as positions in the caller's hints, in order.
  pub readonly dropped: List<Int>,
  pub readonly hints: ProofOnly<List<Hint>>,
}
  claim every axis: Axis { are_assured(@hints, @dropped, @nodes, @node_of_box, axis) }
  // It was anchored in a way that lets a refit keep its promises.
  claim have_a_plan(@nodes, :horizontal) and have_a_plan(@nodes, :vertical)
  claim every node in @nodes { node.kind is not :frame | :box(_) or is_of_modest_size(node) }
  // Each box has one node, and no other.
  claim every box, id in @node_of_box { 0 <= id < @nodes.size and @nodes[id].kind == :box(box) }
  claim every id, node in @nodes {
    if node.kind is :box(box) { 0 <= box < @node_of_box.size and @node_of_box[box] == id }
  }

// Works out how the boxes were meant to relate. `tolerance` is how far an edge may be from where it
// was meant to be, and no edge is moved further than that.
pub fn infer(boxes: [Rect], frame: Rect, tolerance: Int) -> Layout fails InvalidInput {
  // Any sketch whose numbers are in range is accepted.
  claim succeeds
    == (0 <= tolerance <= max_magnitude
      and is_in_range(frame)
      and boxes.all(box => is_in_range(box)))
  claim terminates

  // So all that's claimed of `infer_with_hints` holds of this too.
  claim if succeeds {
    infer_with_hints(boxes, frame, tolerance, []) returns layout and identical(result, layout)
  }

  infer_with_hints(boxes, frame, tolerance, []) catch InvalidHint(_) { never }
}

// The same, with hints that correct its guesses.
pub fn infer_with_hints(boxes: [Rect], frame: Rect, tolerance: Int, hints: [Hint]) -> Layout
    fails InvalidInput | InvalidHint {
  // Any sketch whose numbers are in range is accepted, if each hint names one of its boxes.
  spec is_good_sketch =
    0 <= tolerance <= max_magnitude and is_in_range(frame) and boxes.all(box => is_in_range(box))
  claim succeeds == (is_good_sketch and hints.all(hint => 0 <= hint.box() < boxes.size))
  claim if fails InvalidHint { hint } {
    is_good_sketch and hints.find_where(each => not (0 <= each.box() < boxes.size)) == hint
  }

  claim terminates

  // The nodes are one tree: each but the frame is a child just once, of a node that's before it.
  claim if succeeds {
    result.nodes.size >= 1
      and result.nodes[0].kind is :frame
      and (every id, node in result.nodes {
        every child in node.children { id < child < result.nodes.size }
      })
      and every id in 1..result.nodes.size {
        result.nodes.sum(node => node.children.count_of(id)) == 1
      }
  }

  // The layout's own claims then say that each box is in the tree exactly once.
  claim if succeeds { result.node_of_box.size == boxes.size }

  // No edge of any box moves by more than the tolerance.
  claim if succeeds and result.tidied() returns rects {
    rects.size == boxes.size and every box, rect in rects { is_near(rect, boxes[box], tolerance) }
  }

  // No box vanishes, and none that was drawn inside the frame leaves it. The claims on `refit` hold
  // of the tidied boxes too, since they're what it gives at the original size.
  claim if succeeds and result.tidied() returns rects {
    every axis: Axis {
      keep_their_substance(boxes, rects, axis) and every box, rect in rects {
        if lies_in(boxes[box], frame, axis) { lies_in(rect, frame, axis) }
      }
    }
  }

  // A node has a gap just when its tracks are evenly spaced, and they're exactly that far apart.
  claim if succeeds {
    every node in result.nodes {
      node.horizontal.has_its_gap() and node.vertical.has_its_gap()
    }
  }

  // These are the hints that `refit` claims to meet. A float is never dropped.
  claim if succeeds {
    result.hints == hints
      and result.dropped.is_sorted()
      and every at in result.dropped { hints.get(at) is some(:keep(_, _) | :pin(_, _)) }
  }

  // A kept box is tidied to the length that was drawn, which is then what `refit` claims to keep.
  claim if succeeds and result.tidied() returns rects {
    have_drawn_lengths(boxes, rects, hints, result.dropped)
  }

  // The frame itself doesn't move.
  claim if succeeds { result.nodes[0].rect() == frame }

  if not is_valid_size(tolerance) { fail :tolerance }
  if not is_valid_rect(frame) { fail :frame }
  if boxes.find_where(box => not is_valid_rect(box)) is some(box) { fail :box(box) }
  if hints.find_where(hint => boxes.get(hint.box()) is none) is some(hint) {
    fail InvalidHint { hint }
  }

  (sketch, branches) = tree_of(boxes, frame, tolerance, floating_boxes(hints))
  (across, down) = tidying.tidy(
    sketch,
    branches,
    Scaffold(sketch, branches, :horizontal, kept_boxes(hints, :horizontal)),
    Scaffold(sketch, branches, :vertical, kept_boxes(hints, :vertical)),
  )

  node_of_box = tree.locate_boxes(branches, boxes.size)
  (horizontal, dropped_across) =
    hinting.place_all(sketch, branches, across, :horizontal, hints, node_of_box)
  (vertical, dropped_down) =
    hinting.place_all(sketch, branches, down, :vertical, hints, node_of_box)

  placed = List.filled_by(branches.size, id => {
    Branch { kind, children, zone, .. } = branches[id]
    Node { kind, children, horizontal: horizontal[id], vertical: vertical[id], floats: zone.floats }
  })

  dropped = (dropped_across + dropped_down).sorted()
  are_met = assurance.are_sure(hints, dropped, placed, node_of_box, :horizontal)
    and assurance.are_sure(hints, dropped, placed, node_of_box, :vertical)
  if not are_met { panic("a hint is met unless it's dropped") }

  Layout { nodes: placed, node_of_box, dropped, hints: proof_only(hints) }
}

// It takes the tree of the whole sketch to tell what's parked. If anything is, the tree is built
// again with those boxes set apart.
fn tree_of(boxes: [Rect], frame: Rect, tolerance: Int, floating: [Int]) -> (Sketch, List<Branch>) {
  proved require tolerance >= 0, every box in boxes { box.width >= 0 and box.height >= 0 }
  proved require frame.width >= 0, frame.height >= 0
  claim result.0.drawn == boxes and result.0.tolerance == tolerance and result.0.frame == frame
  claim is_built_from(result.1, result.0)

  var zones = Map.of(floating, box => (box, Zone.floating_page))
  whole = nesting.nest(boxes, frame, tolerance, zones)
  branches = building.build(whole)
  parked = parking.find(whole, branches)
  if parked.is_empty() { return (whole, branches) }

  for box, zone in parked { zones[box] = zone }
  zoned = nesting.nest(boxes, frame, tolerance, zones)
  (zoned, building.build(zoned))
}

// The boxes at the original size, in the order that they were given.
pub fn Layout.tidied(self) -> List<Rect> {
  claim never panics

  @node_of_box.map(id => @nodes[id].rect())
}

// The boxes in a frame of another size whose top left corner is the same, in the order that they
// were given. Below `minimum_size`, they may run past the frame's right or bottom edge.
pub fn Layout.refit(self, width: Int, height: Int) -> List<Rect> fails InvalidInput {
  claim succeeds == (0 <= width <= max_magnitude and 0 <= height <= max_magnitude)
  claim terminates

  // At the original size, it's the tidied sketch.
  claim if succeeds and @tidied() returns rects and @nodes[0].rect() returns frame {
    if width == frame.width and height == frame.height { result == rects }
  }

  // A rigid group is only moved, and no box vanishes or turns inside out.
  claim if succeeds and @tidied() returns tidied {
    every axis: Axis {
      only_move_rigid_groups(@nodes, tidied, result, axis)
        and keep_their_substance(tidied, result, axis)
    }
  }

  // Boxes stay inside their parents, and in order across each cut.
  claim if succeeds and @tidied() returns _ {
    every axis: Axis {
      are_nested(@nodes, result, axis) and are_in_order(@nodes, result, axis)
    }
  }

  // Where a node has a gap, the gaps that can be seen between its boxes are equal.
  claim if succeeds and @tidied() returns _ and @nodes[0].rect() returns frame {
    show_equal_gaps(@nodes, result, :horizontal, width != frame.width)
      and show_equal_gaps(@nodes, result, :vertical, height != frame.height)
  }

  // A box stays in the frame, or in one of the minimum size, unless it goes with an overhang.
  claim if succeeds and @tidied() returns tidied and @nodes[0].rect() returns frame {
    stay_in_frame(@nodes, tidied, frame, result, :horizontal, max(width, @minimum_size().0))
      and stay_in_frame(@nodes, tidied, frame, result, :vertical, max(height, @minimum_size().1))
  }

  // Every keep and every pin is met, in this frame or one of the minimum size, unless it's dropped.
  claim if succeeds and @tidied() returns was and @nodes[0].rect() returns frame {
    (wider, taller) =
      (max(width, @minimum_size().0) - frame.width, max(height, @minimum_size().1) - frame.height)
    Change { was, now: result, axis: :horizontal, growth: wider }.meets_all(
      @nodes, @hints, @dropped,
    )
      and Change { was, now: result, axis: :vertical, growth: taller }.meets_all(
        @nodes, @hints, @dropped,
      )
  }

  if not is_valid_size(width) or not is_valid_size(height) { fail :frame }

  across = fitting.fit(@nodes, :horizontal, width)
  down = fitting.fit(@nodes, :vertical, height)
  rects = @node_of_box.map(id => Rect.of_spans(across[id], down[id]))
  proof if @tidied() returns tidied and @nodes[0].rect() returns frame {
    proofs.all_are_kept(@nodes, tidied, frame, across, rects, :horizontal, width != frame.width)
    proofs.all_are_kept(@nodes, tidied, frame, down, rects, :vertical, height != frame.height)
    hint_proofs.all_are_met(
      @nodes, @node_of_box, @hints, @dropped, tidied, across, rects, :horizontal,
    )
    hint_proofs.all_are_met(@nodes, @node_of_box, @hints, @dropped, tidied, down, rects, :vertical)
  }

  rects
}

// The width and height below which a refit can squeeze the boxes no further.
pub fn Layout.minimum_size(self) -> (Int, Int) {
  claim if @nodes[0].rect() returns frame {
    0 <= result.0 <= frame.width and 0 <= result.1 <= frame.height
  }

  (@nodes[0].horizontal.min_size, @nodes[0].vertical.min_size)
}

// The tree as text, with a line for each node: its kind, its size, its horizontal and vertical
// anchors, and its gaps.
pub fn Layout.outline(self) -> Text { outline.write(@nodes) }

fn is_valid_size(size: Int) -> Bool { 0 <= size <= max_magnitude }

fn is_valid_rect(rect: Rect) -> Bool {
  -max_magnitude <= rect.x <= max_magnitude
    and -max_magnitude <= rect.y <= max_magnitude
    and is_valid_size(rect.width)
    and is_valid_size(rect.height)
}

spec fn is_in_range(rect: Rect) -> Bool {
  max(rect.x.abs(), rect.y.abs()) <= max_magnitude
    and max(rect.width, rect.height) <= max_magnitude
    and min(rect.width, rect.height) >= 0
}

spec fn is_near(a: Rect, b: Rect, tolerance: Int) -> Bool {
  (a.x - b.x).abs() <= tolerance
    and (a.y - b.y).abs() <= tolerance
    and (a.x + a.width - b.x - b.width).abs() <= tolerance
    and (a.y + a.height - b.y - b.height).abs() <= tolerance
}

// A box can be tidied larger by the tolerance on each side.
spec fn is_of_modest_size(node: Node) -> Bool {
  0 <= node.horizontal.span.end - node.horizontal.span.start <= 3 * max_magnitude
    and 0 <= node.vertical.span.end - node.vertical.span.start <= 3 * max_magnitude
}
