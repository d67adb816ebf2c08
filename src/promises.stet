// The rules of NOTES.md, as they're claimed of the rectangles that a caller gets. Each is about one
// axis, and names a box by its position in the caller's list.
import ./geometry { Axis, Rect, end_of, start_of }
import ./hints { Hint }
import ./nodes { Node }
import ./plan { Band }
import ./tree { track_index }

// Whether a box is this node, or is anywhere under it.
pub spec fn holds(nodes: [Node], id: Int, box: Int) -> Bool {
  decreases nodes.size - id

  nodes.get(id) is some(node)
    and ((node.kind is :box(own) and own == box)
      or any child in node.children { id < child < nodes.size and holds(nodes, child, box) })
}

// Whether a box is in this one of a node's tracks, which are counted along the axis.
pub spec fn is_in_track(nodes: [Node], id: Int, axis: Axis, index: Int, box: Int) -> Bool {
  nodes.get(id) is some(node) and any at, child in node.children {
    track_index(node.kind, axis, at) == index and holds(nodes, child, box)
  }
}

// Whether the cuts of this node put one box before another.
pub spec fn is_cut_between(nodes: [Node], id: Int, axis: Axis, first: Int, second: Int) -> Bool {
  nodes.get(id) is some(node) and any a, left in node.children {
    any b, right in node.children {
      track_index(node.kind, axis, a) < track_index(node.kind, axis, b)
        and holds(nodes, left, first)
        and holds(nodes, right, second)
    }
  }
}

// Each box is inside every box that it's nested in.
pub spec fn are_nested(nodes: [Node], rects: [Rect], axis: Axis) -> Bool {
  every id, node in nodes {
    every box, inner in rects {
      if node.kind is :box(own) and holds(nodes, id, box) {
        rects.get(own) is some(outer) and lies_in(inner, outer, axis)
      }
    }
  }
}

pub spec fn lies_in(inner: Rect, outer: Rect, axis: Axis) -> Bool {
  start_of(outer, axis) <= start_of(inner, axis) and end_of(inner, axis) <= end_of(outer, axis)
}

// Boxes that a cut separated are in order, and don't overlap.
pub spec fn are_in_order(nodes: [Node], rects: [Rect], axis: Axis) -> Bool {
  every id in 0..nodes.size {
    every a, first in rects {
      every b, second in rects {
        if is_cut_between(nodes, id, axis, a, b) { end_of(first, axis) <= start_of(second, axis) }
      }
    }
  }
}

// Where a node has a gap, the bands that can be seen between its boxes are all one width. That's
// the gap itself, unless the frame has been resized and the node's gaps spread.
pub spec fn show_equal_gaps(nodes: [Node], rects: [Rect], axis: Axis, is_resized: Bool) -> Bool {
  every id, node in nodes {
    if node.along(axis).gap is some(gap) {
      any band: Band {
        show_bands(nodes, id, rects, axis, band)
          and (band.width == gap or (is_resized and node.along(axis).spreads))
      }
    }
  }
}

pub spec fn show_bands(nodes: [Node], id: Int, rects: [Rect], axis: Axis, band: Band) -> Bool {
  nodes.get(id) is some(node) and every at in 0..node.children.size {
    index = track_index(node.kind, axis, at)
    index <= 0 or show_band(nodes, id, rects, axis, index, band.width)
  }
}

// Whether no box in a track is nearer than this to one in the track before, and some are this near.
pub spec fn show_band(
  nodes: [Node],
  id: Int,
  rects: [Rect],
  axis: Axis,
  index: Int,
  width: Int,
) -> Bool {
  (every a, first in rects {
    every b, second in rects {
      if is_in_track(nodes, id, axis, index - 1, a) and is_in_track(nodes, id, axis, index, b) {
        start_of(second, axis) - end_of(first, axis) >= width
      }
    }
  })
    and any a, first in rects {
      any b, second in rects {
        is_in_track(nodes, id, axis, index - 1, a)
          and is_in_track(nodes, id, axis, index, b)
          and start_of(second, axis) - end_of(first, axis) == width
      }
    }
}

// No box has vanished or turned inside out, and a line is still a line.
pub spec fn keep_their_substance(was: [Rect], now: [Rect], axis: Axis) -> Bool {
  was.size == now.size and every box, rect in now {
    (end_of(rect, axis) - start_of(rect, axis)).sign()
      == (end_of(was[box], axis) - start_of(was[box], axis)).sign()
  }
}

// Every edge of every box in a rigid group has moved by the same amount.
pub spec fn only_move_rigid_groups(nodes: [Node], was: [Rect], now: [Rect], axis: Axis) -> Bool {
  was.size == now.size and every id, node in nodes {
    every a in 0..now.size {
      every b in 0..now.size {
        if node.kind is :rigid and holds(nodes, id, a) and holds(nodes, id, b) {
          shift = start_of(now[a], axis) - start_of(was[a], axis)
          start_of(now[b], axis) - start_of(was[b], axis) == shift
            and end_of(now[b], axis) - end_of(was[b], axis) == shift
        }
      }
    }
  }
}

// Whether a tidied box overhangs the frame, or goes with one that does: it's in one box or one
// rigid group with it, or a cut puts it before or after it.
pub spec fn may_overhang(nodes: [Node], tidied: [Rect], frame: Rect, axis: Axis, box: Int) -> Bool {
  any other, rect in tidied {
    not lies_in(rect, frame, axis) and any id, node in nodes {
      (node.kind is :box(_) | :rigid and holds(nodes, id, box) and holds(nodes, id, other))
        or is_cut_between(nodes, id, axis, box, other)
        or is_cut_between(nodes, id, axis, other, box)
    }
  }
}

// Every other box is inside a frame of this size, which starts where the old one did.
pub spec fn stay_in_frame(
  nodes: [Node],
  tidied: [Rect],
  frame: Rect,
  now: [Rect],
  axis: Axis,
  size: Int,
) -> Bool {
  every box, rect in now {
    may_overhang(nodes, tidied, frame, axis, box)
      or (start_of(frame, axis) <= start_of(rect, axis)
        and end_of(rect, axis) <= start_of(frame, axis) + size)
  }
}

// Whether a box is under this node, and isn't nested in any box on the way.
pub spec fn has_directly(nodes: [Node], id: Int, box: Int) -> Bool {
  decreases nodes.size - id

  nodes.get(id) is some(node) and any child in node.children {
    id < child < nodes.size
      and if nodes[child].kind is :box(own) { own == box } else { has_directly(nodes, child, box) }
  }
}

// The boxes as they're tidied and as they're refitted, in a frame that has grown by this much.
pub spec data Change { was: [Rect], now: [Rect], axis: Axis, growth: Int }

// How far the start or the end of a box has moved.
pub spec fn Change.shift(self, box: Int, is_start: Bool) -> Int {
  was = @was.get(box) else return 0
  now = @now.get(box) else return 0
  if is_start {
    start_of(now, @axis) - start_of(was, @axis)
  } else {
    end_of(now, @axis) - end_of(was, @axis)
  }
}

// Whether an edge of a box has moved just as far as the same edge of its parent.
pub spec fn Change.keeps_margin(self, nodes: [Node], box: Int, is_start: Bool) -> Bool {
  every id, node in nodes {
    not has_directly(nodes, id, box) or match node.kind {
      :frame => @shift(box, is_start) == if is_start { 0 } else { @growth }
      :box(parent) => @shift(box, is_start) == @shift(parent, is_start)
      else => true
    }
  }
}

pub spec fn Change.meets(self, nodes: [Node], hint: Hint) -> Bool {
  match (hint, @axis) {
    (:keep(box, :width), :horizontal) | (:keep(box, :height), :vertical) =>
      @shift(box, true) == @shift(box, false)
    (:pin(box, :left), :horizontal) | (:pin(box, :top), :vertical) =>
      @keeps_margin(nodes, box, true)
    (:pin(box, :right), :horizontal) | (:pin(box, :bottom), :vertical) =>
      @keeps_margin(nodes, box, false)
    else => true
  }
}

// Every keep and every pin is met exactly, unless it's listed as dropped.
pub spec fn Change.meets_all(self, nodes: [Node], hints: [Hint], dropped: [Int]) -> Bool {
  every at, hint in hints { dropped.has(at) or @meets(nodes, hint) }
}

// Every kept box has the length that was drawn, unless its keep is listed as dropped.
pub spec fn have_drawn_lengths(drawn: [Rect], now: [Rect], hints: [Hint], dropped: [Int]) -> Bool {
  every at, hint in hints {
    dropped.has(at)
      or (drawn.get(hint.box()) is some(was) and now.get(hint.box()) is some(rect) and match hint {
        :keep(_, :width) => rect.width == was.width
        :keep(_, :height) => rect.height == was.height
        else => true
      })
  }
}
