// The promises follow from what fitting guarantees of each node, by induction down the tree.
import ../geometry { Axis, Rect, Span, end_of, length_of, start_of }
import ../nodes { Node }
import ../overhang { crosses, is_own_overhang, takes_all }
import ../plan {
  Band, Plan, has_band, has_bands, has_its_shape, is_cut_by, is_plan_of, node_cut_after,
  node_cut_before,
}
import ../promises {
  are_in_order, are_nested, holds, is_cut_between, is_in_track, keep_their_substance, lies_in,
  may_overhang, only_move_rigid_groups, show_band, show_bands, show_equal_gaps, stay_in_frame,
}
import ../tree { is_tree, track_index }

// Whether the rectangles are where these spans put the nodes that are boxes.
pub spec fn show(rects: [Rect], nodes: [Node], spans: [Span], axis: Axis) -> Bool {
  nodes.size == spans.size
    and (every box in 0..rects.size {
      any node in nodes { node.kind is :box(own) and own == box }
    })
    and every id, node in nodes {
      if node.kind is :box(box) {
        rects.get(box) is some(rect)
          and start_of(rect, axis) == spans[id].start
          and end_of(rect, axis) == spans[id].end
      }
    }
}

// A layout on one axis, as it's tidied and as it's refitted.
pub spec data Refit { plan: Plan, nodes: [Node], spans: [Span], tidied: [Rect], rects: [Rect] }

pub spec fn Refit.is_valid(self) -> Bool {
  opaque

  claim if result {
    @nodes.size == @spans.size == @plan.placements.size == @plan.roles.size == @plan.branches.size
      and @nodes.size > 0
      and @tidied.size == @rects.size
  }

  is_plan_of(@plan, @nodes, @plan.axis)
    and @plan.roles.size == @nodes.size
    and @plan.is_followed_by(@spans)
    and @tidied.size == @rects.size
    and show(@tidied, @nodes, @plan.spans(), @plan.axis)
    and show(@rects, @nodes, @spans, @plan.axis)
}

spec fn Refit.start(self, box: Int) -> Int {
  if @rects.get(box) is some(rect) { start_of(rect, @plan.axis) } else { 0 }
}

spec fn Refit.end(self, box: Int) -> Int {
  if @rects.get(box) is some(rect) { end_of(rect, @plan.axis) } else { 0 }
}

// All that the lemmas below need to know about one node.
pub proof fn look_at(refit: Refit, id: Int) {
  require refit.is_valid(), 0 <= id < refit.nodes.size

  spec plan = refit.plan
  spec node = refit.nodes[id]
  spec placement = plan.placements[id]
  claim node.kind == plan.branches[id].kind
    and node.children == plan.branches[id].children
    and node.along(plan.axis) == placement
  claim (node.kind is :frame) == (id == 0)
    and every child in node.children { id < child < refit.nodes.size }
  claim plan.is_followed_at(id, refit.spans) and plan.accepts(id, refit.spans[id])
  claim has_its_shape(placement, plan.branches[id], plan.roles[id])
  claim node_cut_before(placement) >= 0 and node_cut_after(placement) >= 0
  claim node.kind is not :frame | :box(_)
    or node_cut_before(placement) == node_cut_after(placement) == 0
  claim if node.kind is not :frame | :box(_)
      and (plan.roles[id].borders_gap or plan.branches[id].has_gaps(plan.axis)) {
    every child in node.children { plan.roles[child].borders_gap }
  }

  claim if node.kind is :box(box) {
    0 <= box < refit.rects.size
      and refit.start(box) == refit.spans[id].start
      and refit.end(box) == refit.spans[id].end
      and start_of(refit.tidied[box], plan.axis) == placement.span.start
      and end_of(refit.tidied[box], plan.axis) == placement.span.end
  }

  unfold plan.is_sound()

  prove plan.roles[id].overhang is :whole
    or is_own_overhang(plan.roles[id].overhang, plan.branches, plan.spans(), plan.axis, id)
}

// The boxes under a node are inside it, on each side that the frame's edge doesn't cut.
proof fn is_inside(refit: Refit, id: Int, box: Int) {
  require refit.is_valid(), 0 < id < refit.nodes.size, holds(refit.nodes, id, box)
  decreases refit.nodes.size - id
  claim 0 <= box < refit.rects.size
  claim node_cut_before(refit.plan.placements[id]) > 0 or refit.start(box) >= refit.spans[id].start
  claim node_cut_after(refit.plan.placements[id]) > 0 or refit.end(box) <= refit.spans[id].end

  if refit.nodes[id].children.first_where(child => holds(refit.nodes, child, box)) is some(child) {
    is_inside(refit, child, box)
  }
}

// The boxes under a node that keeps its size move with it.
proof fn is_carried(refit: Refit, id: Int, box: Int) {
  require refit.is_valid(), 0 <= id < refit.nodes.size, holds(refit.nodes, id, box)
  require length_of(refit.spans[id]) == length_of(refit.plan.placements[id].span)
  decreases refit.nodes.size - id

  spec shift = refit.spans[id].start - refit.plan.placements[id].span.start
  claim refit.tidied.get(box) is some(was)
    and refit.start(box) == start_of(was, refit.plan.axis) + shift
    and refit.end(box) == end_of(was, refit.plan.axis) + shift

  look_at(refit, id)
  if refit.nodes[id].children.first_where(child => holds(refit.nodes, child, box)) is some(child) {
    is_carried(refit, child, box)
  }
}

// A node that borders a gap has a box at each of its firm ends that the frame's edge doesn't cut.
proof fn is_reached(refit: Refit, id: Int) {
  require refit.is_valid(), 0 < id < refit.nodes.size, refit.plan.roles[id].borders_gap
  decreases refit.nodes.size - id

  spec own = refit.spans[id]
  claim node_cut_before(refit.plan.placements[id]) > 0
    or not refit.plan.has_firm_start(id, refit.spans)
    or any box in 0..refit.rects.size {
      holds(refit.nodes, id, box) and refit.start(box) == own.start
    }

  claim node_cut_after(refit.plan.placements[id]) > 0
    or not refit.plan.has_firm_end(id, refit.spans)
    or any box in 0..refit.rects.size { holds(refit.nodes, id, box) and refit.end(box) == own.end }

  look_at(refit, id)
  node = refit.nodes[id]
  if node.kind is :box(box) { return }

  prove refit.plan.is_reached(id, refit.spans) and refit.plan.holds_children(id, refit.spans)

  firsts = node.children.filter(child => refit.spans[child].start == own.start)
  if firsts.first_where(child => refit.plan.has_firm_start(child, refit.spans)) is some(first) {
    is_reached(refit, first)
  }

  lasts = node.children.filter(child => refit.spans[child].end == own.end)
  if lasts.first_where(child => refit.plan.has_firm_end(child, refit.spans)) is some(last) {
    is_reached(refit, last)
  }
}

// No box under a child is further out than the child, on a side that faces a cut.
proof fn cuts_are_clear(refit: Refit, id: Int) {
  require refit.is_valid(), 0 <= id < refit.nodes.size

  spec node = refit.nodes[id]
  claim every child in node.children { id < child < refit.nodes.size }
  claim every child in node.children {
    every box in 0..refit.rects.size {
      if holds(refit.nodes, child, box) {
        (node_cut_before(refit.plan.placements[child]) > 0
            or refit.start(box) >= refit.spans[child].start)
          and (node_cut_after(refit.plan.placements[child]) > 0
            or refit.end(box) <= refit.spans[child].end)
      }
    }
  }

  claim refit.plan.covers(id, refit.spans) and refit.plan.keeps_order(id, refit.spans)

  prove every child in node.children { refit.keeps_in(child) } by {
    prove every box in 0..refit.rects.size {
      if holds(refit.nodes, child, box) { refit.keeps(child, box) }
    } by {
      is_inside(refit, child, box)
    }
  }
}

spec fn Refit.keeps(self, id: Int, box: Int) -> Bool {
  @plan.placements.get(id) is some(node)
    and @spans.get(id) is some(span)
    and (node_cut_before(node) > 0 or @start(box) >= span.start)
    and (node_cut_after(node) > 0 or @end(box) <= span.end)
}

spec fn Refit.keeps_in(self, id: Int) -> Bool {
  every box in 0..@rects.size {
    if holds(@nodes, id, box) { @keeps(id, box) }
  }
}

proof fn band_is_seen(refit: Refit, id: Int, index: Int, width: Int) {
  require refit.is_valid(), 0 <= id < refit.nodes.size, index > 0
  require has_band(refit.plan.branches[id], refit.plan, refit.spans, index, width)
  claim show_band(refit.nodes, id, refit.rects, refit.plan.axis, index, width)

  look_at(refit, id)
  cuts_are_clear(refit, id)
  (node, axis) = (refit.nodes[id], refit.plan.axis)
  prove refit.plan.branches[id].has_gaps(axis) and node.kind is not :frame | :box(_)
  prove every a, first in node.children {
    every b, second in node.children {
      if track_index(node.kind, axis, a) == index - 1
          and track_index(node.kind, axis, b) == index
          and refit.spans[second].start - refit.spans[first].end == width
          and refit.plan.has_firm_end(first, refit.spans)
          and refit.plan.has_firm_start(second, refit.spans) {
        refit.are_this_near(id, index, width)
      }
    }
  } by {
    is_reached(refit, first)
    is_reached(refit, second)
  }

  prove refit.are_this_near(id, index, width)
}

spec fn Refit.are_this_near(self, id: Int, index: Int, width: Int) -> Bool {
  any a in 0..@rects.size {
    any b in 0..@rects.size {
      is_in_track(@nodes, id, @plan.axis, index - 1, a)
        and is_in_track(@nodes, id, @plan.axis, index, b)
        and @start(b) - @end(a) == width
    }
  }
}

proof fn bands_are_seen(refit: Refit, id: Int, band: Band) {
  require refit.is_valid(), 0 <= id < refit.nodes.size
  require has_bands(refit.plan.branches[id], refit.plan, refit.spans, band)
  claim show_bands(refit.nodes, id, refit.rects, refit.plan.axis, band)

  (node, axis) = (refit.nodes[id], refit.plan.axis)
  prove every at in 0..node.children.size {
    if track_index(node.kind, axis, at) > 0 {
      show_band(refit.nodes, id, refit.rects, axis, track_index(node.kind, axis, at), band.width)
    }
  } by {
    band_is_seen(refit, id, track_index(node.kind, axis, at), band.width)
  }
}

proof fn gaps_are_equal(refit: Refit, is_resized: Bool) {
  require refit.is_valid(), is_resized or refit.spans == refit.plan.spans()
  claim show_equal_gaps(refit.nodes, refit.rects, refit.plan.axis, is_resized)

  prove every id, node in refit.nodes {
    if node.along(refit.plan.axis).gap is some(gap) {
      any band: Band {
        show_bands(refit.nodes, id, refit.rects, refit.plan.axis, band)
          and (band.width == gap or (is_resized and node.along(refit.plan.axis).spreads))
      }
    }
  } by {
    prove every band: Band {
      if has_bands(refit.plan.branches[id], refit.plan, refit.spans, band) {
        show_bands(refit.nodes, id, refit.rects, refit.plan.axis, band)
      }
    } by {
      bands_are_seen(refit, id, band)
    }
  }
}

proof fn boxes_are_nested(refit: Refit) {
  require refit.is_valid()
  claim are_nested(refit.nodes, refit.rects, refit.plan.axis)

  prove every id, node in refit.nodes {
    if node.kind is :box(own) {
      0 <= own < refit.rects.size and every box in 0..refit.rects.size {
        if holds(refit.nodes, id, box) {
          refit.start(own) <= refit.start(box) and refit.end(box) <= refit.end(own)
        }
      }
    }
  } by {
    look_at(refit, id)
    prove every box in 0..refit.rects.size {
      if holds(refit.nodes, id, box) { refit.keeps(id, box) }
    } by {
      is_inside(refit, id, box)
    }
  }
}

proof fn boxes_are_in_order(refit: Refit) {
  require refit.is_valid()
  claim are_in_order(refit.nodes, refit.rects, refit.plan.axis)

  prove every id in 0..refit.nodes.size {
    every a in 0..refit.rects.size {
      every b in 0..refit.rects.size {
        if is_cut_between(refit.nodes, id, refit.plan.axis, a, b) { refit.end(a) <= refit.start(b) }
      }
    }
  } by {
    cuts_are_clear(refit, id)
  }
}

proof fn boxes_keep_their_substance(refit: Refit) {
  require refit.is_valid()
  claim keep_their_substance(refit.tidied, refit.rects, refit.plan.axis)
}

proof fn rigid_groups_only_move(refit: Refit) {
  require refit.is_valid()
  claim only_move_rigid_groups(refit.nodes, refit.tidied, refit.rects, refit.plan.axis)

  prove every id, node in refit.nodes {
    if node.kind is :rigid { refit.carries(id) }
  } by {
    look_at(refit, id)
    prove every box in 0..refit.rects.size {
      if holds(refit.nodes, id, box) { refit.carries_box(id, box) }
    } by {
      is_carried(refit, id, box)
    }
  }
}

spec fn Refit.carries(self, id: Int) -> Bool {
  every box in 0..@rects.size {
    if holds(@nodes, id, box) { @carries_box(id, box) }
  }
}

spec fn Refit.carries_box(self, id: Int, box: Int) -> Bool {
  @spans.get(id) is some(span)
    and @plan.placements.get(id) is some(node)
    and @tidied.get(box) is some(was)
    and @start(box) - start_of(was, @plan.axis) == span.start - node.span.start
    and @end(box) - end_of(was, @plan.axis) == span.start - node.span.start
}

spec fn Refit.has_frame(self, frame: Rect) -> Bool {
  @plan.placements.first() is some(root)
    and root.span.start == start_of(frame, @plan.axis)
    and root.span.end == end_of(frame, @plan.axis)
}

// A node only crosses the frame's edge if a box under it does.
proof fn has_overhanging_box(refit: Refit, frame: Rect, id: Int) {
  require refit.is_valid(), refit.has_frame(frame), crosses(refit.plan.spans(), id)
  decreases refit.nodes.size - id
  claim any box, rect in refit.tidied {
    holds(refit.nodes, id, box) and not lies_in(rect, frame, refit.plan.axis)
  }

  (node, spans) = (refit.nodes[id], refit.plan.spans())
  if node.kind is :box(box) { return }

  prove refit.plan.branches[id].is_true_of(spans[id], spans, refit.plan.axis)

  if node.children.first_where(child => crosses(spans, child)) is some(child) {
    has_overhanging_box(refit, frame, child)
  }
}

proof fn is_taken_along(refit: Refit, frame: Rect, id: Int, box: Int) {
  require refit.is_valid(), refit.has_frame(frame), holds(refit.nodes, id, box)
  require takes_all(refit.plan.branches, refit.plan.spans(), refit.plan.axis, id)
  decreases refit.nodes.size - id
  claim may_overhang(refit.nodes, refit.tidied, frame, refit.plan.axis, box)

  look_at(refit, id)
  (node, spans, axis) = (refit.nodes[id], refit.plan.spans(), refit.plan.axis)
  if node.kind is :box(_) | :rigid {
    has_overhanging_box(refit, frame, id)
    return
  }

  if node.children.find_where(child => holds(refit.nodes, child, box)) is some(at) {
    if takes_all(refit.plan.branches, spans, axis, node.children[at]) {
      is_taken_along(refit, frame, node.children[at], box)
      return
    }

    prove every other_at, other in node.children {
      if crosses(spans, other)
          and track_index(node.kind, axis, other_at) != track_index(node.kind, axis, at) {
        may_overhang(refit.nodes, refit.tidied, frame, axis, box)
      }
    } by {
      has_overhanging_box(refit, frame, other)
    }
  }
}

// A box under a node that doesn't overhang as a whole stays in the part that the edge doesn't cut
// off, unless it may overhang.
proof fn stays_in(refit: Refit, frame: Rect, id: Int, box: Int) {
  require refit.is_valid(),
    refit.has_frame(frame),
    holds(refit.nodes, id, box),
    refit.plan.roles[id].overhang is not :whole
  decreases refit.nodes.size - id

  spec node = refit.plan.placements[id]
  claim may_overhang(refit.nodes, refit.tidied, frame, refit.plan.axis, box)
    or (refit.start(box) >= refit.spans[id].start + node_cut_before(node)
      and refit.end(box) <= refit.spans[id].end - node_cut_after(node))

  look_at(refit, id)
  plan = refit.plan
  if refit.nodes[id].children.first_where(child => holds(refit.nodes, child, box)) is some(child) {
    if plan.roles[child].overhang is :whole {
      prove takes_all(plan.branches, plan.spans(), plan.axis, child) by { unfold refit.is_valid() }

      is_taken_along(refit, frame, child, box)
    } else {
      stays_in(refit, frame, child, box)
    }
  }
}

proof fn frame_holds(refit: Refit, id: Int, box: Int) {
  require refit.is_valid(), holds(refit.nodes, id, box)
  decreases id
  claim holds(refit.nodes, 0, box)

  if id > 0
      and refit.plan.branches[..id].find_where(branch => branch.children.has(id)) is some(parent) {
    frame_holds(refit, parent, box)
  }
}

proof fn boxes_stay_in_frame(refit: Refit, frame: Rect) {
  require refit.is_valid(), refit.plan.placements[0].span.start == start_of(frame, refit.plan.axis)
  require refit.plan.placements[0].span.end == end_of(frame, refit.plan.axis),
    refit.spans[0].start == start_of(frame, refit.plan.axis)
  claim stay_in_frame(
    refit.nodes,
    refit.tidied,
    frame,
    refit.rects,
    refit.plan.axis,
    length_of(refit.spans[0]),
  )

  look_at(refit, 0)

  prove every box in 0..refit.rects.size {
    may_overhang(refit.nodes, refit.tidied, frame, refit.plan.axis, box)
      or (refit.start(box) >= refit.spans[0].start and refit.end(box) <= refit.spans[0].end)
  } by {
    if refit.nodes.find_where(node => node.kind is :box(own) and own == box) is some(id) {
      frame_holds(refit, id, box)
      stays_in(refit, frame, 0, box)
    }
  }
}

// Whether all the promises are kept by `rects`, in a frame of this size.
pub spec fn are_kept(
  nodes: [Node],
  tidied: [Rect],
  frame: Rect,
  rects: [Rect],
  axis: Axis,
  size: Int,
  is_resized: Bool,
) -> Bool {
  are_nested(nodes, rects, axis)
    and are_in_order(nodes, rects, axis)
    and show_equal_gaps(nodes, rects, axis, is_resized)
    and keep_their_substance(tidied, rects, axis)
    and only_move_rigid_groups(nodes, tidied, rects, axis)
    and stay_in_frame(nodes, tidied, frame, rects, axis, size)
}

pub proof fn all_are_kept(
  nodes: [Node],
  tidied: [Rect],
  frame: Rect,
  spans: [Span],
  rects: [Rect],
  axis: Axis,
  is_resized: Bool,
) {
  spec own = nodes.map(node => node.along(axis).span)

  require any plan: Plan { is_plan_of(plan, nodes, axis) and plan.is_followed_by(spans) }
  require tidied.size == rects.size, show(tidied, nodes, own, axis), show(rects, nodes, spans, axis)
  require own[0].start == start_of(frame, axis) == spans[0].start, own[0].end == end_of(frame, axis)
  require is_resized or spans == own

  claim are_kept(nodes, tidied, frame, rects, axis, length_of(spans[0]), is_resized)

  prove every plan: Plan {
    if is_plan_of(plan, nodes, axis) and plan.is_followed_by(spans) {
      are_kept(nodes, tidied, frame, rects, axis, length_of(spans[0]), is_resized)
    }
  } by {
    refit = Refit { plan, nodes, spans, tidied, rects }
    boxes_are_nested(refit)
    boxes_are_in_order(refit)
    gaps_are_equal(refit, is_resized)
    boxes_keep_their_substance(refit)
    rigid_groups_only_move(refit)
    boxes_stay_in_frame(refit, frame)
  }
}
