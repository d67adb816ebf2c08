// What fitting.stet guarantees of each node and its children, and the promises are proved from.
part of plan

// Whether a node can be given a span of this size.
pub spec fn Plan.accepts(self, id: Int, span: Span) -> Bool {
  @placements.get(id) is some(node)
    and @roles.get(id) is some(role)
    and (length_of(span) == length_of(node.span)
      or (role.can_resize and length_of(span) >= node.min_size))
}

pub spec fn Plan.is_followed_by(self, spans: [Span]) -> Bool {
  spans.size == @branches.size
    and every id, span in spans { @accepts(id, span) and @is_followed_at(id, spans) }
}

pub spec fn Plan.is_followed_at(self, id: Int, spans: [Span]) -> Bool {
  opaque

  @covers(id, spans)
    and @moves_as_one(id, spans)
    and @holds_children(id, spans)
    and @keeps_order(id, spans)
    and @is_reached(id, spans)
    and @keeps_gaps(id, spans)
    and @moves_children(id, spans)
}

pub spec fn Plan.covers(self, id: Int, spans: [Span]) -> Bool {
  0 <= id < spans.size
    and spans.size == @branches.size == @placements.size == @roles.size
    and every child in @branches[id].children { 0 <= child < spans.size }
}

// A node that keeps its size only moves its children along with it.
pub spec fn Plan.moves_as_one(self, id: Int, spans: [Span]) -> Bool {
  require @covers(id, spans)

  (was, now) = (@placements[id].span, spans[id])
  length_of(now) != length_of(was) or every child in @branches[id].children {
    spans[child].start - @placements[child].span.start == now.start - was.start
      and length_of(spans[child]) == length_of(@placements[child].span)
  }
}

// Its children are inside it, except on a side where the frame's edge cuts it. There, only those
// that overhang as a whole go further than the part that's cut off.
pub spec fn Plan.holds_children(self, id: Int, spans: [Span]) -> Bool {
  require @covers(id, spans)

  (before, after) = (node_cut_before(@placements[id]), node_cut_after(@placements[id]))
  every child in @branches[id].children {
    (span, node) = (spans[child], @placements[child])
    (id == 0 or before > 0 or (span.start >= spans[id].start and node_cut_before(node) == 0))
      and (id == 0 or after > 0 or (span.end <= spans[id].end and node_cut_after(node) == 0))
      and (@roles[child].overhang is :whole
        or (span.start + node_cut_before(node) >= spans[id].start + before
          and span.end - node_cut_after(node) <= spans[id].end - after))
  }
}

// Its children are in order, and none is cut by the frame's edge on a side that faces another.
pub spec fn Plan.keeps_order(self, id: Int, spans: [Span]) -> Bool {
  require @covers(id, spans)

  branch = @branches[id]
  every a, first in branch.children {
    every b, second in branch.children {
      if track_index(branch.kind, @axis, a) < track_index(branch.kind, @axis, b) {
        spans[first].end <= spans[second].start
          and node_cut_after(@placements[first]) == 0
          and node_cut_before(@placements[second]) == 0
      }
    }
  }
}

// Whether a node's start or end can be relied on to have a box at it, if it borders a gap.
pub spec fn Plan.has_firm_start(self, id: Int, spans: [Span]) -> Bool {
  @keeps_size(id, spans) or (@roles.get(id) is some(role) and not role.wish.loose.start)
}

pub spec fn Plan.has_firm_end(self, id: Int, spans: [Span]) -> Bool {
  @keeps_size(id, spans) or (@roles.get(id) is some(role) and not role.wish.loose.end)
}

pub spec fn Plan.keeps_size(self, id: Int, spans: [Span]) -> Bool {
  @placements.get(id) is some(node)
    and spans.get(id) is some(span)
    and length_of(span) == length_of(node.span)
}

// If it's a group that borders a gap, a child reaches each of its firm ends that isn't cut off.
pub spec fn Plan.is_reached(self, id: Int, spans: [Span]) -> Bool {
  require @covers(id, spans)

  (branch, node) = (@branches[id], @placements[id])
  branch.kind is :frame | :box(_)
    or not @roles[id].borders_gap
    or ((node_cut_before(node) > 0
        or not @has_firm_start(id, spans)
        or any child in branch.children {
          spans[child].start == spans[id].start and @has_firm_start(child, spans)
        })
      and (node_cut_after(node) > 0
        or not @has_firm_end(id, spans)
        or any child in branch.children {
          spans[child].end == spans[id].end and @has_firm_end(child, spans)
        }))
}

// If it has a gap, the bands between its children are all one width. That's the gap itself, unless
// it has been resized and its gaps spread.
pub spec fn Plan.keeps_gaps(self, id: Int, spans: [Span]) -> Bool {
  require @covers(id, spans)

  node = @placements[id]
  gap = node.gap else return true
  any band: Band {
    has_bands(@branches[id], self, spans, band)
      and (band.width == gap or (node.spreads and length_of(spans[id]) != length_of(node.span)))
  }
}

// Its children change size, and leave its sides, only as their anchors and tracks allow.
pub spec fn Plan.moves_children(self, id: Int, spans: [Span]) -> Bool {
  require @covers(id, spans)

  every at, child in @branches[id].children {
    responds(
      @placements[id],
      track_index(@branches[id].kind, @axis, at),
      @placements[child],
      spans[id],
      spans[child],
    )
  }
}

// Whether `span` is a proper place for a member of a parent's track, when the parent is at `own`.
pub spec fn responds(
  parent: Placement,
  index: Int,
  member: Placement,
  own: Span,
  span: Span,
) -> Bool {
  opaque

  track = parent.tracks.get(index) else return false
  growth = length_of(own) - length_of(parent.span)
  (outer, inner) = (steady_for_track(parent, index), steady_for_member(member, track))
  passed_on(Motion { resizes: growth != 0, grows: growth > 0 }, parent, track, member)
      .allows(member.span, span)
    and (not (outer.start and inner.start)
      or span.start - member.span.start == own.start - parent.span.start)
    and (not (outer.end and inner.end) or span.end - member.span.end == own.end - parent.span.end)
}

pub spec data Band { width: Int }

pub spec fn has_bands(branch: Branch, plan: Plan, spans: [Span], band: Band) -> Bool {
  every at in 0..branch.children.size {
    index = track_index(branch.kind, plan.axis, at)
    index <= 0 or has_band(branch, plan, spans, index, band.width)
  }
}

// Whether the children in this track are no nearer than this to those in the one before, and some
// are just this near.
pub spec fn has_band(branch: Branch, plan: Plan, spans: [Span], index: Int, width: Int) -> Bool {
  axis = plan.axis
  (every child in branch.children { 0 <= child < spans.size })
    and (every a, first in branch.children {
      every b, second in branch.children {
        if track_index(branch.kind, axis, a) == index - 1
            and track_index(branch.kind, axis, b) == index {
          spans[second].start - spans[first].end >= width
        }
      }
    })
    and any a, first in branch.children {
      any b, second in branch.children {
        track_index(branch.kind, axis, a) == index - 1
          and track_index(branch.kind, axis, b) == index
          and spans[second].start - spans[first].end == width
          and plan.has_firm_end(first, spans)
          and plan.has_firm_start(second, spans)
      }
    }
}
