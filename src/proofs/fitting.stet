// Why a node's children follow it, once its tracks are fitted and their members are seated.
part of fitting

spec fn gap_in(spans: [Span], at: Int) -> Int {
  if 0 < at < spans.size { spans[at].start - spans[at - 1].end } else { 0 }
}

spec fn is_shifted(span: Span, from: Span, distance: Int) -> Bool {
  span.start == from.start + distance and span.end == from.end + distance
}

spec fn are_lined_up(spans: [Span], start: Int, sizes: [Int], gaps: [Int]) -> Bool {
  0 < spans.size <= min(sizes.size, gaps.size + 1)
    and spans[0].start == start
    and every at, span in spans {
      length_of(span) == sizes[at]
        and (at == 0 or gap_in(spans, at) == gaps[at - 1])
        and every earlier in 0..at { spans[earlier].end <= span.start }
    }
}

spec fn lie_between(sizes: [Int], floors: [Int], ceilings: [Int]) -> Bool {
  sizes.size == floors.size == ceilings.size
    and every at, size in sizes { 0 <= floors[at] <= size <= ceilings[at] }
}

// Whether the gap before this track can change.
spec fn is_spreading(node: Placement, at: Int) -> Bool {
  node.spreads and node.spread.held_before < at < node.tracks.size - node.spread.held_after
}

// Whether `laid` is a proper place for each of a node's tracks when it's given `room`.
spec fn are_fitted(node: Placement, room: Span, laid: [Span]) -> Bool {
  is_resized = length_of(room) != length_of(node.span)
  has_extra =
    length_of(room) > length_of(node.span) or spreading_in(node) > 1 or node.title is not none
  change = gap_in(laid, 1) - gap_before(node.tracks, 1)
  laid.size == node.tracks.size
    and (change == 0 or (node.spreads and is_resized))
    and (laid.is_empty()
      or not takes_any_extra(node)
      or (laid[0].start == room.start and laid[laid.size - 1].end == room.end))
    and (laid.is_empty() or node.spread.leftover is not :end or laid[0].start == room.start)
    and (laid.is_empty()
      or node.spread.leftover is not :start
      or laid[laid.size - 1].end == room.end)
    and every at, track in node.tracks {
      room.contains(laid[at])
        and length_of(laid[at]) >= track.min_size
        and ((track.grows and has_extra) or length_of(laid[at]) <= length_of(track.span))
        and (is_spreading(node, at) or gap_in(laid, at) == gap_before(node.tracks, at))
        and (is_resized or is_shifted(laid[at], track.span, room.start - node.span.start))
        and (at == 0
          or node.gap is none
          or gap_in(laid, at) == gap_before(node.tracks, at) + change)
        and every earlier in 0..at { laid[earlier].end <= laid[at].start }
    }
}

// Whether `span` is a proper place for a member of a track that has been given `laid`.
spec fn is_seated(node: Placement, track: Track, laid: Span, span: Span) -> Bool {
  (start, end) = (laid.start + cut_before(track), laid.end - cut_after(track))
  growth = length_of(laid) - length_of(track.span)
  has_enough = end - start >= node.min_size + kept_by(node)
  is_parked = not has_enough and track.room == track.span
  (growth != 0 or is_shifted(span, node.span, laid.start - track.span.start))
    and length_of(span) >= node.min_size
    and (may_grow(node) or length_of(span) <= length_of(node.span))
    and (is_parked or node.before < 0 or span.start >= start)
    and (is_parked or node.after < 0 or span.end <= end)
    and (not has_enough
      or node.anchor is :center
      or (span.start >= start + min(node.before, 0) and span.end <= end - min(node.after, 0)))
    and (not follows_start(node, growth > 0) or span.start == start)
    and (not follows_end(node, growth > 0) or span.end == end)
    and keeps_steady(node, track, laid, span)
}

spec fn keeps_steady(node: Placement, track: Track, laid: Span, span: Span) -> Bool {
  opaque

  has_grown = length_of(laid) > length_of(track.span)
  steady = if track.grows or not has_grown { steady_for_member(node, track) } else { Sides {} }
  (has_grown or node.title is not none or length_of(span) <= length_of(node.span))
    and (not steady.start or span.start - node.span.start == laid.start - track.span.start)
    and (not steady.end or span.end - node.span.end == laid.end - track.span.end)
}

spec fn can_be_seated(node: Placement, track: Track, laid: Span) -> Bool {
  length_of(laid) >= track.min_size and any role: Role {
    sits_in(node, role, track.room) and has_room(node, role, track)
  }
}

// Whether the members of the first few tracks have been seated.
spec fn are_seated(
  nodes: [Node],
  axis: Axis,
  tracks: [Track],
  laid: [Span],
  spans: [Span],
  count: Int,
) -> Bool {
  tracks.size == laid.size and nodes.size == spans.size and every at, track in tracks {
    at >= count or every member in track.members {
      0 <= member < nodes.size
        and is_seated(nodes[member].along(axis), track, laid[at], spans[member])
    }
  }
}

// Whether a node's children can be placed in this span.
spec fn is_ready(nodes: [Node], axis: Axis, id: Int, own: Span) -> Bool {
  require 0 <= id < nodes.size

  node = nodes[id].along(axis)
  fill(node.tracks, node.span)
    and (length_of(own) == length_of(node.span)
      or (can_shrink(node) and length_of(own) >= node.min_size))
    and every later, track in node.tracks {
      every member in track.members {
        id < member < nodes.size
          and nodes[id].children.has(member)
          and can_be_seated(nodes[member].along(axis), track, track.span)
          and every earlier in 0..later { not node.tracks[earlier].members.has(member) }
      }
    }
}

proof fn can_be_fitted(plan: Plan, nodes: [Node], axis: Axis, id: Int, own: Span) {
  require is_plan_of(plan, nodes, axis), 0 <= id < nodes.size, plan.accepts(id, own)
  claim is_ready(nodes, axis, id, own)

  node = plan.placements[id]
  unfold plan.is_sound_at(id)
  tracks_are_apart(plan.branches, id, axis, node.tracks.map(track => track.members))
}

// How a child is placed in terms of its track, whose position among its parent's is `index`.
spec fn keeps_to(plan: Plan, spans: [Span], id: Int, laid: [Span], child: Int, index: Int) -> Bool {
  plan.placements.get(id) is some(parent)
    and parent.tracks.get(index) is some(track)
    and laid.get(index) is some(given)
    and plan.placements.get(child) is some(node)
    and plan.roles.get(child) is some(role)
    and spans.get(child) is some(span)
    and plan.accepts(child, span)
    and (length_of(given) != length_of(track.span)
      or is_shifted(span, node.span, given.start - track.span.start))
    and (id == 0
      or cut_before(track) > 0
      or (span.start >= given.start and node_cut_before(node) == 0))
    and (id == 0 or cut_after(track) > 0 or (span.end <= given.end and node_cut_after(node) == 0))
    and (role.overhang is :whole
      or (span.start + node_cut_before(node) >= given.start + cut_before(track)
        and span.end - node_cut_after(node) <= given.end - cut_after(track)))
}

// Whether a child in this track is at this edge.
spec fn starts_at(branch: Branch, plan: Plan, spans: [Span], index: Int, edge: Int) -> Bool {
  any at, child in branch.children {
    track_index(branch.kind, plan.axis, at) == index
      and spans.get(child) is some(span)
      and span.start == edge
      and plan.has_firm_start(child, spans)
  }
}

spec fn ends_at(branch: Branch, plan: Plan, spans: [Span], index: Int, edge: Int) -> Bool {
  any at, child in branch.children {
    track_index(branch.kind, plan.axis, at) == index
      and spans.get(child) is some(span)
      and span.end == edge
      and plan.has_firm_end(child, spans)
  }
}

spec fn is_laid(plan: Plan, nodes: [Node], spans: [Span], id: Int, laid: [Span]) -> Bool {
  is_plan_of(plan, nodes, plan.axis)
    and 0 <= id < nodes.size == spans.size
    and plan.accepts(id, spans[id])
    and are_fitted(plan.placements[id], spans[id], laid)
    and are_seated(nodes, plan.axis, plan.placements[id].tracks, laid, spans, laid.size)
}

proof fn children_keep_to_tracks(plan: Plan, nodes: [Node], spans: [Span], id: Int, laid: [Span]) {
  require is_laid(plan, nodes, spans, id, laid)

  spec branch = plan.branches[id]
  claim every at, child in branch.children {
    keeps_to(plan, spans, id, laid, child, track_index(branch.kind, plan.axis, at))
  }

  unfold plan.is_sound_at(id)
  tracks = plan.placements[id].tracks
  prove every index, track in tracks {
    every member in track.members { keeps_to(plan, spans, id, laid, member, index) }
  }
}

proof fn children_reach_tracks(plan: Plan, nodes: [Node], spans: [Span], id: Int, laid: [Span]) {
  require is_laid(plan, nodes, spans, id, laid)

  spec branch = plan.branches[id]

  require is_snug(branch, plan.roles.get(id) is some(role) and role.borders_gap, plan.axis)

  claim every index, track in plan.placements[id].tracks {
    (cut_before(track) > 0
        or (index == 0 and not plan.has_firm_start(id, spans))
        or starts_at(branch, plan, spans, index, laid[index].start))
      and (cut_after(track) > 0
        or (index == laid.size - 1 and not plan.has_firm_end(id, spans))
        or ends_at(branch, plan, spans, index, laid[index].end))
  }

  unfold plan.is_sound_at(id)
  tracks = plan.placements[id].tracks
  prove every index, track in tracks { tracks.map(each => each.members)[index] == track.members }

  role = plan.roles[id]
  prove every index, track in tracks {
    is_reached(track, loose_ends(role, index, tracks.size), laid[index], plan, spans)
  } by {
    members_reach_track(track, loose_ends(role, index, tracks.size), laid[index], plan, spans)
  }
}

spec fn is_reached(track: Track, loose: Sides, laid: Span, plan: Plan, spans: [Span]) -> Bool {
  is_resized = length_of(laid) != length_of(track.span)
  (cut_before(track) > 0 or (loose.start and is_resized) or any member in track.members {
    spans.get(member) is some(span)
      and span.start == laid.start
      and plan.has_firm_start(member, spans)
  })
    and (cut_after(track) > 0 or (loose.end and is_resized) or any member in track.members {
      spans.get(member) is some(span) and span.end == laid.end and plan.has_firm_end(member, spans)
    })
}

proof fn members_reach_track(track: Track, loose: Sides, laid: Span, plan: Plan, spans: [Span]) {
  require cut_before(track) >= 0, cut_after(track) >= 0, is_tight(track, plan.placements)
  require track.grows or length_of(laid) <= length_of(track.span)
  require length_of(laid) == length_of(track.span)
    or is_followed(track, loose, plan.placements, plan.roles)
  require every member in track.members {
    0 <= member < plan.placements.size == spans.size
      and is_seated(plan.placements[member], track, laid, spans[member])
  }

  claim is_reached(track, loose, laid, plan, spans)
}

// A track moves with a side of its node if all between them is held, by induction from that side.
proof fn keeps_start(node: Placement, room: Span, laid: [Span], index: Int) {
  require fill(node.tracks, node.span), are_fitted(node, room, laid), 0 <= index < laid.size
  require steady_for_track(node, index).start
  decreases index
  claim laid[index].start - node.tracks[index].span.start == room.start - node.span.start

  if index > 0 { keeps_start(node, room, laid, index - 1) }
}

// The same from the other side. The prover could do without it, but the argument has two halves.
proof fn keeps_end(node: Placement, room: Span, laid: [Span], index: Int) {
  require fill(node.tracks, node.span), are_fitted(node, room, laid), 0 <= index < laid.size
  require steady_for_track(node, index).end
  decreases laid.size - index
  claim laid[index].end - node.tracks[index].span.end == room.end - node.span.end

  if index < laid.size - 1 { keeps_end(node, room, laid, index + 1) }
}

proof fn member_responds(
  node: Placement,
  room: Span,
  laid: [Span],
  index: Int,
  member: Placement,
  span: Span,
) {
  require fill(node.tracks, node.span), are_fitted(node, room, laid), 0 <= index < laid.size
  require is_seated(member, node.tracks[index], laid[index], span)
  claim responds(node, index, member, room, span)

  if steady_for_track(node, index).start { keeps_start(node, room, laid, index) }

  // The other half of the argument.
  if steady_for_track(node, index).end { keeps_end(node, room, laid, index) }
}

proof fn children_respond(plan: Plan, nodes: [Node], spans: [Span], id: Int, laid: [Span]) {
  require is_laid(plan, nodes, spans, id, laid), plan.covers(id, spans)
  claim plan.moves_children(id, spans)

  unfold plan.is_sound_at(id)
  node = plan.placements[id]
  prove every index, track in node.tracks {
    every member in track.members {
      responds(node, index, plan.placements[member], spans[id], spans[member])
    }
  } by {
    member_responds(node, spans[id], laid, index, plan.placements[member], spans[member])
  }
}

proof fn children_follow(plan: Plan, nodes: [Node], spans: [Span], id: Int, laid: [Span]) {
  require is_laid(plan, nodes, spans, id, laid)
  claim plan.is_followed_at(id, spans)
  claim every child in nodes[id].children {
    spans.get(child) is some(span) and plan.accepts(child, span)
  }

  (branch, node) = (plan.branches[id], plan.placements[id])
  prove has_its_shape(node, branch, plan.roles[id])
  prove branch.has_gaps(plan.axis) == (laid.size > 1)
      and (branch.kind is not :frame | :box(_) or laid.size <= 1)
      and (branch.kind is :frame) == (id == 0)
      and (branch.kind is :frame | :box(_) or laid.size > 0) by {
    tracks_are_apart(plan.branches, id, plan.axis, node.tracks.map(track => track.members))
  }

  children_keep_to_tracks(plan, nodes, spans, id, laid)
  children_respond(plan, nodes, spans, id, laid)
  prove plan.moves_as_one(id, spans)
  prove plan.holds_children(id, spans)
  prove plan.keeps_order(id, spans)
  if is_snug(branch, plan.roles[id].borders_gap, plan.axis) {
    children_reach_tracks(plan, nodes, spans, id, laid)
  }

  prove plan.is_reached(id, spans)
  if node.gap is not none {
    band = Band { width: gap_in(laid, 1) }
    prove every index in 1..laid.size {
      gap_in(laid, index) == band.width and has_band(branch, plan, spans, index, band.width)
    }
  }
}

// Where nothing has moved, everything follows.
proof fn tidied_follows(plan: Plan, nodes: [Node], spans: [Span], id: Int) {
  require is_plan_of(plan, nodes, plan.axis), 0 <= id < nodes.size, spans == plan.spans()
  claim plan.is_followed_at(id, spans) and plan.accepts(id, spans[id])

  node = plan.placements[id]
  laid = node.tracks.map(track => track.span)
  prove are_seated(nodes, plan.axis, node.tracks, laid, spans, laid.size)
  children_follow(plan, nodes, spans, id, laid)
}

// It doesn't matter to a node where anything but it and its children goes.
proof fn stays_followed(plan: Plan, id: Int, was: [Span], now: [Span]) {
  require plan.is_followed_at(id, was), was.size == now.size, was.get(id) == now.get(id)
  require plan.branches.get(id) is some(branch)
    and every child in branch.children { was.get(child) == now.get(child) }
  claim plan.is_followed_at(id, now)
}
