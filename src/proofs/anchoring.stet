// Why each step of anchoring leaves the plan sound.
part of anchoring

// Whether it's this branch's turn, since all those after it have been placed.
spec fn is_due(plan: Plan, spans: [Span], id: Int) -> Bool {
  0 <= id < plan.branches.size
    and are_cast(plan.branches, spans, plan.roles, plan.axis)
    and has_spans(plan.placements, spans)
    and every done in id + 1..plan.branches.size { plan.is_sound_at(done) }
}

// Whether all that has changed is the anchors and margins of these members.
spec fn only_seats(was: [Placement], now: [Placement], members: [Int]) -> Bool {
  was.size == now.size and every id, node in now {
    node == was[id] or (members.has(id) and is_reseated(was[id], node))
  }
}

spec fn is_reseated(was: Placement, now: Placement) -> Bool {
  now == Placement {
    ..was,
    anchor: now.anchor,
    before: now.before,
    after: now.after,
    title: now.title,
  }
}

// Whether all that has changed is this branch, and how its children sit in it.
spec fn only_places(was: Plan, now: Plan, id: Int) -> Bool {
  0 <= id < was.branches.size
    and was.branches.size == was.placements.size == now.placements.size
    and was.roles.size == now.roles.size
    and now.placements[id].span == was.placements[id].span
    and (every other, node in now.placements {
      other == id
        or node == was.placements[other]
        or (was.branches[id].children.has(other) and is_reseated(was.placements[other], node))
    })
    and every other, role in now.roles {
      role == was.roles[other]
        or (other == id and role == Role { ..was.roles[id], can_resize: role.can_resize })
    }
}

proof fn stays_sound(was: Plan, now: Plan, id: Int, done: Int) {
  require was.axis == now.axis, was.branches == now.branches, is_tree(was.branches)
  require only_places(was, now, id), id < done, was.is_sound_at(done)
  claim now.is_sound_at(done)

  unfold was.is_sound_at(done)
  tracks = was.placements[done].tracks
  tracks_are_apart(was.branches, done, was.axis, tracks.map(track => track.members))
  prove every at, track in tracks {
    tracks.map(each => each.members)[at] == track.members and every member in track.members {
      now.placements.get(member) == was.placements.get(member)
        and now.roles.get(member) == was.roles.get(member)
    }
  }

  unfold now.is_sound_at(done)
}

// Whether the first few branches have each told their children that they border a gap, if they do.
spec fn passes_on(branches: [Branch], borders_gap: [Bool], axis: Axis, count: Int) -> Bool {
  every id, branch in branches {
    if id < count and is_snug(branch, borders_gap.get(id) == true, axis) {
      every child in branch.children { borders_gap.get(child) == true }
    }
  }
}

spec fn is_hull(hull: Span, members: [Int], spans: [Span]) -> Bool {
  (every member in members { spans.get(member) is some(span) and hull.contains(span) })
    and (any member in members { spans[member].start == hull.start })
    and any member in members { spans[member].end == hull.end }
}

// Whether these are the span and the room of a branch's track that has these members.
spec fn is_measured(
  span: Span,
  room: Span,
  members: [Int],
  branch: Branch,
  role: Role,
  spans: [Span],
  id: Int,
) -> Bool {
  spans.get(id) is some(own)
    and (if branch.kind is :frame | :box(_) { span == own } else { is_hull(span, members, spans) })
    and (role.overhang is not :partial
      or (span.start <= spans[0].end and spans[0].start <= span.end))
    and room
      == if role.overhang is :partial {
        Span { start: max(span.start, spans[0].start), end: min(span.end, spans[0].end) }
      } else {
        span
      }
}

spec fn has_its_min_size(track: Track) -> Bool {
  length_of(track.span) - length_of(track.room) <= track.min_size <= length_of(track.span)
}

// Whether a node will sit properly in this room once it has its margins and an anchor.
spec fn can_sit(node: Placement, role: Role, room: Span) -> Bool {
  is_whole = role.overhang is :whole
  node_cut_before(node) == (if is_whole { 0 } else { max(room.start - node.span.start, 0) })
    and node_cut_after(node) == (if is_whole { 0 } else { max(node.span.end - room.end, 0) })
    and (role.overhang is not :clear or room.contains(node.span))
    and 0 <= node.min_size <= length_of(node.span)
    and (role.can_resize or node.min_size == length_of(node.span))
}

proof fn members_can_sit(
  plan: Plan,
  spans: [Span],
  id: Int,
  members: [Int],
  span: Span,
  room: Span,
) {
  require is_due(plan, spans, id),
    not members.is_empty(),
    every member in members { plan.branches[id].children.has(member) }
  require is_measured(span, room, members, plan.branches[id], plan.roles[id], spans, id)
  claim span.contains(room) and room.start <= room.end
  claim every member in members {
    can_sit(plan.placements[member], plan.roles[member], room)
      and (id == 0 or span.contains(spans[member]))
      and (room == span
        or plan.roles[member].overhang is not :whole
        or not room.contains(spans[member]))
  }
}

proof fn tracks_fill(plan: Plan, spans: [Span], id: Int, tracks: [Track]) {
  require is_due(plan, spans, id)

  spec branch = plan.branches[id]
  spec role = plan.roles[id]

  require branch.has_tracks(plan.axis, tracks.map(track => track.members))
  require every track in tracks {
    is_measured(track.span, track.room, track.members, branch, role, spans, id)
      and has_its_min_size(track)
  }

  claim fill(tracks, spans[id])
    and is_cut_by(Placement { ..plan.placements[id], tracks }, role, spans[0])

  prove branch.is_true_of(spans[id], spans, plan.axis)
  if branch.kind is :frame | :box(_) { return }

  prove every track in tracks {
    track.span.start <= track.span.end and spans[id].contains(track.span)
  }

  prove every at, track in tracks {
    every earlier in 0..at { tracks[earlier].span.end <= track.span.start }
  }

  prove not tracks.is_empty() and tracks[0].span.start == spans[id].start
  prove tracks[tracks.size - 1].span.end == spans[id].end
}

// Whether all that has changed is which tracks grow, and that some can't get as small.
spec fn are_opened(was: [Track], now: [Track]) -> Bool {
  was.size == now.size and every at, track in now {
    track == Track { ..was[at], min_size: track.min_size, grows: track.grows }
      and was[at].min_size <= track.min_size <= length_of(track.span)
  }
}

// A group's tracks and gaps can give no more than they have.
proof fn can_give(was: [Track], now: [Track], gaps: [Int]) {
  require are_opened(was, now), every track in was { track.min_size >= 0 }
  require gaps.size == was.size - 1, every at, gap in gaps { gap == gap_before(was, at + 1) >= 0 }
  claim every at in 1..now.size { gap_before(now, at) == gap_before(was, at) }
  claim now.sum(track => length_of(track.span)) == was.sum(track => length_of(track.span))
  claim 0 <= now.sum(track => track.min_size) <= now.sum(track => length_of(track.span))
  claim 0 <= give_of(now) * gaps.size <= gaps.sum()
}

// Whether a node is as it was, or has been given another anchor that does the same.
spec fn is_fixed_from(was: Placement, now: Placement, tracks: [Track], id: Int) -> Bool {
  now == was
    or (now == Placement { ..was, anchor: now.anchor }
      and now.anchor is not :stretch
      and is_fixed(now)
      and (was.anchor is :stretch or is_fixed(was))
      and any track in tracks { not track.grows and track.members.has(id) })
}

// A member that's called fixed still follows the ends of its track, since that doesn't grow.
proof fn stays_held(
  tracks: [Track],
  at: Int,
  loose: Sides,
  was: [Placement],
  now: [Placement],
  roles: [Role],
) {
  require 0 <= at < tracks.size, is_held(tracks[at], loose, was, roles), was.size == now.size
  require every id, node in now { is_fixed_from(was[id], node, tracks, id) }
  require every other, track in tracks {
    other == at or every member in track.members { not tracks[at].members.has(member) }
  }

  claim is_held(tracks[at], loose, now, roles)
}
