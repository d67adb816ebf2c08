// Guesses, from the tidied spans on one axis, how each node is meant to respond to a resize.
part proofs/anchoring

import ./geometry { Axis, Sides, Span, are_all_alike, is_centered, length_of }
import ./hints { Freedom, Wish }
import ./nodes {
  Anchor, Placement, Spread, Title, Track, gap_before, gap_give, gaps_between, give_in, give_of,
  is_large, spreading_in, kept_by,
}
import ./overhang { crosses, is_own_overhang }
import ./plan {
  Given, Plan, Role, are_cast, can_shrink, fill, follows_end, follows_start, has_its_shape,
  has_room, is_cut_by, is_fixed, is_followed, is_held, is_snug, is_tight, loose_ends,
  node_cut_after, node_cut_before, seats_members, sits_in, takes_any_extra,
}
import ./titles { Bar }
import ./tree { Branch, is_tree, is_true_of, track_index, tracks_are_apart }

pub spec fn are_anchored(
  placements: [Placement],
  branches: [Branch],
  spans: [Span],
  axis: Axis,
) -> Bool {
  has_spans(placements, spans)
    and (every placement in placements { placement.has_its_gap() })
    and any plan: Plan {
      plan.is_sound()
        and plan.axis == axis
        and plan.branches == branches
        and plan.placements == placements
    }
}

// Returns a placement for each branch.
pub fn place_all(
  branches: [Branch],
  spans: [Span],
  axis: Axis,
  tolerance: Int,
  wishes: [Wish],
) -> List<Placement> {
  proved require is_tree(branches), is_true_of(branches, spans, axis)
  claim are_anchored(result, branches, spans, axis)

  borders_gap = bordering_gaps(branches, axis)
  overhangs = overhang.find(branches, spans, axis)
  givens = find_givens(branches, spans, axis, wishes)
  var roles = List.filled_by(branches.size, id => Role {
    overhang: overhangs[id],
    borders_gap: borders_gap[id],
    given: givens[id],
    wish: wishes[id],
  })

  var placements = List.filled_by(spans.size, id => {
    Placement {
      span: spans[id],
      min_size: spans[id].size(),
      is_kept: wishes[id].is_kept,
      pins: wishes[id].pins,
    }
  })

  spec blank = placements
  for id in reverse 0..branches.size {
    invariant has_spans(placements, spans), roles.size == branches.size
    invariant every undone in 0..id { placements[undone] == blank[undone] }
    invariant every done in id..branches.size {
      Plan { axis, branches, placements, roles }.is_sound_at(done)
    }

    prove roles.map(role => role.overhang) == overhangs
    spec earlier = Plan { axis, branches, placements, roles }
    place(branches, spans, id, axis, tolerance, edit roles, edit placements)
    prove every done in id + 1..branches.size {
      Plan { axis, branches, placements, roles }.is_sound_at(done)
    } by {
      stays_sound(earlier, Plan { axis, branches, placements, roles }, id, done)
    }
  }

  spec plan = Plan { axis, branches, placements, roles }
  prove roles.map(role => role.overhang) == overhangs and plan.spans() == spans
  placements
}

// Returns what's given for each branch.
fn find_givens(branches: [Branch], spans: [Span], axis: Axis, wishes: [Wish]) -> List<Given> {
  proved require is_tree(branches)
  claim result.size == branches.size and result[0].area is :page

  var givens = List.filled(branches.size, Given {})
  for child in branches[0].children {
    if axis is :horizontal { givens[child].area = branches[child].zone.area }
  }

  for Bar { parent, row, pair, title } in titles.find_bars(branches, axis) {
    // A pin outranks the centering if it's on the title, or holds a gap next to it.
    holds_gap = [row, pair].any(id => wishes[id].pins.any() and wishes[id].spread is none)
    if holds_gap or wishes[title].pins.any() { continue }

    for id in [row, pair] {
      givens[id].spreads = true
      givens[branches[id].children[0]].anchor = :start
      givens[branches[id].children[1]].anchor = :end
    }

    is_last = branches[pair].children[1] == title
    skew = (spans[parent].end - spans[title].end) - (spans[title].start - spans[parent].start)
    gap = spans[branches[pair].children[1]].start - spans[branches[pair].children[0]].end
    givens[row].title = Title { is_last, skew, give: give_in(gap) }
    givens[row].growing_track = branches[row].children.find(pair)
    givens[title].anchor = :center
  }

  givens
}

// Gives a branch its tracks and its smallest size, and its children their anchors.
fn place(
  branches: [Branch],
  spans: [Span],
  id: Int,
  axis: Axis,
  tolerance: Int,
  edit roles: List<Role>,
  edit placements: List<Placement>,
) {
  proved require is_due(Plan { axis, branches, placements, roles }, spans, id)
  proved require placements[id].min_size == length_of(spans[id]),
    placements[id].gap is none,
    not placements[id].spreads,
    placements[id].spread == Spread {}
  claim only_places(
    Plan { axis, branches, placements: old placements, roles: old roles },
    Plan { axis, branches, placements, roles },
    id,
  )
  claim Plan { axis, branches, placements, roles }.is_sound_at(id)

  tracks = measure_tracks(branches, spans, id, axis, tolerance, roles, edit placements)
  proof tracks_are_apart(branches, id, axis, tracks.map(track => track.members))
  prove every at, track in tracks { tracks.map(each => each.members)[at] == track.members }
  prove branches[id].kind is not :frame | :box(_) | :rigid or tracks.size <= 1
  prove branches[id].kind is :frame | :box(_) or not tracks.is_empty()
  spec measured = tracks
  edit placement = placements[id]
  placement.tracks = tracks
  is_open = match branches[id].kind {
    :frame => open_box(edit placement, 0)
    :box(_) if placement.span.size() == 0 or placement.is_kept => false
    :box(_) =>
      open_box(edit placement, if roles[id].wish.never_shrinks { spans[id].size() } else { 1 })
    :row | :column | :grid(_) => {
      opening = if placement.pins.any() {
        pinned_opening(placement, id, roles)
      } else {
        usual_opening(placement, roles[id])
      }

      open_group(edit placement, roles[id].borders_gap, opening)
    }
    :rigid => false
  }

  is_parked = roles[id].given.area is not :page
  if is_parked { placement.min_size = placement.span.size() }
  can_resize = is_open and not is_parked
  roles[id].can_resize = can_resize
  spec node = placements[id]
  prove are_opened(measured, node.tracks) and node.span == spans[id]
  prove node.tracks.map(track => track.members) == measured.map(track => track.members)
  prove has_its_shape(node, branches[id], roles[id]) and is_cut_by(node, roles[id], spans[0])
  prove every at, track in node.tracks {
    seats_members(measured[at], placements, roles, id == 0)
      and seats_members(track, placements, roles, id == 0)
  }

  prove if can_resize and is_snug(branches[id], roles[id].borders_gap, axis) {
    every at, track in node.tracks {
      is_held(track, loose_ends(roles[id], at, measured.size), placements, roles)
    }
  }

  spec opened = placements
  fix_members(id, roles, edit placements)
  prove placements[id] == node and has_spans(placements, spans)
  prove branches[id].kind is :frame | :box(_) or every at, track in node.tracks {
    is_hull(measured[at].span, measured[at].members, spans) and is_tight(track, placements)
  }

  prove every track in node.tracks { seats_members(track, placements, roles, id == 0) }

  // Without this lemma, the proof is slow.
  prove every at, track in node.tracks {
    if is_held(track, loose_ends(roles[id], at, measured.size), opened, roles) {
      is_held(track, loose_ends(roles[id], at, measured.size), placements, roles)
    }
  } by {
    stays_held(node.tracks, at, loose_ends(roles[id], at, measured.size), opened, placements, roles)
  }
}

// Returns a branch's tracks, having anchored each child in its own.
fn measure_tracks(
  branches: [Branch],
  spans: [Span],
  id: Int,
  axis: Axis,
  tolerance: Int,
  roles: [Role],
  edit placements: List<Placement>,
) -> List<Track> {
  proved require is_due(Plan { axis, branches, placements, roles }, spans, id)
  claim only_seats(old placements, placements, branches[id].children)
  claim branches[id].has_tracks(axis, result.map(track => track.members))
  claim fill(result, spans[id])
    and is_cut_by(Placement { ..placements[id], tracks: result }, roles[id], spans[0])
  claim branches[id].kind is :frame | :box(_)
    or every track in result { is_hull(track.span, track.members, spans) }
  claim every at, track in result {
    seats_members(track, placements, roles, id == 0)
      and (not is_snug(branches[id], roles[id].borders_gap, axis)
        or not track.grows
        or is_followed(track, loose_ends(roles[id], at, result.size), placements, roles))
  }

  branch = branches[id]
  members_by_track = branch.tracks(axis)
  proof tracks_are_apart(branches, id, axis, members_by_track)
  spec due = Plan { axis, branches, placements, roles }
  var tracks = List<Track>()
  for at, members in members_by_track {
    invariant only_seats(old placements, placements, branch.children), tracks.size == at
    invariant every done, track in tracks {
      track.members == members_by_track[done]
        and is_measured(track.span, track.room, track.members, branch, roles[id], spans, id)
        and has_its_min_size(track)
        and seats_members(track, placements, roles, id == 0)
        and (not is_snug(branch, roles[id].borders_gap, axis)
          or not track.grows
          or is_followed(
            track,
            loose_ends(roles[id], done, members_by_track.size),
            placements,
            roles,
          ))
    }

    span = if branch.kind is :frame | :box(_) { spans[id] } else { hull_of(members, spans) }
    room = if roles[id].overhang is :partial { span.intersection(spans[0]) } else { span }
    proof members_can_sit(due, spans, id, members, span, room)
    spec earlier = placements
    seat_all(members, room, branch.kind is :rigid, tolerance, roles, edit placements)
    prove every track in tracks {
      every member in track.members { placements[member] == earlier[member] }
    }

    loose = roles[id].wish.loose.of_track(at, members_by_track.size)
    tracks.push(track_of(span, room, members, loose, placements, roles))
  }

  proof tracks_fill(due, spans, id, tracks)
  tracks
}

// Gives each member its margins in a track's room, and its anchor.
fn seat_all(
  members: [Int],
  room: Span,
  is_rigid: Bool,
  tolerance: Int,
  roles: [Role],
  edit placements: List<Placement>,
) {
  proved require every member in members {
    0 <= member < placements.size == roles.size and can_sit(placements[member], roles[member], room)
  }

  claim only_seats(old placements, placements, members)
  claim every member in members { sits_in(placements[member], roles[member], room) }

  for member in members {
    edit placement = placements[member]
    placement.before = placement.span.start - room.start
    placement.after = room.end - placement.span.end
    Role { given, wish, can_resize, .. } = roles[member]
    placement.title = if can_resize { given.title } else { none }
    placement.anchor = if is_rigid {
      :fixed
    } else if given.area is not :page {
      if given.area is :left { :start } else { :end }
    } else if placement.title is some(title) {
      if given.growing_track is not none { :stretch } else if title.is_last { :start } else { :end }
    } else if wish.anchor is some(anchor) {
      if anchor is :stretch and not can_resize { panic("pins only stretch what can resize") }
      anchor
    } else if roles[member].overhang is :partial {
      anchor_at_edge(placement, roles[member].can_resize)
    } else {
      guess_anchor(placement, roles[member].can_resize, tolerance)
    }
  }
}

pub spec fn has_spans(placements: [Placement], spans: [Span]) -> Bool {
  placements.size == spans.size and every id, span in spans { placements[id].span == span }
}

// What would stretch, or has no room to move, is called fixed if its track doesn't grow. A title
// and what's beside it are named for how their tracks move instead.
fn fix_members(parent: Int, roles: [Role], edit placements: List<Placement>) {
  proved require 0 <= parent < placements.size
  claim placements.size == old placements.size
  claim every id, node in placements {
    is_fixed_from((old placements)[id], node, (old placements)[parent].tracks, id)
  }

  members =
    placements[parent].tracks.filter(track => not track.grows).flat_map(track => track.members)

  for member in members {
    edit placement = placements[member]
    if placement.before == placement.after == 0 and placement.title is none {
      placement.anchor = roles[member].given.anchor else :fixed
    } else if placement.anchor is :stretch {
      placement.anchor = :fixed
    }
  }
}

// For each branch, whether a gap in some group around it is measured to its edges.
fn bordering_gaps(branches: [Branch], axis: Axis) -> List<Bool> {
  proved require is_tree(branches)
  claim result.size == branches.size and passes_on(branches, result, axis, branches.size)

  var borders_gap = List.filled(branches.size, false)
  for id, branch in branches {
    if branch.kind is :frame | :box(_) { continue }
    tracks = branch.tracks(axis)
    if not borders_gap[id] and tracks.size <= 1 { continue }
    spec before = borders_gap
    for at, child in branch.children {
      invariant every each, borders in borders_gap {
        borders == (before[each] or branch.children[..at].has(each))
      }

      borders_gap[child] = true
    }
  }

  borders_gap
}

fn hull_of(members: [Int], spans: [Span]) -> Span {
  claim is_hull(result, members, spans)

  var hull = spans[members[0]]
  for member in members { hull = hull.hull(spans[member]) }
  hull
}

// A node stretches if it comes within a tenth of both sides, or if it's centered and takes up two
// thirds of its track. Otherwise it's centered, or pinned to the nearer side.
fn guess_anchor(placement: Placement, can_resize: Bool, tolerance: Int) -> Anchor {
  (before, size, after) = (placement.before, placement.span.size(), placement.after)
  is_in_middle = is_centered(before, after, tolerance)
  is_filling = 10 * max(before, after) <= before + size + after
    or (is_in_middle and size >= 2 * (before + after))

  if is_filling and can_resize {
    :stretch
  } else if is_in_middle {
    :center
  } else if before.abs() <= after.abs() {
    :start
  } else {
    :end
  }
}

// A group whose room is cut off by the frame's edge has to follow that edge. It stretches if the
// part that's inside takes up two thirds of its own room, and is otherwise pinned to that side.
fn anchor_at_edge(placement: Placement, can_resize: Bool) -> Anchor {
  (before, after) = (placement.before, placement.after)
  inside = placement.span.size() + min(before, 0) + min(after, 0)
  if can_resize and inside >= 2 * max(before, after) {
    :stretch
  } else if before < 0 {
    :start
  } else {
    :end
  }
}

// A track can only grow if some member follows each of its ends. Otherwise the gap that's seen next
// to it would be wider than the others.
fn track_of(
  span: Span,
  room: Span,
  members: [Int],
  loose: Sides,
  placements: [Placement],
  roles: [Role],
) -> Track {
  proved require span.contains(room), room.start <= room.end, not members.is_empty()
  proved require every member in members {
    0 <= member < placements.size == roles.size
      and sits_in(placements[member], roles[member], room)
      and (room == span
        or roles[member].overhang is not :whole
        or not room.contains(placements[member].span))
  }

  claim result.span == span
    and result.room == room
    and result.members == members
    and has_its_min_size(result)
  claim every member in members { has_room(placements[member], roles[member], result) }
  claim if roles[members[0]].borders_gap and result.grows {
    is_followed(result, loose, placements, roles)
  }

  // If the frame's edge cuts the track, only an end that has a gap next to it needs following.
  (is_cut, borders_gap) = (room != span, roles[members[0]].borders_gap)
  var holds_start = loose.start or room.start > span.start or (is_cut and not borders_gap)
  var holds_end = loose.end or room.end < span.end or (is_cut and not borders_gap)
  var min_room = 0
  for member in members {
    invariant if borders_gap and holds_start {
      loose.start or room.start > span.start or any each in members {
        follows_start(placements[each], true) and not roles[each].wish.loose.start
      }
    }

    invariant if borders_gap and holds_end {
      loose.end or room.end < span.end or any each in members {
        follows_end(placements[each], true) and not roles[each].wish.loose.end
      }
    }

    placement = placements[member]
    slack = roles[member].wish.loose
    if placement.before == 0 and placement.anchor is :start | :stretch and not slack.start {
      holds_start = true
    }

    if placement.after == 0 and placement.anchor is :end | :stretch and not slack.end {
      holds_end = true
    }

    // What's parked, or may cross the edge, doesn't stop the boxes beside it from shrinking.
    is_outside = roles[member].given.area is not :page and not room.contains(placement.span)
    if (is_cut or is_outside) and roles[member].overhang is :whole and may_run_past(placement) {
      continue
    }

    min_room = max(min_room, placement.min_room())
  }

  min_size = min_room + span.size() - room.size()
  Track { span, room, members, min_size, grows: holds_start and holds_end }
}

// Whether a node that overhangs can run further past the edge, and still meet its pins.
fn may_run_past(node: Placement) -> Bool {
  (not node.pins.start or node.before >= 0 or (node.after < 0 and node.anchor is :start))
    and (not node.pins.end or node.after >= 0 or (node.before < 0 and node.anchor is :end))
}

// The frame and a box have edges of their own, so they can always change size.
fn open_box(edit placement: Placement, smallest: Int) -> Bool {
  proved require fill(placement.tracks, placement.span), placement.tracks.size <= 1
  proved require 0 <= smallest <= length_of(placement.span),
    not placement.spreads,
    placement.spread == Spread {}
  claim result
    and placement
      == Placement { ..old placement, tracks: placement.tracks, min_size: placement.min_size }
  claim are_opened(old placement.tracks, placement.tracks) and can_shrink(placement)
  claim smallest <= placement.min_size <= length_of(placement.span)

  placement.min_size = smallest
  if placement.tracks.size == 1 {
    edit track = placement.tracks[0]
    track.grows = true
    track.min_size = max(track.min_size, smallest)
    placement.min_size = track.min_size
  }

  true
}

// What each of a group's tracks may do, and how its gaps spread, if they do. A track whose ends no
// member follows is held, whatever this says.
data Opening { freedoms: List<Freedom>, spread: Spread? }

// Extra room goes to the large tracks, unless the gaps take up a quarter of the group or no large
// track can grow.
fn usual_opening(group: Placement, role: Role) -> Opening {
  tracks = group.tracks[..]
  if tracks.size == 1 { return Opening { freedoms: [:grows], spread: none } }

  var largest = 0, in_gaps = group.span.size()
  for track in tracks {
    largest = max(largest, track.span.size())
    in_gaps -= track.span.size()
  }

  spreads = role.given.spreads
    or 4 * in_gaps >= group.span.size()
    or not tracks.any(track => track.grows and is_large(track, largest))

  // Several gaps can't share every amount evenly. What's left over stays empty, unless that would
  // widen a gap next to the group, and then the tracks have to take it.
  must_absorb = spreads and role.borders_gap and tracks.size > 2
  if must_absorb and not tracks.any(track => track.grows) {
    return Opening { freedoms: List.filled(tracks.size, Freedom.held), spread: none }
  }

  freedoms = List.filled_by(tracks.size, at => {
    takes_room = if spreads { must_absorb } else { is_large(tracks[at], largest) }
    if takes_room or role.given.growing_track == at { Freedom.grows } else { Freedom.shrinks }
  })

  Opening { freedoms, spread: if spreads { Spread {} } else { none } }
}

// In a group with pins, pinning.stet has already decided.
fn pinned_opening(group: Placement, id: Int, roles: [Role]) -> Opening {
  freedoms = group.tracks.map(track => roles[track.members[0]].wish.track)
  Opening { freedoms, spread: roles[id].wish.spread }
}

// Gives a group its gap and its smallest size, and returns whether it can change size at all.
fn open_group(edit placement: Placement, borders_gap: Bool, opening: Opening) -> Bool {
  proved require fill(placement.tracks, placement.span), not placement.tracks.is_empty()
  proved require placement.gap is none,
    not placement.spreads,
    placement.spread == Spread {},
    placement.min_size == length_of(placement.span)
  claim placement.span == old placement.span and are_opened(old placement.tracks, placement.tracks)
  claim placement.has_its_gap() and 0 <= placement.min_size <= length_of(placement.span)
  claim if result { can_shrink(placement) } else { placement.min_size == length_of(placement.span) }
  claim if result and borders_gap { takes_any_extra(placement) }
  claim every at, track in placement.tracks {
    (old placement.tracks)[at].grows
      or (not track.grows and track.min_size == length_of(track.span))
  }

  gaps = gaps_between(placement.tracks)
  if are_all_alike(gaps, 0) { placement.gap = gaps.first() }

  spec measured = placement.tracks
  prove placement.has_its_gap()
  for at, edit track in placement.tracks {
    if not track.grows or opening.freedoms[at] is :held { track.min_size = track.span.size() }
    if opening.freedoms[at] is not :grows { track.grows = false }
  }

  proof can_give(measured, placement.tracks, gaps)
  if opening.spread is some(chosen) {
    held = chosen.held_before + chosen.held_after
    if held >= gaps.size
        or (placement.gap is not none and (held > 0 or chosen.leftover is :first_gap)) {
      panic("an opening leaves a gap to spread, and treats equal gaps alike")
    }

    (placement.spreads, placement.spread) = (true, chosen)
  }

  is_exact = gaps.size == 1 or placement.spread.leftover is :first_gap
  if not placement.tracks.any(track => track.grows)
      and not (placement.spreads and (is_exact or not borders_gap)) {
    return false
  }

  give = if placement.spreads { gap_give(placement.tracks) * placement.spreading_gaps() } else { 0 }
  prove give == give_of(placement.tracks) * spreading_in(placement) and 0 <= give <= gaps.sum()
  placement.min_size = placement.tracks.sum(track => track.min_size) + gaps.sum() - give
  true
}
