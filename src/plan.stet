// What anchoring.stet guarantees of a tree on one axis, and fitting.stet relies on. It's all for
// proofs, apart from a Role.
part following

import ./assurance { steady_for_member, steady_for_track }
import ./geometry { Axis, Sides, Span, length_of }
import ./hints { Wish }
import ./motion { Motion, passed_on }
import ./nesting { Area }
import ./nodes { Anchor, Node, Placement, Title, Track, give_of, kept_by, spreading_in }
import ./overhang { Overhang, are_overhangs }
import ./tree { Branch, is_tree, is_true_of, track_index }

// What's known about a node while it's being anchored, and isn't kept.
pub data Role {
  overhang: Overhang,
  // Whether a gap in some group around it is measured to its edges.
  borders_gap: Bool,
  given: Given,
  wish: Wish,
  can_resize: Bool = false,
}

// What needn't be guessed about a node, because it's parked, or is in a bar with a title.
pub data Given {
  // The side that it's pinned to, if it's all that's parked there and this axis is horizontal.
  area: Area = :page,
  // How a title, or what's on one side of it, moves in their parent.
  anchor: Anchor? = none,
  // A row that has a title spreads its gap, but the track with the title's pair still grows.
  spreads: Bool = false,
  growing_track: Int? = none,
  title: Title? = none,
} where anchor is not some(:stretch)

pub spec data Plan { axis: Axis, branches: [Branch], placements: [Placement], roles: [Role] }

pub spec fn Plan.describes(self, nodes: [Node], axis: Axis) -> Bool {
  @axis == axis and @branches.size == @placements.size == nodes.size and every id, node in nodes {
    node.kind == @branches[id].kind
      and node.children == @branches[id].children
      and node.along(axis) == @placements[id]
  }
}

pub spec fn is_plan_of(plan: Plan, nodes: [Node], axis: Axis) -> Bool {
  not nodes.is_empty() and plan.is_sound() and plan.describes(nodes, axis)
}

// Whether these nodes were anchored soundly.
pub spec fn have_a_plan(nodes: [Node], axis: Axis) -> Bool {
  any plan: Plan { is_plan_of(plan, nodes, axis) }
}

pub spec fn Plan.spans(self) -> [Span] { @placements.map(placement => placement.span) }

// Whether the tree is true as it's tidied, and each node's role is right but for `can_resize`.
pub spec fn are_cast(branches: [Branch], spans: [Span], roles: [Role], axis: Axis) -> Bool {
  is_tree(branches)
    and is_true_of(branches, spans, axis)
    and roles.size == branches.size
    and roles[0].given.area is :page
    and are_overhangs(roles.map(role => role.overhang), branches, spans, axis)
    and every id, branch in branches {
      not is_snug(branch, roles[id].borders_gap, axis)
        or every child in branch.children { roles[child].borders_gap }
    }
}

// Whether a branch's tracks have gaps measured to their edges, so that boxes have to reach those.
pub spec fn is_snug(branch: Branch, borders_gap: Bool, axis: Axis) -> Bool {
  branch.kind is not :frame | :box(_) and (borders_gap or branch.has_gaps(axis))
}

pub spec fn Plan.is_sound(self) -> Bool {
  opaque

  are_cast(@branches, @spans(), @roles, @axis)
    and every id in 0..@branches.size { @is_sound_at(id) }
}

pub spec fn Plan.is_sound_at(self, id: Int) -> Bool {
  opaque

  @branches.get(id) is some(branch)
    and @placements.get(id) is some(node)
    and @roles.get(id) is some(role)
    and branch.has_tracks(@axis, node.tracks.map(track => track.members))
    and has_its_shape(node, branch, role)
    and is_cut_by(node, role, @placements[0].span)
    and every at, track in node.tracks {
      seats_members(track, @placements, @roles, id == 0)
        and (branch.kind is :frame | :box(_) or is_tight(track, @placements))
        and (not role.can_resize
          or not is_snug(branch, role.borders_gap, @axis)
          or is_held(track, loose_ends(role, at, node.tracks.size), @placements, @roles))
    }
}

// How much of a track or a node lies past the frame's edges, and is left out of its room.
pub spec fn cut_before(track: Track) -> Int { track.room.start - track.span.start }

pub spec fn cut_after(track: Track) -> Int { track.span.end - track.room.end }

pub spec fn node_cut_before(node: Placement) -> Int {
  if node.tracks.first() is some(track) { cut_before(track) } else { 0 }
}

pub spec fn node_cut_after(node: Placement) -> Int {
  if node.tracks.last() is some(track) { cut_after(track) } else { 0 }
}

pub spec fn is_cut_by(node: Placement, role: Role, frame: Span) -> Bool {
  is_partial = role.overhang is :partial
  node_cut_before(node) == (if is_partial { max(frame.start - node.span.start, 0) } else { 0 })
    and node_cut_after(node) == if is_partial { max(node.span.end - frame.end, 0) } else { 0 }
}

// Whether the tracks are in order, run from one end of the span to the other, and are only cut
// there.
pub spec fn fill(tracks: [Track], span: Span) -> Bool {
  every at, track in tracks {
    (if at == 0 { track.span.start == span.start } else { cut_before(track) == 0 })
      and (if at == tracks.size - 1 { track.span.end == span.end } else { cut_after(track) == 0 })
      and span.contains(track.span)
      and cut_before(track) >= 0
      and cut_after(track) >= 0
      and cut_before(track) + cut_after(track) <= track.min_size <= length_of(track.span)
      and every earlier in 0..at { tracks[earlier].span.end <= track.span.start }
  }
}

pub spec fn has_its_shape(node: Placement, branch: Branch, role: Role) -> Bool {
  fill(node.tracks, node.span)
    and 0 <= node.min_size <= length_of(node.span)
    and node.has_its_gap()
    and (if role.can_resize { can_shrink(node) } else { node.min_size == length_of(node.span) })
    and match branch.kind {
      :frame => role.can_resize
      :box(_) => not role.can_resize or node.min_size >= 1
      :row | :column | :grid(_) =>
        not (role.can_resize and role.borders_gap) or takes_any_extra(node)
      :rigid => not role.can_resize
    }
}

// Whether its tracks and gaps can give up all that it takes to get down to its smallest size.
pub spec fn can_shrink(node: Placement) -> Bool {
  from_gaps = if node.spreads { give_of(node.tracks) * spreading_in(node) } else { 0 }
  node.tracks.is_empty()
    or (spreads_properly(node)
      and length_of(node.span) - node.min_size
        == node.tracks.sum(track => length_of(track.span))
          - node.tracks.sum(track => track.min_size)
          + from_gaps)
}

// Whether it has a gap to spread if it needs one, and treats its gaps alike if they're equal.
pub spec fn spreads_properly(node: Placement) -> Bool {
  is_uneven =
    node.spread.held_before + node.spread.held_after > 0 or node.spread.leftover is :first_gap
  (not node.spreads or spreading_in(node) >= 1)
    and (not is_uneven or (node.spreads and node.gap is none))
}

// Whether it never leaves extra room unused at its ends.
pub spec fn takes_any_extra(node: Placement) -> Bool {
  (node.spreads and (node.tracks.size == 2 or node.spread.leftover is :first_gap))
    or any track in node.tracks { track.grows }
}

pub spec fn seats_members(
  track: Track,
  placements: [Placement],
  roles: [Role],
  is_frame: Bool,
) -> Bool {
  every member in track.members {
    placements.get(member) is some(node)
      and roles.get(member) is some(role)
      and (is_frame or track.span.contains(node.span))
      and sits_in(node, role, track.room)
      and has_room(node, role, track)
  }
}

pub spec fn may_grow(node: Placement) -> Bool { node.anchor is :stretch or node.title is not none }

pub spec fn sits_in(node: Placement, role: Role, room: Span) -> Bool {
  is_whole = role.overhang is :whole
  node.before == node.span.start - room.start
    and node.after == room.end - node.span.end
    and node_cut_before(node) == (if is_whole { 0 } else { max(-node.before, 0) })
    and node_cut_after(node) == (if is_whole { 0 } else { max(-node.after, 0) })
    and 0 <= node.min_size <= length_of(node.span)
    and (role.can_resize or (node.min_size == length_of(node.span) and not may_grow(node)))
    and (node.anchor is not :center
      or ((node.before < 0) == (node.after < 0) and (node.before >= 0 or is_whole)))
}

// Whether the track's room is enough for a node even at its smallest, or the node may run past it.
pub spec fn has_room(node: Placement, role: Role, track: Track) -> Bool {
  node.min_size + kept_by(node) <= track.min_size - cut_before(track) - cut_after(track)
    or (role.overhang is :whole and min(node.before, node.after) < 0)
}

// Whether some member is at each end of the track, as it's tidied.
pub spec fn is_tight(track: Track, placements: [Placement]) -> Bool {
  (any member in track.members {
    placements.get(member) is some(node) and node.span.start == track.span.start
  })
    and any member in track.members {
      placements.get(member) is some(node) and node.span.end == track.span.end
    }
}

pub spec fn loose_ends(group: Role, at: Int, count: Int) -> Sides {
  Sides { start: group.wish.loose.start and at == 0, end: group.wish.loose.end and at == count - 1 }
}

// Whether a track never changes size, or some member follows each of its ends that isn't cut off
// or loose.
pub spec fn is_held(track: Track, loose: Sides, placements: [Placement], roles: [Role]) -> Bool {
  (not track.grows and track.min_size == length_of(track.span))
    or is_followed(track, loose, placements, roles)
}

pub spec fn is_followed(
  track: Track,
  loose: Sides,
  placements: [Placement],
  roles: [Role],
) -> Bool {
  (cut_before(track) > 0 or loose.start or any member in track.members {
    placements.get(member) is some(node)
      and follows_start(node, track.grows)
      and roles.get(member) is some(role)
      and not role.wish.loose.start
  })
    and (cut_after(track) > 0 or loose.end or any member in track.members {
      placements.get(member) is some(node)
        and follows_end(node, track.grows)
        and roles.get(member) is some(role)
        and not role.wish.loose.end
    })
}

pub spec fn follows_start(node: Placement, can_grow: Bool) -> Bool {
  node.before == 0
    and (node.anchor is :start | :stretch | :fixed or (is_fixed(node) and not can_grow))
}

pub spec fn follows_end(node: Placement, can_grow: Bool) -> Bool {
  node.after == 0 and (node.anchor is :end | :stretch or (is_fixed(node) and not can_grow))
}

// Whether a node keeps both of its margins in a track that shrinks.
pub spec fn is_fixed(node: Placement) -> Bool {
  node.anchor is :fixed or (node.before == node.after == 0 and node.title is none)
}
