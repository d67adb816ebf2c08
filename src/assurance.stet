// Checks once, from a tree's anchors, that a refit to any size will meet its keeps and pins. A pin
// is met if its side is steady, which means that no refit changes the distance from it.
import ./geometry { Axis, Sides }
import ./hints { Hint }
import ./motion { Motion, are_motions, can_change, is_still }
import ./nodes { Node, Placement, Track, kept_by }
import ./plan { cut_after, cut_before, is_fixed, takes_any_extra }

// The sides of a node that one of its tracks keeps its distance from.
pub spec fn steady_for_track(node: Placement, at: Int) -> Sides {
  Sides {
    start: (every other, track in node.tracks { other >= at or is_still(track) })
      and (not node.spreads or at <= node.spread.held_before)
      and (takes_any_extra(node) or node.spread.leftover is :end),
    end: (every other, track in node.tracks { other <= at or is_still(track) })
      and (not node.spreads or node.tracks.size - 1 - at <= node.spread.held_after)
      and (takes_any_extra(node) or node.spread.leftover is :start),
  }
}

// The sides of its track that a member keeps its distance from.
pub spec fn steady_for_member(node: Placement, track: Track) -> Sides {
  has_enough =
    node.min_size + kept_by(node) <= track.min_size - cut_before(track) - cut_after(track)
  keeps_both = node.anchor is :stretch or (is_fixed(node) and not track.grows)
  keeps_anchor = track.room == track.span or max(node.before, node.after) < 0
  Sides {
    start: (keeps_both or node.anchor is :start)
      and (has_enough or node.before >= 0 or (node.anchor is :start and keeps_anchor)),
    end: (keeps_both or node.anchor is :end)
      and (has_enough or node.after >= 0 or (node.anchor is :end and keeps_anchor)),
  }
}

// Whether a member keeps its distance from these sides of the nearest box or frame around it, if
// its group does.
pub spec fn is_steady(
  steady: [Sides],
  motions: [Motion],
  nodes: [Node],
  axis: Axis,
  id: Int,
  at: Int,
  member: Int,
) -> Bool {
  if not (0 <= id < member < nodes.size == steady.size and motions.size == nodes.size) {
    return false
  }

  parent = nodes[id].along(axis)
  track = parent.tracks.get(at) else return false
  (outer, inner) =
    (steady_for_track(parent, at), steady_for_member(nodes[member].along(axis), track))
  has_edges = nodes[id].kind is :frame | :box(_)
  (not steady[member].start
      or ((has_edges or steady[id].start)
        and (not motions[id].resizes or (outer.start and inner.start))))
    and (not steady[member].end
      or ((has_edges or steady[id].end) and (not motions[id].resizes or (outer.end and inner.end))))
}

pub spec fn are_steady(
  steady: [Sides],
  motions: [Motion],
  nodes: [Node],
  axis: Axis,
  count: Int,
) -> Bool {
  steady.size == nodes.size and every id, node in nodes {
    id >= count or every at, track in node.along(axis).tracks {
      every member in track.members { is_steady(steady, motions, nodes, axis, id, at, member) }
    }
  }
}

// What no refit changes on one axis.
pub data Assurance { axis: Axis, motions: List<Motion>, steady: List<Sides> }

pub spec fn Assurance.is_true_of(self, nodes: [Node]) -> Bool {
  opaque

  are_motions(@motions, nodes.map(node => node.along(@axis)), nodes.size)
    and are_steady(@steady, @motions, nodes, @axis, nodes.size)
}

// Whether a hint is sure to be met, as far as this axis goes.
pub fn Assurance.covers(self, hint: Hint, node_of_box: [Int]) -> Bool {
  id = node_of_box.get(hint.box()) else return false
  match hint {
    :keep(_, dimension) =>
      dimension.axis != @axis or (@motions.get(id) is some(own) and not own.resizes)
    :pin(_, side) => side.axis != @axis
      or (@steady.get(id) is some(sides) and if side.is_start { sides.start } else { sides.end })
    :float(_) => true
  }
}

pub spec fn are_assured(
  hints: [Hint],
  dropped: [Int],
  nodes: [Node],
  node_of_box: [Int],
  axis: Axis,
) -> Bool {
  opaque

  hints.is_empty() or any assurance: Assurance {
    assurance.axis == axis
      and assurance.is_true_of(nodes)
      and every at, hint in hints { dropped.has(at) or assurance.covers(hint, node_of_box) }
  }
}

// Whether each hint is sure to be met, or has been dropped.
pub fn are_sure(
  hints: [Hint],
  dropped: [Int],
  nodes: [Node],
  node_of_box: [Int],
  axis: Axis,
) -> Bool {
  claim if result { are_assured(hints, dropped, nodes, node_of_box, axis) }

  if hints.is_empty() { return true }

  motions = motion.find(nodes.map(node => node.along(axis)))
  assurance = Assurance { axis, motions, steady: find_steady_sides(motions, nodes, axis) }
  excused = Set.of(dropped)
  for at, hint in hints {
    if not excused.has(at) and not assurance.covers(hint, node_of_box) { return false }
  }

  true
}

// Returns the sides of the nearest box or frame that each node keeps its distance from.
fn find_steady_sides(motions: [Motion], nodes: [Node], axis: Axis) -> List<Sides> {
  proved require motions.size == nodes.size
  claim are_steady(result, motions, nodes, axis, nodes.size)

  var steady = List.filled(nodes.size, Sides { start: true, end: true })
  for id in 0..nodes.size { pass_to_children(motions, nodes, axis, id, edit steady) }

  steady
}

spec fn only_lose_sides(was: [Sides], now: [Sides], id: Int) -> Bool {
  was.size == now.size and every each, sides in now {
    (was[each].start or not sides.start)
      and (was[each].end or not sides.end)
      and (each > id or sides == was[each])
  }
}

fn pass_to_children(
  motions: [Motion],
  nodes: [Node],
  axis: Axis,
  id: Int,
  edit steady: List<Sides>,
) {
  proved require 0 <= id < nodes.size == steady.size, motions.size == nodes.size
  claim only_lose_sides(old steady, steady, id)
  claim every at, track in nodes[id].along(axis).tracks {
    every member in track.members { is_steady(steady, motions, nodes, axis, id, at, member) }
  }

  parent = nodes[id].along(axis)
  of_tracks = steady_sides_of_tracks(parent)
  for at, track in parent.tracks {
    spec before = steady
    for count, member in track.members {
      invariant only_lose_sides(before, steady, id)
      invariant every done in track.members[..count] {
        is_steady(steady, motions, nodes, axis, id, at, done)
      }

      if member <= id { panic("a node comes before its children") }
      var sides = steady[member]
      if nodes[id].kind is not :frame | :box(_) { sides = sides.intersection(steady[id]) }
      if motions[id].resizes {
        sides = sides
          .intersection(of_tracks[at])
          .intersection(steady_sides_of_member(nodes[member].along(axis), track))
      }

      steady[member] = sides
    }
  }
}

fn steady_sides_of_tracks(node: Placement) -> List<Sides> {
  claim result.size == node.tracks.size
    and every at, sides in result { sides == steady_for_track(node, at) }

  Placement { tracks, spreads, spread, .. } = node
  changes = tracks.map(track => can_change(track))
  first = changes.find(true) else tracks.size
  last = changes.find_last_where(each => each) else -1
  fills = tracks.any(track => track.grows)
    or (spreads and (tracks.size == 2 or spread.leftover is :first_gap))
  List.filled_by(tracks.size, at => Sides {
    start: at <= first
      and (not spreads or at <= spread.held_before)
      and (fills or spread.leftover is :end),
    end: at >= last
      and (not spreads or tracks.size - 1 - at <= spread.held_after)
      and (fills or spread.leftover is :start),
  })
}

fn steady_sides_of_member(node: Placement, track: Track) -> Sides {
  claim result == steady_for_member(node, track)

  Placement { anchor, before, after, .. } = node
  fills = anchor is :fixed or (before == after == 0 and node.title is none)
  var steady = Sides { start: anchor is :start, end: anchor is :end }
  anchored = steady
  if anchor is :stretch or (fills and not track.grows) { steady = Sides { start: true, end: true } }
  if node.min_room() <= track.min_size - track.span.size() + track.room.size() { return steady }

  // It may run further past the frame's edge.
  inside = steady.intersection(Sides { start: before >= 0, end: after >= 0 })
  if track.room == track.span or max(before, after) < 0 { inside.union(anchored) } else { inside }
}
