// Guesses, from the tidied spans on one axis, how each node is meant to respond to a resize.
import ./geometry { Axis, Span, are_alike, are_all_alike }
import ./nodes { Anchor, Placement, Track, gap_give, gaps_between }
import ./overhang { Overhang }
import ./tree { Branch }

// Returns a placement for each branch.
pub fn place_all(branches: [Branch], spans: [Span], axis: Axis, tolerance: Int) -> List<Placement> {
  require spans.size == branches.size
  claim has_spans(result, spans)
  claim every placement in result { placement.has_its_gap() }

  borders_gap = bordering_gaps(branches, axis)
  overhangs = overhang.find(branches, spans, axis)
  var placements = spans.map(span => Placement { span, min_size: span.size() })
  var can_resize = List.filled(branches.size, false)
  for id, branch in reverse branches {
    invariant every earlier in 0..id { placements[earlier].gap is none }

    var tracks = List<Track>()
    for members in branch.tracks(axis) {
      span = if branch.kind is :frame | :box(_) { spans[id] } else { hull_of(members, spans) }
      room = if overhangs[id] is :partial { span.intersection(spans[0]) } else { span }
      for member in members {
        edit placement = placements[member]
        placement.before = placement.span.start - room.start
        placement.after = room.end - placement.span.end
        if overhangs[member] is :partial {
          placement.anchor = anchor_at_edge(placement, can_resize[member])
        } else if branch.kind is not :rigid {
          placement.anchor = guess_anchor(placement, can_resize[member], tolerance)
        }
      }

      tracks.push(track_of(span, room, members, placements, overhangs, borders_gap[members[0]]))
    }

    edit placement = placements[id]
    placement.tracks = tracks
    can_resize[id] = match branch.kind {
      :frame => open_box(edit placement, 0)
      :box(_) => placement.span.size() > 0 and open_box(edit placement, 1)
      :row | :column | :grid(_) => open_group(edit placement, borders_gap[id])
      :rigid => false
    }

    fix_members(id, edit placements)
  }

  placements
}

pub spec fn has_spans(placements: [Placement], spans: [Span]) -> Bool {
  placements.size == spans.size and every id, span in spans { placements[id].span == span }
}

// What would stretch, or has no room to move, is called fixed if its track doesn't grow.
fn fix_members(parent: Int, edit placements: List<Placement>) {
  for member in placements[parent].tracks
      .filter(track => not track.grows)
      .flat_map(track => track.members) {
    edit placement = placements[member]
    if placement.anchor is :stretch or placement.before == placement.after == 0 {
      placement.anchor = :fixed
    }
  }
}

// For each branch, whether a gap in some group around it is measured to its edges.
fn bordering_gaps(branches: [Branch], axis: Axis) -> List<Bool> {
  var borders_gap = List.filled(branches.size, false)
  for id, branch in branches {
    if branch.kind is :frame | :box(_) { continue }
    is_passed_on = borders_gap[id] or branch.tracks(axis).size > 1
    for child in branch.children { borders_gap[child] = is_passed_on }
  }

  borders_gap
}

fn hull_of(members: [Int], spans: [Span]) -> Span {
  var hull = spans[members[0]]
  for member in members { hull = hull.hull(spans[member]) }
  hull
}

// A node stretches if it comes within a tenth of both sides, or if it's centered and takes up two
// thirds of its track. Otherwise it's centered, or pinned to the nearer side.
fn guess_anchor(placement: Placement, can_resize: Bool, tolerance: Int) -> Anchor {
  (before, size, after) = (placement.before, placement.span.size(), placement.after)
  is_centered = before.sign() == after.sign()
    and (are_alike(before, after, tolerance) or (before - after).abs() == 1)
  is_filling = 10 * max(before, after) <= before + size + after
    or (is_centered and size >= 2 * (before + after))

  if is_filling and can_resize {
    :stretch
  } else if is_centered {
    :center
  } else if before.abs() <= after.abs() {
    :start
  } else {
    :end
  }
}

// A group whose room is cut off by the frame's edge has to follow that edge. It stretches if the
// part that's inside takes up two thirds of its own room, and is otherwise pinned to that side.
fn anchor_at_edge(placement: Placement, can_resize: Bool) -> Anchor {
  (before, after) = (placement.before, placement.after)
  inside = placement.span.size() + min(before, 0) + min(after, 0)
  if can_resize and inside >= 2 * max(before, after) {
    :stretch
  } else if before < 0 {
    :start
  } else {
    :end
  }
}

// A track can only grow if some member follows each of its ends. Otherwise the gap that's seen next
// to it would be wider than the others.
fn track_of(
  span: Span,
  room: Span,
  members: [Int],
  placements: [Placement],
  overhangs: [Overhang],
  borders_gap: Bool,
) -> Track {
  // If the frame's edge cuts the track, only an end that has a gap next to it needs following.
  is_cut = room != span
  var holds_start = room.start > span.start or (is_cut and not borders_gap)
  var holds_end = room.end < span.end or (is_cut and not borders_gap)
  var min_room = 0
  for member in members {
    placement = placements[member]
    if placement.before == 0 and placement.anchor is :start | :stretch { holds_start = true }
    if placement.after == 0 and placement.anchor is :end | :stretch { holds_end = true }

    // What may cross the edge doesn't stop the boxes beside it from shrinking.
    if is_cut and overhangs[member] is :whole { continue }
    min_room = max(min_room, placement.min_room())
  }

  min_size = min_room + span.size() - room.size()
  Track { span, room, members, min_size, grows: holds_start and holds_end }
}

// The frame and a box have edges of their own, so they can always change size.
fn open_box(edit placement: Placement, smallest: Int) -> Bool {
  placement.min_size = smallest
  for edit track in placement.tracks {
    track.grows = true
    track.min_size = max(track.min_size, smallest)
    placement.min_size = track.min_size
  }

  true
}

// Decides where a group's extra room goes, and returns whether it can change size at all. It goes
// to the large tracks, unless the gaps take up a quarter of the group or no large track can grow.
fn open_group(edit placement: Placement, borders_gap: Bool) -> Bool {
  claim if (old placement).gap is none { placement.has_its_gap() }

  gaps = gaps_between(placement.tracks)
  if are_all_alike(gaps, 0) { placement.gap = gaps.first() }

  var largest = 0
  for edit track in placement.tracks {
    if not track.grows { track.min_size = track.span.size() }
    largest = max(largest, track.span.size())
  }

  spreads = 4 * gaps.sum() >= placement.span.size()
    or not placement.tracks.any(track => track.grows and is_large(track, largest))

  // Several gaps can't share every amount evenly. What's left over stays empty, unless that would
  // widen a gap next to the group, and then the tracks have to take it.
  must_absorb = spreads and borders_gap and gaps.size > 1
  if (gaps.is_empty() or must_absorb) and not placement.tracks.any(track => track.grows) {
    return false
  }

  placement.spreads = spreads and not gaps.is_empty()
  if not must_absorb and not gaps.is_empty() {
    for edit track in placement.tracks {
      if spreads or not is_large(track, largest) { track.grows = false }
    }
  }

  give = if placement.spreads { gap_give(placement.tracks) * gaps.size } else { 0 }
  placement.min_size = placement.tracks.sum(track => track.min_size) + gaps.sum() - give
  true
}

fn is_large(track: Track, largest: Int) -> Bool { 3 * track.span.size() >= 2 * largest }
