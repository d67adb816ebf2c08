// Lays the tree out again on one axis, for a frame of another size.
part proofs/fitting

import ./assurance { steady_for_member, steady_for_track }
import ./geometry { Axis, Sides, Span, length_of }
import ./nodes {
  Node, Placement, Title, Track, gap_before, gap_give, gaps_between, give_of, kept_by, spreading_in,
}
import ./plan {
  Band, Plan, Role, can_shrink, cut_after, cut_before, fill, follows_end, follows_start, has_band,
  has_bands, has_its_shape, has_room, is_followed, is_plan_of, have_a_plan, is_snug, is_tight,
  loose_ends, may_grow, node_cut_after, node_cut_before, responds, sits_in, takes_any_extra,
}
import ./tree { Branch, is_tree, track_index, tracks_are_apart }

// Returns each node's span. A frame that's too small is treated as the smallest that works.
pub fn fit(nodes: [Node], axis: Axis, frame_size: Int) -> List<Span> {
  proved require have_a_plan(nodes, axis)
  spec frame = nodes[0].along(axis)
  claim result.size == nodes.size
  claim result[0].start == frame.span.start
    and length_of(result[0]) == max(frame_size, frame.min_size)
  claim if frame_size == length_of(frame.span) {
    result == nodes.map(node => node.along(axis).span)
  }

  claim every plan: Plan {
    if is_plan_of(plan, nodes, axis) { plan.is_followed_by(result) }
  }

  var spans = nodes.map(node => node.along(axis).span)
  prove every plan: Plan {
    if is_plan_of(plan, nodes, axis) {
      plan.is_followed_by(spans)
        and plan.roles[0].can_resize
        and frame.min_size <= length_of(frame.span)
    }
  } by {
    prove every id in 0..nodes.size {
      plan.is_followed_at(id, spans) and plan.accepts(id, spans[id])
    } by {
      tidied_follows(plan, nodes, spans, id)
    }
  }

  if frame_size == spans[0].size() { return spans }

  spans[0].end = spans[0].start + max(frame_size, nodes[0].along(axis).min_size)
  spec root = spans[0]
  for id in 0..nodes.size {
    invariant spans.size == nodes.size and spans[0] == root
    invariant every plan: Plan {
      if is_plan_of(plan, nodes, axis) {
        (every each, span in spans { plan.accepts(each, span) })
          and every done in 0..id { plan.is_followed_at(done, spans) }
      }
    }

    spec was = spans
    fit_children(nodes, id, axis, edit spans)
    prove every plan: Plan {
      if is_plan_of(plan, nodes, axis) {
        every done in 0..id { plan.is_followed_at(done, spans) }
      }
    } by {
      prove is_tree(plan.branches) by { unfold plan.is_sound() }
      prove every done in 0..id { plan.is_followed_at(done, spans) } by {
        stays_followed(plan, done, was, spans)
      }
    }
  }

  spans
}

// Places a node's children in the span that it has been given.
fn fit_children(nodes: [Node], id: Int, axis: Axis, edit spans: List<Span>) {
  proved require 0 <= id < nodes.size == spans.size
  proved require any plan: Plan {
    is_plan_of(plan, nodes, axis) and plan.accepts(id, spans[id])
  }

  claim spans.size == nodes.size
  claim every other, span in spans {
    span == (old spans)[other] or (other > id and nodes[id].children.has(other))
  }

  claim every plan: Plan {
    if is_plan_of(plan, nodes, axis) and plan.accepts(id, (old spans)[id]) {
      plan.is_followed_at(id, spans) and every child in nodes[id].children {
        spans.get(child) is some(span) and plan.accepts(child, span)
      }
    }
  }

  parent = nodes[id].along(axis)
  prove every plan: Plan {
    if is_plan_of(plan, nodes, axis) and plan.accepts(id, spans[id]) {
      is_ready(nodes, axis, id, spans[id])
    }
  } by {
    can_be_fitted(plan, nodes, axis, id, spans[id])
  }

  prove is_ready(nodes, axis, id, spans[id])
  laid = fit_tracks(parent, spans[id])
  for at, track in parent.tracks {
    invariant are_seated(nodes, axis, parent.tracks, laid, spans, at)
    invariant every other, span in spans {
      span == (old spans)[other] or (other > id and nodes[id].children.has(other))
    }

    spec was = spans
    for count, member in track.members {
      invariant spans.size == was.size,
        every other, span in spans { span == was[other] or track.members.has(other) }
      invariant every done in track.members[..count] {
        is_seated(nodes[done].along(axis), track, laid[at], spans[done])
      }

      spans[member] = seat(nodes[member].along(axis), track, laid[at])
    }
  }

  prove every plan: Plan {
    if is_plan_of(plan, nodes, axis) and plan.accepts(id, spans[id]) {
      plan.is_followed_at(id, spans) and every child in nodes[id].children {
        spans.get(child) is some(span) and plan.accepts(child, span)
      }
    }
  } by {
    children_follow(plan, nodes, spans, id, laid)
  }
}

// Where a track's room is when the track is given `span`. As much of it is cut off as before.
fn room_in(track: Track, span: Span) -> Span {
  Span {
    start: span.start + (track.room.start - track.span.start),
    end: span.end - (track.span.end - track.room.end),
  }
}

// Where a node goes when its track is given `laid`.
fn seat(node: Placement, track: Track, laid: Span) -> Span {
  proved require can_be_seated(node, track, laid)
  claim is_seated(node, track, laid, result)

  given = room_in(track, laid)
  if given.size() == track.room.size() { return node.span.shifted(given.start - track.room.start) }

  room = widened_for(node, given, track.room != track.span)
  available = room.size() - node.kept_margins()
  size = match (node.anchor, node.title) {
    (:stretch, _) => available
    (:start | :end, some(title)) => {
      wanted = node.span.size() + title.share_of(given.size() - track.room.size())
      wanted.clamp(node.min_size, available)
    }
    else => min(available, node.span.size())
  }

  start = match node.anchor {
    :start | :stretch | :fixed => room.start + node.before
    :center => room.start + (room.size() - size).floor_div(2)
    :end => room.end - node.after - size
  }

  Span { start, end: start + size }
}

// A room can be too small for a node that overhangs it, which then takes what it lacks from beyond
// the frame's edge. If it overhangs both edges, its anchor says which. Where the edge doesn't cut
// the track, the node is a parked one, and just keeps to its anchor.
fn widened_for(node: Placement, room: Span, is_cut: Bool) -> Span {
  // A node that's inside its room always has enough.
  proved require min(node.before, node.after) < 0
    or length_of(room) >= node.min_size + kept_by(node)

  shortage = node.min_room() - room.size()
  if shortage <= 0 { return room }

  past_start = match (node.before < 0, node.after < 0, node.anchor) {
    (false, false, _) => never
    (_, _, :start) if not is_cut => 0
    (_, _, :end) if not is_cut => shortage
    (false, true, _) | (true, true, :start) => 0
    (true, false, _) | (true, true, :end) => shortage
    (true, true, :center | :stretch | :fixed) => shortage / 2
  }

  Span { start: room.start, end: room.end + shortage }.shifted(-past_start)
}

// Where a node's tracks go when it's given `room`. Every gap that spreads changes by the same
// amount, which is what keeps equal gaps equal.
fn fit_tracks(node: Placement, room: Span) -> List<Span> {
  proved require fill(node.tracks, node.span)
  proved require length_of(room) == length_of(node.span)
    or (can_shrink(node) and length_of(room) >= node.min_size)
  claim are_fitted(node, room, result)

  tracks = node.tracks
  if room.size() == node.span.size() {
    return tracks.map(track => track.span.shifted(room.start - node.span.start))
  }

  if tracks.is_empty() { return [] }

  gaps = gaps_between(tracks)
  change = room.size() - node.span.size()
  for_gaps = change - share_of_pair(node, change)
  count = node.spreading_gaps()
  prove count == spreading_in(node)
  gap_change = if node.spreads { max(for_gaps.floor_div(count), -gap_give(tracks)) } else { 0 }
  rest = change - gap_change * count
  prove every at, gap in gaps {
    gap == gap_before(tracks, at + 1) >= 0 and gap + gap_change >= 0
  }

  sizes = if rest < 0 { shrunk(tracks, -rest, node.title) } else { grown(tracks, rest) }

  unused = rest - (sizes.sum() - tracks.sum(track => track.span.size()))
  prove tracks.sum(track => track.span.size()) == tracks.sum(track => length_of(track.span))
  prove unused >= 0
    and (unused == 0 or node.spread.leftover is :first_gap or not takes_any_extra(node))
  var start = room.start, changed = lengthened(gaps, node.spread.held_before, count, gap_change)
  prove sizes.sum() + changed.sum() + unused == length_of(room)
  match node.spread.leftover {
    :both_ends => start += unused / 2
    :start => start += unused
    :end => {}
    :first_gap => changed[node.spread.held_before] += unused
  }

  line_up(start, sizes, changed)
}

// Adds `change` to each of `count` gaps.
fn lengthened(gaps: [Int], first: Int, count: Int, change: Int) -> List<Int> {
  proved require first >= 0, count >= 0
  claim result.size == gaps.size and result.sum() == gaps.sum() + change * count
  claim every at, gap in gaps {
    result[at] == if first <= at < first + count { gap + change } else { gap }
  }

  var changed = copy gaps
  for done in 0..count { changed[first + done] += change }

  changed
}

// How much of a change in a row's size goes to the track with its title's pair, if it has one.
fn share_of_pair(row: Placement, change: Int) -> Int {
  title = row.title else return 0
  pair = row.tracks.first_where(track => track.grows) else return 0
  max(title.share_of(change), pair.min_size - pair.span.size())
}

fn line_up(start: Int, sizes: [Int], gaps: [Int]) -> List<Span> {
  require sizes.size == gaps.size + 1
  proved require sizes.all(size => size >= 0), gaps.all(gap => gap >= 0)
  claim result.size == sizes.size and are_lined_up(result, start, sizes, gaps)
  claim result[gaps.size].end == start + sizes.sum() + gaps.sum()

  var spans: List<Span> = [Span { start, end: start + sizes[0] }]
  for at, gap in gaps {
    next = spans[at].end + gap
    spans.push(Span { start: next, end: next + sizes[at + 1] })
  }

  spans
}

// The tracks that grow share `extra` in proportion to their sizes.
fn grown(tracks: [Track], extra: Int) -> List<Int> {
  proved require extra >= 0
  claim result.size == tracks.size
  claim every at, track in tracks {
    result[at] >= length_of(track.span) and (track.grows or result[at] == length_of(track.span))
  }

  claim result.sum()
    == tracks.sum(track => length_of(track.span))
      + if tracks.any(track => track.grows) { extra } else { 0 }

  // An empty frame has to grow too.
  weights = tracks.map(track => if track.grows { max(track.span.size(), 1) } else { 0 })
  var sizes = tracks.map(track => track.span.size())
  spec before = sizes
  prove before == tracks.map(track => length_of(track.span))
  if weights.sum() > 0 {
    parts = share(extra, weights)
    for at, part in parts { sizes[at] += part }
  }

  sizes
}

// The tracks that grow give way first, down to half their size, or for a title's pair, as far as
// its gap can. After that they all do.
fn shrunk(tracks: [Track], shortage: Int, title: Title?) -> List<Int> {
  spec total = tracks.sum(track => length_of(track.span))

  // A node is never given less than its smallest size.
  proved require 0 <= shortage <= total - tracks.sum(track => track.min_size)
  proved require every track in tracks { 0 <= track.min_size <= length_of(track.span) }
  claim result.size == tracks.size and result.sum() == total - shortage
  claim every at, track in tracks { track.min_size <= result[at] <= length_of(track.span) }

  var sizes = tracks.map(track => track.span.size())
  floors = tracks.map(track => {
    size = track.span.size()
    if track.grows { max(size - (title?.give else (size / 2)), track.min_size) } else { size }
  })

  left = squeeze(edit sizes, floors, shortage)
  _ = squeeze(edit sizes, tracks.map(track => track.min_size), left)
  sizes
}

// Takes `amount` from the sizes in proportion, so that equal tracks stay level until one reaches
// its floor. Returns what's still to be taken when they all have.
fn squeeze(edit sizes: List<Int>, floors: [Int], amount: Int) -> Int {
  proved require amount >= 0, lie_between(sizes, floors, sizes)
  claim lie_between(sizes, floors, old sizes) and sizes.sum() - result == (old sizes).sum() - amount
  claim result == 0 or (result > 0 and sizes == floors)
  claim terminates

  var left = amount
  while left > 0 {
    decreases left

    weights = List.filled_by(sizes.size, at => if sizes[at] > floors[at] { sizes[at] } else { 0 })
    if weights.sum() == 0 { break }

    parts = share(left, weights)
    spec (before, owed) = (sizes, left)
    for at, part in parts {
      invariant lie_between(sizes, floors, old sizes),
        sizes.sum() - left == (old sizes).sum() - amount
      invariant owed - parts[..at].sum() <= left <= owed and (left < owed or parts[..at].sum() == 0)

      taken = min(part, sizes[at] - floors[at])
      sizes[at] -= taken
      left -= taken
    }
  }

  left
}

// Splits an amount in proportion to some weights. Rounding the running total, and not each part,
// makes the parts add up exactly.
fn share(amount: Int, weights: [Int]) -> List<Int> {
  proved require amount >= 0, weights.sum() > 0, weights.all(weight => weight >= 0)
  claim result.size == weights.size and result.sum() == amount
  claim every at, part in result { part >= 0 and (weights[at] > 0 or part == 0) }

  total = weights.sum()
  var parts = List<Int>(), weight_so_far = 0, given = 0
  for at, weight in weights {
    invariant parts.size == at and parts.sum() == given and weight_so_far == weights[..at].sum()
    invariant given * total <= amount * weight_so_far < (given + 1) * total
    invariant every done, part in parts { part >= 0 and (weights[done] > 0 or part == 0) }

    weight_so_far += weight
    prove 0 <= weight_so_far <= total
    due = amount.mul_div(weight_so_far, total, :floor) else never
    parts.push(due - given)
    given = due
  }

  parts
}
