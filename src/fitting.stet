// Lays the tree out again on one axis, for a frame of another size.
import ./geometry { Axis, Span }
import ./nodes { Node, Placement, Track, gap_give, gaps_between }

// Returns each node's span. A frame that's too small is treated as the smallest that works.
pub fn fit(nodes: [Node], axis: Axis, frame_size: Int) -> List<Span> {
  require not nodes.is_empty()
  claim if frame_size == nodes[0].along(axis).span.size() {
    result == nodes.map(node => node.along(axis).span)
  }

  var spans = nodes.map(node => node.along(axis).span)
  if frame_size == spans[0].size() { return spans }

  spans[0].end = spans[0].start + max(frame_size, nodes[0].along(axis).min_size)
  for id, node in nodes {
    parent = node.along(axis)
    for at, span in fit_tracks(parent, spans[id]) {
      track = parent.tracks[at]
      room = room_in(track, span)
      for member in track.members { spans[member] = seat(nodes[member].along(axis), track, room) }
    }
  }

  spans
}

// Where a track's room is when the track is given `span`. As much of it is cut off as before.
fn room_in(track: Track, span: Span) -> Span {
  Span {
    start: span.start + (track.room.start - track.span.start),
    end: span.end - (track.span.end - track.room.end),
  }
}

// Where a node goes when its track's room becomes `given`.
fn seat(node: Placement, track: Track, given: Span) -> Span {
  if given.size() == track.room.size() { return node.span.shifted(given.start - track.room.start) }

  room = widened_for(node, given)
  available = room.size() - node.kept_margins()
  size = if node.anchor is :stretch { available } else { min(available, node.span.size()) }
  start = match node.anchor {
    :start | :stretch | :fixed => room.start + node.before
    :center => room.start + (room.size() - size).floor_div(2)
    :end => room.end - node.after - size
  }

  Span { start, end: start + size }
}

// A room can be too small for a node that overhangs it, which then takes what it lacks from beyond
// the frame's edge. If it overhangs both edges, its anchor says which.
fn widened_for(node: Placement, room: Span) -> Span {
  shortage = node.min_room() - room.size()
  if shortage <= 0 { return room }

  past_start = match (node.before < 0, node.after < 0, node.anchor) {
    (false, false, _) => panic("a node that's inside its room always has enough")
    (false, true, _) | (true, true, :start) => 0
    (true, false, _) | (true, true, :end) => shortage
    (true, true, :center | :stretch | :fixed) => shortage / 2
  }

  Span { start: room.start, end: room.end + shortage }.shifted(-past_start)
}

// Where a node's tracks go when it's given `room`. Every gap changes by the same amount, which is
// what keeps equal gaps equal.
fn fit_tracks(node: Placement, room: Span) -> List<Span> {
  claim result.size == node.tracks.size
  claim if node.gap is not none and node.has_its_gap() {
    every at in 1..result.size {
      result[at].start - result[at - 1].end == result[1].start - result[0].end
    }
  }

  tracks = node.tracks
  if room.size() == node.span.size() {
    return tracks.map(track => track.span.shifted(room.start - node.span.start))
  }

  if tracks.is_empty() { return [] }

  gaps = gaps_between(tracks)
  change = room.size() - node.span.size()
  gap_change = if node.spreads { max(change.floor_div(gaps.size), -gap_give(tracks)) } else { 0 }
  rest = change - gap_change * gaps.size
  sizes = if rest < 0 { shrunk(tracks, -rest) } else { grown(tracks, rest) }

  // What neither the gaps nor the tracks took is split between the two ends.
  unused = rest - (sizes.sum() - tracks.sum(track => track.span.size()))
  line_up(room.start + unused / 2, sizes, gaps.map(gap => gap + gap_change))
}

fn line_up(start: Int, sizes: [Int], gaps: [Int]) -> List<Span> {
  require sizes.size == gaps.size + 1
  claim result.size == sizes.size
  claim every at, gap in gaps { result[at + 1].start - result[at].end == gap }

  var spans: List<Span> = [Span { start, end: start + sizes[0] }]
  for at, gap in gaps {
    next = spans[at].end + gap
    spans.push(Span { start: next, end: next + sizes[at + 1] })
  }

  spans
}

// The tracks that grow share `extra` in proportion to their sizes.
fn grown(tracks: [Track], extra: Int) -> List<Int> {
  // An empty frame has to grow too.
  weights = tracks.map(track => if track.grows { max(track.span.size(), 1) } else { 0 })
  var sizes = tracks.map(track => track.span.size())
  if weights.sum() > 0 {
    for at, part in share(extra, weights) { sizes[at] += part }
  }

  sizes
}

// The tracks that grow give way first, down to half their size. After that they all do.
fn shrunk(tracks: [Track], shortage: Int) -> List<Int> {
  var sizes = tracks.map(track => track.span.size())
  halves = tracks.map(track => {
    size = track.span.size()
    if track.grows { max(size - size / 2, track.min_size) } else { size }
  })

  left = squeeze(edit sizes, halves, shortage)
  if squeeze(edit sizes, tracks.map(track => track.min_size), left) > 0 {
    panic("a node is never given less than its smallest size")
  }

  sizes
}

// Takes `amount` from the sizes in proportion, so that equal tracks stay level until one reaches
// its floor. Returns what's still to be taken when they all have.
fn squeeze(edit sizes: List<Int>, floors: [Int], amount: Int) -> Int {
  var left = amount
  while left > 0 {
    weights = List.filled_by(sizes.size, at => if sizes[at] > floors[at] { sizes[at] } else { 0 })
    if weights.sum() == 0 { break }
    for at, part in share(left, weights) {
      taken = min(part, sizes[at] - floors[at])
      sizes[at] -= taken
      left -= taken
    }
  }

  left
}

// Splits an amount in proportion to some weights. Rounding the running total, and not each part,
// makes the parts add up exactly.
fn share(amount: Int, weights: [Int]) -> List<Int> {
  total = weights.sum()
  var parts = List<Int>(), weight_so_far = 0, given = 0
  for weight in weights {
    weight_so_far += weight
    due = amount.mul_div(weight_so_far, total, :floor) else panic("some weight isn't 0")
    parts.push(due - given)
    given = due
  }

  parts
}
