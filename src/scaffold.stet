// Gives every branch and track its edges on one axis, under the rules that make the tree true.
// Unlike the guesses of tidying.stet, these always hold.
part proofs/scaffold

import ./geometry { Axis, Span, are_alike, end_of, length_of, median, start_of }
import ./nesting { Sketch, Zone }
import ./refusals { Refusals }
import ./slicing { all_come_before }
import ./solver { Arrangement, Constraint, Measure, Solver, is_allowed_too }
import ./titles { Bar }
import ./tree { Branch, Kind, is_cut_from, is_tree, is_true_of, track_index, parts_of }

// The solver's two edges for a branch or a track, and where they were drawn.
pub data Ends { start: Int, end: Int, drawn: Span }

// A track on one axis, as a Part is a branch. Its members are positions in `parts`.
pub data TrackPart { ends: Ends, members: List<Int> }

// A branch on one axis. The frame and a box are their own track, if they have a child.
pub data Part { kind: Kind, ends: Ends, tracks: List<TrackPart> }

// There's a part and a zone for each branch, in the same order.
pub data Scaffold {
  solver: Solver,
  axis: Axis,
  parts: List<Part>,
  zones: List<Zone>,
  bars: List<Bar>,
  // The parts whose lengths are kept, and their twins once those are matched.
  kept: Set<Int>,
  tolerance: Int,
  refusals: Refusals = Refusals(),
}

// The rules while they're being added.
data Draft {
  solver: Solver,
  // The tracks that have edges of their own, with the inner ones first.
  untied: List<UntiedTrack>,
  // Where each edge would be if every box were shrunk to its core.
  shrunk: ProofOnly<List<Int>>,
}

// A track whose ends aren't tied to any of its members yet.
data UntiedTrack { ends: Ends, members: List<Ends> }

pub fn Ends.size(self) -> Measure { Measure { from: @start, to: @end } }

pub fn TrackPart.margin_before(self, member: Part) -> Measure {
  Measure { from: @ends.start, to: member.ends.start }
}

pub fn TrackPart.margin_after(self, member: Part) -> Measure {
  Measure { from: member.ends.end, to: @ends.end }
}

// The gap before one of its tracks.
pub spec fn Part.gap(self, at: Int, way: Arrangement) -> Int {
  if 0 < at < @tracks.size {
    way.at(@tracks[at].ends.start) - way.at(@tracks[at - 1].ends.end)
  } else {
    0
  }
}

pub fn Part.gaps(self) -> List<Measure> {
  claim result.size == max(@tracks.size - 1, 0)
  claim every way: Arrangement {
    every at, gap in result { way.length(gap) == @gap(at + 1, way) }
  }

  List.filled_by(max(@tracks.size - 1, 0), at => {
    Measure { from: @tracks[at].ends.end, to: @tracks[at + 1].ends.start }
  })
}

pub fn Scaffold.new(
  sketch: Sketch,
  branches: [Branch],
  axis: Axis,
  to_keep: Set<Int> = Set(),
) -> Scaffold {
  proved require is_cut_from(branches, sketch)

  // Whatever tidying does, the tree is true, and each box is where it may be.
  claim every spans: List<Span> {
    if result.allows(spans) {
      is_true_of(branches, spans, axis)
        and spans[0].start == start_of(sketch.frame, axis)
        and spans[0].end == end_of(sketch.frame, axis)
        and every id, branch in branches {
          if branch.kind is :box(box) {
            may_be_at(sketch, box, axis, spans[id].start, spans[id].end)
          }
        }
    }
  }

  // A group's tracks are just around their members, so the gaps between them can be seen.
  claim every way: Arrangement {
    if result.solver.allows(way) { have_true_tracks(result.parts, way) }
  }

  claim every id, branch in branches {
    branch.has_tracks(axis, result.parts[id].tracks.map(track => track.members))
  }

  var draft = Draft { solver: Solver(), untied: [], shrunk: proof_only([0]) }
  parts = add_parts(edit draft, sketch, branches, axis)

  prove every spans: List<Span> {
    if any way: Arrangement { draft.allows(way) and are_placed_by(parts, way, spans) } {
      is_true_of(branches, spans, axis)
    }
  } by {
    prove every way: Arrangement {
      if draft.allows(way) and are_placed_by(parts, way, spans) {
        is_true_of(branches, spans, axis)
      }
    } by {
      spans_are_true(sketch, branches, axis, parts, way, spans)
    }
  }

  kept = keep_lengths(edit draft, parts, to_keep)
  freeze_rigid_groups(edit draft, parts)
  keep_hairlines(edit draft, parts, sketch.tolerance)
  zones = branches.map(branch => branch.zone)
  bars = titles.find_bars(branches, axis)
  Scaffold {
    solver: tie_tracks(draft),
    axis,
    parts,
    zones,
    bars,
    kept,
    tolerance: sketch.tolerance,
  }
}

// Whether a box may be tidied to this stretch of an axis. It doesn't go far, leave the frame or
// vanish, and one with no size is a line, and stays one.
pub spec fn may_be_at(sketch: Sketch, box: Int, axis: Axis, start: Int, end: Int) -> Bool {
  sketch.drawn.get(box) is some(drawn)
    and (start - start_of(drawn, axis)).abs() <= sketch.tolerance
    and (end - end_of(drawn, axis)).abs() <= sketch.tolerance
    and (start_of(drawn, axis) < start_of(sketch.frame, axis)
      or start >= start_of(sketch.frame, axis))
    and (end_of(drawn, axis) > end_of(sketch.frame, axis) or end <= end_of(sketch.frame, axis))
    and (end - start).sign() == (end_of(drawn, axis) - start_of(drawn, axis)).sign()
}

// Returns a part for each branch, working from the inside out.
fn add_parts(edit draft: Draft, sketch: Sketch, branches: [Branch], axis: Axis) -> List<Part> {
  proved require draft.is_sound(), draft.can_shrink()
  proved require is_cut_from(branches, sketch)
  claim draft.is_sound() and result.size == branches.size
  claim every id, branch in branches { draft.has_part(sketch, branch, axis, result[id], result) }

  frame = sketch.frame.along(axis)
  (starts, ends) = (around(frame.start, 0), around(frame.end, 0))
  frame_ends = add_ends(edit draft, frame, frame, starts, ends, proof_only(frame))

  // Each part is replaced before its parent reads it.
  var parts = List.filled(branches.size, Part { kind: :frame, ends: frame_ends, tracks: [] })
  spec framed = draft
  for id, branch in reverse branches {
    invariant draft.is_sound(),
      draft.can_shrink(),
      draft.extends(framed),
      parts.size == branches.size
    invariant every done in id..branches.size {
      draft.has_part(sketch, branches[done], axis, parts[done], parts)
    }

    spec (earlier, was) = (draft, parts)
    part = match branch.kind {
      // Nothing has to be inside the frame, since a picture may bleed over its edge.
      :frame => {
        tracks = branch.tracks(axis).map(members => TrackPart { ends: frame_ends, members })
        Part { kind: :frame, ends: frame_ends, tracks }
      }
      :box(_) => add_box_part(edit draft, sketch, branches, id, parts, axis)
      :row | :column | :grid(_) | :rigid =>
        add_group_part(edit draft, sketch, branches, id, parts, axis)
    }

    parts[id] = part
    prove every done in id + 1..branches.size {
      draft.has_part(sketch, branches[done], axis, parts[done], parts)
    } by {
      part_stays(earlier, draft, sketch, branches[done], axis, was[done], was, parts)
    }

    proof part_stays(draft, draft, sketch, branch, axis, parts[id], was, parts)
  }

  parts
}

// Adds a box, around the parts of what's in it.
fn add_box_part(
  edit draft: Draft,
  sketch: Sketch,
  branches: [Branch],
  id: Int,
  parts: [Part],
  axis: Axis,
) -> Part {
  proved require draft.is_ready_for(sketch, branches, id, axis, parts), branches[id].kind is :box(_)
  claim draft.is_sound() and draft.can_shrink() and draft.extends(old draft)
  claim draft.has_part(sketch, branches[id], axis, result, parts)

  branch = branches[id]
  :box(box) = branch.kind else never
  proof contents_shrink_within(sketch, branches, id, box)

  prove every child in branch.children {
    draft.knows(parts[child].ends, sketch.tolerance)
      and draft.shrinks_within(parts[child].ends, sketch, branches[child].boxes, axis)
  }

  ends = add_box(edit draft, sketch, box, axis)
  spec boxed = draft
  for child in branch.children {
    invariant draft.is_sound(), draft.can_shrink(), draft.keeps_edges_of(boxed)

    keep_inside(edit draft, ends, parts[child].ends)
  }

  Part {
    kind: branch.kind,
    ends,
    tracks: branch.tracks(axis).map(members => TrackPart { ends, members }),
  }
}

// Adds a group, around the parts of its children.
fn add_group_part(
  edit draft: Draft,
  sketch: Sketch,
  branches: [Branch],
  id: Int,
  parts: [Part],
  axis: Axis,
) -> Part {
  proved require draft.is_ready_for(sketch, branches, id, axis, parts),
    branches[id].kind is not :frame | :box(_)
  claim draft.is_sound() and draft.can_shrink() and draft.extends(old draft)
  claim draft.has_part(sketch, branches[id], axis, result, parts)

  branch = branches[id]
  members_by_track = branch.tracks(axis)
  proof group_is_cut_cleanly(sketch, branches, id, axis, members_by_track)
  prove every child in branch.children {
    draft.has_part(sketch, branches[child], axis, parts[child], parts)
  }

  part = add_group(edit draft, branch.kind, members_by_track, parts, sketch.tolerance)
  prove draft.shrinks_within(part.ends, sketch, branch.boxes, axis)
  prove every way: Arrangement {
    if draft.allows(way) { is_true(sketch, branch, axis, part, parts, way) }
  }

  part
}

// Keeps `to` at least `distance` past `from`. The solver can't refuse, since the rules that are
// added this way all hold if each box is shrunk to its core.
fn insist(edit draft: Draft, from: Int, to: Int, distance: Int) {
  proved require draft.is_sound(), draft.can_shrink()
  proved require draft.core(to) >= draft.core(from) + distance
  proved require draft.may_have(Constraint { from, to, distance })
  claim draft.is_sound() and draft.can_shrink() and draft.keeps_edges_of(old draft)
  claim every rule: Constraint {
    if draft.solver.has(rule) {
      (old draft).solver.has(rule) or rule == Constraint { from, to, distance }
    }
  }

  claim every way: Arrangement {
    if draft.solver.allows(way) { way.at(to) >= way.at(from) + distance }
  }

  _ = draft.solver.keep_apart(from, to, distance)
}

fn around(position: Int, tolerance: Int) -> Span {
  Span { start: position - tolerance, end: position + tolerance }
}

// Adds two edges that are best left at `typical`, and may go anywhere in `starts` and `ends`.
fn add_ends(
  edit draft: Draft,
  drawn: Span,
  typical: Span,
  starts: Span,
  ends: Span,
  core: ProofOnly<Span>,
) -> Ends {
  proved require draft.is_sound(), draft.can_shrink()
  proved require starts.start <= core.start <= starts.end, ends.start <= core.end <= ends.end
  spec count = old draft.solver.ranges.size
  claim draft.is_sound() and draft.can_shrink() and draft.extends(old draft)
  claim result.start == count and result.end == count + 1 and result.drawn == drawn
  claim draft.solver.ranges == old draft.solver.ranges + [starts, ends]
  claim draft.shrunk == old draft.shrunk + [core.start, core.end]
    and draft.untied == old draft.untied
  claim every rule: Constraint {
    if draft.solver.has(rule) { rule.from < count and rule.to < count }
  }

  claim every way: Arrangement {
    if draft.solver.allows(way) {
      starts.start <= way.at(count) <= starts.end and ends.start <= way.at(count + 1) <= ends.end
    }
  }

  proof is_allowed_too(draft.solver, draft.cores(), Arrangement {
    edges: draft.shrunk + [core.start, core.end],
  })

  start = draft.solver.add_edge(typical.start, starts)
  end = draft.solver.add_edge(typical.end, ends)
  draft.shrunk = proof_only(draft.shrunk + [core.start, core.end])
  Ends { start, end, drawn }
}

fn add_box(edit draft: Draft, sketch: Sketch, box: Int, axis: Axis) -> Ends {
  proved require draft.is_sound(), draft.can_shrink(), 0 <= box < sketch.drawn.size
  claim draft.is_sound() and draft.can_shrink() and draft.extends(old draft)
  claim draft.knows(result, sketch.tolerance)
    and draft.is_firm(result.start)
    and draft.is_firm(result.end)
  claim draft.core(result.start) == start_of(sketch.cores[box], axis)
    and draft.core(result.end) == end_of(sketch.cores[box], axis)
  claim every way: Arrangement {
    if draft.allows(way) {
      may_be_at(sketch, box, axis, way.at(result.start), way.at(result.end))
    }
  }

  (drawn, frame) = (sketch.drawn[box].along(axis), sketch.frame.along(axis))
  var starts = around(drawn.start, sketch.tolerance), ends = around(drawn.end, sketch.tolerance)
  if drawn.start >= frame.start { starts.start = max(starts.start, frame.start) }
  if drawn.end <= frame.end { ends.end = min(ends.end, frame.end) }

  edges =
    add_ends(edit draft, drawn, drawn, starts, ends, proof_only(sketch.cores[box].along(axis)))
  if drawn.size() == 0 {
    _ = draft.solver.fix(edges.size(), 0)
  } else {
    insist(edit draft, edges.start, edges.end, 1)
  }

  edges
}

fn add_group(
  edit draft: Draft,
  kind: Kind,
  members_by_track: [List<Int>],
  parts: [Part],
  tolerance: Int,
) -> Part {
  proved require draft.is_sound(),
    draft.can_shrink(),
    tolerance >= 0,
    not members_by_track.is_empty()
  proved require every members in members_by_track {
    not members.is_empty() and every member in members {
      0 <= member < parts.size and draft.knows(parts[member].ends, tolerance)
    }
  }

  proved require come_in_turn(members_by_track, parts, draft.cores())
  claim draft.is_sound() and draft.can_shrink() and draft.extends(old draft)
  claim result.kind == kind
    and result.tracks.size == members_by_track.size
    and result.tracks[0].members == members_by_track[0]
  claim draft.knows(result.ends, tolerance)
    and is_just_around(result.ends, members_by_track, parts, draft.cores())
  claim every way: Arrangement {
    if draft.allows(way) {
      is_just_around(result.ends, members_by_track, parts, way)
        and come_in_turn(members_by_track, parts, way)
        and every members in members_by_track {
          every member in members { encloses(result.ends, parts[member].ends, way) }
        }
    }
  }

  claim result.tracks.map(track => track.members) == members_by_track
  claim every way: Arrangement {
    if draft.allows(way) { are_true(result.tracks, parts, way) }
  }

  var tracks = List<TrackPart>()
  for at, members in members_by_track {
    invariant draft.is_sound(), draft.can_shrink(), draft.extends(old draft), tracks.size == at
    invariant every done, track in tracks {
      track.members == members_by_track[done]
        and draft.knows(track.ends, tolerance)
        and track.hugs(parts, draft.cores())
    }

    invariant every way: Arrangement {
      if draft.allows(way) { are_true(tracks, parts, way) }
    }

    spec earlier = draft
    ends = add_track(edit draft, members.map(member => parts[member].ends), tolerance)
    if tracks.last() is some(last) { insist(edit draft, last.ends.end, ends.start, 0) }
    prove draft.extends(earlier)
    tracks.push(TrackPart { ends, members })
  }

  first = tracks[0].ends
  last = tracks[tracks.size - 1].ends
  drawn = Span { start: first.drawn.start, end: last.drawn.end }
  Part { kind, ends: Ends { start: first.start, end: last.end, drawn }, tracks }
}

fn add_track(edit draft: Draft, members: [Ends], tolerance: Int) -> Ends {
  proved require draft.is_sound(), draft.can_shrink(), tolerance >= 0, not members.is_empty()
  proved require every member in members { draft.knows(member, tolerance) }
  claim draft.is_sound() and draft.can_shrink() and draft.extends(old draft)
  claim draft.knows(result, tolerance) and touches(result, members, draft.cores())
  claim every way: Arrangement {
    if draft.allows(way) {
      touches(result, members, way) and every member in members { encloses(result, member, way) }
    }
  }

  if members is [only] { return only }

  var drawn = members[0].drawn
  for at, member in members {
    invariant (any each in members { each.drawn.start == drawn.start })
      and any each in members { each.drawn.end == drawn.end }
    invariant every done in 0..at { drawn.contains(members[done].drawn) }

    drawn = drawn.hull(member.drawn)
  }

  // Measuring to the outermost member would make every sloppy track too wide, and its gaps narrow.
  typical = Span {
    start: typical_near(drawn.start, members.map(member => member.drawn.start), tolerance),
    end: typical_near(drawn.end, members.map(member => member.drawn.end), tolerance),
  }

  spec core = draft.core_around(members)
  ends = add_ends(
    edit draft,
    drawn,
    typical,
    around(drawn.start, tolerance),
    around(drawn.end, tolerance),
    proof_only(core),
  )
  spec added = draft
  for at, member in members {
    invariant draft.is_sound(), draft.can_shrink(), draft.keeps_edges_of(added)
    invariant UntiedTrack { ends, members }.start_is_free(draft.solver),
      UntiedTrack { ends, members }.end_is_free(draft.solver)
    invariant every way: Arrangement {
      if draft.solver.allows(way) {
        every done in 0..at { encloses(ends, members[done], way) }
      }
    }

    keep_inside(edit draft, ends, member)
  }

  draft.untied.push(UntiedTrack { ends, members })
  ends
}

fn typical_near(outermost: Int, positions: [Int], tolerance: Int) -> Int {
  median(positions.filter(position => are_alike(position, outermost, tolerance)))
}

fn keep_inside(edit draft: Draft, outer: Ends, inner: Ends) {
  proved require draft.is_sound(), draft.can_shrink(), encloses(outer, inner, draft.cores())
  proved require draft.is_firm(outer.start), draft.is_firm(outer.end), inner.face_outward()
  claim draft.is_sound() and draft.can_shrink() and draft.keeps_edges_of(old draft)
  claim every rule: Constraint {
    if draft.solver.has(rule) {
      (old draft).solver.has(rule)
        or rule == Constraint { from: outer.start, to: inner.start, distance: 0 }
        or rule == Constraint { from: inner.end, to: outer.end, distance: 0 }
    }
  }

  claim every way: Arrangement {
    if draft.solver.allows(way) { encloses(outer, inner, way) }
  }

  insist(edit draft, outer.start, inner.start, 0)
  insist(edit draft, inner.end, outer.end, 0)
}

// Gives these boxes their drawn lengths, with outer and earlier ones first. One is only refused if
// the tree can't be made true otherwise. Returns the parts of the rest.
fn keep_lengths(edit draft: Draft, parts: [Part], boxes: Set<Int>) -> Set<Int> {
  proved require draft.is_sound(), draft.has_firm_boxes(parts)
  claim draft.is_sound() and draft.keeps_edges_of(old draft)

  // If they can all have their lengths, they do.
  claim every way: Arrangement {
    every other: Arrangement {
      if draft.solver.allows(way)
          and (old draft).solver.allows(other)
          and keeps_lengths(parts, boxes, other, parts.size) {
        keeps_lengths(parts, boxes, way, parts.size)
      }
    }
  }

  var kept = Set<Int>()
  for id, part in parts {
    invariant every other: Arrangement {
      if (old draft).solver.allows(other) and keeps_lengths(parts, boxes, other, parts.size) {
        draft.solver.allows(other) and every way: Arrangement {
          if draft.solver.allows(way) { keeps_lengths(parts, boxes, way, id) }
        }
      }
    }

    :box(box) = part.kind else continue
    if boxes.has(box) and draft.solver.fix(part.ends.size(), part.ends.drawn.size()) {
      kept.add(id)
    }
  }

  kept
}

// Whether those of these boxes that are among the first few parts have their drawn lengths.
spec fn keeps_lengths(parts: [Part], boxes: Set<Int>, way: Arrangement, count: Int) -> Bool {
  every id, part in parts {
    if id < count and part.kind is :box(box) and boxes.has(box) {
      way.at(part.ends.end) - way.at(part.ends.start) == length_of(part.ends.drawn)
    }
  }
}

// Lets each rigid group move only as a whole. Every group that can keep its drawn shape gets it
// before any is shaved, since one that's shaved takes all the room that it can.
fn freeze_rigid_groups(edit draft: Draft, parts: [Part]) {
  proved require draft.is_sound(), draft.has_firm_boxes(parts)
  claim draft.is_sound() and draft.keeps_edges_of(old draft)

  var to_shave = List<Measure>()
  for part in parts {
    invariant draft.is_sound(), draft.keeps_edges_of(old draft), draft.are_firm(to_shave)

    if part.kind is not :rigid { continue }

    var edges = edges_of(part, parts)
    prove every edge in edges { draft.is_firm(edge.0) }
    if draft.solver.fix_all(shape_of(edges), 0) { continue }

    // The middle is settled first, so that what has to give way is the rim.
    middle = part.ends.drawn.start + part.ends.drawn.size() / 2
    edges.sort_by_int(((_, drawn)) => (drawn - middle).abs())
    to_shave.extend(shape_of(edges))
  }

  for measure in to_shave { draft.solver.settle(measure, 0) }
}

// Each edge of a rigid group's members, and where it was drawn.
fn edges_of(group: Part, parts: [Part]) -> List<(Int, Int)> {
  claim every edge in result { group.has_edge(parts, edge.0) }

  group.tracks[0].members.flat_map(member => {
    ends = parts[member].ends
    [(ends.start, ends.drawn.start), (ends.end, ends.drawn.end)]
  })
}

// A measure from the first edge to each other one, which is 0 if they're as far apart as drawn.
fn shape_of(edges: [(Int, Int)]) -> List<Measure> {
  claim every measure in result {
    measure.from == edges[0].0 and any edge in edges { edge.0 == measure.to }
  }

  (from, origin) = edges[0]
  edges[1..].map(((to, drawn)) => Measure { from, to, extra: drawn - origin })
}

// A box that's no thicker than the tolerance is a rule or a tick, which one more unit would spoil.
fn keep_hairlines(edit draft: Draft, parts: [Part], tolerance: Int) {
  proved require draft.is_sound(), draft.has_firm_boxes(parts)
  claim draft.is_sound() and draft.keeps_edges_of(old draft)

  for part in parts {
    thickness = part.ends.drawn.size()
    if part.kind is :box(_) and thickness <= tolerance {
      draft.solver.settle(part.ends.size(), thickness)
    }
  }
}

// Ties each end of a track to one of its members, so that a gap between tracks is one that can be
// seen between boxes. With the inner tracks done first, whichever member is outermost now would do.
fn tie_tracks(take draft: Draft) -> Solver {
  proved require draft.is_sound()
  claim every way: Arrangement {
    if result.allows(way) { draft.allows(way) }
  }

  spec was = draft
  Draft { solver: drafted, untied, shrunk: _ } = take draft
  var solver = drafted
  for at, track in untied {
    invariant solver.narrows(was.solver), solver.ranges == was.solver.ranges
    invariant every later in at..untied.size {
      untied[later].start_is_free(solver) and untied[later].end_is_free(solver)
    }

    invariant every way: Arrangement {
      if solver.allows(way) {
        every done in 0..at { touches(untied[done].ends, untied[done].members, way) }
      }
    }

    firsts = track.members.sorted_by(ends => ends.drawn.start).map(ends => ends.start)
    lasts = track.members.sorted_by(ends => -ends.drawn.end).map(ends => ends.end)
    prove every edge in firsts {
      any member in track.members { member.start == edge }
    }

    prove every edge in lasts {
      any member in track.members { member.end == edge }
    }

    proof start_can_be_tied(solver, track)
    tie_to_one(edit solver, track.ends.start, firsts)
    proof end_can_be_tied(solver, track)
    tie_to_one(edit solver, track.ends.end, lasts)
  }

  solver
}

// Ties an edge to the first of the choices that it can meet.
fn tie_to_one(edit solver: Solver, from: Int, choices: [Int]) {
  proved require any way: Arrangement {
    solver.allows(way) and any to in choices { way.at(to) == way.at(from) }
  }

  claim solver.narrows(old solver)
  claim every way: Arrangement {
    if solver.allows(way) {
      any to in choices { way.at(to) == way.at(from) }
    }
  }

  claim every rule: Constraint {
    if solver.has(rule) {
      (old solver).has(rule)
        or (rule.from == from and choices.has(rule.to))
        or (rule.to == from and choices.has(rule.from))
    }
  }

  for at, to in choices {
    invariant every way: Arrangement {
      if solver.allows(way) {
        every done in 0..at { way.at(choices[done]) != way.at(from) }
      }
    }

    if solver.fix(Measure { from, to }, 0) { return }
  }
}

// Whether the parts could end up at these spans without breaking any rule.
pub spec fn Scaffold.allows(self, spans: [Span]) -> Bool {
  any way: Arrangement { @solver.allows(way) and are_placed_by(@parts, way, spans) }
}

pub spec fn are_placed_by(parts: [Part], way: Arrangement, spans: [Span]) -> Bool {
  spans.size == parts.size and every id, part in parts {
    spans[id].start == way.at(part.ends.start) and spans[id].end == way.at(part.ends.end)
  }
}

// Whether it has only gained rules.
pub spec fn Scaffold.narrows(self, earlier: Scaffold) -> Bool {
  @solver.narrows(earlier.solver) and @parts == earlier.parts
}

// Where each branch ends up.
pub fn Scaffold.finish(take self) -> List<Span> {
  claim (old self).allows(result)

  Scaffold { solver, parts, .. } = take self
  positions = solver.finish()
  parts.map(part => Span { start: positions[part.ends.start], end: positions[part.ends.end] })
}
