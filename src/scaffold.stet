// Gives every branch and track its edges on one axis, under the rules that make the tree true.
// Unlike the guesses of tidying.stet, these always hold.
import ./geometry { Axis, Span, are_alike, median }
import ./nesting { Sketch }
import ./solver { Measure, Solver, is_within }
import ./tree { Branch, Kind }

// The solver's two edges for a branch or a track, and where they were drawn.
pub data Ends { start: Int, end: Int, drawn: Span }

pub data Track { ends: Ends, members: List<Int> }

// A branch on one axis. The frame and a box are their own track, if they have a child.
pub data Part { kind: Kind, ends: Ends, tracks: List<Track> }

// There's a part for each branch, in the same order.
pub data Scaffold { solver: Solver, parts: List<Part>, tolerance: Int }

// Wherever the solver puts these edges, they're within the tolerance of `drawn`.
pub spec fn Ends.stay_near(self, drawn: Span, tolerance: Int, ranges: [Span]) -> Bool {
  0 <= @start < ranges.size
    and 0 <= @end < ranges.size
    and drawn.start - tolerance <= ranges[@start].start
    and ranges[@start].end <= drawn.start + tolerance
    and drawn.end - tolerance <= ranges[@end].start
    and ranges[@end].end <= drawn.end + tolerance
}

pub fn Ends.size(self) -> Measure { Measure { from: @start, to: @end } }

pub fn Track.margin_before(self, member: Part) -> Measure {
  Measure { from: @ends.start, to: member.ends.start }
}

pub fn Track.margin_after(self, member: Part) -> Measure {
  Measure { from: member.ends.end, to: @ends.end }
}

pub fn Part.gaps(self) -> List<Measure> {
  List.filled_by(max(@tracks.size - 1, 0), at => {
    Measure { from: @tracks[at].ends.end, to: @tracks[at + 1].ends.start }
  })
}

pub fn Scaffold.new(sketch: Sketch, branches: [Branch], frame: Span, axis: Axis) -> Scaffold {
  claim result.parts.size == branches.size
  claim every id, branch in branches {
    if branch.kind is :frame {
      result.parts[id].ends.stay_near(frame, 0, result.solver.ranges)
    }
  }

  claim every id, branch in branches {
    if branch.kind is :box(box) {
      0 <= box < sketch.drawn.size
        and result.parts[id].ends.stay_near(
          sketch.drawn[box].along(axis),
          sketch.tolerance,
          result.solver.ranges,
        )
    }
  }

  var solver = Solver()
  frame_ends = add_ends(edit solver, frame, frame, 0)

  // Each part is replaced before its parent reads it.
  var parts = List.filled(branches.size, Part { kind: :frame, ends: frame_ends, tracks: [] })
  for id, branch in reverse branches {
    invariant every done in id..branches.size {
      if branches[done].kind is :box(box) {
        0 <= box < sketch.drawn.size
          and parts[done].ends.stay_near(
            sketch.drawn[box].along(axis),
            sketch.tolerance,
            solver.ranges,
          )
      }
    }

    lineups = branch.tracks(axis)
    match branch.kind {
      // Nothing has to be inside the frame, since a picture may bleed over its edge.
      :frame => parts[id].tracks = lineups.map(members => Track { ends: frame_ends, members })
      :box(box) => {
        ends = add_box(edit solver, sketch.drawn[box].along(axis), frame, sketch.tolerance)
        for child in branch.children { keep_inside(edit solver, ends, parts[child].ends) }
        tracks = lineups.map(members => Track { ends, members })
        parts[id] = Part { kind: branch.kind, ends, tracks }
      }
      :row | :column | :grid(_) | :rigid => {
        parts[id] = add_group(edit solver, branch.kind, lineups, parts, sketch.tolerance)
      }
    }
  }

  var scaffold = Scaffold { solver, parts, tolerance: sketch.tolerance }
  scaffold.freeze_rigid_groups()
  scaffold.keep_hairlines()
  scaffold.tighten_tracks()
  scaffold
}

// The rules that are added this way all hold if each box is shrunk to its core.
fn insist(holds: Bool) {
  if not holds { panic("the tree can be made true within the tolerance") }
}

fn around(position: Int, tolerance: Int) -> Span {
  Span { start: position - tolerance, end: position + tolerance }
}

fn add_ends(edit solver: Solver, drawn: Span, typical: Span, tolerance: Int) -> Ends {
  start = solver.add_edge(typical.start, around(drawn.start, tolerance))
  end = solver.add_edge(typical.end, around(drawn.end, tolerance))
  Ends { start, end, drawn }
}

// A box doesn't leave the frame, and doesn't vanish. One with no size is a line, and stays one.
fn add_box(edit solver: Solver, drawn: Span, frame: Span, tolerance: Int) -> Ends {
  claim (old solver.ranges).is_prefix_of(solver.ranges)
  claim result.stay_near(drawn, tolerance, solver.ranges)

  var starts = around(drawn.start, tolerance), ends = around(drawn.end, tolerance)
  if drawn.start >= frame.start { starts.start = max(starts.start, frame.start) }
  if drawn.end <= frame.end { ends.end = min(ends.end, frame.end) }

  start = solver.add_edge(drawn.start, starts)
  end = solver.add_edge(drawn.end, ends)
  if drawn.size() == 0 {
    insist(solver.fix(Measure { from: start, to: end }, 0))
  } else {
    insist(solver.keep_apart(start, end, 1))
  }

  Ends { start, end, drawn }
}

fn add_group(
  edit solver: Solver,
  kind: Kind,
  lineups: [List<Int>],
  parts: [Part],
  tolerance: Int,
) -> Part {
  claim (old solver.ranges).is_prefix_of(solver.ranges)

  var tracks = List<Track>()
  for members in lineups {
    ends = add_track(edit solver, members.map(member => parts[member].ends), tolerance)
    if tracks.last() is some(last) { insist(solver.keep_apart(last.ends.end, ends.start, 0)) }
    tracks.push(Track { ends, members })
  }

  first = tracks[0].ends
  last = tracks[tracks.size - 1].ends
  drawn = Span { start: first.drawn.start, end: last.drawn.end }
  Part { kind, ends: Ends { start: first.start, end: last.end, drawn }, tracks }
}

fn add_track(edit solver: Solver, members: [Ends], tolerance: Int) -> Ends {
  claim (old solver.ranges).is_prefix_of(solver.ranges)

  if members is [only] { return only }

  var drawn = members[0].drawn
  for member in members { drawn = drawn.hull(member.drawn) }

  // Measuring to the outermost member would make every sloppy track too wide, and its gaps narrow.
  typical = Span {
    start: typical_near(drawn.start, members.map(member => member.drawn.start), tolerance),
    end: typical_near(drawn.end, members.map(member => member.drawn.end), tolerance),
  }

  ends = add_ends(edit solver, drawn, typical, tolerance)
  for member in members { keep_inside(edit solver, ends, member) }
  ends
}

fn typical_near(outermost: Int, positions: [Int], tolerance: Int) -> Int {
  median(positions.filter(position => are_alike(position, outermost, tolerance)))
}

fn keep_inside(edit solver: Solver, outer: Ends, inner: Ends) {
  insist(solver.keep_apart(outer.start, inner.start, 0))
  insist(solver.keep_apart(inner.end, outer.end, 0))
}

// Lets each rigid group move only as a whole. Every group that can keep its drawn shape gets it
// before any is shaved, since one that's shaved takes all the room that it can.
fn Scaffold.freeze_rigid_groups(edit self) {
  var to_shave = List<Measure>()
  for part in @parts {
    if part.kind is not :rigid { continue }

    shape = shape_of(part, @parts)
    if not @solver.fix_all(shape, 0) { to_shave.extend(shape) }
  }

  for measure in to_shave { @solver.settle(measure, 0) }
}

// A measure to each edge of a group's members, which is 0 if the group has its drawn shape. They go
// from the middle outward, so that what has to give way is the rim.
fn shape_of(group: Part, parts: [Part]) -> List<Measure> {
  var edges = group.tracks[0].members.flat_map(member => {
    ends = parts[member].ends
    [(ends.start, ends.drawn.start), (ends.end, ends.drawn.end)]
  })

  middle = group.ends.drawn.start + group.ends.drawn.size() / 2
  edges.sort_by_int(((_, drawn)) => (drawn - middle).abs())
  (from, origin) = edges[0]
  edges[1..].map(((to, drawn)) => Measure { from, to, extra: drawn - origin })
}

// A box that's no thicker than the tolerance is a rule or a tick, which one more unit would spoil.
fn Scaffold.keep_hairlines(edit self) {
  for part in @parts {
    thickness = part.ends.drawn.size()
    if part.kind is :box(_) and thickness <= @tolerance {
      @solver.settle(part.ends.size(), thickness)
    }
  }
}

// Ties each end of a track to one of its members, so that a gap between tracks is one that can be
// seen between boxes. With the inner tracks done first, whichever member is outermost now would do.
fn Scaffold.tighten_tracks(edit self) {
  for part in reverse @parts {
    if part.kind is :frame | :box(_) { continue }
    for track in part.tracks {
      members = track.members.map(member => @parts[member].ends)
      firsts = members.sorted_by(ends => ends.drawn.start)
      lasts = members.sorted_by(ends => -ends.drawn.end)
      insist(tie_to_one(edit @solver, track.ends.start, firsts.map(ends => ends.start)))
      insist(tie_to_one(edit @solver, track.ends.end, lasts.map(ends => ends.end)))
    }
  }
}

fn tie_to_one(edit solver: Solver, from: Int, choices: [Int]) -> Bool {
  for to in choices {
    if from == to or solver.fix(Measure { from, to }, 0) { return true }
  }

  false
}

// Whether each part's span has its ends in their ranges.
pub spec fn Scaffold.allows(self, spans: [Span]) -> Bool {
  spans.size == @parts.size and every id, part in @parts {
    is_within(@solver.ranges, part.ends.start, spans[id].start)
      and is_within(@solver.ranges, part.ends.end, spans[id].end)
  }
}

// Where each branch ends up.
pub fn Scaffold.finish(take self) -> List<Span> {
  claim (old self).allows(result)

  Scaffold { solver, parts, .. } = take self
  positions = solver.finish()
  parts.map(part => Span { start: positions[part.ends.start], end: positions[part.ends.end] })
}
