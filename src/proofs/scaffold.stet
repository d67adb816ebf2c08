// Why the scaffold's rules can always be met, and why they make the tree true.
part of scaffold

spec fn encloses(outer: Ends, inner: Ends, way: Arrangement) -> Bool {
  way.at(outer.start) <= way.at(inner.start) and way.at(inner.end) <= way.at(outer.end)
}

// Whether each end is where one of the members' is.
spec fn touches(ends: Ends, members: [Ends], way: Arrangement) -> Bool {
  (any member in members { way.at(member.start) == way.at(ends.start) })
    and any member in members { way.at(member.end) == way.at(ends.end) }
}

spec fn start_at(parts: [Part], id: Int, way: Arrangement) -> Int {
  if parts.get(id) is some(part) { way.at(part.ends.start) } else { 0 }
}

spec fn end_at(parts: [Part], id: Int, way: Arrangement) -> Int {
  if parts.get(id) is some(part) { way.at(part.ends.end) } else { 0 }
}

spec fn TrackPart.hugs(self, parts: [Part], way: Arrangement) -> Bool {
  (any member in @members { start_at(parts, member, way) == way.at(@ends.start) })
    and any member in @members { end_at(parts, member, way) == way.at(@ends.end) }
}

// Whether the tracks are in order, and each is just around its members.
spec fn are_true(tracks: [TrackPart], parts: [Part], way: Arrangement) -> Bool {
  every at, track in tracks {
    track.hugs(parts, way)
      and way.at(track.ends.start) <= way.at(track.ends.end)
      and (every member in track.members {
        way.at(track.ends.start) <= start_at(parts, member, way)
          and end_at(parts, member, way) <= way.at(track.ends.end)
      })
      and every earlier in 0..at { way.at(tracks[earlier].ends.end) <= way.at(track.ends.start) }
  }
}

spec fn have_true_tracks(parts: [Part], way: Arrangement) -> Bool {
  every part in parts {
    part.kind is :frame | :box(_) or are_true(part.tracks, parts, way)
  }
}

spec fn come_in_turn(members_by_track: [List<Int>], parts: [Part], way: Arrangement) -> Bool {
  every later, seconds in members_by_track {
    every earlier in 0..later {
      every first in members_by_track[earlier] {
        every second in seconds { end_at(parts, first, way) <= start_at(parts, second, way) }
      }
    }
  }
}

spec fn is_just_around(
  ends: Ends,
  members_by_track: [List<Int>],
  parts: [Part],
  way: Arrangement,
) -> Bool {
  not members_by_track.is_empty()
    and (any member in members_by_track[0] { start_at(parts, member, way) == way.at(ends.start) })
    and any member in members_by_track[members_by_track.size - 1] {
      end_at(parts, member, way) == way.at(ends.end)
    }
}

// What `Scaffold.new` claims of one branch, in terms of edges.
spec fn is_true(
  sketch: Sketch,
  branch: Branch,
  axis: Axis,
  part: Part,
  parts: [Part],
  way: Arrangement,
) -> Bool {
  (start, end) = (way.at(part.ends.start), way.at(part.ends.end))
  start <= end
    and (branch.kind is :frame | :box(_) or are_true(part.tracks, parts, way))
    and (branch.kind is :frame or every child in branch.children {
      start <= start_at(parts, child, way) and end_at(parts, child, way) <= end
    })
    and match branch.kind {
      :frame => start == start_of(sketch.frame, axis) and end == end_of(sketch.frame, axis)
      :box(box) => may_be_at(sketch, box, axis, start, end)
      :row | :column | :grid(_) | :rigid => (any child in branch.children {
        start_at(parts, child, way) == start
      })
        and (any child in branch.children { end_at(parts, child, way) == end })
        and every a, first in branch.children {
          every b, second in branch.children {
            if track_index(branch.kind, axis, a) < track_index(branch.kind, axis, b) {
              end_at(parts, first, way) <= start_at(parts, second, way)
            }
          }
        }
    }
}

proof fn spans_are_true(
  sketch: Sketch,
  branches: [Branch],
  axis: Axis,
  parts: [Part],
  way: Arrangement,
  spans: [Span],
) {
  require is_tree(branches), parts.size == branches.size, are_placed_by(parts, way, spans)
  require every id, branch in branches { is_true(sketch, branch, axis, parts[id], parts, way) }

  claim is_true_of(branches, spans, axis)
}

// Whether an arrangement keeps the rules so far, and will once the untied tracks are tied.
spec fn Draft.allows(self, way: Arrangement) -> Bool {
  @solver.allows(way) and every track in @untied { touches(track.ends, track.members, way) }
}

// Whether it has only gained edges and rules, and what was firm still is.
spec fn Draft.extends(self, earlier: Draft) -> Bool {
  @solver.narrows(earlier.solver)
    and earlier.solver.ranges.is_prefix_of(@solver.ranges)
    and earlier.shrunk.is_prefix_of(@shrunk)
    and earlier.untied.is_prefix_of(@untied)
    and every at in earlier.untied.size..@untied.size {
      @untied[at].ends.start >= earlier.solver.ranges.size
    }
}

// Whether it has only gained rules.
spec fn Draft.keeps_edges_of(self, earlier: Draft) -> Bool {
  @solver.narrows(earlier.solver)
    and @solver.ranges == earlier.solver.ranges
    and @shrunk == earlier.shrunk
    and @untied == earlier.untied
}

// Whether a branch has been given this part, and the rules that make it true.
spec fn Draft.has_part(
  self,
  sketch: Sketch,
  branch: Branch,
  axis: Axis,
  part: Part,
  parts: [Part],
) -> Bool {
  opaque

  part.kind == branch.kind
    and branch.has_tracks(axis, part.tracks.map(track => track.members))
    and (part.kind is :frame
      or (@knows(part.ends, sketch.tolerance)
        and @shrinks_within(part.ends, sketch, branch.boxes, axis)))
    and @has_firm_boxes_in(part, parts)
    and every way: Arrangement {
      if @allows(way) { is_true(sketch, branch, axis, part, parts, way) }
    }
}

spec fn Draft.is_ready_for(
  self,
  sketch: Sketch,
  branches: [Branch],
  id: Int,
  axis: Axis,
  parts: [Part],
) -> Bool {
  @is_sound()
    and @can_shrink()
    and is_cut_from(branches, sketch)
    and 0 <= id < branches.size == parts.size
    and every done in id + 1..branches.size {
      @has_part(sketch, branches[done], axis, parts[done], parts)
    }
}

// A part stays true as the draft grows, so long as its children's parts are left alone.
proof fn part_stays(
  earlier: Draft,
  later: Draft,
  sketch: Sketch,
  branch: Branch,
  axis: Axis,
  part: Part,
  was: [Part],
  now: [Part],
) {
  require earlier.has_part(sketch, branch, axis, part, was), later.extends(earlier)
  require earlier.can_shrink(), later.is_sound(), was.size == now.size
  require every child in branch.children { was.get(child) == now.get(child) }
  claim later.has_part(sketch, branch, axis, part, now)

  prove every at, track in part.tracks {
    part.tracks.map(each => each.members)[at] == track.members
      and every member in track.members { was.get(member) == now.get(member) }
  }

  prove every way: Arrangement {
    if later.allows(way) {
      earlier.allows(way) and is_true(sketch, branch, axis, part, now, way)
    }
  }
}

// Shrinking every box to its core keeps every rule, until the rigid groups are frozen.

spec fn Draft.cores(self) -> Arrangement { Arrangement { edges: @shrunk } }

spec fn Draft.core(self, edge: Int) -> Int { @shrunk.get(edge) else 0 }

spec fn Draft.can_shrink(self) -> Bool {
  @shrunk.size == @solver.ranges.size and @solver.allows(@cores())
}

spec fn Draft.core_around(self, members: [Ends]) -> Span {
  require not members.is_empty()
  claim (any member in members { @core(member.start) == result.start })
    and any member in members { @core(member.end) == result.end }
  claim every member in members {
    result.start <= @core(member.start) and @core(member.end) <= result.end
  }

  last = members[members.size - 1]
  own = Span { start: @core(last.start), end: @core(last.end) }
  if members.size == 1 { own } else { own.hull(@core_around(members[..members.size - 1])) }
}

// Whether these ends are the draft's, and are near where they were drawn, even once they're shrunk.
spec fn Draft.knows(self, ends: Ends, tolerance: Int) -> Bool {
  ends.face_outward()
    and 0 <= ends.start < @solver.ranges.size
    and 0 <= ends.end < @solver.ranges.size
    and @solver.ranges[ends.start].end <= ends.drawn.start + tolerance
    and @solver.ranges[ends.end].start >= ends.drawn.end - tolerance
    and (@core(ends.start) - ends.drawn.start).abs() <= tolerance
    and (@core(ends.end) - ends.drawn.end).abs() <= tolerance
    and every way: Arrangement {
      if @solver.allows(way) { way.at(ends.start) <= way.at(ends.end) }
    }
}

// Whether these ends, once they're shrunk, are no further out than the cores of these boxes.
spec fn Draft.shrinks_within(self, ends: Ends, sketch: Sketch, boxes: [Int], axis: Axis) -> Bool {
  (any box in boxes {
    sketch.cores.get(box) is some(core) and start_of(core, axis) <= @core(ends.start)
  })
    and any box in boxes {
      sketch.cores.get(box) is some(core) and @core(ends.end) <= end_of(core, axis)
    }
}

proof fn contents_shrink_within(sketch: Sketch, branches: [Branch], id: Int, box: Int) {
  require is_cut_from(branches, sketch),
    0 <= id < branches.size,
    branches[id].kind is :box(found) and found == box
  claim 0 <= box < sketch.drawn.size and branches[id].boxes == [box]
  claim every child in branches[id].children {
    every inner in branches[child].boxes { sketch.parents.get(inner) == box }
  }
}

proof fn group_is_cut_cleanly(
  sketch: Sketch,
  branches: [Branch],
  id: Int,
  axis: Axis,
  members_by_track: [List<Int>],
) {
  require is_cut_from(branches, sketch), 0 <= id < branches.size

  spec branch = branches[id]

  require branch.kind is not :frame | :box(_), branch.has_tracks(axis, members_by_track)

  claim not members_by_track.is_empty()
  claim every child in branch.children {
    (every box in branches[child].boxes { branch.boxes.has(box) })
      and (branch.kind is not :rigid or branches[child].kind is :box(_))
  }

  claim every later, seconds in members_by_track {
    every earlier in 0..later {
      every first in members_by_track[earlier] {
        every second in seconds {
          all_come_before(sketch, branches[first].boxes, branches[second].boxes, axis)
        }
      }
    }
  }

  prove every at, child in branch.children {
    parts_of(branches, branch)[at] == branches[child].boxes
  }

  prove branch.children.size >= 2
    and members_by_track.get(track_index(branch.kind, axis, 0)) is not none
}

// An untied track's end can always be moved in to its outermost member, since no other rule holds
// it out.

// Edges are added in pairs after the solver's own first one, so starts are odd and ends are even.
spec fn Ends.face_outward(self) -> Bool { @start % 2 == 1 and @end % 2 == 0 }

spec fn UntiedTrack.start_is_free(self, solver: Solver) -> Bool {
  every rule: Constraint {
    if solver.has(rule) and rule.from == @ends.start {
      rule.distance == 0 and any member in @members { member.start == rule.to }
    }
  }
}

spec fn UntiedTrack.end_is_free(self, solver: Solver) -> Bool {
  every rule: Constraint {
    if solver.has(rule) and rule.to == @ends.end {
      rule.distance == 0 and any member in @members { member.end == rule.from }
    }
  }
}

// Whether it's around its members, and has the range to come in as far as they can.
spec fn UntiedTrack.surrounds(self, solver: Solver) -> Bool {
  @ends.face_outward()
    and @ends.end == @ends.start + 1 < solver.ranges.size
    and (every member in @members {
      0 <= member.start < @ends.start and 0 <= member.end < @ends.start
    })
    and (any member in @members {
      solver.ranges[member.start].end <= solver.ranges[@ends.start].end
    })
    and (any member in @members {
      solver.ranges[member.end].start >= solver.ranges[@ends.end].start
    })
    and every way: Arrangement {
      if solver.allows(way) {
        every member in @members { encloses(@ends, member, way) }
      }
    }
}

spec fn Draft.is_sound(self) -> Bool {
  @solver.ranges.size % 2 == 1 and every at, track in @untied {
    track.surrounds(@solver)
      and track.start_is_free(@solver)
      and track.end_is_free(@solver)
      and every earlier in 0..at { @untied[earlier].ends.end < track.ends.start }
  }
}

spec fn Draft.may_have(self, rule: Constraint) -> Bool {
  every track in @untied { rule.from != track.ends.start and rule.to != track.ends.end }
}

// Whether an edge isn't an untied track's, so that any rule may be about it.
spec fn Draft.is_firm(self, edge: Int) -> Bool {
  edge < @solver.ranges.size
    and every track in @untied { edge != track.ends.start and edge != track.ends.end }
}

spec fn Draft.are_firm(self, measures: [Measure]) -> Bool {
  every measure in measures { @is_firm(measure.from) and @is_firm(measure.to) }
}

spec fn Part.has_edge(self, parts: [Part], edge: Int) -> Bool {
  @tracks.first() is some(track) and any member in track.members {
    parts.get(member) is some(part) and (edge == part.ends.start or edge == part.ends.end)
  }
}

// Whether the boxes' edges are firm, and the members of each rigid group are boxes.
spec fn Draft.has_firm_boxes(self, parts: [Part]) -> Bool {
  every part in parts { @has_firm_boxes_in(part, parts) }
}

spec fn Draft.has_firm_boxes_in(self, part: Part, parts: [Part]) -> Bool {
  match part.kind {
    :box(_) => @is_firm(part.ends.start) and @is_firm(part.ends.end)
    :rigid => not part.tracks.is_empty() and every member in part.tracks[0].members {
      parts.get(member) is some(found) and found.kind is :box(_)
    }
    else => true
  }
}

proof fn start_can_be_tied(solver: Solver, track: UntiedTrack) {
  require track.surrounds(solver), track.start_is_free(solver)
  claim any way: Arrangement {
    solver.allows(way)
      and any member in track.members { way.at(member.start) == way.at(track.ends.start) }
  }

  now = solver.lowest()
  if track.members.min_by(member => now.at(member.start)) is some(first) {
    moved = Arrangement { edges: now.edges.with_item_at(track.ends.start, now.at(first.start)) }
    is_allowed_too(solver, now, moved)
  }
}

proof fn end_can_be_tied(solver: Solver, track: UntiedTrack) {
  require track.surrounds(solver), track.end_is_free(solver)
  claim any way: Arrangement {
    solver.allows(way)
      and any member in track.members { way.at(member.end) == way.at(track.ends.end) }
  }

  now = solver.lowest()
  if track.members.max_by(member => now.at(member.end)) is some(last) {
    moved = Arrangement { edges: now.edges.with_item_at(track.ends.end, now.at(last.end)) }
    is_allowed_too(solver, now, moved)
  }
}
