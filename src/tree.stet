// What a tree is, and what makes one true of a sketch. building.stet makes one.
import ./geometry { Axis, Span }
import ./nesting { Sketch, Zone }
import ./slicing { all_come_before, share_out }

pub type Kind =
  // The root. It has a child for all that's parked on its left, one for the page, and one for all
  // that's parked on its right, and then the same for the floating boxes, leaving out any that
  // would be empty.
  | frame
  // One of the caller's boxes, by its position in their list. Its one child, if it has one, is all
  // that's inside it.
  | box(Int)
  // Two or more children, from left to right.
  | row
  // Two or more children, from top to bottom.
  | column
  // At least two rows of cells, a row at a time, with this many columns. The last may be short.
  | grid(Int)
  // Two or more boxes that no straight cut separates, in the caller's order.
  | rigid

// A node before it has been measured. Its children are positions in the list of branches.
pub data Branch {
  kind: Kind,
  children: List<Int> = [],
  zone: Zone = :page,
  // Whether it's a title, or a row that's made of a title and some of its siblings.
  has_title: Bool = false,
  // The boxes that it's made of, without what's nested in them.
  boxes: ProofOnly<List<Int>> = proof_only([]),
}

// Which track the child at this position is in. Tracks lie one after another on the axis.
pub spec fn track_index(kind: Kind, axis: Axis, at: Int) -> Int {
  match (kind, axis) {
    (:row, :horizontal) | (:column, :vertical) => at
    (:grid(columns), :horizontal) if columns > 0 => at % columns
    (:grid(columns), :vertical) if columns > 0 => at / columns
    else => 0
  }
}

// Whether these parts are what a branch of this kind can make of its boxes.
pub spec fn divides(kind: Kind, sketch: Sketch, boxes: [Int], parts: [List<Int>]) -> Bool {
  match kind {
    :frame => false
    :box(box) => boxes == [box]
      and sketch.contents.get(box) is some(inside)
      and parts == if inside.is_empty() { [] } else { [inside] }
    :rigid => share_out(parts, boxes) and parts.size >= 2 and every part in parts { part.size == 1 }
    :row | :column | :grid(_) => share_out(parts, boxes)
      and parts.size >= 2
      and (if kind is :grid(columns) { 2 <= columns < parts.size } else { true })
      and miss_the_cores(kind, sketch, parts, :horizontal)
      and miss_the_cores(kind, sketch, parts, :vertical)
  }
}

// Whether the cuts between a group's tracks miss the cores of its boxes.
pub spec fn miss_the_cores(kind: Kind, sketch: Sketch, parts: [List<Int>], axis: Axis) -> Bool {
  every a, first in parts {
    every b, second in parts {
      if track_index(kind, axis, a) < track_index(kind, axis, b) {
        all_come_before(sketch, first, second, axis)
      }
    }
  }
}

// Whether the frame is first, and every other branch has just one parent, which comes before it.
pub spec fn is_tree(branches: [Branch]) -> Bool {
  not branches.is_empty() and every id, branch in branches {
    (branch.kind is :frame) == (id == 0)
      and (id == 0 or any parent in 0..id { branches[parent].children.has(id) })
      and (if branch.kind is :grid(columns) { columns > 0 } else { true })
      and (every at, child in branch.children {
        id < child < branches.size
          and (every earlier in 0..at { branch.children[earlier] < child })
          and every other in 0..id { not branches[other].children.has(child) }
      })
  }
}

// The boxes of each of a branch's children.
pub spec fn parts_of(branches: [Branch], branch: Branch) -> [List<Int>] {
  branch.children.map(child => if branches.get(child) is some(found) { found.boxes } else { [] })
}

// Whether it's a tree in which each branch divides its boxes among its children.
pub spec fn is_cut_from(branches: [Branch], sketch: Sketch) -> Bool {
  is_tree(branches) and every id, branch in branches {
    id == 0 or divides(branch.kind, sketch, branch.boxes, parts_of(branches, branch))
  }
}

// Whether it's cut from the sketch, and every branch but the frame is a child just once, of a
// branch that comes before it. Each box has one branch, and no other.
pub spec fn is_built_from(branches: [Branch], sketch: Sketch) -> Bool {
  branches.size >= 1
    and branches[0].kind is :frame
    and (every id, branch in branches {
      every child in branch.children { id < child < branches.size }
    })
    and (every id in 1..branches.size { branches.sum(branch => branch.children.count_of(id)) == 1 })
    and has_each_box_once(branches, sketch.drawn.size)
    and is_cut_from(branches, sketch)
}

pub spec fn has_each_box_once(branches: [Branch], count: Int) -> Bool {
  (every box in 0..count {
    any branch in branches { branch.kind is :box(found) and found == box }
  })
    and every id, branch in branches {
      if branch.kind is :box(box) {
        0 <= box < count and every other in 0..id { branches[other].kind != branch.kind }
      }
    }
}

// Returns the branch of each box.
pub fn locate_boxes(branches: [Branch], count: Size) -> List<Int> {
  proved require has_each_box_once(branches, count)
  claim never panics
  claim result.size == count
  claim every box, id in result { 0 <= id < branches.size and branches[id].kind == :box(box) }
  claim every id, branch in branches {
    if branch.kind is :box(box) { 0 <= box < count and result[box] == id }
  }

  var found = List.filled(count, 0)
  for id, branch in branches {
    invariant every earlier in 0..id {
      if branches[earlier].kind is :box(box) { found[box] == earlier }
    }

    if branch.kind is :box(box) { found[box] = id }
  }

  found
}

// For each branch, that of the box that it's nested in, or else the frame's.
pub fn parents_of(branches: [Branch]) -> List<Int> {
  var parents = List.filled(branches.size, 0)
  for id, branch in branches {
    for child in branch.children {
      parents[child] = if branch.kind is :box(_) { id } else { parents[id] }
    }
  }

  parents
}

// Whether these are a branch's children, by the track that each is in.
pub spec fn Branch.has_tracks(self, axis: Axis, tracks: [List<Int>]) -> Bool {
  (every at, child in @children {
    tracks.get(track_index(@kind, axis, at)) is some(track) and track.has(child)
  })
    and every index, track in tracks {
      not track.is_empty() and every member in track {
        any at, child in @children { child == member and track_index(@kind, axis, at) == index }
      }
    }
}

pub spec fn Branch.has_gaps(self, axis: Axis) -> Bool {
  any at in 0..@children.size { track_index(@kind, axis, at) > 0 }
}

// No child is in two tracks, and there are gaps only if there are several.
pub proof fn tracks_are_apart(branches: [Branch], id: Int, axis: Axis, tracks: [List<Int>]) {
  require is_tree(branches), 0 <= id < branches.size, branches[id].has_tracks(axis, tracks)
  claim branches[id].has_gaps(axis) == (tracks.size > 1)
  claim every later, track in tracks {
    every member in track {
      branches[id].children.has(member)
        and every earlier in 0..later { not tracks[earlier].has(member) }
    }
  }
}

// A branch's children by the track that they're in on an axis. Tracks lie one after another, so a
// row has one for each child from left to right, and just one from top to bottom.
pub fn Branch.tracks(self, axis: Axis) -> List<List<Int>> {
  claim (@kind is :grid(count) and count <= 0) or @has_tracks(axis, result)

  match (@kind, axis) {
    (:row, :horizontal) | (:column, :vertical) => @children.map(child => [child])
    (:grid(columns), _) => {
      is_across = axis is :horizontal
      var tracks = List<List<Int>>()
      for at, child in @children {
        index = if is_across { at % columns } else { at / columns }
        if index == tracks.size { tracks.push([]) }
        tracks[index].push(child)
      }

      tracks
    }
    else => if @children.is_empty() { [] } else { [@children] }
  }
}

// Whether these spans make a branch true on an axis: its children are inside it, unless it's the
// frame, and keep to the order of their tracks. A group is no larger than its children.
pub spec fn Branch.is_true_of(self, own: Span, spans: [Span], axis: Axis) -> Bool {
  own.start <= own.end
    and (every child in @children {
      0 <= child < spans.size and (@kind is :frame or own.contains(spans[child]))
    })
    and (every a, first in @children {
      every b, second in @children {
        if track_index(@kind, axis, a) < track_index(@kind, axis, b) {
          spans[first].end <= spans[second].start
        }
      }
    })
    and (@kind is :frame | :box(_)
      or ((any child in @children { spans[child].start == own.start })
        and any child in @children { spans[child].end == own.end }))
}

pub spec fn is_true_of(branches: [Branch], spans: [Span], axis: Axis) -> Bool {
  spans.size == branches.size
    and every id, branch in branches { branch.is_true_of(spans[id], spans, axis) }
}
