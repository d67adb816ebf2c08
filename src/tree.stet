// Decides the shape of the tree: what's grouped with what, and how.
part proofs/tree

import ./blocks { Blocks }
import ./geometry { Axis, Span }
import ./grids
import ./lists { Lists }
import ./nesting { Sketch, Zone }
import ./slicing { Cut, Slicing, all_come_before, share_out }
import ./titles

pub type Kind =
  // The root. It has a child for all that's parked on its left, one for the page, and one for all
  // that's parked on its right, and then the same for the floating boxes, leaving out any that
  // would be empty.
  | frame
  // One of the caller's boxes, by its position in their list. Its one child, if it has one, is all
  // that's inside it.
  | box(Int)
  // Two or more children, from left to right.
  | row
  // Two or more children, from top to bottom.
  | column
  // At least two rows of cells, a row at a time, with this many columns. The last may be short.
  | grid(Int)
  // Two or more boxes that no straight cut separates, in the caller's order.
  | rigid

// A node before it has been measured. Its children are positions in the list of branches.
pub data Branch {
  kind: Kind,
  children: List<Int> = [],
  zone: Zone = :page,
  // Whether it's a title, or a row that's made of a title and some of its siblings.
  has_title: Bool = false,
  // The boxes that it's made of, without what's nested in them.
  boxes: ProofOnly<List<Int>> = proof_only([]),
}

// A branch's kind, the boxes that make up each of its children, and the cuts between them.
data Division { kind: Kind, parts: List<List<Int>>, across: List<Cut> = [], down: List<Cut> = [] }

// Which track the child at this position is in. Tracks lie one after another on the axis.
pub spec fn lane_of(kind: Kind, axis: Axis, at: Int) -> Int {
  match (kind, axis) {
    (:row, :horizontal) | (:column, :vertical) => at
    (:grid(columns), :horizontal) if columns > 0 => at % columns
    (:grid(columns), :vertical) if columns > 0 => at / columns
    else => 0
  }
}

// Whether these parts are what a branch of this kind can make of its boxes.
pub spec fn divides(kind: Kind, sketch: Sketch, boxes: [Int], parts: [List<Int>]) -> Bool {
  match kind {
    :frame => false
    :box(box) => boxes == [box]
      and sketch.contents.get(box) is some(inside)
      and parts == if inside.is_empty() { [] } else { [inside] }
    :rigid => share_out(parts, boxes) and parts.size >= 2 and every part in parts { part.size == 1 }
    :row | :column | :grid(_) => share_out(parts, boxes)
      and parts.size >= 2
      and (if kind is :grid(columns) { 2 <= columns < parts.size } else { true })
      and miss_the_cores(kind, sketch, parts, :horizontal)
      and miss_the_cores(kind, sketch, parts, :vertical)
  }
}

// Whether the cuts between a group's tracks miss the cores of its boxes.
pub spec fn miss_the_cores(kind: Kind, sketch: Sketch, parts: [List<Int>], axis: Axis) -> Bool {
  every a, first in parts {
    every b, second in parts {
      if lane_of(kind, axis, a) < lane_of(kind, axis, b) {
        all_come_before(sketch, first, second, axis)
      }
    }
  }
}

// Whether the frame is first, and every other branch has just one parent, which comes before it.
pub spec fn is_tree(branches: [Branch]) -> Bool {
  not branches.is_empty() and every id, branch in branches {
    (branch.kind is :frame) == (id == 0)
      and (id == 0 or any parent in 0..id { branches[parent].children.has(id) })
      and (if branch.kind is :grid(columns) { columns > 0 } else { true })
      and (every at, child in branch.children {
        id < child < branches.size
          and (every earlier in 0..at { branch.children[earlier] < child })
          and every other in 0..id { not branches[other].children.has(child) }
      })
  }
}

// The boxes of each of a branch's children.
pub spec fn parts_of(branches: [Branch], branch: Branch) -> [List<Int>] {
  branch.children.map(child => if branches.get(child) is some(found) { found.boxes } else { [] })
}

// Whether it's a tree in which each branch divides its boxes among its children.
pub spec fn is_cut_from(branches: [Branch], sketch: Sketch) -> Bool {
  is_tree(branches) and every id, branch in branches {
    id == 0 or divides(branch.kind, sketch, branch.boxes, parts_of(branches, branch))
  }
}

// Whether it's cut from the sketch, and every branch but the frame is a child just once, of a
// branch that comes before it. Each box has one branch, and no other.
pub spec fn is_built_from(branches: [Branch], sketch: Sketch) -> Bool {
  branches.size >= 1
    and branches[0].kind is :frame
    and (every id, branch in branches {
      every child in branch.children { id < child < branches.size }
    })
    and (every id in 1..branches.size { branches.sum(branch => branch.children.count_of(id)) == 1 })
    and has_each_box_once(branches, sketch.drawn.size)
    and is_cut_from(branches, sketch)
}

// Returns the branches in reading order, with the frame first and each parent before its children.
// It keeps its own stack, since a sketch can be nested deeper than calls can.
pub fn build(sketch: Sketch) -> List<Branch> {
  claim is_built_from(result, sketch)
  claim terminates

  (lists, blocks) = (Lists(sketch), Blocks(sketch))
  is_title = titles.find(sketch, lists)
  var branches: List<Branch> = [Branch { kind: :frame }]
  var pending = List<(Int, List<Int>)>()
  spec var homes = sketch.drawn.map(_ => 0)
  spec var plans: [[List<Int>]] = [[]]
  for at, zone in reverse Zone.all {
    // Without this invariant, the proof is slow.
    invariant every box: Int {
      pending.sum(entry => entry.1.count_of(box))
        == Int(sketch.parents.get(box) == -1 and Int(sketch.zones[box]) >= at)
    }

    boxes = sketch.outermost_in(zone)
    if not boxes.is_empty() { pending.push((0, boxes)) }
  }

  spec var queued = pending
  while pending.pop() is some((parent, boxes)) {
    decreases (homes.count(home => home == 0), pending.sum(entry => 2 * entry.1.size - 1))
    invariant is_tree(branches),
      every entry in pending { 0 <= entry.0 < branches.size and not entry.1.is_empty() }
    invariant queued == pending, follows_plans(sketch, branches, plans, pending)
    invariant homes.size == sketch.drawn.size and is_counted(sketch, homes, pending)
    invariant every box, home in homes {
      home == 0 or (0 < home < branches.size and branches[home].kind == :box(box))
    }

    invariant every id, branch in branches {
      if branch.kind is :box(box) { id > 0 and homes.get(box) == id }
    }

    invariant every id: Int {
      branches.sum(branch => branch.children.count_of(id))
        == if 1 <= id < branches.size { 1 } else { 0 }
    }

    has_title = boxes.any(box => is_title[box])
    Division { kind, parts, .. } = if has_title and boxes.size > 1 {
      cut_beside_title(sketch, boxes, is_title)
    } else {
      divide(sketch, lists, blocks, boxes)
    }

    id = branches.size
    spec earlier = branches
    branches[parent].children.push(id)
    branches.push(Branch {
      kind,
      zone: sketch.zones[boxes[0]],
      has_title,
      boxes: proof_only(boxes),
    })

    spec waiting = pending
    proof owes_nothing_to(waiting, id)
    for at, part in reverse parts {
      invariant every entry in pending { 0 <= entry.0 <= id and not entry.1.is_empty() }
      invariant every other in 0..=id {
        owed_to(pending, other) == if other == id { parts[at..] } else { owed_to(waiting, other) }
      }

      invariant pending.sum(entry => 2 * entry.1.size - 1)
        == waiting.sum(entry => 2 * entry.1.size - 1)
          + 2 * parts[at..].sum(each => each.size)
          - (parts.size - at)
      invariant every box: Int {
        pending.sum(entry => entry.1.count_of(box))
          == waiting.sum(entry => entry.1.count_of(box))
            + parts[at..].sum(each => each.count_of(box))
      }

      pending.push((id, part))
    }

    prove every other in 0..id {
      owed_to(queued, other)
        == (if other == parent { [boxes] } else { [] }) + owed_to(pending, other)
    }

    prove every other in 0..id {
      parts_of(branches, branches[other])
        == parts_of(earlier, earlier[other]) + if other == parent { [boxes] } else { [] }
    }

    spec plans = plans + [parts]
    spec queued = pending
    prove if kind is :box(box) { homes[box] == 0 } by {
      prove waiting.sum(entry => entry.1.count_of(boxes[0])) >= 0
    }

    spec homes = if kind is :box(box) { homes.with_item_at(box, id) } else { homes }
  }

  prove every box in 0..homes.size { homes[box] > 0 } by { has_a_home(sketch, homes, box) }
  prove every box in 0..homes.size { branches[homes[box]].kind == :box(box) }

  branches
}

pub spec fn has_each_box_once(branches: [Branch], count: Int) -> Bool {
  (every box in 0..count {
    any branch in branches { branch.kind is :box(found) and found == box }
  })
    and every id, branch in branches {
      if branch.kind is :box(box) {
        0 <= box < count and every other in 0..id { branches[other].kind != branch.kind }
      }
    }
}

// Returns the branch of each box.
pub fn locate_boxes(branches: [Branch], count: Size) -> List<Int> {
  proved require has_each_box_once(branches, count)
  claim never panics
  claim result.size == count
  claim every box, id in result { 0 <= id < branches.size and branches[id].kind == :box(box) }
  claim every id, branch in branches {
    if branch.kind is :box(box) { 0 <= box < count and result[box] == id }
  }

  var found = List.filled(count, 0)
  for id, branch in branches {
    invariant every earlier in 0..id {
      if branches[earlier].kind is :box(box) { found[box] == earlier }
    }

    if branch.kind is :box(box) { found[box] = id }
  }

  found
}

// For each branch, that of the box that it's nested in, or else the frame's.
pub fn parents_of(branches: [Branch]) -> List<Int> {
  var parents = List.filled(branches.size, 0)
  for id, branch in branches {
    for child in branch.children {
      parents[child] = if branch.kind is :box(_) { id } else { parents[id] }
    }
  }

  parents
}

fn divide(sketch: Sketch, lists: Lists, blocks: Blocks, boxes: [Int]) -> Division {
  proved require not boxes.is_empty()
  claim divides(result.kind, sketch, boxes, result.parts)

  if boxes is [box] {
    contents = sketch.contents[box]
    return Division { kind: :box(box), parts: if contents.is_empty() { [] } else { [contents] } }
  }

  across = Slicing(sketch, boxes, :horizontal)
  down = Slicing(sketch, boxes, :vertical)
  if across.cuts.is_empty() and down.cuts.is_empty() {
    proof singles_share_out(boxes.sorted())
    return Division { kind: :rigid, parts: boxes.sorted().map(box => [box]) }
  }

  usual = cut_around_lists(sketch, lists, across, down)
  if not blocks.are_mixed_by(sketch, usual.parts, usual.kind is :grid(_)) { return usual }
  cut_around_blocks(sketch, lists, blocks, across, down) else usual
}

// Chooses from the bands that go through no block. Returns none if that would split a list.
fn cut_around_blocks(
  sketch: Sketch,
  lists: Lists,
  blocks: Blocks,
  across: Slicing,
  down: Slicing,
) -> Division? {
  proved require can_be_cut(sketch, across, down)
  claim if result is some(cut) {
    cut.kind is :row | :column | :grid(_) and divides(cut.kind, sketch, across.boxes, cut.parts)
  }

  (columns, rows) = (blocks.around(across), blocks.around(down))
  if columns.cuts.is_empty() and rows.cuts.is_empty() { return none }

  other = cut_around_lists(sketch, lists, columns, rows)
  split = lists.split_by(across, other.across).union(lists.split_by(down, other.down))
  if split.is_empty() { other } else { none }
}

// The gaps next to a title aren't alike, so each gets a row of its own, and the wider is first.
fn cut_beside_title(sketch: Sketch, boxes: [Int], is_title: [Bool]) -> Division {
  claim result.kind is :row and divides(result.kind, sketch, boxes, result.parts)

  across = Slicing(sketch, boxes, :horizontal)
  at = across.boxes.find_where(box => is_title[box]) else panic("one of the boxes is a title")
  wider = across.cuts_beside(at).max_by(cut => cut.gap) else panic("a title has a gap next to it")
  row = Slicing { ..across, cuts: [wider] }
  Division { kind: :row, parts: row.strips(), across: row.cuts }
}

// The branches around a title. `row` is all that's in `parent`, and `pair` is the row of just the
// title and what's on its nearer side. If nothing is on its other side, those are the same.
pub data Bar { parent: Int, row: Int, pair: Int, title: Int }

// The bars whose titles are centered on this axis.
pub fn find_bars(branches: [Branch], axis: Axis) -> List<Bar> {
  if axis is :vertical { return [] }

  var bars = List<Bar>()
  for parent, branch in branches {
    if branch.kind is not :box(_) { continue }
    row = child_with_title(branches, parent) else continue
    inner = child_with_title(branches, row) else panic("a row's title is in one of its children")
    pair = if branches[inner].kind is :row { inner } else { row }
    title = child_with_title(branches, pair) else panic("a row's title is in one of its children")
    bars.push(Bar { parent, row, pair, title })
  }

  bars
}

fn child_with_title(branches: [Branch], id: Int) -> Int? {
  branches[id].children.first_where(child => branches[child].has_title)
}

// Makes the usual cut, unless it would go through only some of a list's gaps. Then it chooses again
// without that list's gaps, and so on. If the bands run out, the usual cut stands.
fn cut_around_lists(
  sketch: Sketch,
  lists: Lists,
  take across: Slicing,
  take down: Slicing,
) -> Division {
  proved require can_be_cut(sketch, across, down)
  claim result.kind is :row | :column | :grid(_)
    and divides(result.kind, sketch, across.boxes, result.parts)
  claim terminates

  usual = choose_cut(sketch, across, down)
  var to_close = lists.split_by(across, usual.across).union(lists.split_by(down, usual.down))
  if to_close.is_empty() { return usual }

  loop {
    // Each pass closes at least one band.
    decreases across.cuts.size + down.cuts.size
    invariant not to_close.is_empty()
    invariant every list in to_close {
      lists.is_cut_in(across, list) or lists.is_cut_in(down, list)
    }

    prove to_close.has(to_close.keys()[0])
    lists.close(edit across, to_close)
    lists.close(edit down, to_close)
    if across.cuts.is_empty() and down.cuts.is_empty() { return usual }

    other = choose_cut(sketch, across, down)
    split = lists.split_by(across, other.across).union(lists.split_by(down, other.down))
    if split.is_empty() { return other }

    // Lists that can't be cut at every gap go first. Met one at a time, each would cost another
    // choice, and its wider bands could split, and so close, a list that can be.
    uneven = lists.uneven_in(across).union(lists.uneven_in(down))
    to_close = if uneven.is_empty() { split } else { uneven }
  }
}

fn choose_cut(sketch: Sketch, across: Slicing, down: Slicing) -> Division {
  proved require can_be_cut(sketch, across, down)
  claim result.kind is :row | :column | :grid(_)
    and divides(result.kind, sketch, across.boxes, result.parts)
  claim across.offers(result.across) and down.offers(result.down)

  if grids.recognize(sketch, across, down) is some(grid) {
    return Division {
      kind: :grid(grid.columns),
      parts: grid.cells,
      across: across.at_widest(sketch.tolerance).cuts,
      down: down.at_widest(sketch.tolerance).cuts,
    }
  }

  if is_row(sketch, across, down) {
    row = as_stack(sketch, across)
    prove row.is_clean(sketch) and not row.cuts.is_empty()
    Division { kind: :row, parts: row.strips(), across: row.cuts }
  } else {
    column = as_stack(sketch, down)
    prove column.is_clean(sketch) and not column.cuts.is_empty()
    Division { kind: :column, parts: column.strips(), down: column.cuts }
  }
}

// The axis that keeps more boxes in grids wins, and then the one with the wider band. A tie goes to
// the column, since pages are read from the top down.
fn is_row(sketch: Sketch, across: Slicing, down: Slicing) -> Bool {
  claim if result {
    not across.cuts.is_empty()
  } else {
    across.cuts.is_empty() or not down.cuts.is_empty()
  }

  gap_across = across.widest_gap() else return false
  gap_down = down.widest_gap() else return true
  (grids.boxes_in_grids(sketch, across), gap_across)
    > (grids.boxes_in_grids(sketch, down), gap_down)
}

// Grids are looked for twice, since rows whose cells have several boxes, such as a picture and its
// caption, only repeat once the narrow cuts are gone.
fn as_stack(sketch: Sketch, slicing: Slicing) -> Slicing {
  claim result.is_part_of(slicing) and result.cuts.is_empty() == slicing.cuts.is_empty()

  widest = grids.around_grids(sketch, slicing).at_widest(sketch.tolerance)
  grids.around_grids(sketch, widest)
}

// Whether these are a branch's children, by the track that each is in.
pub spec fn Branch.has_tracks(self, axis: Axis, tracks: [List<Int>]) -> Bool {
  (every at, child in @children {
    tracks.get(lane_of(@kind, axis, at)) is some(track) and track.has(child)
  })
    and every lane, track in tracks {
      not track.is_empty() and every member in track {
        any at, child in @children { child == member and lane_of(@kind, axis, at) == lane }
      }
    }
}

pub spec fn Branch.has_gaps(self, axis: Axis) -> Bool {
  any at in 0..@children.size { lane_of(@kind, axis, at) > 0 }
}

// No child is in two tracks, and there are gaps only if there are several.
pub proof fn tracks_are_apart(branches: [Branch], id: Int, axis: Axis, tracks: [List<Int>]) {
  require is_tree(branches), 0 <= id < branches.size, branches[id].has_tracks(axis, tracks)
  claim branches[id].has_gaps(axis) == (tracks.size > 1)
  claim every later, track in tracks {
    every member in track {
      branches[id].children.has(member)
        and every earlier in 0..later { not tracks[earlier].has(member) }
    }
  }
}

// A branch's children by the track that they're in on an axis. Tracks lie one after another, so a
// row has one for each child from left to right, and just one from top to bottom.
pub fn Branch.tracks(self, axis: Axis) -> List<List<Int>> {
  claim (@kind is :grid(count) and count <= 0) or @has_tracks(axis, result)

  match (@kind, axis) {
    (:row, :horizontal) | (:column, :vertical) => @children.map(child => [child])
    (:grid(columns), _) => {
      is_across = axis is :horizontal
      var tracks = List<List<Int>>()
      for at, child in @children {
        lane = if is_across { at % columns } else { at / columns }
        if lane == tracks.size { tracks.push([]) }
        tracks[lane].push(child)
      }

      tracks
    }
    else => if @children.is_empty() { [] } else { [@children] }
  }
}

// Whether these spans make a branch true on an axis: its children are inside it, unless it's the
// frame, and keep to the order of their tracks. A group is no larger than its children.
pub spec fn Branch.is_true_of(self, own: Span, spans: [Span], axis: Axis) -> Bool {
  own.start <= own.end
    and (every child in @children {
      0 <= child < spans.size and (@kind is :frame or own.contains(spans[child]))
    })
    and (every a, first in @children {
      every b, second in @children {
        if lane_of(@kind, axis, a) < lane_of(@kind, axis, b) {
          spans[first].end <= spans[second].start
        }
      }
    })
    and (@kind is :frame | :box(_)
      or ((any child in @children { spans[child].start == own.start })
        and any child in @children { spans[child].end == own.end }))
}

pub spec fn is_true_of(branches: [Branch], spans: [Span], axis: Axis) -> Bool {
  spans.size == branches.size
    and every id, branch in branches { branch.is_true_of(spans[id], spans, axis) }
}
