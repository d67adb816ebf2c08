// Decides the shape of the tree: what's grouped with what, and how.
import ./geometry { Axis }
import ./grids
import ./lists { Lists }
import ./nesting { Sketch }
import ./slicing { Cut, Slicing }

pub type Kind =
  // The root. Its one child is all that was drawn, if anything was.
  | frame
  // One of the caller's boxes, by its position in their list. Its one child, if it has one, is all
  // that's inside it.
  | box(Int)
  // Two or more children, from left to right.
  | row
  // Two or more children, from top to bottom.
  | column
  // At least two rows of cells, a row at a time, with this many columns. The last may be short.
  | grid(Int)
  // Two or more boxes that no straight cut separates, in the caller's order.
  | rigid

// A node before it has been measured. Its children are positions in the list of branches.
pub data Branch { kind: Kind, children: List<Int> = [] }

// A branch's kind, the boxes that make up each of its children, and the cuts between them.
data Division { kind: Kind, parts: List<List<Int>>, across: List<Cut> = [], down: List<Cut> = [] }

// Returns the branches in reading order, with the frame first and each parent before its children.
// It keeps its own stack, since a sketch can be nested deeper than calls can.
pub fn build(sketch: Sketch) -> List<Branch> {
  // It's a tree: every branch but the frame is a child just once, of a branch that comes before it.
  claim result.size >= 1 and result[0].kind is :frame
  claim every id, branch in result {
    every child in branch.children { id < child < result.size }
  }

  claim every id in 1..result.size { result.sum(branch => branch.children.count_of(id)) == 1 }

  lists = Lists(sketch)
  var branches: List<Branch> = [Branch { kind: :frame }]
  var pending = List<(Int, List<Int>)>()
  if not sketch.outermost.is_empty() { pending.push((0, sketch.outermost)) }

  while pending.pop() is some((parent, boxes)) {
    invariant every id: Int {
      branches.sum(branch => branch.children.count_of(id))
        == if 1 <= id < branches.size { 1 } else { 0 }
    }

    Division { kind, parts, .. } = divide(sketch, lists, boxes)
    id = branches.size
    branches[parent].children.push(id)
    branches.push(Branch { kind })
    for part in reverse parts { pending.push((id, part)) }
  }

  branches
}

// Returns the branch of each box. It panics rather than let a tree out that has lost or repeated
// one.
pub fn locate_boxes(branches: [Branch], count: Size) -> List<Int> {
  claim result.size == count
  claim every box, id in result { 0 <= id < branches.size and branches[id].kind == :box(box) }
  claim every id, branch in branches {
    if branch.kind is :box(box) { 0 <= box < count and result[box] == id }
  }

  var found = List<Int?>.filled(count, none)
  for id, branch in branches {
    invariant every earlier in 0..id {
      if branches[earlier].kind is :box(box) { 0 <= box < count and found[box] == earlier }
    }

    :box(box) = branch.kind else continue
    if found[box] is not none { panic("no box is in the tree twice") }
    found[box] = id
  }

  found.map(id => id else panic("every box is in the tree"))
}

fn divide(sketch: Sketch, lists: Lists, boxes: [Int]) -> Division {
  if boxes is [box] {
    contents = sketch.contents[box]
    return Division { kind: :box(box), parts: if contents.is_empty() { [] } else { [contents] } }
  }

  across = Slicing(sketch, boxes, :horizontal)
  down = Slicing(sketch, boxes, :vertical)
  if across.cuts.is_empty() and down.cuts.is_empty() {
    return Division { kind: :rigid, parts: boxes.sorted().map(box => [box]) }
  }

  cut_around_lists(sketch, lists, across, down)
}

// Makes the usual cut, unless it would go through only some of a list's gaps. Then it chooses again
// without that list's gaps, and so on. If the bands run out, the usual cut stands.
fn cut_around_lists(
  sketch: Sketch,
  lists: Lists,
  take across: Slicing,
  take down: Slicing,
) -> Division {
  proved require across.is_in_order(), down.is_in_order()
  claim terminates

  usual = choose_cut(sketch, across, down)
  var to_close = lists.split_by(across, usual.across).union(lists.split_by(down, usual.down))
  if to_close.is_empty() { return usual }

  loop {
    // Each pass closes at least one band.
    decreases across.cuts.size + down.cuts.size
    invariant across.is_in_order(), down.is_in_order()
    invariant not to_close.is_empty()
    invariant every list in to_close {
      lists.is_cut_in(across, list) or lists.is_cut_in(down, list)
    }

    prove to_close.has(to_close.keys()[0])
    lists.close(edit across, to_close)
    lists.close(edit down, to_close)
    if across.cuts.is_empty() and down.cuts.is_empty() { return usual }

    other = choose_cut(sketch, across, down)
    split = lists.split_by(across, other.across).union(lists.split_by(down, other.down))
    if split.is_empty() { return other }

    // Lists that can't be cut at every gap go first. Met one at a time, each would cost another
    // choice, and its wider bands could split, and so close, a list that can be.
    uneven = lists.uneven_in(across).union(lists.uneven_in(down))
    to_close = if uneven.is_empty() { split } else { uneven }
  }
}

fn choose_cut(sketch: Sketch, across: Slicing, down: Slicing) -> Division {
  proved require across.is_in_order(), down.is_in_order()
  claim across.offers(result.across) and down.offers(result.down)

  if grids.recognize(sketch, across, down) is some(grid) {
    return Division {
      kind: :grid(grid.columns),
      parts: grid.cells,
      across: across.at_widest(sketch.tolerance).cuts,
      down: down.at_widest(sketch.tolerance).cuts,
    }
  }

  if is_row(sketch, across, down) {
    row = as_stack(sketch, across)
    Division { kind: :row, parts: row.strips(), across: row.cuts }
  } else {
    column = as_stack(sketch, down)
    Division { kind: :column, parts: column.strips(), down: column.cuts }
  }
}

// The axis that keeps more boxes in grids wins, and then the one with the wider band. A tie goes to
// the column, since pages are read from the top down.
fn is_row(sketch: Sketch, across: Slicing, down: Slicing) -> Bool {
  gap_across = across.widest_gap() else return false
  gap_down = down.widest_gap() else return true
  (grids.boxes_in_grids(sketch, across), gap_across)
    > (grids.boxes_in_grids(sketch, down), gap_down)
}

// Grids are looked for twice, since rows whose cells have several boxes, such as a picture and its
// caption, only repeat once the narrow cuts are gone.
fn as_stack(sketch: Sketch, slicing: Slicing) -> Slicing {
  widest = grids.around_grids(sketch, slicing).at_widest(sketch.tolerance)
  grids.around_grids(sketch, widest)
}

// A branch's children by the track that they're in on an axis. Tracks lie one after another, so a
// row has one for each child from left to right, and just one from top to bottom.
pub fn Branch.tracks(self, axis: Axis) -> List<List<Int>> {
  match (@kind, axis) {
    (:row, :horizontal) | (:column, :vertical) => @children.map(child => [child])
    (:grid(columns), :vertical) => @children.chunks(columns).map(row => row.list())
    (:grid(columns), :horizontal) => {
      var tracks = List.filled(columns, List<Int>())
      for at, child in @children { tracks[at % columns].push(child) }
      tracks
    }
    else => if @children.is_empty() { [] } else { [@children] }
  }
}
