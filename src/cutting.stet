// Chooses how some siblings are divided. The usual cut is along their widest bands, and `divide`
// has the patterns that overrule it, in order.
//
// Two things keep a cut out of a grid, and neither could do the other's job:
// - `grids.around_grids` is part of the usual cut. It compares each strip with the next, so it
//   finds any grid whose rows repeat, even if its cells differ in size or have several boxes. But a
//   box that falls in one of the strips, as a close heading does in a column, hides the grid from
//   it.
// - `Blocks.around` corrects the usual cut. Blocks are found before any cut is made, so a box next
//   to one can't hide it. But only boxes of one size make a block.
import ./blocks { Blocks }
import ./grids
import ./lists { ListId, Lists }
import ./nesting { Sketch }
import ./slicing { Cut, Slicing, share_out }
import ./titles
import ./tree { Kind, divides }

// A branch's kind, the boxes that make up each of its children, and the cuts between them.
pub data Division {
  kind: Kind,
  parts: List<List<Int>>,
  across: List<Cut> = [],
  down: List<Cut> = [],
  // Whether one of the boxes is a title.
  has_title: Bool = false,
}

// What's found in the whole sketch before any cut is made.
pub type Patterns { is_title: List<Bool>, lists: Lists, blocks: Blocks }

pub fn Patterns.new(sketch: Sketch) -> Patterns {
  found = Lists(sketch)
  Patterns { is_title: titles.find(sketch, found), lists: found, blocks: Blocks(sketch) }
}

pub fn divide(sketch: Sketch, patterns: Patterns, boxes: [Int]) -> Division {
  proved require not boxes.is_empty()
  claim divides(result.kind, sketch, boxes, result.parts)

  Patterns { is_title, lists, blocks } = patterns
  if boxes is [box] {
    contents = sketch.contents[box]
    parts: List<List<Int>> = if contents.is_empty() { [] } else { [contents] }
    return Division { kind: :box(box), parts, has_title: is_title[box] }
  }

  // A title comes first, however wide the other bands are.
  if boxes.any(box => is_title[box]) { return cut_beside_title(sketch, boxes, is_title) }

  across = Slicing(sketch, boxes, :horizontal)
  down = Slicing(sketch, boxes, :vertical)
  if across.cuts.is_empty() and down.cuts.is_empty() {
    proof singles_share_out(boxes.sorted())
    return Division { kind: :rigid, parts: boxes.sorted().map(box => [box]) }
  }

  // Lists are next, so a cut is only moved out of a block if the new one splits no list.
  cut = cut_around_lists(sketch, lists, across, down)
  if not blocks.are_mixed_by(sketch, cut.parts, cut.kind is :grid(_)) { return cut }
  cut_around_blocks(sketch, lists, blocks, across, down) else cut
}

// The gaps next to a title aren't alike, so each gets a row of its own, and the wider is first.
fn cut_beside_title(sketch: Sketch, boxes: [Int], is_title: [Bool]) -> Division {
  claim result.kind is :row and divides(result.kind, sketch, boxes, result.parts)

  across = Slicing(sketch, boxes, :horizontal)
  at = across.boxes.find_where(box => is_title[box]) else panic("one of the boxes is a title")
  wider = across.cuts_beside(at).max_by(cut => cut.gap) else panic("a title has a gap next to it")
  row = Slicing { ..across, cuts: [wider] }
  Division { kind: :row, parts: row.strips(), across: row.cuts, has_title: true }
}

// Makes the usual cut, unless it would go through only some of a list's gaps. Then it chooses again
// without that list's gaps, and so on. If the bands run out, the usual cut stands.
fn cut_around_lists(
  sketch: Sketch,
  lists: Lists,
  take across: Slicing,
  take down: Slicing,
) -> Division {
  proved require can_be_cut(sketch, across, down)
  claim result.kind is :row | :column | :grid(_)
    and divides(result.kind, sketch, across.boxes, result.parts)
  claim terminates

  usual = usual_cut(sketch, across, down)
  var to_close = usual.split_lists(lists, across, down)
  if to_close.is_empty() { return usual }

  loop {
    // Each pass closes at least one band.
    decreases across.cuts.size + down.cuts.size
    invariant not to_close.is_empty()
    invariant every list in to_close {
      lists.is_cut_in(across, list) or lists.is_cut_in(down, list)
    }

    prove to_close.has(to_close.keys()[0])
    lists.close(edit across, to_close)
    lists.close(edit down, to_close)
    if across.cuts.is_empty() and down.cuts.is_empty() { return usual }

    other = usual_cut(sketch, across, down)
    split = other.split_lists(lists, across, down)
    if split.is_empty() { return other }

    // Lists that can't be cut at every gap go first. Met one at a time, each would cost another
    // choice, and its wider bands could split, and so close, a list that can be.
    uneven = lists.uneven_in(across).union(lists.uneven_in(down))
    to_close = if uneven.is_empty() { split } else { uneven }
  }
}

// Chooses from the bands that go through no block. Returns none if that would split a list.
fn cut_around_blocks(
  sketch: Sketch,
  lists: Lists,
  blocks: Blocks,
  across: Slicing,
  down: Slicing,
) -> Division? {
  proved require can_be_cut(sketch, across, down)
  claim if result is some(cut) {
    cut.kind is :row | :column | :grid(_) and divides(cut.kind, sketch, across.boxes, cut.parts)
  }

  (columns, rows) = (blocks.around(across), blocks.around(down))
  if columns.cuts.is_empty() and rows.cuts.is_empty() { return none }

  other = cut_around_lists(sketch, lists, columns, rows)
  if other.split_lists(lists, across, down).is_empty() { other } else { none }
}

// The lists that it cuts at only some of their gaps.
fn Division.split_lists(self, lists: Lists, across: Slicing, down: Slicing) -> Set<ListId> {
  claim if across.offers(@across) and down.offers(@down) {
    every list in result { lists.is_cut_in(across, list) or lists.is_cut_in(down, list) }
  }

  lists.split_by(across, @across).union(lists.split_by(down, @down))
}

fn usual_cut(sketch: Sketch, across: Slicing, down: Slicing) -> Division {
  proved require can_be_cut(sketch, across, down)
  claim result.kind is :row | :column | :grid(_)
    and divides(result.kind, sketch, across.boxes, result.parts)
  claim across.offers(result.across) and down.offers(result.down)

  if grids.recognize(sketch, across, down) is some(grid) {
    return Division {
      kind: :grid(grid.columns),
      parts: grid.cells,
      across: across.at_widest(sketch.tolerance).cuts,
      down: down.at_widest(sketch.tolerance).cuts,
    }
  }

  if is_row(sketch, across, down) {
    row = as_stack(sketch, across)
    prove row.is_clean(sketch) and not row.cuts.is_empty()
    Division { kind: :row, parts: row.strips(), across: row.cuts }
  } else {
    column = as_stack(sketch, down)
    prove column.is_clean(sketch) and not column.cuts.is_empty()
    Division { kind: :column, parts: column.strips(), down: column.cuts }
  }
}

// The axis that keeps more boxes in grids wins, and then the one with the wider band. A tie goes to
// the column, since pages are read from the top down.
fn is_row(sketch: Sketch, across: Slicing, down: Slicing) -> Bool {
  claim if result {
    not across.cuts.is_empty()
  } else {
    across.cuts.is_empty() or not down.cuts.is_empty()
  }

  gap_across = across.widest_gap() else return false
  gap_down = down.widest_gap() else return true
  (grids.boxes_in_grids(sketch, across), gap_across)
    > (grids.boxes_in_grids(sketch, down), gap_down)
}

// Grids are looked for twice, since rows whose cells have several boxes, such as a picture and its
// caption, only repeat once the narrow cuts are gone.
fn as_stack(sketch: Sketch, slicing: Slicing) -> Slicing {
  claim result.is_part_of(slicing) and result.cuts.is_empty() == slicing.cuts.is_empty()

  widest = grids.around_grids(sketch, slicing).at_widest(sketch.tolerance)
  grids.around_grids(sketch, widest)
}

// Whether these are the same boxes on each axis, with a cut on at least one.
spec fn can_be_cut(sketch: Sketch, across: Slicing, down: Slicing) -> Bool {
  across.axis is :horizontal
    and down.axis is :vertical
    and across.is_clean(sketch)
    and down.is_clean(sketch)
    and is_permutation(across.boxes, down.boxes)
    and not (across.cuts.is_empty() and down.cuts.is_empty())
}

proof fn singles_share_out(boxes: [Int]) { claim share_out(boxes.map(box => [box]), boxes) }
