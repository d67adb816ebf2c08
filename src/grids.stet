// Recognizes grids, both where one is all there is and where it sits among other things.
import ./geometry { Axis, Span, are_alike, are_all_alike }
import ./nesting { Sketch }
import ./slicing { Slicing, all_come_before, come_in_turn, share_out }

// The boxes of each cell, a row at a time. The last row may be short.
pub data Grid { columns: Int, cells: List<List<Int>> }

// Whether the cores in each cell come before those in every later column and every later row.
pub spec fn are_cut_apart(
  sketch: Sketch,
  cells: [List<Int>],
  columns: Int,
  across: Axis,
  down: Axis,
) -> Bool {
  columns > 0 and every a, first in cells {
    every b, second in cells {
      (a % columns >= b % columns or all_come_before(sketch, first, second, across))
        and (a / columns >= b / columns or all_come_before(sketch, first, second, down))
    }
  }
}

// Returns the grid that the widest cuts on both axes make, if its cells line up and repeat.
pub fn recognize(sketch: Sketch, across: Slicing, down: Slicing) -> Grid? {
  claim if down.is_in_order() and result is some(grid) {
    share_out(grid.cells, down.boxes) and 2 <= grid.columns < grid.cells.size
  }

  claim if across.is_clean(sketch) and down.is_clean(sketch) and result is some(grid) {
    are_cut_apart(sketch, grid.cells, grid.columns, across.axis, down.axis)
  }

  if across.cuts.is_empty() or down.cuts.is_empty() { return none }

  // Two grids side by side aren't one grid of two columns, though a sudoku is a grid of grids.
  if is_clumped(sketch, across) != is_clumped(sketch, down) { return none }

  columns = across.at_widest(sketch.tolerance).strips()
  rows = down.at_widest(sketch.tolerance).strips()
  cells = try cells_of(columns, rows)
  proof if across.is_clean(sketch) and down.is_clean(sketch) {
    prove down.at_widest(sketch.tolerance).is_clean(sketch)
    strips_cut_cells_apart(sketch, cells, columns, rows, across.axis, down.axis)
  }

  for column in 0..columns.size {
    var spans = List<Span>()
    for at in column..cells.size by columns.size {
      spans.push(sketch.extent(cells[at], :horizontal))
    }

    if not line_up(spans, sketch.tolerance) { return none }
  }

  for row in cells.chunks(columns.size) {
    if not line_up(row.map(cell => sketch.extent(cell, :vertical)), sketch.tolerance) {
      return none
    }
  }

  // With a corner missing, it takes more evidence to tell a grid from a chance arrangement.
  repeats = if cells.size == columns.size * rows.size {
    are_same_size(sketch, columns, :horizontal) or are_same_size(sketch, rows, :vertical)
  } else {
    are_same_size(sketch, cells, :horizontal) and are_same_size(sketch, cells, :vertical)
  }

  if repeats { Grid { columns: columns.size, cells } } else { none }
}

// Whether each cell's boxes are in its column and its row.
spec fn are_in_place(cells: [List<Int>], columns: [List<Int>], rows: [List<Int>]) -> Bool {
  every at, cell in cells {
    every box in cell { is_in_place(box, at, columns, rows) }
  }
}

spec fn is_in_place(box: Int, at: Int, columns: [List<Int>], rows: [List<Int>]) -> Bool {
  not columns.is_empty()
    and columns.get(at % columns.size) is some(column)
    and column.has(box)
    and rows.get(at / columns.size) is some(row)
    and row.has(box)
}

proof fn strips_cut_cells_apart(
  sketch: Sketch,
  cells: [List<Int>],
  columns: [List<Int>],
  rows: [List<Int>],
  across: Axis,
  down: Axis,
) {
  require not columns.is_empty(), are_in_place(cells, columns, rows)
  require come_in_turn(sketch, columns, across), come_in_turn(sketch, rows, down)
  claim are_cut_apart(sketch, cells, columns.size, across, down)
}

// Returns none if a cell is empty, unless it's at the end of the last row.
fn cells_of(columns: [List<Int>], rows: [List<Int>]) -> List<List<Int>>? {
  claim if result is some(cells) { are_in_place(cells, columns, rows) }
  claim if result is some(cells) {
    (every cell in cells { not cell.is_empty() })
      and cells.sum(cell => cell.size) == rows.sum(row => row.size)
      and (every box: Int {
        cells.sum(cell => cell.count_of(box)) == rows.sum(row => row.count_of(box))
      })
      and (rows.size < 2 or rows[1].is_empty() or cells.size > columns.size)
  }

  var column_of = Map<Int, Int>()
  for column, boxes in columns {
    invariant every each, found in column_of {
      0 <= found < columns.size and columns[found].has(each)
    }

    for box in boxes { column_of[box] = column }
  }

  var cells = List<List<Int>>()
  for row, boxes in rows {
    spec before = cells
    sorted = boxes.sorted_by(box => column_of[box])
    for done, box in sorted {
      invariant cells.sum(cell => cell.size) == before.sum(cell => cell.size) + done
      invariant every each: Int {
        cells.sum(cell => cell.count_of(each))
          == before.sum(cell => cell.count_of(each)) + sorted[..done].count_of(each)
      }

      invariant cells.size >= before.size and (row != 1 or done == 0 or cells.size > columns.size)

      at = row * columns.size + column_of[box]
      prove is_in_place(box, at, columns, rows)
      if at > cells.size { return none }
      if at == cells.size { cells.push([]) }
      cells[at].push(box)
    }
  }

  cells
}

// Whether the strips are all one size, but some are set further apart than others.
fn is_clumped(sketch: Sketch, slicing: Slicing) -> Bool {
  not are_all_alike(slicing.cuts.map(cut => cut.gap), sketch.tolerance)
    and are_same_size(sketch, slicing.strips(), slicing.axis)
}

fn are_same_size(sketch: Sketch, parts: [List<Int>], axis: Axis) -> Bool {
  are_all_alike(parts.map(part => sketch.extent(part, axis).size()), sketch.tolerance)
}

// Whether the spans share their starts, their ends or their middles.
fn line_up(spans: [Span], tolerance: Int) -> Bool {
  are_all_alike(spans.map(span => span.start), tolerance)
    or are_all_alike(spans.map(span => span.end), tolerance)
    or are_all_alike(spans.map(span => span.start + span.size() / 2), tolerance)
}

// For each cut, whether the strip after it repeats the one before, as the rows of a grid do.
pub fn repeats(sketch: Sketch, slicing: Slicing) -> List<Bool> {
  strips = slicing.strips()
  List.filled_by(
    slicing.cuts.size,
    at => is_repeat(sketch, strips[at], strips[at + 1], slicing.axis),
  )
}

// Leaves out the cuts that would go through a grid, so that it stays in one piece while a title or
// a sidebar is cut from it. If that would leave no cut, they all stay. cutting.stet says why
// `Blocks.around` is needed too.
pub fn around_grids(sketch: Sketch, take slicing: Slicing) -> Slicing {
  claim result.is_part_of(slicing) and result.cuts.is_empty() == slicing.cuts.is_empty()

  is_inside = repeats(sketch, slicing)
  outside = List.filled_by(slicing.cuts.size, at => at).filter(at => not is_inside[at])
  if outside.is_empty() { return slicing }
  Slicing { ..slicing, cuts: outside.map(at => slicing.cuts[at]) }
}

// Whether `next` is as thick as `strip` and has cells in the same places, though it may stop early.
fn is_repeat(sketch: Sketch, strip: [Int], next: [Int], axis: Axis) -> Bool {
  tolerance = sketch.tolerance
  if strip.size < 2 { return false }
  if not are_alike(sketch.extent(strip, axis).size(), sketch.extent(next, axis).size(), tolerance) {
    return false
  }

  cells = cell_spans(sketch, strip, axis.other())
  next_cells = cell_spans(sketch, next, axis.other())
  if cells.size < 2 or next_cells.size > cells.size { return false }

  // As in `recognize`, a missing cell takes more evidence.
  if next_cells.size < cells.size and not are_all_alike(cells.map(cell => cell.size()), tolerance) {
    return false
  }

  for at, cell in next_cells {
    if not are_alike(cell.start, cells[at].start, tolerance) { return false }
    if not are_alike(cell.end, cells[at].end, tolerance) { return false }
  }

  true
}

fn cell_spans(sketch: Sketch, strip: [Int], axis: Axis) -> List<Span> {
  Slicing(sketch, strip, axis).strips().map(cell => sketch.extent(cell, axis))
}

// How many boxes are in strips that repeat a neighbor or are repeated by one.
pub fn boxes_in_grids(sketch: Sketch, slicing: Slicing) -> Int {
  is_inside = repeats(sketch, slicing)
  var count = 0
  for at, strip in slicing.strips() {
    if is_inside.get(at - 1) == true or is_inside.get(at) == true { count += strip.size }
  }

  count
}
