// Finds blocks, which are rows and columns of alike boxes with no sibling among them, and the cuts
// that would put another box in one of their cells.
import ./geometry { Axis, Rect, Span, are_alike, are_all_alike }
import ./grids
import ./nesting { Sketch, Zone, between }
import ./slicing { Slicing }

// `block_of` has a position in `blocks` for each box that's in one.
pub type Blocks { block_of: List<Int?>, blocks: List<Block> }

data Block { count: Int, surroundings: Rect }

pub fn Blocks.new(sketch: Sketch) -> Blocks {
  var blocks = Blocks { block_of: List<Int?>.filled(sketch.drawn.size, none), blocks: [] }
  for zone in Zone.all { blocks.add_among(sketch, sketch.outermost_in(zone)) }
  for siblings in sketch.contents { blocks.add_among(sketch, siblings) }
  blocks
}

// Cuts the siblings at every band that no block could span, until the blocks are by themselves.
fn Blocks.add_among(edit self, sketch: Sketch, siblings: [Int]) {
  if siblings.size < 4 { return }

  var pieces: List<List<Int>> = [siblings]
  while pieces.pop() is some(boxes) {
    decreases pieces.sum(piece => 2 * piece.size - 1)
    invariant every piece in pieces { not piece.is_empty() }

    if boxes.size < 3 { continue }
    (across, down) = (Slicing(sketch, boxes, :horizontal), Slicing(sketch, boxes, :vertical))
    if are_one_size(sketch, boxes) {
      if grids.repeats(sketch, down).has(true) { @add(sketch, across, down) }
      continue
    }

    var seams = at_seams(sketch, down)
    if seams.cuts.is_empty() { seams = at_seams(sketch, across) }
    if not seams.cuts.is_empty() { pieces.append(seams.strips()) }
  }
}

fn Blocks.add(edit self, sketch: Sketch, across: Slicing, down: Slicing) {
  for box in across.boxes { @block_of[box] = @blocks.size }
  surroundings = Rect.of_spans(surroundings_of(sketch, across), surroundings_of(sketch, down))
  @blocks.push(Block { count: across.boxes.size, surroundings })
}

fn surroundings_of(sketch: Sketch, slicing: Slicing) -> Span {
  extent = sketch.extent(slicing.boxes, slicing.axis)
  gap = slicing.widest_gap() else return extent
  reach = gap - 2 * sketch.tolerance
  Span { start: extent.start - reach, end: extent.end + reach }
}

fn are_one_size(sketch: Sketch, boxes: [Int]) -> Bool {
  Axis.all.all(axis => {
    are_all_alike(boxes.map(box => sketch.drawn[box].along(axis).size()), sketch.tolerance)
  })
}

// Keeps the cuts that have no two alike boxes in line across them.
fn at_seams(sketch: Sketch, slicing: Slicing) -> Slicing {
  claim result.is_part_of(slicing)

  strips = slicing.strips()
  seams = List.filled_by(slicing.cuts.size, at => at).filter(at => {
    not have_a_match(sketch, strips[at], strips[at + 1], slicing.axis.other())
  })

  Slicing { ..slicing, cuts: seams.map(at => slicing.cuts[at]) }
}

// Whether two strips that run along this axis have alike boxes in about the same place.
fn have_a_match(sketch: Sketch, strip: [Int], next: [Int], axis: Axis) -> Bool {
  (drawn, tolerance) = (sketch.drawn[..], sketch.tolerance)
  others = next.sorted_by(box => drawn[box].along(axis).start)
  strip.any(box => {
    start = drawn[box].along(axis).start
    (low, high) = (start - 2 * tolerance, start + 2 * tolerance)
    between(others, low, high, other => drawn[other].along(axis).start).any(other => {
      are_alike(drawn[box].width, drawn[other].width, tolerance)
        and are_alike(drawn[box].height, drawn[other].height, tolerance)
    })
  })
}

// Whether one of these parts has just some of a block, and a box that would share a cell with it.
// Where a part holds several cells, only a close box would, once the later cuts are made.
pub fn Blocks.are_mixed_by(self, sketch: Sketch, parts: [List<Int>], is_grid: Bool) -> Bool {
  if @blocks.is_empty() { return false }

  for part in parts {
    var counts = Map<Int, Int>()
    for block in part.filter_map(box => @block_of[box]) { counts.increment(block) }
    for block, count in counts {
      if count == @blocks[block].count { continue }
      is_cell = is_grid or count == 1
      has_intruder = part.any(box => {
        @block_of[box] != block and (is_cell or @blocks[block].is_close_to(sketch.drawn[box]))
      })

      if has_intruder { return true }
    }
  }

  false
}

// Whether a box is closer to the block than the block's own boxes are to one another.
fn Block.is_close_to(self, rect: Rect) -> Bool {
  not Axis.all.any(axis => rect.is_clear_of(@surroundings, axis))
}

// Leaves out the cuts that go through a block. cutting.stet says why `grids.around_grids` isn't
// enough.
pub fn Blocks.around(self, slicing: Slicing) -> Slicing {
  claim result.is_part_of(slicing)

  var lasts = Map<Int, Int>()
  for at, box in slicing.boxes {
    if @block_of[box] is some(block) { lasts[block] = at }
  }

  var is_inside = List<Bool>(), reach = -1
  for at, box in slicing.boxes {
    is_inside.push(at <= reach)
    if @block_of[box] is some(block) { reach = max(reach, lasts[block]) }
  }

  Slicing { ..slicing, cuts: slicing.cuts.filter(cut => not is_inside[cut.at]) }
}
