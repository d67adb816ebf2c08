// Finds the empty bands that run right through a set of boxes.
import ./geometry { Axis, are_alike, end_of, start_of }
import ./nesting { Sketch }

// A cut falls just before the box at position `at`. Its gap is the width of the band as drawn,
// which is negative where the two sides overlap sloppily.
pub data Cut { at: Int, gap: Int }

// Some boxes in their order along an axis, and the places where they're cut into strips.
pub data Slicing { axis: Axis, boxes: List<Int>, cuts: List<Cut> }

pub spec fn are_in_order(cuts: [Cut]) -> Bool {
  every later in 0..cuts.size {
    every earlier in 0..later { cuts[earlier].at < cuts[later].at }
  }
}

// Whether the cuts are in order, and each has boxes on both sides.
pub spec fn Slicing.is_in_order(self) -> Bool {
  are_in_order(@cuts) and every cut in @cuts { 0 < cut.at < @boxes.size }
}

// Whether each cut misses every core.
pub spec fn Slicing.is_clean(self, sketch: Sketch) -> Bool {
  @is_in_order() and every cut in @cuts {
    every before in 0..cut.at {
      every after in cut.at..@boxes.size { sketch.is_before(@boxes[before], @boxes[after], @axis) }
    }
  }
}

// Whether these are some of its cuts, in order.
pub spec fn Slicing.offers(self, chosen: [Cut]) -> Bool {
  are_in_order(chosen) and every cut in chosen { @cuts.has(cut) }
}

// Whether it's the same as `wider` but for leaving out some cuts.
pub spec fn Slicing.is_part_of(self, wider: Slicing) -> Bool {
  @axis == wider.axis and @boxes == wider.boxes and (not wider.is_in_order() or wider.offers(@cuts))
}

// Makes every cut that misses all the boxes' cores. Sides that overlap by more than the tolerance
// were meant to, as a badge overlaps an avatar, so they aren't cut even if they could be pulled
// apart.
pub fn Slicing.new(sketch: Sketch, unsorted: [Int], axis: Axis) -> Slicing {
  claim result.axis == axis and is_permutation(result.boxes, unsorted) and result.is_clean(sketch)

  boxes = unsorted.sorted_by(box => {
    core = sketch.cores[box].along(axis)
    (core.start, core.end, box)
  })

  // For each position, where the first of the boxes from there on starts.
  var next_starts = boxes.map(box => sketch.drawn[box].along(axis).start)
  for at in reverse 1..boxes.size {
    next_starts[at - 1] = min(next_starts[at - 1], next_starts[at])
  }

  var cuts = List<Cut>(), core_end = Int.min_value(), drawn_end = Int.min_value()
  for at, box in boxes {
    invariant every cut in cuts { cut.at < at }
    invariant every before in 0..at { end_of(sketch.cores[boxes[before]], axis) <= core_end }

    core = sketch.cores[box].along(axis)
    if at > 0 and core_end <= core.start and drawn_end <= next_starts[at] + sketch.tolerance {
      cuts.push(Cut { at, gap: next_starts[at] - drawn_end })
    }

    core_end = max(core_end, core.end)
    drawn_end = max(drawn_end, sketch.drawn[box].along(axis).end)
  }

  Slicing { axis, boxes, cuts }
}

pub fn Slicing.widest_gap(self) -> Int? { @cuts.map(cut => cut.gap).max() }

// The cuts just before and just after the box at this position, where there are any.
pub fn Slicing.cuts_beside(self, at: Int) -> List<Cut> {
  @cuts[@cuts.partition_point(cut => cut.at < at)..].first_items(2).filter(cut => cut.at <= at + 1)
}

// Keeps the cuts that are about as wide as the widest, so that boxes which are closer stay
// together.
pub fn Slicing.at_widest(self, tolerance: Int) -> Slicing {
  claim result.is_part_of(self)
  claim if tolerance >= 0 { result.cuts.is_empty() == @cuts.is_empty() }

  widest = @widest_gap() else return self
  Slicing { ..self, cuts: @cuts.filter(cut => are_alike(cut.gap, widest, tolerance)) }
}

// Whether the parts have each of the boxes just once between them, and none is empty.
pub spec fn share_out(parts: [List<Int>], boxes: [Int]) -> Bool {
  (every part in parts { not part.is_empty() })
    and parts.sum(part => part.size) == boxes.size
    and every box: Int { parts.sum(part => part.count_of(box)) == boxes.count_of(box) }
}

// Whether the cores of each part all come before those of every later one.
pub spec fn come_in_turn(sketch: Sketch, parts: [List<Int>], axis: Axis) -> Bool {
  every later in 0..parts.size {
    every earlier in 0..later { all_come_before(sketch, parts[earlier], parts[later], axis) }
  }
}

pub spec fn all_come_before(sketch: Sketch, firsts: [Int], seconds: [Int], axis: Axis) -> Bool {
  every first in firsts {
    every second in seconds { sketch.is_before(first, second, axis) }
  }
}

spec fn Slicing.start_of_strip(self, strip: Int) -> Int {
  if strip <= 0 { 0 } else if strip <= @cuts.size { @cuts[strip - 1].at } else { @boxes.size }
}

spec fn Slicing.has_strips(self, strips: [List<Int>]) -> Bool {
  every at, strip in strips {
    (from, to) = (@start_of_strip(at), @start_of_strip(at + 1))
    0 <= from <= to <= @boxes.size and strip == @boxes[from..to]
  }
}

// The boxes between one cut and the next.
pub fn Slicing.strips(self) -> List<List<Int>> {
  claim result.size == @cuts.size + 1
  claim if @is_in_order() and not @boxes.is_empty() { share_out(result, @boxes) }
  claim @has_strips(result)
  claim every sketch: Sketch {
    if @is_clean(sketch) { come_in_turn(sketch, result, @axis) }
  }

  var strips = List<List<Int>>(), from = 0
  for done, cut in @cuts {
    invariant strips.size == done and from == if done == 0 { 0 } else { @cuts[done - 1].at }
    invariant if @is_in_order() { share_out(strips, @boxes[..from]) }

    strips.push(copy @boxes[from..cut.at])
    from = cut.at
  }

  strips.push(copy @boxes[from..])
  strips
}
