// Finds which box is inside which.
import ./geometry { Axis, Rect, Span }

// The caller's boxes, with what's known about them before any cut is made. A box is named by its
// position in `drawn`.
pub data Sketch {
  drawn: List<Rect>,
  tolerance: Int,
  // A box's core is what's left when as much as possible is shaved off it: up to the tolerance on
  // each side, but never its middle, nor the core of anything inside it. Nesting and cutting only
  // look at cores. So however sloppy the sketch, there's a way to make the tree true within the
  // tolerance, which is to shrink every box to its core.
  cores: List<Rect>,
  // The boxes that are directly inside each box.
  contents: List<List<Int>>,
  outermost: List<Int>,
}

// Puts each box in the smallest larger box that contains its core. Of two that are the same size,
// the later one goes inside, as it would be painted on top.
pub fn nest(drawn: [Rect], tolerance: Int) -> Sketch {
  claim result.drawn == drawn and result.tolerance == tolerance

  all = List.filled_by(drawn.size, box => box)
  by_left = all.sorted_by(box => drawn[box].x)
  by_top = all.sorted_by(box => drawn[box].y)

  var cores = drawn.map(rect => core_of(rect, tolerance))
  var contents = List.filled(drawn.size, List<Int>())
  var needs_parent = List.filled(drawn.size, false)
  for parent in all.sorted_by(box => (drawn[box].width + drawn[box].height, -box)) {
    // Either list has every box that could be inside, so the shorter will do.
    across = starting_in(drawn[parent], by_left, :horizontal, drawn, tolerance)
    down = starting_in(drawn[parent], by_top, :vertical, drawn, tolerance)
    candidates = if across.size < down.size { across } else { down }
    for box in candidates {
      if needs_parent[box] and drawn[parent].contains(cores[box]) {
        needs_parent[box] = false
        contents[parent].push(box)
        cores[parent] = cores[parent].hull(cores[box])
      }
    }

    needs_parent[parent] = true
  }

  Sketch { drawn, tolerance, cores, contents, outermost: all.filter(box => needs_parent[box]) }
}

// The part of `sorted` whose boxes start inside `outer` on this axis, or sloppily just before it.
fn starting_in(outer: Rect, sorted: [Int], axis: Axis, drawn: [Rect], tolerance: Int) -> [Int] {
  span = outer.along(axis)
  first = sorted.partition_point(box => drawn[box].along(axis).start < span.start - tolerance)
  end = sorted.partition_point(box => drawn[box].along(axis).start <= span.end)
  sorted[first..end]
}

fn core_of(rect: Rect, tolerance: Int) -> Rect {
  Rect.of_spans(
    shaved(rect.along(:horizontal), tolerance),
    shaved(rect.along(:vertical), tolerance),
  )
}

fn shaved(span: Span, tolerance: Int) -> Span {
  depth = min(tolerance, max(span.size() - 1, 0) / 2)
  Span { start: span.start + depth, end: span.end - depth }
}

// What some boxes cover on an axis, as they were drawn.
pub fn Sketch.extent(self, boxes: [Int], axis: Axis) -> Span {
  require not boxes.is_empty()

  var extent = @drawn[boxes[0]].along(axis)
  for box in boxes { extent = extent.hull(@drawn[box].along(axis)) }
  extent
}
