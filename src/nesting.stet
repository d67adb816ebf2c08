// Finds which box is inside which.
import ./geometry { Axis, Rect, Span, end_of, is_inside, start_of }

// A box is on the page, unless it's parked on one side of the frame. The boxes in one zone have no
// effect on those in another.
pub type Zone = left | page | right

// The caller's boxes, with what's known about them before any cut is made. A box is named by its
// position in `drawn`.
pub type Sketch {
  pub readonly drawn: List<Rect>,
  pub readonly tolerance: Int,
  pub readonly zones: List<Zone>,
  // A box's core is what's left when as much as possible is shaved off it: up to the tolerance on
  // each side, but never its middle, nor the core of anything inside it. Nesting and cutting only
  // look at cores. So however sloppy the sketch, there's a way to make the tree true within the
  // tolerance, which is to shrink every box to its core.
  pub readonly cores: List<Rect>,
  // The boxes that are directly inside each box.
  pub readonly contents: List<List<Int>>,
  pub readonly outermost: List<Int>,
  // The box that each is directly inside, or -1, and when it had its turn to take boxes in.
  pub readonly parents: ProofOnly<List<Int>>,
  pub readonly ranks: ProofOnly<List<Int>>,
}
  claim @tolerance >= 0
  claim @drawn.size == @zones.size == @cores.size == @contents.size == @parents.size == @ranks.size
  // Each box is listed just once, and no box is inside itself, however indirectly.
  claim every box: Int { @outermost.count_of(box) == Int(@parents.get(box) == -1) }
  claim lists_each_once(@contents, @parents)
  claim every box, parent in @parents {
    0 <= @ranks[box] < @drawn.size
      and (parent == -1 or (0 <= parent < @ranks.size and @ranks[box] < @ranks[parent]))
  }
  claim are_cores(@cores, @drawn, @tolerance) and nest_in(@cores, @parents)

pub spec fn lists_each_once(contents: [List<Int>], parents: [Int]) -> Bool {
  every parent, boxes in contents {
    every box: Int { boxes.count_of(box) == Int(parents.get(box) == parent) }
  }
}

pub spec fn is_core(core: Rect, drawn: Rect, tolerance: Int) -> Bool {
  core.width.sign() == drawn.width.sign() >= 0
    and core.height.sign() == drawn.height.sign() >= 0
    and 0 <= core.x - drawn.x <= tolerance
    and 0 <= core.y - drawn.y <= tolerance
    and 0 <= end_of(drawn, :horizontal) - end_of(core, :horizontal) <= tolerance
    and 0 <= end_of(drawn, :vertical) - end_of(core, :vertical) <= tolerance
}

pub spec fn are_cores(cores: [Rect], drawn: [Rect], tolerance: Int) -> Bool {
  cores.size == drawn.size and every box, core in cores { is_core(core, drawn[box], tolerance) }
}

// Whether each core is inside its parent's.
pub spec fn nest_in(cores: [Rect], parents: [Int]) -> Bool {
  cores.size == parents.size and every box, parent in parents {
    if cores.get(parent) is some(outer) { is_inside(cores[box], outer) }
  }
}

// Whether the first box's core ends no later than the second's starts.
pub spec fn Sketch.is_before(self, first: Int, second: Int, axis: Axis) -> Bool {
  @cores.get(first) is some(a)
    and @cores.get(second) is some(b)
    and end_of(a, axis) <= start_of(b, axis)
}

// Gives each box a turn, from the inside out, to take in the earlier boxes whose cores it contains.
pub fn nest(drawn: [Rect], tolerance: Int, parked: Map<Int, Zone> = Map()) -> Sketch {
  proved require tolerance >= 0, every rect in drawn { rect.width >= 0 and rect.height >= 0 }
  claim result.drawn == drawn and result.tolerance == tolerance

  all = List.filled_by(drawn.size, box => box)
  zones = all.map(box => parked.get(box) else Zone.page)
  index = Index {
    by_left: all.sorted_by(box => drawn[box].x),
    by_top: all.sorted_by(box => drawn[box].y),
  }

  var cores = drawn.map(rect => core_of(rect, tolerance))
  var contents = List.filled(drawn.size, List<Int>())
  var needs_parent = List.filled(drawn.size, false)
  turns = turns_of(drawn, cores, zones, index, tolerance)
  in_turn = all.sorted_by(box => turns[box])
  spec ranks = all.map(box => in_turn.find(box) else 0)
  prove every box, rank in ranks { 0 <= rank < drawn.size and in_turn[rank] == box }
  prove every rank, box in in_turn { 0 <= box < drawn.size and ranks[box] == rank }
  spec var parents = all.map(_ => -1)
  for rank, parent in in_turn {
    invariant is_nested_up_to(rank, ranks, parents, needs_parent),
      lists_each_once(contents, parents)
    invariant are_cores(cores, drawn, tolerance), nest_in(cores, parents)

    for box in index.candidates(drawn[parent], drawn, tolerance) {
      invariant is_nested_up_to(rank, ranks, parents, needs_parent),
        lists_each_once(contents, parents)
      invariant are_cores(cores, drawn, tolerance), nest_in(cores, parents)

      if needs_parent[box] and zones[box] == zones[parent] and drawn[parent].contains(cores[box]) {
        needs_parent[box] = false
        contents[parent].push(box)
        spec parents = parents.with_item_at(box, parent)
        cores[parent] = cores[parent].hull(cores[box])
      }
    }

    needs_parent[parent] = true
  }

  outermost = all.filter(box => needs_parent[box])
  prove every box: Int { all.count_of(box) == Int(0 <= box < drawn.size) }
  Sketch {
    drawn,
    tolerance,
    zones,
    cores,
    contents,
    outermost,
    parents: proof_only(parents),
    ranks: proof_only(ranks),
  }
}

// Whether each of the first boxes is in a later one or still needs a parent.
spec fn is_nested_up_to(count: Int, ranks: [Int], parents: [Int], needs_parent: [Bool]) -> Bool {
  ranks.size == parents.size == needs_parent.size and every box, parent in parents {
    needs_parent[box] == (ranks[box] < count and parent == -1)
      and (parent == -1
        or (0 <= parent < ranks.size and ranks[box] < ranks[parent] and ranks[box] < count))
  }
}

// Numbers the boxes from the smallest up. Of two that are the same size, the later one is first, so
// that it goes inside, as it would be painted on top. A box that pokes out of its parent can be the
// larger of the two, so each box waits for those that belong in it.
fn turns_of(
  drawn: [Rect],
  cores: [Rect],
  zones: [Zone],
  index: Index,
  tolerance: Int,
) -> List<Int> {
  sizes = List.filled_by(drawn.size, box => (drawn[box].width + drawn[box].height, -box))
  var turns = List.filled(drawn.size, 0), is_new = List.filled(drawn.size, true), turn = 0
  for smallest in List.filled_by(drawn.size, box => box).sorted_by(box => sizes[box]) {
    if not is_new[smallest] { continue }

    is_new[smallest] = false
    var waiting: List<Int> = [smallest]
    while waiting.last() is some(outer) {
      decreases (is_new.count(each => each), waiting.size)

      // Sloppy boxes can belong in one another in a ring, so none goes ahead of one that it
      // contains.
      inside = index.candidates(drawn[outer], drawn, tolerance).filter(box => {
        is_new[box]
          and zones[box] == zones[outer]
          and belongs_in(box, outer, drawn, cores)
          and not waiting.any(other => drawn[box].contains(drawn[other]))
      })

      if inside.min_by(box => sizes[box]) is some(inner) {
        is_new[inner] = false
        waiting.push(inner)
      } else {
        _ = waiting.pop()
        turns[outer] = turn
        turn += 1
      }
    }
  }

  turns
}

// Whether a box is inside another as it was drawn, or can go in one that can't go in it.
fn belongs_in(inner: Int, outer: Int, drawn: [Rect], cores: [Rect]) -> Bool {
  drawn[outer].contains(cores[inner])
    and (drawn[outer].contains(drawn[inner]) or not drawn[inner].contains(cores[outer]))
}

// All the boxes, in the order of their left edges and of their top edges.
data Index { by_left: List<Int>, by_top: List<Int> }

// Either list has every box that could be inside `outer`, so the shorter will do.
fn Index.candidates(self, outer: Rect, drawn: [Rect], tolerance: Int) -> [Int] {
  across = starting_in(outer, @by_left, :horizontal, drawn, tolerance)
  down = starting_in(outer, @by_top, :vertical, drawn, tolerance)
  if across.size < down.size { across } else { down }
}

// The part of `sorted` whose boxes start inside `outer` on this axis, or sloppily just before it.
fn starting_in(outer: Rect, sorted: [Int], axis: Axis, drawn: [Rect], tolerance: Int) -> [Int] {
  span = outer.along(axis)
  first = sorted.partition_point(box => drawn[box].along(axis).start < span.start - tolerance)
  end = sorted.partition_point(box => drawn[box].along(axis).start <= span.end)
  sorted[first..end]
}

fn core_of(rect: Rect, tolerance: Int) -> Rect {
  Rect.of_spans(
    shaved(rect.along(:horizontal), tolerance),
    shaved(rect.along(:vertical), tolerance),
  )
}

fn shaved(span: Span, tolerance: Int) -> Span {
  depth = min(tolerance, max(span.size() - 1, 0) / 2)
  Span { start: span.start + depth, end: span.end - depth }
}

// The outermost boxes of one zone, which are siblings.
pub fn Sketch.outermost_in(self, zone: Zone) -> List<Int> {
  @outermost.filter(box => @zones[box] == zone)
}

// Some boxes, and all that's nested in them.
pub fn Sketch.with_contents(self, boxes: [Int]) -> List<Int> {
  claim terminates

  var found = List<Int>(), level = copy boxes
  spec var ceiling = @drawn.size
  while not level.is_empty() {
    decreases ceiling
    invariant every box in level {
      if @ranks.get(box) is some(rank) { rank < ceiling }
    }

    found.extend(level)
    level = level.flat_map(box => @contents[box])
    spec ceiling -= 1
  }

  found
}

// What some boxes cover on an axis, as they were drawn.
pub fn Sketch.extent(self, boxes: [Int], axis: Axis) -> Span {
  require not boxes.is_empty()

  var extent = @drawn[boxes[0]].along(axis)
  for box in boxes { extent = extent.hull(@drawn[box].along(axis)) }
  extent
}
