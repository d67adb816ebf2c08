// Finds which box is inside which.
part poking

import ./cores { Limits, are_cores, core_of, is_core, is_pressed, pressed_into }
import ./geometry { Axis, Rect, Span, end_of, is_inside, start_of }

// A box is on the page, unless it's parked on one side of the frame.
pub type Area = left | page | right

// The floating boxes have areas of their own. The boxes in one zone have no effect on those in
// another.
pub table Zone   | area: Area | floats: Bool {
  left           | :left      | false
  page           | :page      | false
  right          | :right     | false
  floating_left  | :left      | true
  floating_page  | :page      | true
  floating_right | :right     | true
}

// The caller's boxes, with what's known about them before any cut is made. A box is named by its
// position in `drawn`.
pub type Sketch {
  pub readonly drawn: List<Rect>,
  pub readonly tolerance: Int,
  pub readonly zones: List<Zone>,
  pub readonly frame: Rect,
  // Each box's core is inside its parent's, and no cut goes through one. So however sloppy the
  // sketch, there's a way to make the tree true within the tolerance, which is to shrink every box
  // to its core.
  pub readonly cores: List<Rect>,
  // The boxes that are directly inside each box.
  pub readonly contents: List<List<Int>>,
  pub readonly outermost: List<Int>,
  // The box that each is directly inside, or -1, and when it had its turn to take boxes in.
  pub readonly parents: ProofOnly<List<Int>>,
  pub readonly ranks: ProofOnly<List<Int>>,
}
  claim @tolerance >= 0 and @frame.width >= 0 and @frame.height >= 0
  claim @drawn.size == @zones.size == @cores.size == @contents.size == @parents.size == @ranks.size
  // Each box is listed just once, and no box is inside itself, however indirectly.
  claim every box: Int { @outermost.count_of(box) == Int(@parents.get(box) == -1) }
  claim lists_each_once(@contents, @parents)
  claim every box, parent in @parents {
    0 <= @ranks[box] < @drawn.size
      and (parent == -1 or (0 <= parent < @ranks.size and @ranks[box] < @ranks[parent]))
  }
  claim are_cores(@cores, @drawn, Limits { tolerance: @tolerance, frame: @frame })
    and nest_in(@cores, @parents)

pub spec fn lists_each_once(contents: [List<Int>], parents: [Int]) -> Bool {
  every parent, boxes in contents {
    every box: Int { boxes.count_of(box) == Int(parents.get(box) == parent) }
  }
}

// Whether each core is inside its parent's.
pub spec fn nest_in(cores: [Rect], parents: [Int]) -> Bool {
  cores.size == parents.size and every box, parent in parents {
    if cores.get(parent) is some(outer) { is_inside(cores[box], outer) }
  }
}

// Whether the first box's core ends no later than the second's starts.
pub spec fn Sketch.is_before(self, first: Int, second: Int, axis: Axis) -> Bool {
  @cores.get(first) is some(a)
    and @cores.get(second) is some(b)
    and end_of(a, axis) <= start_of(b, axis)
}

// Gives each box a turn, from the inside out, to take in the earlier boxes that can go in it.
pub fn nest(
  drawn: [Rect],
  frame: Rect,
  tolerance: Int,
  set_apart: Map<Int, Zone> = Map(),
) -> Sketch {
  proved require tolerance >= 0, every rect in drawn { rect.width >= 0 and rect.height >= 0 }
  proved require frame.width >= 0, frame.height >= 0
  claim result.drawn == drawn and result.tolerance == tolerance and result.frame == frame

  all = List.filled_by(drawn.size, box => box)
  zones = all.map(box => set_apart.get(box) else Zone.page)
  index = Index(drawn)
  shaved = drawn.map(rect => core_of(rect, tolerance))
  turns = turns_of(drawn, shaved, zones, index, tolerance)
  in_turn = all.sorted_by(box => turns[box])
  spec ranks = all.map(box => in_turn.find(box) else 0)
  prove every box, rank in ranks { 0 <= rank < drawn.size and in_turn[rank] == box }
  prove every rank, box in in_turn { 0 <= box < drawn.size and ranks[box] == rank }

  limits = Limits { tolerance, frame }
  survey = Survey { drawn, zones, limits, index, shaved, turns, ranks: proof_only(ranks) }
  var nests = Nests {
    cores: copy shaved,
    reaches: drawn,
    contents: List.filled(drawn.size, List<Int>()),
    needs_parent: List.filled(drawn.size, false),
    parents: proof_only(all.map(_ => -1)),
  }

  for rank, parent in in_turn {
    invariant nests.are_sound(survey, rank)

    nests.take_turn(survey, parent)
  }

  Nests { cores, contents, needs_parent, parents, .. } = take nests
  outermost = all.filter(box => needs_parent[box])
  prove every box: Int { all.count_of(box) == Int(0 <= box < drawn.size) }
  Sketch {
    drawn,
    tolerance,
    zones,
    frame,
    cores,
    contents,
    outermost,
    parents,
    ranks: proof_only(ranks),
  }
}

// What's known about the boxes before any has had its turn.
data Survey {
  drawn: [Rect],
  zones: [Zone],
  limits: Limits,
  index: read Index,
  // Each box's core, before anything is nested in it.
  shaved: [Rect],
  turns: [Int],
  ranks: ProofOnly<List<Int>>,
}

// What's nested in what so far. The fields that a Sketch also has mean the same.
data Nests {
  cores: List<Rect>,
  // What each box covers as it was drawn, with all that's nested in it.
  reaches: List<Rect>,
  contents: List<List<Int>>,
  // Whether each box has had its turn, and hasn't been taken in.
  needs_parent: List<Bool>,
  parents: ProofOnly<List<Int>>,
}

// Whether they're as they should be once this many boxes have had their turns.
spec fn Nests.are_sound(self, survey: Survey, count: Int) -> Bool {
  survey.drawn.size == survey.shaved.size == @contents.size
    and is_nested_up_to(count, survey.ranks, @parents, @needs_parent)
    and lists_each_once(@contents, @parents)
    and are_cores(@cores, survey.drawn, survey.limits)
    and nest_in(@cores, @parents)
    and every later in 0..survey.drawn.size {
      survey.ranks[later] < count or is_inside(survey.shaved[later], @cores[later])
    }
}

fn Nests.take_turn(edit self, survey: Survey, parent: Int) {
  proved require 0 <= parent < survey.ranks.size, @are_sound(survey, survey.ranks[parent])
  proved require every box, rank in survey.ranks { box == parent or rank != survey.ranks[parent] }
  proved require is_core(survey.shaved[parent], survey.drawn[parent], survey.limits),
    is_inside(survey.shaved[parent], survey.drawn[parent])
  claim @are_sound(survey, survey.ranks[parent] + 1)

  outer = survey.drawn[parent]
  for box in survey.index.candidates(outer, survey.drawn, survey.limits.tolerance) {
    invariant @are_sound(survey, survey.ranks[parent])

    if not @needs_parent[box] or survey.zones[box] != survey.zones[parent] { continue }
    if not outer.contains(survey.shaved[box]) or @has_one_across(survey, box, outer) { continue }

    // The box's own middle is in the parent, but a thin box that it holds may still poke out.
    if not outer.contains(@cores[box]) and not @make_room(survey, box, parent) { continue }

    prove is_core(@cores[parent], outer, survey.limits)
      and is_inside(survey.shaved[parent], @cores[parent])
    prove is_core(@cores[parent].hull(@cores[box]), outer, survey.limits)
    @needs_parent[box] = false
    @contents[parent].push(box)
    @parents = proof_only(@parents.with_item_at(box, parent))
    @cores[parent] = @cores[parent].hull(@cores[box])
    @reaches[parent] = @reaches[parent].hull(@reaches[box])
  }

  @needs_parent[parent] = true
}

// Whether a box, or one that's nested in it, runs across `outer`.
fn Nests.has_one_across(self, survey: Survey, box: Int, outer: Rect) -> Bool {
  runs_across(@reaches[box], outer)
    and with_contents([box], @contents).any(each => runs_across(survey.drawn[each], outer))
}

// Whether each of the first boxes is in a later one or still needs a parent.
spec fn is_nested_up_to(count: Int, ranks: [Int], parents: [Int], needs_parent: [Bool]) -> Bool {
  ranks.size == parents.size == needs_parent.size and every box, parent in parents {
    needs_parent[box] == (ranks[box] < count and parent == -1)
      and (parent == -1
        or (0 <= parent < ranks.size and ranks[box] < ranks[parent] and ranks[box] < count))
  }
}

// Numbers the boxes from the smallest up. Of two that are the same size, the later one is first, so
// that it goes inside, as it would be painted on top. A box that pokes out of its parent can be the
// larger of the two, so each box waits for those that belong in it.
fn turns_of(
  drawn: [Rect],
  cores: [Rect],
  zones: [Zone],
  index: Index,
  tolerance: Int,
) -> List<Int> {
  sizes = List.filled_by(drawn.size, box => (drawn[box].width + drawn[box].height, -box))
  var turns = List.filled(drawn.size, 0), is_new = List.filled(drawn.size, true), turn = 0
  for smallest in List.filled_by(drawn.size, box => box).sorted_by(box => sizes[box]) {
    if not is_new[smallest] { continue }

    is_new[smallest] = false
    var waiting: List<Int> = [smallest]
    while waiting.last() is some(outer) {
      decreases (is_new.count(each => each), waiting.size)

      // Sloppy boxes can belong in one another in a ring, so none goes ahead of one that it
      // contains.
      inside = index.candidates(drawn[outer], drawn, tolerance).filter(box => {
        is_new[box]
          and belongs_in(box, outer, drawn, cores)
          and zones[box] == zones[outer]
          and not waiting.any(other => drawn[box].contains(drawn[other]))
      })

      if inside.min_by(box => sizes[box]) is some(inner) {
        is_new[inner] = false
        waiting.push(inner)
      } else {
        _ = waiting.pop()
        turns[outer] = turn
        turn += 1
      }
    }
  }

  turns
}

// Whether a box is inside another as it was drawn, or can go in one that can't go in it.
fn belongs_in(inner: Int, outer: Int, drawn: [Rect], cores: [Rect]) -> Bool {
  can_go_in(inner, outer, drawn, cores)
    and (drawn[outer].contains(drawn[inner]) or not can_go_in(outer, inner, drawn, cores))
}

fn can_go_in(inner: Int, outer: Int, drawn: [Rect], cores: [Rect]) -> Bool {
  drawn[outer].contains(cores[inner]) and not runs_across(drawn[inner], drawn[outer])
}

// Whether a box sticks out on both sides of another and is at least twice as long, as a tick does
// on its axis. That isn't sloppiness, even within the tolerance.
fn runs_across(box: Rect, other: Rect) -> Bool {
  Axis.all.any(axis => {
    (long, short) = (box.along(axis), other.along(axis))
    long.start < short.start and short.end < long.end and long.size() >= 2 * short.size()
  })
}

// All the boxes, in the order of their edges on each side.
data Index { by_left: List<Int>, by_top: List<Int>, by_right: List<Int>, by_bottom: List<Int> }

fn Index.new(drawn: [Rect]) -> Index {
  all = List.filled_by(drawn.size, box => box)
  Index {
    by_left: all.sorted_by(box => drawn[box].x),
    by_top: all.sorted_by(box => drawn[box].y),
    by_right: all.sorted_by(box => drawn[box].x + drawn[box].width),
    by_bottom: all.sorted_by(box => drawn[box].y + drawn[box].height),
  }
}

// Whether a box that counts could lose its cut from `outer`, if that went out as far as `core`. A
// cut runs right through a group, so it doesn't matter where the box is on the other axis.
fn Index.any_in_the_way(
  self,
  outer: Rect,
  core: Rect,
  drawn: [Rect],
  tolerance: Int,
  counts: fn(Int) -> Bool,
) -> Bool {
  Axis.all.any(axis => {
    (was, now) = (outer.along(axis), core.along(axis))
    by_start = if axis is :horizontal { @by_left[..] } else { @by_top[..] }
    by_end = if axis is :horizontal { @by_right[..] } else { @by_bottom[..] }
    before = between(
      by_end,
      now.start - tolerance + 1,
      was.start + tolerance,
      box => drawn[box].along(axis).end,
    )
    after = between(
      by_start,
      was.end - tolerance,
      now.end + tolerance - 1,
      box => drawn[box].along(axis).start,
    )
    (now.start < was.start and before.any(counts)) or (now.end > was.end and after.any(counts))
  })
}

// Either list has every box that could be inside `outer`, so the shorter will do.
fn Index.candidates(self, outer: Rect, drawn: [Rect], tolerance: Int) -> [Int] {
  across = starting_in(outer, @by_left, :horizontal, drawn, tolerance)
  down = starting_in(outer, @by_top, :vertical, drawn, tolerance)
  if across.size < down.size { across } else { down }
}

// The part of `sorted` whose boxes start inside `outer` on this axis, or sloppily just before it.
fn starting_in(outer: Rect, sorted: [Int], axis: Axis, drawn: [Rect], tolerance: Int) -> [Int] {
  span = outer.along(axis)
  between(sorted, span.start - tolerance, span.end, box => drawn[box].along(axis).start)
}

// The part of `sorted` whose edges are from `low` to `high`.
pub fn between(sorted: [Int], low: Int, high: Int, edge_of: fn(Int) -> Int) -> [Int] {
  rest = sorted[sorted.partition_point(box => edge_of(box) < low)..]
  rest[..rest.partition_point(box => edge_of(box) <= high)]
}

// The outermost boxes of one zone, which are siblings.
pub fn Sketch.outermost_in(self, zone: Zone) -> List<Int> {
  @outermost.filter(box => @zones[box] == zone)
}

// Some boxes, and all that's nested in them.
pub fn with_contents(boxes: [Int], contents: [List<Int>]) -> List<Int> {
  claim is_family(result, [], boxes, contents)

  var found = List<Int>(), level = copy boxes
  for _ in 0..=contents.size {
    invariant is_family(found, level, boxes, contents)

    if level.is_empty() { return found }
    found.extend(level)
    level = level.flat_map(box => contents[box])
  }

  panic("no box is inside itself")
}

// Whether `found` and `next` have just these boxes and the contents of those that are found.
spec fn is_family(found: [Int], next: [Int], boxes: [Int], contents: [List<Int>]) -> Bool {
  every box: Int {
    (found.has(box) or next.has(box))
      == (boxes.has(box)
        or any outer in found { contents.get(outer) is some(inside) and inside.has(box) })
  }
}

// What some boxes cover on an axis, as they were drawn.
pub fn Sketch.extent(self, boxes: [Int], axis: Axis) -> Span {
  require not boxes.is_empty()

  var extent = @drawn[boxes[0]].along(axis)
  for box in boxes { extent = extent.hull(@drawn[box].along(axis)) }
  extent
}
