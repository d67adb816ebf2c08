// Finds titles, which stay centered across their parents whatever is beside them.
import ./geometry { Axis, Span, are_alike, is_centered }
import ./lists { Lists }
import ./nesting { Sketch }
import ./slicing { Slicing }
import ./tree { Branch }

// Returns whether each box is a title.
pub fn find(sketch: Sketch, lists: Lists) -> List<Bool> {
  var is_title = List.filled(sketch.drawn.size, false)
  for parent, siblings in sketch.contents {
    span = sketch.drawn[parent].along(:horizontal)
    if title_among(sketch, lists, siblings, span) is some(title) { is_title[title] = true }
  }

  is_title
}

fn title_among(sketch: Sketch, lists: Lists, siblings: [Int], parent: Span) -> Int? {
  if siblings.size < 2 or parent.size() == 0 { return none }

  candidates = Set.of(siblings.filter(box => {
    span = sketch.drawn[box].along(:horizontal)
    is_centered(span.start - parent.start, parent.end - span.end, sketch.tolerance)
  }))

  if candidates.is_empty() { return none }

  across = Slicing(sketch, siblings, :horizontal)
  for at, box in across.boxes {
    if not candidates.has(box) or not stands_apart(across, at, parent, sketch.tolerance) {
      continue
    }

    // A list that runs past a title couldn't keep its gaps equal.
    is_in_list =
      lists.has(box, siblings) or not lists.split_by(across, across.cuts_beside(at)).is_empty()
    if not is_in_list { return box }
  }

  none
}

// Whether wide gaps that aren't alike set the box at this position apart from all the others.
fn stands_apart(across: Slicing, at: Int, parent: Span, tolerance: Int) -> Bool {
  gaps = across.cuts_beside(at).map(cut => cut.gap).filter(gap => 10 * gap >= parent.size())
  match gaps {
    [left, right] => not are_alike(left, right, tolerance)
    [_] => at == 0 or at == across.boxes.size - 1
    else => false
  }
}

// The branches around a title. `row` is all that's in `parent`, and `pair` is the row of just the
// title and what's on its nearer side. If nothing is on its other side, those are the same.
pub data Bar { parent: Int, row: Int, pair: Int, title: Int }

// The bars whose titles are centered on this axis.
pub fn find_bars(branches: [Branch], axis: Axis) -> List<Bar> {
  if axis is :vertical { return [] }

  var bars = List<Bar>()
  for parent, branch in branches {
    if branch.kind is not :box(_) { continue }
    row = child_with_title(branches, parent) else continue
    inner = child_with_title(branches, row) else panic("a row's title is in one of its children")
    pair = if branches[inner].kind is :row { inner } else { row }
    title = child_with_title(branches, pair) else panic("a row's title is in one of its children")
    bars.push(Bar { parent, row, pair, title })
  }

  bars
}

fn child_with_title(branches: [Branch], id: Int) -> Int? {
  branches[id].children.first_where(child => branches[child].has_title)
}
