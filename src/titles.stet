// Finds titles, which stay centered across their parents whatever is beside them.
import ./geometry { Span, are_alike, is_centered }
import ./lists { Lists }
import ./nesting { Sketch }
import ./slicing { Slicing }

// Returns whether each box is a title.
pub fn find(sketch: Sketch, lists: Lists) -> List<Bool> {
  var is_title = List.filled(sketch.drawn.size, false)
  for parent, siblings in sketch.contents {
    span = sketch.drawn[parent].along(:horizontal)
    if title_among(sketch, lists, siblings, span) is some(title) { is_title[title] = true }
  }

  is_title
}

fn title_among(sketch: Sketch, lists: Lists, siblings: [Int], parent: Span) -> Int? {
  if siblings.size < 2 or parent.size() == 0 { return none }

  candidates = Set.of(siblings.filter(box => {
    span = sketch.drawn[box].along(:horizontal)
    is_centered(span.start - parent.start, parent.end - span.end, sketch.tolerance)
  }))

  if candidates.is_empty() { return none }

  across = Slicing(sketch, siblings, :horizontal)
  for at, box in across.boxes {
    if not candidates.has(box) or not stands_apart(across, at, parent, sketch.tolerance) {
      continue
    }

    // A list that runs past a title couldn't keep its gaps equal.
    is_in_list =
      lists.has(box, siblings) or not lists.split_by(across, across.cuts_beside(at)).is_empty()
    if not is_in_list { return box }
  }

  none
}

// Whether wide gaps that aren't alike set the box at this position apart from all the others.
fn stands_apart(across: Slicing, at: Int, parent: Span, tolerance: Int) -> Bool {
  gaps = across.cuts_beside(at).map(cut => cut.gap).filter(gap => 10 * gap >= parent.size())
  match gaps {
    [left, right] => not are_alike(left, right, tolerance)
    [_] => at == 0 or at == across.boxes.size - 1
    else => false
  }
}
