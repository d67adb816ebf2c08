// What a caller can say to correct a guess.
import ./geometry { Axis }

// Each hint names a box by its position in the caller's list.
pub type Hint =
  // The box has its tidied width or height at every frame size.
  | keep(Int, Dimension)
  // The box is in a second sketch over the same frame.
  | float(Int)

pub table Dimension | axis: Axis {
  width             | :horizontal
  height            | :vertical
}

// What the hints ask of a node on one axis.
pub data Wish { is_kept: Bool = false }

pub fn Hint.box(self) -> Int {
  match self {
    :keep(box, _) | :float(box) => box
  }
}

pub fn floating_boxes(hints: [Hint]) -> List<Int> {
  hints.filter_map(hint => if hint is :float(box) { box } else { none })
}

// Returns a wish for each of `count` nodes.
pub fn wishes(hints: [Hint], node_of_box: [Int], count: Size, axis: Axis) -> List<Wish> {
  var found = List.filled(count, Wish {})
  for hint in hints {
    if hint is :keep(box, dimension) and dimension.axis == axis {
      found[node_of_box[box]].is_kept = true
    }
  }

  found
}
