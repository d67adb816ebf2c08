// What a caller can say to correct a guess, and what that asks of each node.
import ./geometry { Axis, Sides }
import ./nodes { Anchor, Spread }

// Each hint names a box by its position in the caller's list.
pub type Hint =
  // The box has its drawn width or height, once it's tidied and at every frame size.
  | keep(Int, Dimension)
  // The box keeps its tidied distance from one side of the box that it's nested in, or the frame.
  | pin(Int, Side)
  // The box is in a second sketch over the same frame.
  | float(Int)

pub table Dimension | axis: Axis {
  width             | :horizontal
  height            | :vertical
}

pub table Side | axis: Axis  | is_start: Bool {
  left         | :horizontal | true
  right        | :horizontal | false
  top          | :vertical   | true
  bottom       | :vertical   | false
}

// What the hints ask of a node on one axis.
pub data Wish {
  is_kept: Bool = false,
  pins: Sides = Sides {},
  // The rest follows from the pins.
  anchor: Anchor? = none,
  // What its track may do, if it's in a pinned group.
  track: Freedom = :held,
  // How its gaps spread, if it's a pinned group and they do.
  spread: Spread? = none,
  // The ends of a pinned group at which it needn't keep a box.
  loose: Sides = Sides {},
  // Whether it's a box that has to stay as large as it is, for the pins inside it.
  never_shrinks: Bool = false,
} where anchor is not some(:center)

pub type Freedom = held | shrinks | grows

pub fn Hint.box(self) -> Int {
  match self {
    :keep(box, _) | :pin(box, _) | :float(box) => box
  }
}

pub fn floating_boxes(hints: [Hint]) -> List<Int> {
  hints.filter_map(hint => if hint is :float(box) { box } else { none })
}

pub fn kept_boxes(hints: [Hint], axis: Axis) -> Set<Int> {
  Set.of(hints.filter_map(hint => {
    if hint is :keep(box, dimension) and dimension.axis == axis { box } else { none }
  }))
}
