// Recovers nested rows, columns, grids, gaps and alignments from hand-placed rectangles, and then
// tidies them or refits them to another size.

pub module

import ./src/anchoring
import ./src/fitting
import ./src/geometry
import ./src/nesting
import ./src/nodes
import ./src/outline
import ./src/scaffold { Scaffold }
import ./src/tidying
import ./src/tree { Branch }

pub type Rect = geometry.Rect
pub type Axis = geometry.Axis
pub type Span = geometry.Span
pub type Node = nodes.Node
pub type Kind = tree.Kind
pub type Placement = nodes.Placement
pub type Anchor = nodes.Anchor
pub type Track = nodes.Track

// No coordinate, size or tolerance may be further from 0 than this, which leaves the arithmetic
// room not to overflow. It's more than a double can count exactly.
pub const max_magnitude = 10_000_000_000_000_000

// A size or a tolerance was negative, or a number was beyond `max_magnitude`. A box is named by its
// position in the list.
pub type InvalidInput = box(Int) | frame | tolerance

InvalidInput is Shown {
  fn text(self) -> Text {
    limit = max_magnitude.with_commas()
    match self {
      :box(box) => "box {box} has a negative size, or a number beyond {limit}"
      :frame => "the frame has a negative size, or a number beyond {limit}"
      :tolerance => "the tolerance is negative, or beyond {limit}"
    }
  }
}

pub type Layout {
  // The tree, in reading order. The frame is first, and each node comes before its children.
  pub readonly nodes: List<Node>,
  // For each of the caller's boxes, its position in `nodes`.
  pub readonly node_of_box: List<Int>,
}

// Works out how the boxes were meant to relate. `tolerance` is how far an edge may be from where it
// was meant to be, and no edge is moved further than that.
pub fn infer(boxes: [Rect], frame: Rect, tolerance: Int) -> Layout fails InvalidInput {
  if not is_valid_size(tolerance) { fail :tolerance }
  if not is_valid_rect(frame) { fail :frame }
  if boxes.find_where(box => not is_valid_rect(box)) is some(box) { fail :box(box) }

  sketch = nesting.nest(boxes, tolerance)
  branches = tree.build(sketch)
  (across, down) = tidying.tidy(
    Scaffold(sketch, branches, frame.along(:horizontal), :horizontal),
    Scaffold(sketch, branches, frame.along(:vertical), :vertical),
  )

  horizontal = anchoring.place_all(branches, across, :horizontal, tolerance)
  vertical = anchoring.place_all(branches, down, :vertical, tolerance)

  var layout = Layout { nodes: [], node_of_box: List.filled(boxes.size, 0) }
  for id, Branch { kind, children } in branches {
    if kind is :box(box) { layout.node_of_box[box] = id }
    layout.nodes.push(Node { kind, children, horizontal: horizontal[id], vertical: vertical[id] })
  }

  layout
}

// The boxes at the original size, in the order that they were given.
pub fn Layout.tidied(self) -> List<Rect> { @node_of_box.map(id => @nodes[id].rect()) }

// The boxes in a frame of another size whose top left corner is the same, in the order that they
// were given. Below `minimum_size`, they run past the frame's right or bottom edge.
pub fn Layout.refit(self, width: Int, height: Int) -> List<Rect> fails InvalidInput {
  if not is_valid_size(width) or not is_valid_size(height) { fail :frame }

  across = fitting.fit(@nodes, :horizontal, width)
  down = fitting.fit(@nodes, :vertical, height)
  @node_of_box.map(id => Rect.of_spans(across[id], down[id]))
}

// The width and height below which a refit can squeeze the boxes no further.
pub fn Layout.minimum_size(self) -> (Int, Int) {
  (@nodes[0].horizontal.min_size, @nodes[0].vertical.min_size)
}

// The tree as text, with a line for each node: its kind, its size, its horizontal and vertical
// anchors, and its gaps.
pub fn Layout.outline(self) -> Text { outline.write(@nodes) }

fn is_valid_size(size: Int) -> Bool { 0 <= size <= max_magnitude }

fn is_valid_rect(rect: Rect) -> Bool {
  -max_magnitude <= rect.x <= max_magnitude
    and -max_magnitude <= rect.y <= max_magnitude
    and is_valid_size(rect.width)
    and is_valid_size(rect.height)
}
