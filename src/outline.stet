// Writes the tree as indented text.
import ./nodes { Node, Placement }

pub fn write(nodes: [Node]) -> Text {
  var text = "", depths = List.filled(nodes.size, 0)
  for id, node in nodes {
    for child in node.children { depths[child] = depths[id] + 1 }
    layer = if node.floats and depths[id] == 1 { "floating " } else { "" }
    text.add("{"  ".repeat(depths[id])}{layer}{describe(node)}\n")
  }

  text
}

fn describe(node: Node) -> Text {
  size = "{node.horizontal.span.size()}x{node.vertical.span.size()}"
  anchors = "({node.horizontal.anchor.name}, {node.vertical.anchor.name})"
  match node.kind {
    :frame => "frame {size}"
    :box(box) => "box {box} {size} {anchors}"
    :row => "row {size} {anchors} gap {gap(node.horizontal)}"
    :column => "column {size} {anchors} gap {gap(node.vertical)}"
    :grid(columns) => {
      "grid {size} {anchors} {columns} columns, gaps {gap(node.horizontal)} and {gap(node.vertical)}"
    }
    :rigid => "rigid {size} {anchors}"
  }
}

fn gap(placement: Placement) -> Text {
  size: Text = if placement.gap is some(gap) { "{gap}" } else { "uneven" }
  if placement.spreads { "{size} spreading" } else { size }
}
