// Helpers for the tests of several modules.
import ./geometry { Rect }
import ./nesting
import ./tree { Branch }

// The tree in one line, such as "row(0 1[2])" for a row of two boxes, with a third in the second.
pub fn shape(drawn: [Rect], tolerance: Int) -> Text {
  shape_of(tree.build(nesting.nest(drawn, tolerance)), 0)
}

fn shape_of(branches: [Branch], id: Int) -> Text {
  inside = branches[id].children.map(child => shape_of(branches, child)).join(" ")
  match branches[id].kind {
    :frame => inside
    :box(box) => if inside.is_empty() { "{box}" } else { "{box}[{inside}]" }
    :row => "row({inside})"
    :column => "column({inside})"
    :rigid => "rigid({inside})"
  }
}
