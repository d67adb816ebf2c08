// Helpers for the tests of several modules.
import ./building
import ./geometry { Rect, Span }
import ./nesting { Sketch }
import ./solver { Solver }
import ./tree { Branch }

// The boxes in a frame that's too large to affect them.
pub fn sketch_of(drawn: [Rect], tolerance: Int) -> Sketch {
  nesting.nest(drawn, Rect(-5000, -5000, 10_000, 10_000), tolerance)
}

// The tree in one line, such as "row(0 1[2])" for a row of two boxes, with a third in the second.
pub fn shape(drawn: [Rect], tolerance: Int) -> Text {
  shape_of(building.build(sketch_of(drawn, tolerance)), 0)
}

fn shape_of(branches: [Branch], id: Int) -> Text {
  inside = branches[id].children.map(child => shape_of(branches, child)).join(" ")
  match branches[id].kind {
    :frame => inside
    :box(box) => if inside.is_empty() { "{box}" } else { "{box}[{inside}]" }
    :row => "row({inside})"
    :column => "column({inside})"
    :grid(columns) => "grid{columns}({inside})"
    :rigid => "rigid({inside})"
  }
}

// Tiles of 40 by 30 with gaps of 10, a row at a time, starting from the corner at x and y.
pub fn tiles(count: Int, columns: Int, x: Int = 0, y: Int = 0) -> List<Rect> {
  List.filled_by(count, i => Rect(x + 50 * (i % columns), y + 40 * (i / columns), 40, 30))
}

// Adds an edge that may go up to `slack` from where it was drawn.
pub fn add_near(edit solver: Solver, drawn: Int, slack: Int) -> Int {
  solver.add_edge(drawn, Span { start: drawn - slack, end: drawn + slack })
}
