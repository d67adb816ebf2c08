// Finds the boxes that are parked beside the frame, such as a closed drawer, and sets them apart
// from the page.
import ./geometry { Rect }
import ./lists { Lists }
import ./nesting { Sketch, Zone }
import ./tree { Branch }

// The frame's left or right edge, extended up and down, and the zone that's past it. The floating
// boxes have their own two edges.
data Edge { x: Int, beyond: Zone }

// Returns the zone of each parked box, given the tree of a sketch in which none is parked yet.
pub fn find(sketch: Sketch, branches: [Branch]) -> Map<Int, Zone> {
  var parked = Map<Int, Zone>()
  sides = sketch.frame.along(:horizontal)
  for beyond in Zone.all.filter(zone => zone.area is not :page) {
    edge = Edge { x: if beyond.area is :left { sides.start } else { sides.end }, beyond }
    past = sketch.outermost.filter(box => edge.is_passed_by(sketch, box))
    if past.is_empty() or not edge.is_clear(sketch, branches) { continue }
    for box in nesting.with_contents(past, sketch.contents) { parked[box] = edge.beyond }
  }

  parked
}

// A box is on the side of an edge that its middle is on.
fn Edge.is_passed_by(self, sketch: Sketch, box: Int) -> Bool {
  (left, right) = @reach_of(sketch.drawn[box])
  @concerns(sketch.zones[box]) and if @beyond.area is :left { left > right } else { right > left }
}

fn Edge.concerns(self, zone: Zone) -> Bool { zone.floats == @beyond.floats }

// How far a box reaches to the left of the edge, and to the right.
fn Edge.reach_of(self, rect: Rect) -> (Int, Int) { (@x - rect.x, rect.x + rect.width - @x) }

fn Edge.is_clear(self, sketch: Sketch, branches: [Branch]) -> Bool {
  for box, rect in sketch.drawn {
    (left, right) = @reach_of(rect)
    if min(left, right) > sketch.tolerance and @concerns(sketch.zones[box]) { return false }
  }

  is_past = List.filled_by(sketch.drawn.size, box => @is_passed_by(sketch, box))
  for branch in branches {
    if branch.kind is not :rigid { continue }
    sides = branch.children.filter_map(child => {
      if branches[child].kind is :box(box) { is_past[box] } else { none }
    })

    if sides.has(true) and sides.has(false) { return false }
  }

  lists = Lists(sketch)
  for box, side in is_past {
    if lists.next_after(box).any(next => is_past[next] != side) { return false }
  }

  true
}
