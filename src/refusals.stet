// Remembers how short each track has refused to be, and how late it has refused to start. The
// solver may visit all of a track's members to find that out, and thousands of them may ask.
import ./geometry { Sides }
import ./solver { Measure, Solver, origin }

// The second edge of each pair has to be more than this far past the first.
pub type Refusals { too_close: Map<(Int, Int), Int> }

pub fn Refusals.new() -> Refusals { Refusals { too_close: Map() } }

// Makes a member's margins 0 on these sides of its track, or returns false if the solver refuses,
// or would.
pub fn Refusals.align(
  edit self,
  edit solver: Solver,
  before: Measure,
  after: Measure,
  sides: Sides,
) -> Bool {
  require sides.any()
  claim solver.narrows(old solver)

  squeeze = squeeze_of(solver, before, after, sides)
  if squeeze is some((edges, distance))
      and @too_close.get(edges) is some(known)
      and distance <= known {
    return false
  }

  margins = [before, after]
  if solver.fix_all(margins[Int(not sides.start)..1 + Int(sides.end)], 0) { return true }

  // The member's own rules may be at fault, as when it's tied to a twin.
  if squeeze is some((edges, distance)) and not solver.can_keep_apart(edges.1, edges.0, -distance) {
    @too_close[edges] = distance
  }

  false
}

// Two edges that would have to come closer, and how close, if nothing else could be refused.
fn squeeze_of(solver: Solver, before: Measure, after: Measure, sides: Sides) -> ((Int, Int), Int)? {
  start = if sides.start { before.to } else { before.from }
  end = if sides.end { after.from } else { after.to }
  (other, distance) = if solver.ties.are_tied(start, end) {
    (after.to, solver.positions[end] - solver.positions[start])
  } else if not sides.end and not solver.ties.are_tied(after.from, after.to) {
    (origin, -solver.positions[start])
  } else {
    return none
  }

  closer = solver.positions[other] - solver.positions[before.from] - distance
  if closer <= 0 { return none }

  // A bundle is named for one of its edges, so tracks that are tied together share their refusals.
  (from, to) = (solver.ties.bundle_of[before.from], solver.ties.bundle_of[other])
  ((from, to), solver.positions[to] - solver.positions[from] - closer)
}
