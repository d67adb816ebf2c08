// Finds what runs past the frame's edge on one axis, and what goes with it.
import ./geometry { Axis, Span }
import ./tree { Branch }

// How much of a branch overhangs, or goes with a box that does.
pub type Overhang =
  // It's inside the frame, and a refit keeps it there.
  | clear
  // It's a group that crosses the edge, but some of its boxes have to stay inside.
  | partial
  // Any of its boxes may cross the edge in a refit.
  | whole

// Returns an answer for each branch. The first span is the frame's.
pub fn find(branches: [Branch], spans: [Span], axis: Axis) -> List<Overhang> {
  var overhangs = List.filled(branches.size, Overhang.clear)
  for id, branch in reverse branches {
    if spans[0].contains(spans[id]) { continue }
    overhangs[id] = if is_partial(branch, overhangs, axis) { :partial } else { :whole }
  }

  for id, branch in branches {
    if overhangs[id] is not :whole { continue }
    for child in branch.children { overhangs[child] = :whole }
  }

  overhangs
}

// An overhanging box takes along all that's in the tracks before and after its own. So only a box
// that shares its track can be left, and only if no other track crosses the edge.
fn is_partial(branch: Branch, overhangs: [Overhang], axis: Axis) -> Bool {
  if branch.kind is :box(_) | :rigid { return false }

  crossing = branch.tracks(axis).filter(track => track.any(id => overhangs[id] is not :clear))
  crossing is [track] and track.any(id => overhangs[id] is not :whole)
}
