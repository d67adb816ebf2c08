// Finds what runs past the frame's edge on one axis, and what goes with it.
import ./geometry { Axis, Span }
import ./tree { Branch, is_tree, is_true_of, track_index }

// How much of a branch overhangs, or goes with a box that does.
pub type Overhang =
  // It's inside the frame, and a refit keeps it there.
  | clear
  // It's a group that crosses the edge, but some of its boxes have to stay inside.
  | partial
  // Any of its boxes may cross the edge in a refit.
  | whole

// Whether every box in a branch overhangs, or goes with one in it that does. The first span is the
// frame's.
pub spec fn takes_all(branches: [Branch], spans: [Span], axis: Axis, id: Int) -> Bool {
  decreases branches.size - id

  branches.get(id) is some(branch)
    and crosses(spans, id)
    and (branch.kind is :box(_) | :rigid or every at, child in branch.children {
      (id < child < branches.size and takes_all(branches, spans, axis, child))
        or any other_at, other in branch.children {
          crosses(spans, other)
            and track_index(branch.kind, axis, other_at) != track_index(branch.kind, axis, at)
        }
    })
}

pub spec fn crosses(spans: [Span], id: Int) -> Bool {
  spans.get(id) is some(span) and not spans[0].contains(span)
}

// Whether it's a group whose children cross the edge in no more than one of its tracks.
pub spec fn crosses_in_one_track(branch: Branch, spans: [Span], axis: Axis) -> Bool {
  branch.kind is :row | :column | :grid(_) and every a, first in branch.children {
    every b, second in branch.children {
      if crosses(spans, first) and crosses(spans, second) {
        track_index(branch.kind, axis, a) == track_index(branch.kind, axis, b)
      }
    }
  }
}

// Whether this is right for a branch, if it isn't taken along by its parent.
pub spec fn is_own_overhang(
  overhang: Overhang,
  branches: [Branch],
  spans: [Span],
  axis: Axis,
  id: Int,
) -> Bool {
  match overhang {
    :clear => not crosses(spans, id)
    :partial => crosses(spans, id)
      and branches.get(id) is some(branch)
      and crosses_in_one_track(branch, spans, axis)
    :whole => takes_all(branches, spans, axis, id)
  }
}

pub spec fn are_overhangs(
  overhangs: [Overhang],
  branches: [Branch],
  spans: [Span],
  axis: Axis,
) -> Bool {
  overhangs.size == branches.size and overhangs.first() == :clear and every id, branch in branches {
    every child in branch.children {
      overhangs.get(child) is some(overhang)
        and if overhangs[id] is :whole {
          overhang is :whole
        } else {
          is_own_overhang(overhang, branches, spans, axis, child)
        }
    }
  }
}

// Returns an answer for each branch. The first span is the frame's.
pub fn find(branches: [Branch], spans: [Span], axis: Axis) -> List<Overhang> {
  proved require is_tree(branches), is_true_of(branches, spans, axis)
  claim are_overhangs(result, branches, spans, axis)

  var overhangs = List.filled(branches.size, Overhang.clear)
  for id, branch in reverse branches {
    invariant overhangs.size == branches.size, every undone in 0..id { overhangs[undone] is :clear }
    invariant every done in id..branches.size {
      is_own_overhang(overhangs[done], branches, spans, axis, done)
    }

    if spans[0].contains(spans[id]) { continue }
    prove every child in branch.children { (overhangs[child] is :clear) != crosses(spans, child) }
    prove branch.kind is :box(_) or any child in branch.children { crosses(spans, child) }
    overhangs[id] = if is_partial(branch, overhangs, axis) { :partial } else { :whole }
  }

  spec own = overhangs
  for id, branch in branches {
    invariant overhangs.size == branches.size, overhangs[0] is :clear
    invariant every parent, each in branches {
      every child in each.children {
        overhangs[child]
          == if parent < id and overhangs[parent] is :whole { :whole } else { own[child] }
      }
    }

    if overhangs[id] is not :whole { continue }
    spec before = overhangs
    for at, child in branch.children {
      invariant every each, overhang in overhangs {
        overhang == if branch.children[..at].has(each) { :whole } else { before[each] }
      }

      overhangs[child] = :whole
    }
  }

  overhangs
}

// An overhanging box takes along all that's in the tracks before and after its own. So only a box
// that shares its track can be left, and only if no other track crosses the edge.
fn is_partial(branch: Branch, overhangs: [Overhang], axis: Axis) -> Bool {
  spec kind = branch.kind
  spec children = branch.children
  proved require every child in children { 0 <= child < overhangs.size }
  proved require if kind is :grid(columns) { columns > 0 }
  claim if result {
    kind is not :box(_) | :rigid and every a, first in children {
      every b, second in children {
        if overhangs[first] is not :clear and overhangs[second] is not :clear {
          track_index(kind, axis, a) == track_index(kind, axis, b)
        }
      }
    }
  }

  claim if not result
      and kind is not :box(_) | :rigid
      and any child in children { overhangs[child] is not :clear } {
    every at, child in children {
      overhangs[child] is :whole or any other_at, other in children {
        overhangs[other] is not :clear
          and track_index(kind, axis, other_at) != track_index(kind, axis, at)
      }
    }
  }

  if branch.kind is :box(_) | :rigid { return false }

  tracks = branch.tracks(axis)
  crossing = tracks.map(track => track.any(id => overhangs[id] is not :clear))
  first = crossing.find(true) else return false
  crossing.find_last_where(each => each) == first
    and tracks[first].any(id => overhangs[id] is not :whole)
}
