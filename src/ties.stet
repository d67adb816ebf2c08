// Keeps track of the solver's edges whose distances from each other are settled. Each is in a
// bundle, which moves as one.

pub type Ties {
  // The bundle that each edge is in. A bundle has the number of one of its edges.
  pub readonly bundle_of: List<Int>,
  // Each bundle's edges, with the tightest first. One that has been joined to another is empty.
  bundles: List<List<Int>>,
}
  claim @bundles.size == @bundle_of.size
  claim every edge, bundle in @bundle_of {
    0 <= bundle < @bundles.size and @bundles[bundle].has(edge)
  }
  claim every bundle, edges in @bundles {
    every edge in edges { @bundle_of.get(edge) == bundle }
  }

pub fn Ties.new() -> Ties { Ties { bundle_of: [], bundles: [] } }

pub fn Ties.are_tied(self, a: Int, b: Int) -> Bool { @bundle_of[a] == @bundle_of[b] }

// The edge in this one's bundle that has the least room to move up.
pub fn Ties.tightest(self, edge: Int) -> Int {
  claim @bundle_of.get(result) == @bundle_of[edge]

  @bundles[@bundle_of[edge]][0]
}

// Adds the next edge, in a bundle of its own.
pub fn Ties.add_edge(edit self) {
  claim @bundle_of == old @bundle_of + [old @bundle_of.size]

  edge = @bundle_of.size
  @bundle_of.push(edge)
  @bundles.push([edge])
}

// Joins the bundles of two edges, of which the first's has no more room than the second's.
pub fn Ties.join(edit self, tighter: Int, roomier: Int) {
  spec was = old @bundle_of
  claim @bundle_of.size == was.size
  claim @bundle_of[tighter] == was[tighter] or @bundle_of[tighter] == was[roomier]
  claim every edge, bundle in was {
    @bundle_of[edge]
      == if bundle == was[tighter] or bundle == was[roomier] { @bundle_of[tighter] } else { bundle }
  }

  (first, second) = (@bundle_of[tighter], @bundle_of[roomier])
  if first == second { return }

  // The smaller bundle is the one that's moved, so that no edge is moved often.
  (kept, emptied) = if @bundles[first].size >= @bundles[second].size {
    (first, second)
  } else {
    (second, first)
  }

  moved = replace(edit @bundles[emptied], [])
  for at, edge in moved {
    invariant every each, bundle in @bundle_of {
      bundle == if moved[..at].has(each) { kept } else { was[each] }
    }

    @bundle_of[edge] = kept
  }

  edit edges = @bundles[kept]
  edges.extend(moved)
  if emptied == first { edges.swap(0, edges.size - moved.size) }
}
