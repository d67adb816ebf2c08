// Finds what's drawn at the frame's edge in a track that runs past it, as a sidebar is beside a
// feed. Lining it up with its track wouldn't bring it to that edge.
import ./geometry { Span }
import ./scaffold { Scaffold }

// Returns those parts for one end of the axis, out of the groups and outermost boxes under `root`.
// `other` is the scaffold of the other axis.
pub fn beside_overhangs(scaffold: Scaffold, other: Scaffold, root: Int, is_end: Bool) -> List<Int> {
  (parts, tolerance) = (scaffold.parts[..], scaffold.tolerance)
  frame = parts[0].ends.drawn
  reach = Span { start: frame.start - tolerance, end: frame.end + tolerance }
  var to_search = Set.of([root]), at_edge = List<Int>(), overhangs = List<Span>()
  for id in root..parts.size {
    if not to_search.has(id) { continue }

    drawn = parts[id].ends.drawn
    past_edge = if is_end { drawn.end - frame.end } else { frame.start - drawn.start }
    if id != root and past_edge.abs() <= tolerance { at_edge.push(id) }
    if parts[id].kind is :row | :column | :grid(_) {
      for track in parts[id].tracks {
        if not reach.contains(track.ends.drawn) { to_search.extend(track.members) }
      }
    } else if past_edge > tolerance {
      overhangs.push(other.parts[id].ends.drawn)
    }
  }

  // One that's in line with an overhang, as a post is with the next, is only at the edge by chance.
  covered = merged(overhangs)
  at_edge.filter(id => {
    span = other.parts[id].ends.drawn
    middle = span.start + span.size() / 2
    next = covered.get(covered.partition_point(each => each.end <= middle)) else return true
    next.start > middle
  })
}

// What the spans cover, in order.
fn merged(spans: [Span]) -> List<Span> {
  var covered = List<Span>()
  for span in spans.sorted_by(each => each.start) {
    if covered.last() is some(last) and span.start <= last.end {
      covered[covered.size - 1] = last.hull(span)
    } else {
      covered.push(span)
    }
  }

  covered
}
