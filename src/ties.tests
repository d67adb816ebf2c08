type Edge = Int where 0 <= it < 8

// Here an edge has as much room as its number.
test "a bundle knows its tightest edge" (pairs: List<(Edge, Edge)>) {
  var ties = Ties()
  edges = List.filled_by(8, edge => edge)
  for _ in edges { ties.add_edge() }
  for (a, b) in pairs {
    if ties.tightest(a) <= ties.tightest(b) { ties.join(a, b) } else { ties.join(b, a) }
  }

  for edge in edges {
    expect ties.tightest(edge) == edges.find_where(other => ties.are_tied(edge, other))
  }
}
