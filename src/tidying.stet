// Guesses what the sketch was meant to be, and asks the solver for each guess in turn. One that
// would move an edge too far is dropped, so the guesses that matter most come first.
import ./geometry { Span, median }
import ./scaffold { Scaffold }

// Returns where each branch ends up.
pub fn tidy(take scaffold: Scaffold) -> List<Span> {
  equalize_gaps(edit scaffold)
  scaffold.finish()
}

// A group was cut only where the gaps were alike, so all of its gaps are meant to be equal.
fn equalize_gaps(edit scaffold: Scaffold) {
  for part in scaffold.parts {
    gaps = part.gaps()
    if gaps.size < 2 { continue }
    _ = scaffold.solver.equalize(gaps, median(gaps.map(gap => scaffold.solver.drawn_length(gap))))
  }
}
