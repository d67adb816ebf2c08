// Guesses what the sketch was meant to be, and asks the solver for each guess in turn. One that
// would move an edge too far is dropped, so the guesses that matter most come first.
import ./geometry { Span }
import ./guesses/alignment { align_flush, center_parts }
import ./guesses/clues { Clues, gather }
import ./guesses/gaps { are_evened, equalize_gaps_and_twins, snap_spaces }
import ./guesses/sizes { equalize_tracks, snap_sizes }
import ./nesting { Sketch }
import ./scaffold { Scaffold }
import ./tree { Branch, is_cut_from }

// Returns where each branch ends up on each axis.
pub fn tidy(
  sketch: Sketch,
  branches: [Branch],
  take across: Scaffold,
  take down: Scaffold,
) -> (List<Span>, List<Span>) {
  proved require is_cut_from(branches, sketch)
  claim (old across).allows(result.0) and (old down).allows(result.1)
  claim are_evened(result.0, old across) and are_evened(result.1, old down)

  (clues_across, clues_down) = gather(sketch, branches, across, down)
  (tidy_axis(across, clues_across), tidy_axis(down, clues_down))
}

// If the guesses leave some twins unalike, they're made again, with the twins matched first.
fn tidy_axis(take scaffold: Scaffold, take clues: Clues) -> List<Span> {
  claim are_evened(result, old scaffold)

  // The sketch with no keeps decides first, so that keeps which it meets anyway change nothing.
  if not clues.twins.waiting.is_empty() and not scaffold.kept.is_empty() {
    spans = make_guesses(clues.unkept(), clues)
    _ = clues.twins.review(spans, scaffold)
  }

  if not clues.twins.waiting.is_empty() {
    spans = make_guesses(copy scaffold, clues)
    if not clues.twins.review(spans, scaffold) { return spans }
  }

  make_guesses(scaffold, clues)
}

// The guesses, in order. None can undo one that's before it.
fn make_guesses(take scaffold: Scaffold, clues: Clues) -> List<Span> {
  claim are_evened(result, old scaffold)

  equalize_gaps_and_twins(edit scaffold, clues)
  to_center = align_flush(edit scaffold, clues)
  equalize_tracks(edit scaffold, clues, to_center)
  snap_sizes(edit scaffold, clues)
  center_parts(edit scaffold, clues)
  snap_spaces(edit scaffold, clues)
  scaffold.finish()
}
