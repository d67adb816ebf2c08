// The guesses about the sizes of tracks and boxes.
import ../geometry { are_all_alike }
import ../scaffold { Scaffold }
import ../solver { Measure }
import ./alignment { center, center_kept }
import ./batches { batch_at, try_together }
import ./clues { Clues, Habits }
import ./lengths { Alike, best_length, equalize, equalize_ahead, snap }
import ./seats { Seat }

// Gives one size to the tracks of each group that are about the same size. Centering a box settles
// its track's length, so the kept ones in `to_center` wait for their group's turn.
pub fn equalize_tracks(edit scaffold: Scaffold, clues: Clues, to_center: [Seat]) {
  claim scaffold.narrows(old scaffold)

  waiting = to_center.group_by(seat => seat.parent)
  groups = List.filled_by(scaffold.parts.size, id => alike_tracks(scaffold, id, clues.sizes))
  for id, sets in groups {
    // A batch would size later groups before an earlier one's kept box is centered, and so could
    // change the answer.
    if to_center.is_empty() {
      equalize_ahead(edit scaffold, batch_at(groups, id).flatten())
    }

    for set in sets { _ = equalize(edit scaffold, set.measures, set.length) }

    usual = clues.sizes.in_zone(scaffold.zones[id])
    for seat in waiting.get(id) else [] { center_kept(edit scaffold, seat, usual) }
  }
}

fn alike_tracks(scaffold: Scaffold, id: Int, habits: Habits) -> List<Alike> {
  usual = habits.in_zone(scaffold.zones[id])
  sizes = scaffold.parts[id].tracks.map(track => track.ends.size())
  if sizes.size < 2 { return [] }

  sets = if are_all_alike(scaffold.solver.drawn_lengths(sizes), scaffold.tolerance) {
    [sizes]
  } else {
    sizes.group_by(size => usual.snap(scaffold.solver.drawn_length(size))).values()
  }

  sets.map(measures => Alike { measures, length: best_length(scaffold, measures, usual) })
}

// Brings the boxes to their usual sizes, from the outside in. What fills its track takes its size
// from the padding instead.
pub fn snap_sizes(edit scaffold: Scaffold, clues: Clues) {
  claim scaffold.narrows(old scaffold)

  for at, seat in clues.seats {
    snap_ahead(edit scaffold, batch_at(clues.seats, at), clues.sizes)
    zone = scaffold.zones[seat.part]
    if seat.alignment is :padded {
      _ = center(edit scaffold, seat, clues.spaces.in_zone(zone).snap(seat.margin))
    }

    part = scaffold.parts[seat.part]
    if part.kind is :box(_) {
      snap(edit scaffold, part.ends.size(), clues.sizes.in_zone(zone))
    }
  }
}

fn snap_ahead(edit scaffold: Scaffold, batch: [Seat], sizes: Habits) {
  claim scaffold.narrows(old scaffold)

  // A padding outranks the sizes after it.
  if batch.any(seat => seat.alignment is :padded) { return }

  try_together(edit scaffold, batch.filter_map(seat => {
    part = scaffold.parts[seat.part]
    size = part.ends.size()
    if part.kind is not :box(_) or scaffold.solver.ties.are_tied(size.from, size.to) { return none }
    usual = sizes.in_zone(scaffold.zones[seat.part])
    Measure { ..size, extra: usual.snap(scaffold.solver.drawn_length(size)) }
  }))
}
