// The guesses about where a part sits in its track: at its sides, or in its center.
import ../geometry { Sides }
import ../scaffold { Scaffold }
import ../solver { Measure }
import ../usual { UsualLengths }
import ./batches { batch_at, try_together }
import ./clues { Clues }
import ./gaps { equalize_gaps_and_twins }
import ./seats { Alignment, Seat, title_seats }

// Lines each part up with the sides of its track that it seems meant to touch. Returns the seats of
// the kept boxes that are to be centered instead.
pub fn align_flush(edit scaffold: Scaffold, clues: Clues) -> List<Seat> {
  claim scaffold.narrows(old scaffold)

  // This takes a second tidying, so it's only worked out if a kept box doesn't fill its track.
  var would_fill: List<Bool>? = none
  var to_center = List<Seat>()
  for at, seat in clues.seats {
    // Without this invariant, the proof is slow.
    invariant scaffold.narrows(old scaffold)

    align_ahead(edit scaffold, batch_at(clues.seats, at))
    if seat.alignment is :flush_both and scaffold.kept.has(seat.part) {
      if align(edit scaffold, seat, Sides { start: true, end: true }) { continue }
      if would_fill is none { would_fill = find_filling(clues) }

      if would_fill is some(fills) and fills[at] {
        is_at_side = prefers_side(scaffold, seat) and align_nearer(edit scaffold, seat)
        if not is_at_side { to_center.push(seat) }
        continue
      }
    }

    _ = align_sides(edit scaffold, seat)
  }

  to_center
}

fn align_ahead(edit scaffold: Scaffold, batch: [Seat]) {
  claim scaffold.narrows(old scaffold)

  var margins = List<Measure>()
  for seat in batch {
    for (margin, side) in [
      (seat.before, Alignment.flush_start),
      (seat.after, Alignment.flush_end),
    ] {
      if seat.alignment != side and seat.alignment is not :flush_both { continue }

      // A hopeless margin would be refused anyway, but a kept box may then be seated another way.
      if scaffold.solver.is_in_reach(margin) {
        margins.push(margin)
      } else if scaffold.kept.has(seat.part) {
        return
      }
    }
  }

  try_together(edit scaffold, margins)
}

// Lines a part up with the sides that it seems meant to touch, and returns whether it's on both.
fn align_sides(edit scaffold: Scaffold, seat: Seat) -> Bool {
  claim scaffold.narrows(old scaffold)

  is_at_start = seat.alignment is :flush_both | :flush_start
    and align(edit scaffold, seat, Sides { start: true })
  is_at_end =
    seat.alignment is :flush_both | :flush_end and align(edit scaffold, seat, Sides { end: true })
  is_at_start and is_at_end
}

fn align(edit scaffold: Scaffold, seat: Seat, sides: Sides) -> Bool {
  claim scaffold.narrows(old scaffold)

  scaffold.refusals.align(edit scaffold.solver, seat.before, seat.after, sides)
}

// Centers what seems meant to be centered, now that it has its size.
pub fn center_parts(edit scaffold: Scaffold, clues: Clues) {
  claim scaffold.narrows(old scaffold)

  for seat in clues.seats + title_seats(scaffold) {
    if seat.alignment is :centered { _ = center(edit scaffold, seat, seat.margin) }
  }
}

// An odd amount of room can't be split evenly, and then the spare unit goes after the part.
pub fn center(edit scaffold: Scaffold, seat: Seat, margin: Int) -> Bool {
  claim scaffold.narrows(old scaffold)

  if scaffold.solver.equalize([seat.before, seat.after], margin) { return true }
  scaffold.solver.equalize([seat.before, Measure { ..seat.after, extra: 1 }], margin)
}

// The rest is for a kept box that would have filled its track, and now can't.

// For each seat, whether tidying with no keeps lines its part up with both sides of its track. This
// has to make the same guesses as `make_guesses`, up to that point.
fn find_filling(clues: Clues) -> List<Bool> {
  var scaffold = clues.unkept()
  equalize_gaps_and_twins(edit scaffold, clues)
  List.filled_by(clues.seats.size, at => {
    align_ahead(edit scaffold, batch_at(clues.seats, at))
    align_sides(edit scaffold, clues.seats[at])
  })
}

// Whether a box's nearer side is no larger a move than the center of its track.
fn prefers_side(scaffold: Scaffold, seat: Seat) -> Bool {
  (before, after) = drawn_margins(scaffold, seat)
  to_center = before - (before + after).floor_div(2)
  min(before.abs(), after.abs()) <= to_center.abs()
}

fn align_nearer(edit scaffold: Scaffold, seat: Seat) -> Bool {
  claim scaffold.narrows(old scaffold)

  (before, after) = drawn_margins(scaffold, seat)
  (before.abs() <= after.abs() and align(edit scaffold, seat, Sides { start: true }))
    or (after.abs() <= before.abs() and align(edit scaffold, seat, Sides { end: true }))
}

// Centers a kept box, in a track of the usual length if it can, or else tries the nearer side.
pub fn center_kept(edit scaffold: Scaffold, seat: Seat, usual: UsualLengths) {
  claim scaffold.narrows(old scaffold)

  room = usual.snap(seat.track.size()) - scaffold.parts[seat.part].ends.drawn.size()
  (margin, extra) = (room.floor_div(2), room.floor_mod(2))
  if scaffold.solver.fix_all([seat.before, Measure { ..seat.after, extra }], margin) { return }
  if not center(edit scaffold, seat, margin) { _ = align_nearer(edit scaffold, seat) }
}

// These are to the track's outermost edges, where the solver's are to its typical ones.
fn drawn_margins(scaffold: Scaffold, seat: Seat) -> (Int, Int) {
  (own, track) = (scaffold.parts[seat.part].ends.drawn, seat.track)
  (own.start - track.start, track.end - own.end)
}
