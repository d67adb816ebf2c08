// Reads how each part seems meant to sit in its track, from the margins that it was drawn with.
import ../edges
import ../geometry { Span, are_alike }
import ../scaffold { Scaffold }
import ../solver { Measure }

// How a part seems meant to sit in its track.
pub type Alignment =
  | flush_both
  | flush_start
  | flush_end
  // It takes up most of the track, with the same margin on each side.
  | padded
  | centered
  | near_start
  | near_end

// A part's place in its track. `track` is as it was drawn, and `margin` is the drawn one that its
// alignment is about.
pub data Seat {
  part: Int,
  parent: Int,
  track: Span,
  before: Measure,
  after: Measure,
  alignment: Alignment,
  margin: Int,
}

// The seats from the outside in. The members of a rigid group have none, since they can't move.
pub fn seats_in(scaffold: Scaffold, other_axis: Scaffold) -> List<Seat> {
  var seats = List<Seat>()
  for id, parent in scaffold.parts {
    if parent.kind is :rigid { continue }

    // A small padding inside a box is more likely meant than a small step between neighbors.
    flush = if parent.kind is :frame | :box(_) {
      scaffold.tolerance
    } else {
      2 * scaffold.tolerance
    }

    for track in parent.tracks {
      for part in track.members {
        if parent.kind is :frame and not has_seat_in_frame(scaffold, part) { continue }

        before = track.margin_before(scaffold.parts[part])
        after = track.margin_after(scaffold.parts[part])
        (alignment, margin) = guess_alignment(
          scaffold.solver.drawn_length(before),
          scaffold.parts[part].ends.drawn.size(),
          scaffold.solver.drawn_length(after),
          flush,
          scaffold.tolerance,
        )

        seats.push(Seat {
          part,
          parent: id,
          track: track.ends.drawn,
          before,
          after,
          alignment,
          margin,
        })
      }
    }

    if parent.kind is :frame { seats.append(edge_seats(scaffold, other_axis)) }
  }

  seats
}

// What's at the frame's edge beside an overhang also has a seat in the frame, for that edge.
fn edge_seats(scaffold: Scaffold, other_axis: Scaffold) -> List<Seat> {
  track = scaffold.parts[0].tracks.first() else return []
  track.members.filter(root => has_seat_in_frame(scaffold, root)).flat_map(root => {
    [false, true].flat_map(is_end => {
      edges.beside_overhangs(scaffold, other_axis, root, is_end).map(part => Seat {
        part,
        parent: 0,
        track: track.ends.drawn,
        before: track.margin_before(scaffold.parts[part]),
        after: track.margin_after(scaffold.parts[part]),
        alignment: if is_end { :flush_end } else { :flush_start },
        margin: 0,
      })
    })
  })
}

// What's parked isn't lined up with the frame's sides, which could pull it into view.
fn has_seat_in_frame(scaffold: Scaffold, part: Int) -> Bool {
  scaffold.zones[part].area is :page or scaffold.axis is :vertical
}

// A title also has a seat in its parent, as if it had no siblings.
pub fn title_seats(scaffold: Scaffold) -> List<Seat> {
  scaffold.bars.map(bar => {
    (track, title) = (scaffold.parts[bar.parent].tracks[0], scaffold.parts[bar.title])
    (before, after) = (track.margin_before(title), track.margin_after(title))
    margin = scaffold.solver.drawn_lengths([before, after]).sum() / 2
    Seat {
      part: bar.title,
      parent: bar.parent,
      track: track.ends.drawn,
      before,
      after,
      alignment: :centered,
      margin,
    }
  })
}

// Margins of up to `flush` may be meant as none at all. Where a part could be either flush or
// centered, it's whichever takes the smaller move.
fn guess_alignment(
  before: Int,
  size: Int,
  after: Int,
  flush: Int,
  tolerance: Int,
) -> (Alignment, Int) {
  near = min(before, after)
  if max(before.abs(), after.abs()) <= flush { return (:flush_both, 0) }
  if are_alike(before, after, tolerance) and (before - after).abs() < 2 * near.abs() {
    return (if size >= 2 * (before + after) { :padded } else { :centered }, (before + after) / 2)
  }

  if before.abs() <= flush { return (:flush_start, 0) }
  if after.abs() <= flush { return (:flush_end, 0) }
  (if before <= after { :near_start } else { :near_end }, near)
}
