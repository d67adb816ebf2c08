// Guesses what the sketch was meant to be, and asks the solver for each guess in turn. One that
// would move an edge too far is dropped, so the guesses that matter most come first.
import ./geometry { Sides, Span, are_all_alike, middle }
import ./guesses/clues { Clues, Habits, gather }
import ./guesses/seats { Alignment, Seat, title_seats }
import ./nesting { Sketch }
import ./scaffold { Ends, Part, Scaffold, are_placed_by }
import ./solver { Arrangement, Measure }
import ./tree { Branch, is_cut_from }
import ./twins
import ./usual { UsualLengths }

// Returns where each branch ends up on each axis.
pub fn tidy(
  sketch: Sketch,
  branches: [Branch],
  take across: Scaffold,
  take down: Scaffold,
) -> (List<Span>, List<Span>) {
  proved require is_cut_from(branches, sketch)
  claim (old across).allows(result.0) and (old down).allows(result.1)
  claim are_evened(result.0, old across) and are_evened(result.1, old down)

  (clues_across, clues_down) = gather(sketch, branches, across, down)
  (tidy_axis(across, clues_across), tidy_axis(down, clues_down))
}

// Whether each group's gaps are equal, unless the scaffold doesn't allow that without changing the
// gaps of a group before it.
pub spec fn are_evened(spans: [Span], scaffold: Scaffold) -> Bool {
  any way: Arrangement {
    scaffold.solver.allows(way)
      and are_placed_by(scaffold.parts, way, spans)
      and is_evened(way, scaffold, scaffold.parts.size)
  }
}

spec fn is_evened(way: Arrangement, scaffold: Scaffold, count: Int) -> Bool {
  every id, part in scaffold.parts {
    id >= count or has_equal_gaps(part, way) or every other: Arrangement {
      if scaffold.solver.allows(other) and have_same_gaps(way, other, scaffold.parts, id) {
        not has_equal_gaps(part, other)
      }
    }
  }
}

spec fn has_equal_gaps(part: Part, way: Arrangement) -> Bool {
  every at in 1..part.tracks.size { part.gap(at, way) == part.gap(1, way) }
}

// Whether two arrangements agree on the gaps of the first few parts, where there are several.
spec fn have_same_gaps(way: Arrangement, other: Arrangement, parts: [Part], count: Int) -> Bool {
  every id, part in parts {
    id >= count
      or part.tracks.size <= 2
      or every at in 1..part.tracks.size { part.gap(at, other) == part.gap(at, way) }
  }
}

// If the guesses leave some twins unalike, they're made again, with the twins matched first.
fn tidy_axis(take scaffold: Scaffold, take clues: Clues) -> List<Span> {
  claim are_evened(result, old scaffold)

  // The sketch with no keeps decides first, so that keeps which it meets anyway change nothing.
  if not clues.twins.waiting.is_empty() and not scaffold.kept.is_empty() {
    spans = make_guesses(clues.unkept(), clues)
    _ = clues.twins.review(spans, scaffold)
  }

  if not clues.twins.waiting.is_empty() {
    spans = make_guesses(copy scaffold, clues)
    if not clues.twins.review(spans, scaffold) { return spans }
  }

  make_guesses(scaffold, clues)
}

// The guesses, in order. None can undo one that's before it.
fn make_guesses(take scaffold: Scaffold, clues: Clues) -> List<Span> {
  claim are_evened(result, old scaffold)

  equalize_gaps_and_twins(edit scaffold, clues)
  to_center = align_flush(edit scaffold, clues)
  equalize_tracks(edit scaffold, clues, to_center)
  snap_sizes(edit scaffold, clues)
  center_parts(edit scaffold, clues)
  snap_spaces(edit scaffold, clues)
  scaffold.finish()
}

// Brings the boxes to their usual sizes, from the outside in. What fills its track takes its size
// from the padding instead.
fn snap_sizes(edit scaffold: Scaffold, clues: Clues) {
  claim scaffold.narrows(old scaffold)

  for at, seat in clues.seats {
    invariant scaffold.narrows(old scaffold)

    snap_ahead(edit scaffold, batch_at(clues.seats, at), clues.sizes)
    zone = scaffold.zones[seat.part]
    if seat.alignment is :padded {
      _ = center(edit scaffold, seat, clues.spaces.in_zone(zone).snap(seat.margin))
    }

    part = scaffold.parts[seat.part]
    if part.kind is :box(_) {
      snap(edit scaffold, part.ends.size(), clues.sizes.in_zone(zone))
    }
  }
}

// Centers what seems meant to be centered, now that it has its size.
fn center_parts(edit scaffold: Scaffold, clues: Clues) {
  claim scaffold.narrows(old scaffold)

  for seat in clues.seats + title_seats(scaffold) {
    if seat.alignment is :centered { _ = center(edit scaffold, seat, seat.margin) }
  }
}

// Equal gaps outrank twins, but needn't have their usual width. So the twins are tried first, and
// if any gaps are then uneven, it starts again with the gaps, at the widths that suited the twins.
fn equalize_gaps_and_twins(edit scaffold: Scaffold, clues: Clues) {
  claim scaffold.narrows(old scaffold)

  claim every way: Arrangement {
    if scaffold.solver.allows(way) { is_evened(way, old scaffold, scaffold.parts.size) }
  }

  matches = clues.twins.matches
  var widths = Map<Int, Int>()
  if not matches.is_empty() and scaffold.parts.any(part => part.tracks.size > 2) {
    // A gap that was drawn equal suits the twins in its zone. Other zones mustn't be affected.
    zones = Set.of(matches.map(family => scaffold.zones[family.lines[0][0]]))
    var as_drawn = even_gaps(scaffold, ends => ends.drawn)
    as_drawn.retain((id, _) => zones.has(scaffold.zones[id]))

    var matched = copy scaffold
    twins.match_all(edit matched, matches)
    if equalize_gaps(edit matched, clues.spaces, as_drawn, in_batches: true) {
      scaffold = matched
      return
    }

    positions = matched.solver.positions[..]
    widths =
      even_gaps(matched, ends => Span { start: positions[ends.start], end: positions[ends.end] })
  }

  _ = equalize_gaps(edit scaffold, clues.spaces, widths, in_batches: false)
  twins.match_all(edit scaffold, matches)
}

// The gap of each group that has several, if they're equal with its tracks at these spans.
fn even_gaps(scaffold: Scaffold, span_of: fn(Ends) -> Span) -> Map<Int, Int> {
  var widths = Map<Int, Int>()
  for id, part in scaffold.parts {
    if part.tracks.size <= 2 { continue }
    spans = part.tracks.map(track => span_of(track.ends))
    gaps = List.filled_by(spans.size - 1, at => spans[at + 1].start - spans[at].end)
    if are_all_alike(gaps, 0) { widths[id] = gaps[0] }
  }

  widths
}

// A group was cut only where the gaps were alike, so all of its gaps are meant to be equal.
// `widths` has the gap to aim for, where that isn't the usual one. Batches only pay once twins have
// tied the groups together. Returns whether every group's gaps are equal.
fn equalize_gaps(
  edit scaffold: Scaffold,
  spaces: Habits,
  widths: Map<Int, Int>,
  in_batches: Bool,
) -> Bool {
  claim scaffold.narrows(old scaffold)
  claim every way: Arrangement {
    if result and scaffold.solver.allows(way) {
      every part in scaffold.parts { has_equal_gaps(part, way) }
    }
  }

  claim every way: Arrangement {
    if not in_batches and scaffold.solver.allows(way) {
      is_evened(way, old scaffold, scaffold.parts.size)
    }
  }

  sets = List.filled_by(scaffold.parts.size, id => {
    measures = scaffold.parts[id].gaps()
    usual = spaces.in_zone(scaffold.zones[id])
    Alike { measures, length: widths.get(id) else best_length(scaffold, measures, usual) }
  })

  var are_all_even = true
  for id, set in sets {
    invariant every way: Arrangement {
      if not in_batches and scaffold.solver.allows(way) { is_evened(way, old scaffold, id) }
    }

    invariant every way: Arrangement {
      every other: Arrangement {
        if not in_batches
            and scaffold.solver.allows(way)
            and (old scaffold).solver.allows(other)
            and have_same_gaps(way, other, scaffold.parts, id) {
          scaffold.solver.allows(other)
        }
      }
    }

    prove every way: Arrangement {
      way.evens(set.measures) == has_equal_gaps(scaffold.parts[id], way)
    }

    if in_batches { equalize_ahead(edit scaffold, batch_at(sets, id)) }
    if not equalize(edit scaffold, set.measures, set.length) { are_all_even = false }
  }

  are_all_even
}

// Lines each part up with the sides of its track that it seems meant to touch. Returns the seats of
// the kept boxes that are to be centered instead.
fn align_flush(edit scaffold: Scaffold, clues: Clues) -> List<Seat> {
  claim scaffold.narrows(old scaffold)

  // This takes a second tidying, so it's only worked out if a kept box doesn't fill its track.
  var would_fill: List<Bool>? = none
  var to_center = List<Seat>()
  for at, seat in clues.seats {
    // Without this invariant, the proof is slow.
    invariant scaffold.narrows(old scaffold)

    align_ahead(edit scaffold, batch_at(clues.seats, at))
    if seat.alignment is :flush_both and scaffold.kept.has(seat.part) {
      if align(edit scaffold, seat, Sides { start: true, end: true }) { continue }
      if would_fill is none { would_fill = find_filling(clues) }

      if would_fill is some(fills) and fills[at] {
        is_at_side = prefers_side(scaffold, seat) and align_nearer(edit scaffold, seat)
        if not is_at_side { to_center.push(seat) }
        continue
      }
    }

    _ = align_sides(edit scaffold, seat)
  }

  to_center
}

// For each seat, whether tidying with no keeps lines its part up with both sides of its track. This
// has to make the same guesses as `make_guesses`, up to that point.
fn find_filling(clues: Clues) -> List<Bool> {
  var scaffold = clues.unkept()
  equalize_gaps_and_twins(edit scaffold, clues)
  List.filled_by(clues.seats.size, at => {
    align_ahead(edit scaffold, batch_at(clues.seats, at))
    align_sides(edit scaffold, clues.seats[at])
  })
}

const batch_size = 256

// If each of a track's members is a little further along, a guess about each moves all the earlier
// ones. So a batch of guesses is first tried together, which changes no answer, and moves them
// once. This returns the batch that starts at an item, if one does.
fn batch_at<T>(items: [T], at: Int) -> [T] {
  items[at..].first_items(if at % batch_size == 0 { batch_size } else { 0 })
}

fn try_together(edit scaffold: Scaffold, take measures: List<Measure>) {
  claim scaffold.narrows(old scaffold)

  // In this order, the solver makes the largest move first.
  measures.sort_by_int(measure => scaffold.solver.length_now(measure))
  _ = scaffold.solver.fix_all(measures, 0)
}

fn equalize_ahead(edit scaffold: Scaffold, batch: [Alike]) {
  claim scaffold.narrows(old scaffold)

  try_together(edit scaffold, batch.filter(set => set.measures.size > 1).flat_map(set => {
    // If one of the lengths is settled, the rest can have no other.
    settled = set.measures.first_where(each => scaffold.solver.ties.are_tied(each.from, each.to))
    extra = if settled is some(measure) { scaffold.solver.length_now(measure) } else { set.length }
    set.measures.map(measure => Measure { ..measure, extra })
  }))
}

fn snap_ahead(edit scaffold: Scaffold, batch: [Seat], sizes: Habits) {
  claim scaffold.narrows(old scaffold)

  // A padding outranks the sizes after it.
  if batch.any(seat => seat.alignment is :padded) { return }

  try_together(edit scaffold, batch.filter_map(seat => {
    part = scaffold.parts[seat.part]
    size = part.ends.size()
    if part.kind is not :box(_) or scaffold.solver.ties.are_tied(size.from, size.to) { return none }
    usual = sizes.in_zone(scaffold.zones[seat.part])
    Measure { ..size, extra: usual.snap(scaffold.solver.drawn_length(size)) }
  }))
}

fn align_ahead(edit scaffold: Scaffold, batch: [Seat]) {
  claim scaffold.narrows(old scaffold)

  var margins = List<Measure>()
  for seat in batch {
    for (margin, side) in [
      (seat.before, Alignment.flush_start),
      (seat.after, Alignment.flush_end),
    ] {
      if seat.alignment != side and seat.alignment is not :flush_both { continue }

      // A hopeless margin would be refused anyway, but a kept box may then be seated another way.
      if scaffold.solver.is_in_reach(margin) {
        margins.push(margin)
      } else if scaffold.kept.has(seat.part) {
        return
      }
    }
  }

  try_together(edit scaffold, margins)
}

fn align(edit scaffold: Scaffold, seat: Seat, sides: Sides) -> Bool {
  claim scaffold.narrows(old scaffold)

  scaffold.refusals.align(edit scaffold.solver, seat.before, seat.after, sides)
}

// Lines a part up with the sides that it seems meant to touch, and returns whether it's on both.
fn align_sides(edit scaffold: Scaffold, seat: Seat) -> Bool {
  claim scaffold.narrows(old scaffold)

  is_at_start = seat.alignment is :flush_both | :flush_start
    and align(edit scaffold, seat, Sides { start: true })
  is_at_end =
    seat.alignment is :flush_both | :flush_end and align(edit scaffold, seat, Sides { end: true })
  is_at_start and is_at_end
}

// Whether a box's nearer side is no larger a move than the center of its track.
fn prefers_side(scaffold: Scaffold, seat: Seat) -> Bool {
  (before, after) = drawn_margins(scaffold, seat)
  to_center = before - (before + after).floor_div(2)
  min(before.abs(), after.abs()) <= to_center.abs()
}

fn align_nearer(edit scaffold: Scaffold, seat: Seat) -> Bool {
  claim scaffold.narrows(old scaffold)

  (before, after) = drawn_margins(scaffold, seat)
  (before.abs() <= after.abs() and align(edit scaffold, seat, Sides { start: true }))
    or (after.abs() <= before.abs() and align(edit scaffold, seat, Sides { end: true }))
}

// Centers a kept box, in a track of the usual length if it can, or else tries the nearer side.
fn center_kept(edit scaffold: Scaffold, seat: Seat, usual: UsualLengths) {
  claim scaffold.narrows(old scaffold)

  room = usual.snap(seat.track.size()) - scaffold.parts[seat.part].ends.drawn.size()
  (margin, extra) = (room.floor_div(2), room.floor_mod(2))
  if scaffold.solver.fix_all([seat.before, Measure { ..seat.after, extra }], margin) { return }
  if not center(edit scaffold, seat, margin) { _ = align_nearer(edit scaffold, seat) }
}

// These are to the track's outermost edges, where the solver's are to its typical ones.
fn drawn_margins(scaffold: Scaffold, seat: Seat) -> (Int, Int) {
  (own, track) = (scaffold.parts[seat.part].ends.drawn, seat.track)
  (own.start - track.start, track.end - own.end)
}

// Gives one size to the tracks of each group that are about the same size. Centering a box settles
// its track's length, so the kept ones in `to_center` wait for their group's turn.
fn equalize_tracks(edit scaffold: Scaffold, clues: Clues, to_center: [Seat]) {
  claim scaffold.narrows(old scaffold)

  waiting = to_center.group_by(seat => seat.parent)
  groups = List.filled_by(scaffold.parts.size, id => alike_tracks(scaffold, id, clues.sizes))
  for id, sets in groups {
    // A batch would size later groups before an earlier one's kept box is centered, and so could
    // change the answer.
    if to_center.is_empty() {
      equalize_ahead(edit scaffold, batch_at(groups, id).flatten())
    }

    for set in sets { _ = equalize(edit scaffold, set.measures, set.length) }

    usual = clues.sizes.in_zone(scaffold.zones[id])
    for seat in waiting.get(id) else [] { center_kept(edit scaffold, seat, usual) }
  }
}

// Measures that seem meant to be equal, and the length that would suit them best.
data Alike { measures: List<Measure>, length: Int }

fn alike_tracks(scaffold: Scaffold, id: Int, habits: Habits) -> List<Alike> {
  usual = habits.in_zone(scaffold.zones[id])
  sizes = scaffold.parts[id].tracks.map(track => track.ends.size())
  if sizes.size < 2 { return [] }

  sets = if are_all_alike(scaffold.solver.drawn_lengths(sizes), scaffold.tolerance) {
    [sizes]
  } else {
    sizes.group_by(size => usual.snap(scaffold.solver.drawn_length(size))).values()
  }

  sets.map(measures => Alike { measures, length: best_length(scaffold, measures, usual) })
}

// What's usual elsewhere only counts if it's in the range of these measures, and the differences
// don't add up to much. Otherwise it would use up the tolerance that the next guesses need.
fn best_length(scaffold: Scaffold, measures: [Measure], usual: UsualLengths) -> Int {
  if measures.is_empty() { return 0 }

  drawn = scaffold.solver.drawn_lengths(measures)
  own = middle(drawn)
  common = usual.snap(own)
  is_in_range = drawn.any(length => length <= common) and drawn.any(length => length >= common)
  is_near = (common - own).abs() <= scaffold.tolerance / measures.size
  if is_in_range and is_near { common } else { own }
}

fn equalize(edit scaffold: Scaffold, measures: [Measure], preferred: Int) -> Bool {
  claim every way: Arrangement {
    if result and scaffold.solver.allows(way) { way.evens(measures) }
  }

  claim scaffold.narrows(old scaffold)
  claim scaffold.solver.only_settles(
    if measures.size < 2 { [] } else { measures },
    (old scaffold).solver,
  )
  claim every way: Arrangement {
    if scaffold.solver.allows(way) and not way.evens(measures) {
      every other: Arrangement {
        if (old scaffold).solver.allows(other) { not other.evens(measures) }
      }
    }
  }

  measures.size < 2 or scaffold.solver.equalize(measures, preferred)
}

// An odd amount of room can't be split evenly, and then the spare unit goes after the part.
fn center(edit scaffold: Scaffold, seat: Seat, margin: Int) -> Bool {
  claim scaffold.narrows(old scaffold)

  if scaffold.solver.equalize([seat.before, seat.after], margin) { return true }
  scaffold.solver.equalize([seat.before, Measure { ..seat.after, extra: 1 }], margin)
}

// Brings the gaps and margins that are still free to their usual lengths.
fn snap_spaces(edit scaffold: Scaffold, clues: Clues) {
  claim scaffold.narrows(old scaffold)

  for id in 0..scaffold.parts.size {
    usual = clues.spaces.in_zone(scaffold.zones[id])
    for gap in scaffold.parts[id].gaps() { snap(edit scaffold, gap, usual) }
  }

  for seat in clues.seats {
    usual = clues.spaces.in_zone(scaffold.zones[seat.part])
    if seat.alignment is :near_start { snap(edit scaffold, seat.before, usual) }
    if seat.alignment is :near_end { snap(edit scaffold, seat.after, usual) }
  }
}

fn snap(edit scaffold: Scaffold, measure: Measure, usual: UsualLengths) {
  claim scaffold.narrows(old scaffold)

  scaffold.solver.settle(measure, usual.snap(scaffold.solver.drawn_length(measure)))
}
