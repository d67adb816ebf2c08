// The guesses about gaps. Making them equal is the first of all, and snapping them is the last.
import ../geometry { Span, are_all_alike }
import ../scaffold { Ends, Part, Scaffold, are_placed_by }
import ../solver { Arrangement }
import ../twins
import ./batches { batch_at }
import ./clues { Clues, Habits }
import ./lengths { Alike, best_length, equalize, equalize_ahead, snap }

// Whether each group's gaps are equal, unless the scaffold doesn't allow that without changing the
// gaps of a group before it.
pub spec fn are_evened(spans: [Span], scaffold: Scaffold) -> Bool {
  any way: Arrangement {
    scaffold.solver.allows(way)
      and are_placed_by(scaffold.parts, way, spans)
      and is_evened(way, scaffold, scaffold.parts.size)
  }
}

spec fn is_evened(way: Arrangement, scaffold: Scaffold, count: Int) -> Bool {
  every id, part in scaffold.parts {
    id >= count or has_equal_gaps(part, way) or every other: Arrangement {
      if scaffold.solver.allows(other) and have_same_gaps(way, other, scaffold.parts, id) {
        not has_equal_gaps(part, other)
      }
    }
  }
}

spec fn has_equal_gaps(part: Part, way: Arrangement) -> Bool {
  every at in 1..part.tracks.size { part.gap(at, way) == part.gap(1, way) }
}

// Whether two arrangements agree on the gaps of the first few parts, where there are several.
spec fn have_same_gaps(way: Arrangement, other: Arrangement, parts: [Part], count: Int) -> Bool {
  every id, part in parts {
    id >= count
      or part.tracks.size <= 2
      or every at in 1..part.tracks.size { part.gap(at, other) == part.gap(at, way) }
  }
}

// Equal gaps outrank twins, but needn't have their usual width. So the twins are tried first, and
// if any gaps are then uneven, it starts again with the gaps, at the widths that suited the twins.
pub fn equalize_gaps_and_twins(edit scaffold: Scaffold, clues: Clues) {
  claim scaffold.narrows(old scaffold)

  claim every way: Arrangement {
    if scaffold.solver.allows(way) { is_evened(way, old scaffold, scaffold.parts.size) }
  }

  matches = clues.twins.matches
  var widths = Map<Int, Int>()
  if not matches.is_empty() and scaffold.parts.any(part => part.tracks.size > 2) {
    // A gap that was drawn equal suits the twins in its zone. Other zones mustn't be affected.
    zones = Set.of(matches.map(family => scaffold.zones[family.lines[0][0]]))
    var as_drawn = even_gaps(scaffold, ends => ends.drawn)
    as_drawn.retain((id, _) => zones.has(scaffold.zones[id]))

    var matched = copy scaffold
    twins.match_all(edit matched, matches)
    if equalize_gaps(edit matched, clues.spaces, as_drawn, in_batches: true) {
      scaffold = matched
      return
    }

    positions = matched.solver.positions[..]
    widths =
      even_gaps(matched, ends => Span { start: positions[ends.start], end: positions[ends.end] })
  }

  _ = equalize_gaps(edit scaffold, clues.spaces, widths, in_batches: false)
  twins.match_all(edit scaffold, matches)
}

// The gap of each group that has several, if they're equal with its tracks at these spans.
fn even_gaps(scaffold: Scaffold, span_of: fn(Ends) -> Span) -> Map<Int, Int> {
  var widths = Map<Int, Int>()
  for id, part in scaffold.parts {
    if part.tracks.size <= 2 { continue }
    spans = part.tracks.map(track => span_of(track.ends))
    gaps = List.filled_by(spans.size - 1, at => spans[at + 1].start - spans[at].end)
    if are_all_alike(gaps, 0) { widths[id] = gaps[0] }
  }

  widths
}

// A group was cut only where the gaps were alike, so all of its gaps are meant to be equal.
// `widths` has the gap to aim for, where that isn't the usual one. Batches only pay once twins have
// tied the groups together. Returns whether every group's gaps are equal.
fn equalize_gaps(
  edit scaffold: Scaffold,
  spaces: Habits,
  widths: Map<Int, Int>,
  in_batches: Bool,
) -> Bool {
  claim scaffold.narrows(old scaffold)
  claim every way: Arrangement {
    if result and scaffold.solver.allows(way) {
      every part in scaffold.parts { has_equal_gaps(part, way) }
    }
  }

  claim every way: Arrangement {
    if not in_batches and scaffold.solver.allows(way) {
      is_evened(way, old scaffold, scaffold.parts.size)
    }
  }

  sets = List.filled_by(scaffold.parts.size, id => {
    measures = scaffold.parts[id].gaps()
    usual = spaces.in_zone(scaffold.zones[id])
    Alike { measures, length: widths.get(id) else best_length(scaffold, measures, usual) }
  })

  var are_all_even = true
  for id, set in sets {
    invariant every way: Arrangement {
      if not in_batches and scaffold.solver.allows(way) { is_evened(way, old scaffold, id) }
    }

    invariant every way: Arrangement {
      every other: Arrangement {
        if not in_batches
            and scaffold.solver.allows(way)
            and (old scaffold).solver.allows(other)
            and have_same_gaps(way, other, scaffold.parts, id) {
          scaffold.solver.allows(other)
        }
      }
    }

    prove every way: Arrangement {
      way.evens(set.measures) == has_equal_gaps(scaffold.parts[id], way)
    }

    if in_batches { equalize_ahead(edit scaffold, batch_at(sets, id)) }
    if not equalize(edit scaffold, set.measures, set.length) { are_all_even = false }
  }

  are_all_even
}

// Brings the gaps and margins that are still free to their usual lengths.
pub fn snap_spaces(edit scaffold: Scaffold, clues: Clues) {
  claim scaffold.narrows(old scaffold)

  for id in 0..scaffold.parts.size {
    usual = clues.spaces.in_zone(scaffold.zones[id])
    for gap in scaffold.parts[id].gaps() { snap(edit scaffold, gap, usual) }
  }

  for seat in clues.seats {
    usual = clues.spaces.in_zone(scaffold.zones[seat.part])
    if seat.alignment is :near_start { snap(edit scaffold, seat.before, usual) }
    if seat.alignment is :near_end { snap(edit scaffold, seat.after, usual) }
  }
}
