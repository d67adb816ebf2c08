// The steps that the guesses about gaps and about sizes have in common.
import ../geometry { middle }
import ../scaffold { Scaffold }
import ../solver { Arrangement, Measure }
import ../usual { UsualLengths }
import ./batches { try_together }

// Measures that seem meant to be equal, and the length that would suit them best.
pub data Alike { measures: List<Measure>, length: Int }

// What's usual elsewhere only counts if it's in the range of these measures, and the differences
// don't add up to much. Otherwise it would use up the tolerance that the next guesses need.
pub fn best_length(scaffold: Scaffold, measures: [Measure], usual: UsualLengths) -> Int {
  if measures.is_empty() { return 0 }

  drawn = scaffold.solver.drawn_lengths(measures)
  own = middle(drawn)
  common = usual.snap(own)
  is_in_range = drawn.any(length => length <= common) and drawn.any(length => length >= common)
  is_near = (common - own).abs() <= scaffold.tolerance / measures.size
  if is_in_range and is_near { common } else { own }
}

pub fn equalize(edit scaffold: Scaffold, measures: [Measure], preferred: Int) -> Bool {
  claim every way: Arrangement {
    if result and scaffold.solver.allows(way) { way.evens(measures) }
  }

  claim scaffold.narrows(old scaffold)
  claim scaffold.solver.only_settles(
    if measures.size < 2 { [] } else { measures },
    (old scaffold).solver,
  )
  claim every way: Arrangement {
    if scaffold.solver.allows(way) and not way.evens(measures) {
      every other: Arrangement {
        if (old scaffold).solver.allows(other) { not other.evens(measures) }
      }
    }
  }

  measures.size < 2 or scaffold.solver.equalize(measures, preferred)
}

pub fn equalize_ahead(edit scaffold: Scaffold, batch: [Alike]) {
  claim scaffold.narrows(old scaffold)

  try_together(edit scaffold, batch.filter(set => set.measures.size > 1).flat_map(set => {
    // If one of the lengths is settled, the rest can have no other.
    settled = set.measures.first_where(each => scaffold.solver.ties.are_tied(each.from, each.to))
    extra = if settled is some(measure) { scaffold.solver.length_now(measure) } else { set.length }
    set.measures.map(measure => Measure { ..measure, extra })
  }))
}

pub fn snap(edit scaffold: Scaffold, measure: Measure, usual: UsualLengths) {
  claim scaffold.narrows(old scaffold)

  scaffold.solver.settle(measure, usual.snap(scaffold.solver.drawn_length(measure)))
}
