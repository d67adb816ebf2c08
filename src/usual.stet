// Finds the lengths that a sketch keeps coming back to, such as a padding of about 12, so that
// separate parts of it are tidied to the same numbers.

// The usual lengths are in order, and each is more than the tolerance from the next.
pub type UsualLengths { lengths: List<Int>, tolerance: Int }

// Takes the lengths with the most others near them first. Only a length that was drawn can become
// a usual one, so an 8 and a 12 never meet at 10.
pub fn UsualLengths.new(drawn: [Int], tolerance: Int) -> UsualLengths {
  sorted = drawn.sorted()
  var distinct = copy sorted
  distinct.dedup()

  by_support = List.filled_by(distinct.size, at => at).sorted_by(at => {
    (first, end) = within(sorted, distinct[at], tolerance)
    (first_same, end_same) = within(sorted, distinct[at], 0)
    (first - end, first_same - end_same)
  })

  var lengths = List<Int>(), is_covered = List.filled(distinct.size, false)
  for at in by_support {
    if is_covered[at] { continue }
    lengths.push(distinct[at])
    (first, end) = within(distinct, distinct[at], tolerance)
    is_covered[first..end].fill(true)
  }

  UsualLengths { lengths: lengths.sorted(), tolerance }
}

// The nearest usual length, or `length` itself if none is within the tolerance.
pub fn UsualLengths.snap(self, length: Int) -> Int {
  (first, end) = within(@lengths, length, @tolerance)
  @lengths[first..end].min_by(usual => (usual - length).abs()) else length
}

// Where the values that are at most `reach` from `middle` start and end.
fn within(sorted: [Int], middle: Int, reach: Int) -> (Int, Int) {
  first = sorted.partition_point(value => value < middle - reach)
  (first, sorted.partition_point(value => value <= middle + reach))
}
