// Finds the lengths that a sketch keeps coming back to, such as a padding of about 12, so that
// separate parts of it are tidied to the same numbers.
import ./geometry { middle }

// The drawn lengths fall into clusters, each within the tolerance of its hub. The hubs are in
// order, and `lengths` has the usual length for each.
pub type UsualLengths { hubs: List<Int>, lengths: List<Int>, tolerance: Int }

// The lengths with the most others near them become hubs first. A hub is a length that was drawn,
// so with a tolerance of 2, an 8 and a 12 only meet if there's a 10.
pub fn UsualLengths.new(drawn: [Int], tolerance: Int) -> UsualLengths {
  sorted = drawn.sorted()
  var distinct = copy sorted
  distinct.dedup()

  by_support = List.filled_by(distinct.size, at => at).sorted_by(at => {
    (first, end) = within(sorted, distinct[at], tolerance)
    (first_same, end_same) = within(sorted, distinct[at], 0)
    (first - end, first_same - end_same)
  })

  var hubs = List<Int>(), is_covered = List.filled(distinct.size, false)
  for at in by_support {
    if is_covered[at] { continue }
    hubs.push(distinct[at])
    (first, end) = within(distinct, distinct[at], tolerance)
    is_covered[first..end].fill(true)
  }

  hubs.sort()
  lengths = hubs.map(hub => {
    (first, end) = within(sorted, hub, tolerance)
    middle(sorted[first..end])
  })

  UsualLengths { hubs, lengths, tolerance }
}

// The usual length of the nearest cluster, or `length` itself if it's in none.
pub fn UsualLengths.snap(self, length: Int) -> Int {
  (first, end) = within(@hubs, length, @tolerance)
  nearest = @hubs[first..end].find_min_by(hub => (hub - length).abs()) else return length
  @lengths[first + nearest]
}

// Where the values that are at most `reach` from `target` start and end.
fn within(sorted: [Int], target: Int, reach: Int) -> (Int, Int) {
  first = sorted.partition_point(value => value < target - reach)
  (first, sorted.partition_point(value => value <= target + reach))
}
