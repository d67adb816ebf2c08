import ./nodes { Leftover, Spread }

// Where four rigid tracks start when their row is 11 longer.
fn starts(spread: Spread) -> List<Int> {
  tracks = [0, 20, 41, 63].map(start => {
    span = Span { start, end: start + 10 }
    Track { span, room: span, members: [], min_size: 10, grows: false }
  })

  row = Placement { span: Span { start: 0, end: 73 }, min_size: 73, tracks, spreads: true, spread }
  tight = Placement { ..row, min_size: 73 - 9 * row.spreading_gaps() }
  fit_tracks(tight, Span { start: 0, end: 84 }).map(span => span.start)
}

test "the units that gaps can't share go where their spread says" {
  expect starts(Spread {}) == [1, 24, 48, 73]
  expect starts(Spread { leftover: :start }) == [2, 25, 49, 74]
  expect starts(Spread { leftover: :end }) == [0, 23, 47, 72]
  expect starts(Spread { leftover: :first_gap }) == [0, 25, 49, 74]
}

test "gaps that are held keep their lengths" {
  expect starts(Spread { held_before: 1, held_after: 1 }) == [0, 20, 52, 74]
  expect starts(Spread { held_before: 1, leftover: :first_gap }) == [0, 20, 47, 74]
  expect starts(Spread { held_after: 1, leftover: :start }) == [1, 26, 52, 74]
}
