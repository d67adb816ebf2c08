fn snapped(drawn: [Int], tolerance: Int) -> List<Int> {
  usual = UsualLengths(drawn, tolerance)
  drawn.map(length => usual.snap(length))
}

expect snapped([10, 12, 14, 11, 40], 2) == [12, 12, 12, 12, 40]
expect snapped([15, 16, 16, 17], 2) == [16, 16, 16, 16]
expect snapped([8, 12, 8], 2) == [8, 12, 8]
expect snapped([8, 9], 0) == [8, 9]
expect UsualLengths([], 2).snap(7) == 7

test "a length snaps to one that was drawn, within the tolerance" (drawn: List<i8>, tolerance: u8) {
  lengths = drawn.map(length => Int(length))
  for at, length in snapped(lengths, tolerance) {
    expect lengths.has(length) and (length - lengths[at]).abs() <= tolerance
  }
}
