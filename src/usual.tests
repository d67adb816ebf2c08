fn snapped(drawn: [Int], tolerance: Int) -> List<Int> {
  usual = UsualLengths(drawn, tolerance)
  drawn.map(length => usual.snap(length))
}

expect snapped([10, 12, 14, 11, 13, 40], 2) == [12, 12, 12, 12, 12, 40]
expect snapped([15, 16, 16, 17], 2) == [16, 16, 16, 16]
expect snapped([8, 12, 8], 2) == [8, 12, 8]
expect snapped([9, 11], 2) == [10, 10]
expect snapped([8, 9], 0) == [8, 9]
expect UsualLengths([], 2).snap(7) == 7

test "a length snaps to one that's alike" (drawn: List<i8>, tolerance: u8) {
  lengths = drawn.map(length => Int(length))
  for at, length in snapped(lengths, tolerance) {
    expect (length - lengths[at]).abs() <= 2 * Int(tolerance)
  }
}
