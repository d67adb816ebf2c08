import sketchlayout { Rect, infer }

test "a badge on one of four icons leaves them identical" {
  icons = [32, 128, 224, 320].map(x => Rect(x, 16, 24, 24))
  layout = infer(icons + [Rect(144, 12, 12, 12)], Rect(0, 0, 376, 56), 2)
  tidied = layout.tidied()
  for icon in tidied[..4] { expect icon == Rect(icon.x, tidied[0].y, 24, 24) }
  expect layout.nodes[1].horizontal.gap is not none
}

test "a list's avatars stay identical, and so do its arrows" {
  var boxes: List<Rect> = [Rect(0, 0, 375, 56)]
  for at, (name, line) in [(140, 220), (110, 200), (180, 150), (90, 210), (160, 120)] {
    y = 72 + 64 * at
    boxes.extend([
      Rect(16, y, 48, 48),
      Rect(76, y + 4, name, 18),
      Rect(76, y + 28, line, 14),
      Rect(335, y + 12, 24, 24),
    ])
  }

  tidied = infer(boxes, Rect(0, 0, 375, 812), 3).tidied()
  first = each(1, 4)
  for box in first..boxes.size by 4 {
    expect tidied[box] == Rect { ..tidied[first], y: tidied[box].y }
  }
}
