const page = Rect(0, 0, 400, 300)

expect infer([], page, 2).tidied() == []

test "sloppy gaps come out equal" {
  boxes = [Rect(130, 50, 50, 40), Rect(9, 50, 50, 40), Rect(69, 50, 50, 40), Rect(189, 50, 50, 40)]
  tidied = infer(boxes, page, 2).tidied().sorted_by(rect => rect.x)
  for at in 1..4 {
    expect tidied[at].x - tidied[at - 1].x - tidied[at - 1].width == 10
  }
}

test "bad numbers are refused" {
  expect infer([page, Rect(0, 0, -1, 5)], page, 2) fails :box(1)
  expect infer([Rect(Int.min_value(), 0, 5, 5)], page, 2) fails :box(0)
  expect infer([], Rect(0, 0, 5, max_magnitude + 1), 2) fails :frame
  expect infer([], page, 2).refit(-1, 5) fails :frame
  expect infer([], page, 2).refit(5, max_magnitude + 1) fails :frame
  expect infer([], page, each(-1, max_magnitude + 1)) fails :tolerance
}

test "the README's example" {
  boxes = [
    Rect(20, 21, 112, 99),
    Rect(143, 20, 112, 100),
    Rect(268, 20, 112, 100),
    Rect(161, 140, 80, 30),
  ]
  layout = infer(boxes, page, 2)
  expect layout.tidied()
    == [20, 144, 268].map(x => Rect(x, 20, 112, 100)) + [Rect(160, 140, 80, 30)]
  expect layout.refit(700, 300)
    == [20, 244, 468].map(x => Rect(x, 20, 212, 100)) + [Rect(310, 140, 80, 30)]
}

expect "{InvalidInput.box(3)}"
  == "box 3 has a negative size, or a number beyond 10,000,000,000,000,000"

test "a bad tolerance is reported first, and then a bad frame" {
  (tolerance, message) = each(
    (-1, "the tolerance is negative, or beyond 10,000,000,000,000,000"),
    (2, "the frame has a negative size, or a number beyond 10,000,000,000,000,000"),
  )

  _ = infer([Rect(0, 0, -1, 1)], Rect(0, 0, -1, 5), tolerance) catch problem {
    expect "{problem}" == message
    return
  }

  panic("the sketch is refused")
}

test "the first hint that names no box is refused, after the other checks" {
  hints: List<Hint> = [:keep(0, :width), :keep(each(-1, 1), :height), :keep(7, :width)]
  expect infer_with_hints([page], page, 2, hints) fails InvalidHint { hint: 1 }
  expect infer_with_hints([page], page, -1, hints) fails InvalidInput(:tolerance)
  expect infer_with_hints([page], Rect(0, 0, -1, 5), 2, hints) fails InvalidInput(:frame)
  expect infer_with_hints([Rect(0, 0, -1, 5)], page, 2, hints) fails InvalidInput(:box(0))
}

expect "{InvalidHint { hint: 3 }}" == "hint 3 names no box"

test "a hint of any kind has to name a box" {
  (boxes, frame) = ([Rect(20, 20, 100, 60), Rect(80, 50, 100, 60)], Rect(0, 0, 400, 200))
  expect infer_with_hints(boxes, frame, 2, [
    :pin(1, :right),
    :float(2),
    :keep(-1, :width),
  ]) fails InvalidHint { hint: 1 }
  expect infer_with_hints(boxes, frame, 2, [:pin(2, :top)]) fails InvalidHint { hint: 0 }
}

test "the check on each call catches a hint that a layout doesn't meet" {
  Layout { nodes: placed, node_of_box, .. } = infer([Rect(10, 10, 50, 50)], page, 2)
  hints: List<Hint> = [:pin(0, :left), each(Hint.pin(0, :right), Hint.keep(0, :width))]
  expect assurance.are_sure(hints, [1], placed, node_of_box, :horizontal)
  expect not assurance.are_sure(hints, [], placed, node_of_box, :horizontal)
}

test "the README's example of hints" {
  boxes = [Rect(0, 0, 400, 600), Rect(416, 0, 584, 600), Rect(380, 520, 56, 56)]
  hints: List<Hint> = [:keep(0, :width), :float(2), :pin(2, :left), :pin(0, :right), :pin(1, :left)]
  layout = infer_with_hints(boxes, Rect(0, 0, 1000, 600), 2, hints)
  expect layout.refit(1400, 600).map(rect => (rect.x, rect.width))
    == [(0, 400), (416, 984), (380, 56)]
  expect layout.dropped == [3]
}
