import ./building
import ./geometry { Rect }
import ./nesting

// Where the boxes go from left to right, in reading order, with nothing guessed.
fn placed(drawn: [Rect], tolerance: Int) -> List<(Int, Int)> {
  sketch = nesting.nest(drawn, Rect(0, 0, 200, 200), tolerance)
  branches = building.build(sketch)
  spans = Scaffold(sketch, branches, :horizontal).finish()
  var boxes = List<(Int, Int)>()
  for id, span in spans {
    if branches[id].kind is :box(_) { boxes.push((span.start, span.end)) }
  }

  boxes
}

test "boxes that already make their tree true don't move" {
  expect placed([Rect(0, 0, 50, 50), Rect(61, 0, 49, 50), Rect(9, 9, 9, 9)], 3)
    == [(0, 50), (9, 18), (61, 110)]
}

test "a sloppy overlap is taken out" {
  expect placed([Rect(0, 0, 50, 50), Rect(48, 0, 50, 50)], 2) == [(0, 50), (50, 98)]
}

test "a box that pokes out of its parent is brought in" {
  expect placed([Rect(10, 0, 50, 50), Rect(8, 9, 20, 20)], 2) == [(10, 60), (10, 28)]
}

test "a rigid group keeps its shape, and its neighbor gives way" {
  expect placed([Rect(0, 0, 30, 30), Rect(20, 20, 30, 30), Rect(48, 0, 40, 50)], 2)
    == [(0, 30), (20, 50), (50, 88)]
}

// Rigid pairs that are 50 wide, with their left edges at these places.
fn pairs(lefts: [Int]) -> List<Rect> {
  lefts.flat_map(x => [Rect(x, 0, 30, 30), Rect(x + 20, 20, 30, 30)])
}

test "rigid groups that overlap each other sloppily move apart" {
  expect placed(pairs([0, 48]), 2) == [(0, 30), (20, 50), (50, 80), (70, 100)]
}

test "one that has too little room is shaved at its rim, by just what it lacks" {
  // The third can't start more than 2 past where it was drawn.
  expect placed(pairs([0, 48, 96]), 2)[2..] == [(50, 80), (70, 98), (98, 128), (118, 148)]
  expect placed(pairs([0, 48, 97]), 2)[2..] == [(50, 80), (70, 99), (99, 129), (119, 149)]
}
