// Runs large sketches of several shapes through the package, and says how long each took. It
// fails if sloppy rows take far longer than exact ones.
import random
import sketchlayout { Rect }

const count = 20_000
const frame = Rect(0, 0, 10_000_000, 10_000_000)

fn jittered(boxes: [Rect], noise: Int) -> List<Rect> {
  var rng = random.new(1)
  boxes.map(box => {
    off = List.filled_by(4, _ => rng.below(2 * noise + 1) - noise)
    Rect(box.x + off[0], box.y + off[1], box.width - off[0] + off[2], box.height - off[1] + off[3])
  })
}

fn card(at: Int) -> List<Rect> {
  (x, y) = (120 * (at % 80), 140 * (at / 80))
  [Rect(x, y, 100, 120), Rect(x + 8, y + 8, 84, 70), Rect(x + 8, y + 90, 50, 20)]
}

fn shelf(at: Int) -> List<Rect> {
  cards = List.filled_by(5, card => Rect(16 + 152 * card, 236 * at + 32, 140, 180))
  [Rect(16, 236 * at, 200, 24), Rect(299, 236 * at, 60, 24)] + cards
}

// Only every other cell of a row lines up, so a whole column starts in each gap between them.
fn table_cell(at: Int) -> Rect {
  Rect(60 * (at % 5), 40 * (at / 5), 50, 20 + 10 * (at % 5 % 2))
}

// Each overlaps the last by 1, so some can move apart and the rest are shaved.
fn rigid_pair(at: Int) -> List<Rect> { [Rect(49 * at, 0, 30, 30), Rect(49 * at + 20, 20, 30, 30)] }

fn scatter(side: Int) -> List<Rect> {
  var rng = random.new(2)
  List.filled_by(count, _ => Rect(rng.below(side), rng.below(side), rng.below(60), rng.below(60)))
}

fn run(name: Str, boxes: [Rect], tolerance: Int) {
  started = Clock.monotonic()
  layout = sketchlayout.infer(boxes, frame, tolerance)
  inferred = Clock.monotonic()
  rects = layout.refit(frame.width / 300, frame.height * 2)
  if rects.size != boxes.size { panic("{name}: a box was lost") }
  Console.print("{name}: infer {inferred - started}, refit {Clock.monotonic() - inferred}")
}

fn time_to_infer(boxes: [Rect], tolerance: Int) -> Duration {
  started = Clock.monotonic()
  layout = sketchlayout.infer(boxes, frame, tolerance)
  if layout.node_of_box.size != boxes.size { panic("a box was lost") }
  Clock.monotonic() - started
}

// The exact pages set the limit, so that it's the same on a slow machine. Sloppy ones take up to
// twice as long, and over 20 times as long if each row's guesses have to visit all the other rows.
fn check_sloppy(name: Str, pages: [List<Rect>], noise: Int, tolerance: Int) {
  var exact = 0s, sloppy = 0s
  for page in pages {
    exact += time_to_infer(page, tolerance)
    sloppy += time_to_infer(jittered(page, noise), tolerance)
  }

  Console.print("{name}: exact {exact}, sloppy {sloppy}")
  if sloppy > exact * 8 { panic("{name}: sloppy rows are too slow") }
}

fn main() {
  check_sloppy(
    "a table and shelves",
    [List.filled_by(count, table_cell), List.filled_by(count / 7, shelf).flatten()],
    1,
    2,
  )

  run("cards", jittered(List.filled_by(count / 3, card).flatten(), 1), 2)
  run("one list", jittered(List.filled_by(count, at => Rect(0, 30 * at, 200, 20)), 1), 2)
  run(
    "one list, in a fine unit",
    jittered(List.filled_by(count, at => Rect(0, 3000 * at, 20000, 2000)), 100),
    200,
  )
  run(
    "too sloppy a list",
    jittered(List.filled_by(count, at => Rect(0, 3000 * at, 20000, 2000)), 200),
    200,
  )
  run(
    "one list, half past the edge",
    List.filled_by(count, at => Rect(-5 * (at % 2), 30 * at, 200, 20)),
    2,
  )
  run(
    "a feed beside a short sidebar",
    jittered([Rect(0, 0, 100, 300)] + List.filled_by(count, at => Rect(105, 30 * at, 200, 20)), 1),
    2,
  )
  run("shelves", List.filled_by(count / 7, shelf).flatten(), 2)
  run("a tall table", List.filled_by(count, table_cell), 2)
  run("crowded rigid pairs", List.filled_by(count / 2, rigid_pair).flatten(), 2)
  run("thin scatter", scatter(100_000), 3)
  run("thick scatter", scatter(2_000), 3)
  run(
    "each inside the last",
    List.filled_by(count, at => Rect(at, at, 2 * (count - at), 2 * (count - at))),
    2,
  )
  run("ever wider gaps", List.filled_by(count / 10, at => Rect(at * (at + 20), 0, 10, 10)), 0)
}
