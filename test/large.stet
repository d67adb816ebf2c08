// Runs large sketches of several shapes through the package, and says how long each took. It
// fails if a page of rows takes far longer than a plain list, or hints add far more than that
// takes.
import random
import sketchlayout { Dimension, Hint, Rect, Side }

import ../tests/support/inputs { Sample, jittered }

const count = 20_000
const frame = Rect(0, 0, 10_000_000, 10_000_000)

fn card(at: Int) -> List<Rect> {
  (x, y) = (120 * (at % 80), 140 * (at / 80))
  [Rect(x, y, 100, 120), Rect(x + 8, y + 8, 84, 70), Rect(x + 8, y + 90, 50, 20)]
}

fn shelf(at: Int) -> List<Rect> {
  cards = List.filled_by(5, card => Rect(16 + 152 * card, 236 * at + 32, 140, 180))
  [Rect(16, 236 * at, 200, 24), Rect(299, 236 * at, 60, 24)] + cards
}

fn section(at: Int) -> List<Rect> {
  cards =
    List.filled_by(4, card => Rect(180 * (card % 2), 400 * at + 32 + 176 * (card / 2), 164, 160))
  [Rect(0, 400 * at, 120, 24)] + cards
}

// Only every other cell of a row lines up, so a whole column starts in each gap between them.
fn table_cell(at: Int) -> Rect {
  Rect(60 * (at % 5), 40 * (at / 5), 50, 20 + 10 * (at % 5 % 2))
}

// If these are sloppy and kept, thousands in each column can't be lined up with it.
fn fine_cell(at: Int) -> Rect {
  (width, height) = if at % 3 == 1 { (19_000, 5000) } else { (15_000, 3000) }
  Rect(2000 + 20_000 * (at % 3), 10_000 * (at / 3), width, height)
}

// Each overlaps the last by 1, so some can move apart and the rest are shaved.
fn rigid_pair(at: Int) -> List<Rect> { [Rect(49 * at, 0, 30, 30), Rect(49 * at + 20, 20, 30, 30)] }

// A bar with a title and two buttons.
fn bar(at: Int) -> List<Rect> {
  y = 60 * at
  [Rect(0, y, 800, 56)]
    + [(16, 24), (340, 120), (700, 84)].map(((x, width)) => Rect(x, y + 16, width, 24))
}

// A panel whose row pokes out of it, with a divider on that edge.
fn panel(x: Int, y: Int) -> List<Rect> {
  [Rect(x, y, 360, 100), Rect(x, y + 50, 360, 51), Rect(x + 10, y + 100, 340, 1)]
}

fn scatter(side: Int) -> List<Rect> {
  var rng = random.new(2)
  List.filled_by(count, _ => Rect(rng.below(side), rng.below(side), rng.below(60), rng.below(60)))
}

// A page of one random row, over and over. The row has a line or two of cells, which may be in a
// card, and a cell may be short or have an icon or a badge.
fn random_rows(edit rng: random.Rng, unit: Int) -> List<Rect> {
  lines = 1 + rng.below(2)
  var row = List<Rect>()
  if rng.below(3) == 0 { row.push(Rect(10, 10, 610, 60 * lines + 10)) }
  for line in 0..lines {
    (cells, y) = (2 + rng.below(4), 20 + 60 * line)
    for x in 20..620 by 600 / cells {
      width = 600 / cells - 10
      row.push(Rect(x, y, width - 40 * (rng.below(4) / 3), 50 - 20 * rng.below(2)))
      match rng.below(6) {
        0 => row.push(Rect(x + 8, y + 8, 14, 14))
        1 => row.push(Rect(x - 5, y - 5, 14, 14))
        else => {}
      }
    }
  }

  step = 60 * lines + 20 + rng.below(30)
  List
    .filled_by(count / row.size, at => {
      row.map(
        box => Rect(unit * box.x, unit * (box.y + at * step), unit * box.width, unit * box.height)
      )
    })
    .flatten()
}

fn run(name: Str, boxes: [Rect], tolerance: Int) {
  started = Clock.monotonic()
  layout = sketchlayout.infer(boxes, frame, tolerance)
  inferred = Clock.monotonic()
  rects = layout.refit(frame.width / 300, frame.height * 2)
  if rects.size != boxes.size { panic("{name}: a box was lost") }
  Console.print("{name}: infer {inferred - started}, refit {Clock.monotonic() - inferred}")

  limit = (inferred - started) * 2 + plain_list(count).time_to_infer() * 8
  times = hint_lists(boxes.size)
    .map(hints => Sample { drawn: copy boxes, frame, tolerance, hints }.time_to_infer())
  Console.print("  with hints: infer {times}")
  if times.any(time => time > limit) { panic("{name}: hints are too slow") }
}

fn plain_list(size: Int) -> Sample {
  Sample { drawn: List.filled_by(size, at => Rect(0, 30 * at, 200, 20)), frame, tolerance: 2 }
}

// Each list has a hint on every box. The last has them all, so that most of its end pins are
// dropped.
fn hint_lists(size: Int) -> List<List<Hint>> {
  var rng = random.new(4)
  choices = List.filled_by(size, box => {
    Side.all.map(side => Hint.pin(box, side))
      + Dimension.all.map(dimension => Hint.keep(box, dimension))
      + [Hint.float(box)]
  })

  [choices.map(hints => hints[rng.below(hints.size)]), choices.flatten()]
}

// A plain list sets the limit, so that it's the same on a slow machine. Rows take two or three
// times as long, and up to 200 times if the guesses about each row have to visit all the others.
fn check_time(name: Str, pages: [List<Rect>], tolerance: Int) {
  var for_lists = 0s, for_pages = 0s
  for page in pages {
    for_lists += plain_list(page.size).time_to_infer()
    for_pages += Sample { drawn: page, frame, tolerance }.time_to_infer()
  }

  Console.print("{name}: infer {for_pages}, and {for_lists} for plain lists")
  if for_pages > for_lists * 8 { panic("{name}: too slow") }
}

fn main() {
  check_time(
    "a sloppy table and shelves",
    [
      jittered(List.filled_by(count, table_cell), 1),
      jittered(List.filled_by(count / 7, shelf).flatten(), 1),
    ],
    2,
  )

  var rng = random.new(3)
  for unit in [1, 100] {
    pages = List.filled_by(8, _ => random_rows(edit rng, unit))
    drawings = pages.flat_map(page => [0, unit, 2 * unit].map(noise => jittered(page, noise)))
    check_time("random rows, in a unit of {unit}", drawings, 2 * unit)
  }

  run("cards", jittered(List.filled_by(count / 3, card).flatten(), 1), 2)
  run("one list", jittered(List.filled_by(count, at => Rect(0, 30 * at, 200, 20)), 1), 2)
  run(
    "one list, in a fine unit",
    jittered(List.filled_by(count, at => Rect(0, 3000 * at, 20000, 2000)), 100),
    200,
  )
  run(
    "too sloppy a list",
    jittered(List.filled_by(count, at => Rect(0, 3000 * at, 20000, 2000)), 200),
    200,
  )
  run(
    "one list, half past the edge",
    List.filled_by(count, at => Rect(-5 * (at % 2), 30 * at, 200, 20)),
    2,
  )
  run(
    "a feed beside a short sidebar",
    jittered([Rect(0, 0, 100, 300)] + List.filled_by(count, at => Rect(105, 30 * at, 200, 20)), 1),
    2,
  )
  run("shelves", List.filled_by(count / 7, shelf).flatten(), 2)
  run("grids under headings", List.filled_by(count / 5, section).flatten(), 2)
  run("a tall table", List.filled_by(count, table_cell), 2)
  run("sloppy rows, in a fine unit", jittered(List.filled_by(count, fine_cell), 100), 200)
  run("crowded rigid pairs", List.filled_by(count / 2, rigid_pair).flatten(), 2)
  run("thin scatter", scatter(100_000), 3)
  run("thick scatter", scatter(2_000), 3)
  run(
    "each inside the last",
    List.filled_by(count, at => Rect(at, at, 2 * (count - at), 2 * (count - at))),
    2,
  )
  run("a parked list", List.filled_by(count, at => Rect(-300, 30 * at, 200, 20)), 2)
  run("bars with titles", List.filled_by(count / 4, bar).flatten(), 2)
  run("dividers side by side", List.filled_by(count / 3, at => panel(400 * at, 0)).flatten(), 2)
  run("dividers in a stack", List.filled_by(count / 3, at => panel(0, 100 * at)).flatten(), 2)
  run(
    "ticks",
    [Rect(0, 40, 10 * count, 1)] + List.filled_by(count, at => Rect(10 * at + 5, 38, 1, 5)),
    2,
  )
  run("ever wider gaps", List.filled_by(count / 10, at => Rect(at * (at + 20), 0, 10, 10)), 0)
}
