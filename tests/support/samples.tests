// The sketches that several tests use, and the ways to draw them at random.
import random
import sketchlayout { Dimension, Hint, Layout, Rect, Side, max_magnitude }

import ./inputs { Sample, jittered, page }

// The same box with its axes swapped.
pub fn transposed(box: Rect) -> Rect { Rect(box.y, box.x, box.height, box.width) }

// A header with a logo and three buttons, a sidebar, and six cards with a picture and a caption.
pub fn dashboard() -> List<Rect> {
  var boxes: List<Rect> = [Rect(0, 0, 400, 48), Rect(12, 12, 60, 24), Rect(0, 60, 76, 240)]
  for x in [300, 332, 364] { boxes.push(Rect(x, 12, 24, 24)) }
  for at in 0..6 {
    (x, y) = (88 + 108 * (at % 3), 60 + 126 * (at / 3))
    boxes.extend([Rect(x, y, 96, 114), Rect(x + 8, y + 8, 80, 72), Rect(x + 8, y + 88, 50, 18)])
  }

  boxes
}

pub const strip = Rect(0, 0, 400, 100)

// Boxes side by side, each given as a left edge and a width.
pub fn row_of(spans: [(Int, Int)]) -> List<Rect> {
  spans.map(((x, width)) => Rect(x, 20, width, 60))
}

// Fills an area with boxes, nested boxes, grids and overlapping pairs.
fn fill(edit rng: random.Rng, area: Rect, depth: Int, edit boxes: List<Rect>) {
  match if depth == 0 { rng.below(3) } else { 2 + rng.below(5) } {
    0 => boxes.push(area)
    1 => boxes.push(Rect { ..area, width: rng.below(area.width + 1) })
    2 => {
      boxes.push(Rect { ..area, width: area.width * 2 / 3, height: area.height * 2 / 3 })
      boxes.push(
        Rect(area.x + area.width / 2, area.y + area.height / 2, area.width / 2, area.height / 2)
      )
    }
    3 => {
      boxes.push(area)
      inset = rng.below(min(area.width, area.height) / 4 + 1)
      inside = Rect(area.x + inset, area.y + inset, area.width - 2 * inset, area.height - 2 * inset)
      fill(edit rng, inside, depth - 1, edit boxes)
    }
    else => {
      (columns, rows, gap) = (1 + rng.below(4), 1 + rng.below(3), rng.below(30))
      (width, height) = ((area.width + gap) / columns - gap, (area.height + gap) / rows - gap)
      if min(width, height) < 0 { return }
      for at in 0..columns * rows - rng.below(2) {
        x = area.x + (at % columns) * (width + gap)
        y = area.y + (at / columns) * (height + gap)
        fill(edit rng, Rect(x, y, width, height), rng.below(depth), edit boxes)
      }
    }
  }
}

pub fn sloppy_page(edit rng: random.Rng, noise: Int) -> List<Rect> {
  var boxes = List<Rect>()
  fill(edit rng, Rect(10, 10, 380, 280), 3, edit boxes)
  for edit box in boxes {
    off = List.filled_by(4, _ => rng.below(2 * noise + 1) - noise)
    box = Rect(
      box.x + off[0],
      box.y + off[1],
      max(box.width + off[2], 0),
      max(box.height + off[3], 0),
    )
  }

  rng.shuffle(edit boxes)
  boxes
}

// Three to six boxes from top to bottom, whose edges stray by up to the noise.
fn sloppy_list(edit rng: random.Rng, x: Int, noise: Int) -> List<Rect> {
  (gap, variety) = (rng.below(30), rng.below(2) * 40)
  var boxes = List<Rect>(), y = rng.below(2) * rng.below(100)
  for _ in 0..3 + rng.below(4) {
    off = List.filled_by(3, _ => rng.below(noise + 1))
    height = 30 + rng.below(variety + 1)
    boxes.push(Rect(x + off[0], y + off[1], 80 - off[0] + off[2], height))
    y += height + gap
  }

  boxes
}

// Lists on either axis, among boxes that close or narrow their gaps.
pub fn page_of_lists(edit rng: random.Rng) -> List<Rect> {
  noise = rng.below(4)
  var drawn = List<Rect>()
  for at in 0..1 + rng.below(3) {
    x = 100 * at + rng.below(15)
    drawn.extend(sloppy_list(edit rng, x, noise))
  }

  for _ in 0..rng.below(4) {
    drawn.push(Rect(rng.below(400), rng.below(400), rng.below(100), rng.below(200)))
  }

  rng.shuffle(edit drawn)
  each(drawn, drawn.map(transposed))
}

pub fn without_dropped(sample: Sample, layout: Layout) -> Sample {
  positions = List.filled_by(sample.hints.size, at => at).filter(at => not layout.dropped.has(at))
  Sample { ..sample, hints: positions.map(at => sample.hints[at]) }
}

// A bar with a title, and a box or two on one side of it or both.
fn bar(edit rng: random.Rng) -> List<Rect> {
  sides = [Rect(10, 8, 20, 24), Rect(36, 8, 30, 24), Rect(310, 8, 40, 24), Rect(356, 8, 34, 24)]
  sides.filter(_ => rng.below(3) > 0) + [Rect(0, 0, 400, 40), Rect(150, 8, 100, 24)]
}

// Boxes on a coarse grid, so that many of them line up.
fn blocks(edit rng: random.Rng) -> List<Rect> {
  List.filled_by(1 + rng.below(10), _ => {
    (width, height) = ([20, 40, 40, 90][rng.below(4)], [0, 20, 40, 40, 90][rng.below(5)])
    Rect(5 + 50 * rng.below(8), 5 + 50 * rng.below(6), width, height)
  })
}

// A sketch of any kind, which may run past the frame or be parked, with keeps and pins.
pub fn random_sample(edit rng: random.Rng) -> Sample {
  noise = rng.below(4)
  boxes = match rng.below(6) {
    0 => bar(edit rng)
    1 => jittered(dashboard(), noise, u64(rng.below(1000)))
    2 | 3 => blocks(edit rng)
    else => sloppy_page(edit rng, noise)
  }

  shift = List.filled_by(2, _ => if rng.below(4) == 0 { rng.below(400) - 200 } else { 0 })
  drawn = boxes.map(box => Rect { ..box, x: box.x + shift[0], y: box.y + shift[1] })
  most = [min(drawn.size, 4), drawn.size, 4 * drawn.size][rng.below(3)]
  hints = List.filled_by(rng.below(most + 1), _ => random_hint(edit rng, drawn.size))
  Sample { drawn, tolerance: rng.below(5), hints }
}

pub fn random_hint(edit rng: random.Rng, count: Int) -> Hint {
  box = rng.below(count)
  if rng.below(3) == 0 {
    :keep(box, Dimension.all[rng.below(2)])
  } else {
    :pin(box, Side.all[rng.below(4)])
  }
}

// Cuts an area into rows and columns of boxes, some of which don't reach its sides.
fn cut_up(edit rng: random.Rng, area: Rect, depth: Int, edit boxes: List<Rect>) {
  if depth == 0 {
    (left, right) = (rng.below(4) / 3 * area.width / 3, rng.below(4) / 3 * area.width / 4)
    boxes.push(Rect { ..area, x: area.x + left, width: area.width - left - right })
    return
  }

  (count, gap, is_row) = (2 + rng.below(2), 3 * depth, rng.below(2) == 0)
  step = ((if is_row { area.width } else { area.height }) + gap) / count
  for at in 0..count {
    part = if is_row {
      Rect { ..area, x: area.x + at * step, width: step - gap }
    } else {
      Rect { ..area, y: area.y + at * step, height: step - gap }
    }

    cut_up(edit rng, part, max(depth - 1 - rng.below(2), 0), edit boxes)
  }
}

// Most widths are kept, so the right pins contend with a left pin or two for what can still grow.
pub fn stiff_sample(edit rng: random.Rng) -> Sample {
  var drawn = List<Rect>()
  cut_up(edit rng, page, 3, edit drawn)
  var hints = List.filled_by(1 + rng.below(2), _ => Hint.pin(rng.below(drawn.size) / 2, :left))
  for box in 0..drawn.size {
    if rng.below(8) > 0 { hints.push(:keep(box, :width)) }
    if rng.below(2) > 0 { hints.push(:pin(box, :right)) }
  }

  Sample { drawn, tolerance: 0, hints }
}

// The numbers at and near the ends of what's allowed.
pub const extremes = [0, 1, max_magnitude / 3, max_magnitude - 1, max_magnitude]

pub fn extreme_rect(edit rng: random.Rng) -> Rect {
  at = List.filled_by(6, _ => extremes[rng.below(5)])
  Rect(at[0] - at[1], at[2] - at[3], at[4], at[5])
}
