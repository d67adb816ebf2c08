// Runs large pages through the package in several units, and fails if one takes far longer in a
// fine unit than in hundredths of a pixel.
import random
import sketchlayout { Dimension, Hint, Rect }

import ../tests/support/inputs { Sample }

// Each edge is up to half a pixel off.
fn sloppy_list(unit: Int) -> Sample {
  var boxes = List<Rect>(), seed = 1
  for row in 0..20_000 {
    var off = List<Int>()
    for _ in 0..4 {
      seed = seed * 48271 % 2147483647
      off.push(seed % (2 * (unit / 2) + 1) - unit / 2)
    }

    (x, y) = (16 * unit + off[0], (16 + 40 * row) * unit + off[1])
    boxes.push(Rect(x, y, 344 * unit - off[0] + off[2], 28 * unit - off[1] + off[3]))
  }

  Sample { drawn: boxes, frame: Rect(0, 0, 376 * unit, 800_020 * unit), tolerance: 2 * unit }
}

fn rows_with_kept_icons(unit: Int) -> Sample {
  rows = List.filled_by(10_000, row => {
    icon = Rect(0, (56 * row + 1) * unit, 24 * unit, 30 * unit)
    [icon, Rect(32 * unit, (56 * row + 4) * unit, 264 * unit, 24 * unit)]
  })

  Sample {
    drawn: rows.flat_map(row => row),
    frame: Rect(0, 0, 296 * unit, 560_000 * unit),
    tolerance: 2 * unit,
    hints: List.filled_by(rows.size, row => Hint.keep(2 * row, :height)),
  }
}

// How a page's edges stray: each by chance, or a little more with each row.
type Stray = sloppy | skewed | widening

// A random row of one to three cells, over and over. It's the same page in any unit.
fn random_page(seed: u64, stray: Stray, has_keeps: Bool, unit: Int) -> Sample {
  var rng = random.new(seed), boxes = List<Rect>(), hints = List<Hint>()
  heights = List.filled_by(1 + rng.below(3), _ => [28, 28, 16][rng.below(3)])
  (rows, step) = (20_000 / heights.size, 36 + rng.below(20))
  for row in 0..rows {
    if has_keeps {
      hints.extend(Dimension.all.map(dimension => Hint.keep(boxes.size, dimension)))
    }

    drift = (if has_keeps { 2 } else { 8 }) * unit * row / rows
    for column, height in heights {
      off: List<Int> = match stray {
        :sloppy => List.filled_by(4, _ => rng.below(1_000_000) * unit / 1_000_000)
        :skewed => [drift, 0, drift, 0]
        :widening => [0, 0, if column == 0 { drift } else { 0 }, 0]
      }

      (x, y) = ((16 + 110 * column) * unit + off[0], (16 + step * row) * unit + off[1])
      boxes.push(Rect(x, y, 100 * unit - off[0] + off[2], height * unit - off[1] + off[3]))
    }
  }

  Sample {
    drawn: boxes,
    frame: Rect(0, 0, 376 * unit, (step * rows + 20) * unit),
    tolerance: 2 * unit,
    hints,
  }
}

// The page itself sets the limit, so that it's the same on a slow machine.
fn check_time(name: Str, units: [Int], draw: fn(Int) -> Sample) {
  coarse = draw(100).time_to_infer()
  for unit in units {
    fine = draw(unit).time_to_infer()
    Console.print("{name}: {fine} in a unit of {unit}, and {coarse} in hundredths")
    if fine > coarse * 8 { panic("a fine unit is too slow") }
  }
}

fn main() {
  units = [9525, 65_536, 1_000_000]
  check_time("a sloppy list", units, sloppy_list)
  check_time("rows with kept icons", units, rows_with_kept_icons)

  for seed in 0..18 {
    (stray, has_keeps) = (Stray.all[seed % 3], seed % 2 == 1)
    check_time(
      "{stray.name} page {seed}",
      [1_000_000],
      unit => random_page(u64(seed), stray, has_keeps, unit),
    )
  }
}
