// The rules of NOTES.md, checked on random sketches.
import random
import sketchlayout { Rect, max_magnitude }

import ./support/checks { check_rules }
import ./support/samples { extreme_rect, extremes, page_of_lists, sloppy_page, transposed }

type Small = Int where 0 <= it <= 24
type Jumble = List<(Small, Small, Small, Small)> where it.size <= 12

test "the rules hold for a jumble of small boxes" (jumble: Jumble, tolerance: Small) {
  drawn = jumble.map(((x, y, width, height)) => Rect(2 * x - 4, 2 * y - 4, width, height))
  check_rules(drawn, Rect(0, 0, 50, 50), tolerance / 4)
}

test "the rules hold for thin boxes that lie across one another" (seed: u64) {
  var rng = random.new(seed)
  drawn = List.filled_by(5, at => Rect(10 * at, rng.below(4), 100 - 20 * at, 1 + rng.below(6)))
  check_rules(each(drawn, drawn.map(transposed)), Rect(0, 0, 100, 100), 1 + rng.below(3))
}

test "the rules hold for a sloppy page" (seed: u64) {
  var rng = random.new(seed)
  noise = rng.below(4)
  drawn = sloppy_page(edit rng, noise)
  check_rules(drawn, Rect(0, 0, 400, 300), rng.below(7))
}

test "the rules hold for a page that runs past its frame" (seed: u64) {
  var rng = random.new(seed)
  noise = rng.below(4)
  drawn = sloppy_page(edit rng, noise)
  crops = List.filled_by(4, _ => rng.below(2) * rng.below(120))
  frame = Rect(crops[0], crops[1], 400 - crops[0] - crops[2], 300 - crops[1] - crops[3])
  check_rules(drawn, frame, rng.below(7))
}

test "the rules hold for lists among boxes that close or narrow their gaps" (seed: u64) {
  var rng = random.new(seed)
  drawn = page_of_lists(edit rng)
  check_rules(drawn, Rect(0, 0, 400, 400), rng.below(5))
}

test "the rules hold at the largest numbers" (seed: u64) {
  var rng = random.new(seed)
  rects = List.filled_by(7, _ => extreme_rect(edit rng))
  check_rules(rects[1..], rects[0], extremes[rng.below(5)])
}

test "the rules hold for a sloppy page that's as large as can be" (seed: u64) {
  var rng = random.new(seed)
  noise = rng.below(4)
  unit = max_magnitude / 420
  shift = (rng.below(3) - 1) * rng.below(420)
  drawn = sloppy_page(edit rng, noise).map(box => {
    x = (box.x + shift).clamp(-420, 420)
    Rect(unit * x, unit * box.y, unit * box.width, unit * box.height)
  })

  frame = Rect(0, 0, unit * rng.below(421), unit * 300)
  check_rules(drawn, frame, unit * [0, 2, 6, 420][rng.below(4)])
}
