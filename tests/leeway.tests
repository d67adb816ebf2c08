// What tidying gives up on, it has to give up on: a slow model that shares no code with the package
// looks for an arrangement that would have done better.
import random
import sketchlayout { Dimension, Hint, Layout, Rect }

import ./support/checks { check_refits }
import ./support/inputs { Sample }
import ./support/reading { boxes_under, members_of, span, tracks_of }
import ./support/samples { sloppy_page }

// Box n has the edges 2n and 2n + 1.
data Rule { from: Int, to: Int, at_least: Int }

// Where the edges on one axis may go.
data Leeway { lows: List<Int>, highs: List<Int>, rules: List<Rule> = [] }

fn Leeway.keep_apart(edit self, from: Int, to: Int, at_least: Int) {
  @rules.push(Rule { from, to, at_least })
}

fn Leeway.fix(edit self, from: Int, to: Int, distance: Int) {
  @keep_apart(from, to, distance)
  @keep_apart(to, from, -distance)
}

// Pushes edges up from their lowest places until no rule is broken, or one has gone too far.
fn Leeway.is_possible(self) -> Bool {
  var places = copy @lows
  loop {
    var is_settled = true
    for rule in @rules {
      if places[rule.to] >= places[rule.from] + rule.at_least { continue }
      places[rule.to] = places[rule.from] + rule.at_least
      if places[rule.to] > @highs[rule.to] { return false }
      is_settled = false
    }

    if is_settled { return true }
  }
}

fn edges_of(rects: [Rect], is_vertical: Bool) -> List<Int> {
  rects.flat_map(rect => [span(rect, is_vertical).0, span(rect, is_vertical).1])
}

// A node's boxes, without what's nested in them, in the sets that lie one after another.
fn boxes_by_track(layout: Layout, id: Int, is_vertical: Bool) -> List<List<Int>> {
  tracks_of(layout, id, is_vertical).map(ids => ids.flat_map(child => members_of(layout, child)))
}

// Keeps some or all of the lengths, in any order.
fn with_keeps(sample: Sample, edit rng: random.Rng) -> Sample {
  var keeps = List.filled_by(2 * sample.drawn.size, at => Hint.keep(at / 2, Dimension.all[at % 2]))
  rng.shuffle(edit keeps)
  Sample { ..sample, hints: keeps[..keeps.size / (1 + rng.below(4))] }
}

// The boxes whose keeps on an axis were dropped, or those whose keeps weren't.
fn kept_boxes(
  sample: Sample,
  layout: Layout,
  is_vertical: Bool,
  is_dropped: Bool = false,
) -> List<Int> {
  var boxes = List<Int>()
  for at, hint in sample.hints {
    if (hint is :keep(_, :height)) == is_vertical and layout.dropped.has(at) == is_dropped {
      boxes.push(hint.box())
    }
  }

  boxes
}

// Every arrangement that makes the tree true within the tolerance.
fn leeway_of(sample: Sample, layout: Layout, is_vertical: Bool) -> Leeway {
  edges = edges_of(sample.drawn, is_vertical)
  (first, last) = span(sample.frame, is_vertical)
  var leeway = Leeway {
    lows: edges.map(edge => edge - sample.tolerance),
    highs: edges.map(edge => edge + sample.tolerance),
  }

  for box in 0..sample.drawn.size {
    (start, end) = (2 * box, 2 * box + 1)
    if edges[start] >= first { leeway.lows[start] = max(leeway.lows[start], first) }
    if edges[end] <= last { leeway.highs[end] = min(leeway.highs[end], last) }
    if edges[start] == edges[end] {
      leeway.fix(start, end, 0)
    } else {
      leeway.keep_apart(start, end, 1)
    }

    for inner in boxes_under(layout, layout.node_of_box[box]) {
      leeway.keep_apart(start, 2 * inner, 0)
      leeway.keep_apart(2 * inner + 1, end, 0)
    }
  }

  for id in 0..layout.nodes.size {
    tracks = boxes_by_track(layout, id, is_vertical)
    for at in 1..tracks.size {
      for before in tracks[at - 1] {
        for after in tracks[at] { leeway.keep_apart(2 * before + 1, 2 * after, 0) }
      }
    }
  }

  leeway
}

fn rigid_groups(layout: Layout) -> List<List<Int>> {
  layout.nodes
    .filter(node => node.kind is :rigid)
    .map(node => node.children.flat_map(child => members_of(layout, child)))
}

// How far each edge of some boxes is from the first.
fn shape_of(boxes: [Int], edges: [Int]) -> List<Int> {
  boxes.flat_map(box => [2 * box, 2 * box + 1]).map(edge => edges[edge] - edges[2 * boxes[0]])
}

fn Leeway.keep_shape(edit self, boxes: [Int], edges: [Int]) {
  for edge in boxes.flat_map(box => [2 * box, 2 * box + 1]) {
    @fix(2 * boxes[0], edge, edges[edge] - edges[2 * boxes[0]])
  }
}

// A keep is dropped only if it can't be met along with those that are before it in the tree.
fn check_keeps(sample: Sample) {
  layout = sample.layout()
  check_refits(layout, sample.drawn, sample.frame)
  for is_vertical in [false, true] {
    drawn = edges_of(sample.drawn, is_vertical)
    tidied = edges_of(layout.tidied(), is_vertical)
    kept = kept_boxes(sample, layout, is_vertical)
    for box in kept { expect shape_of([box], tidied) == shape_of([box], drawn) }

    for dropped in kept_boxes(sample, layout, is_vertical, is_dropped: true) {
      var better = leeway_of(sample, layout, is_vertical)
      earlier = kept.filter(box => layout.node_of_box[box] < layout.node_of_box[dropped])
      for box in earlier + [dropped] { better.keep_shape([box], drawn) }
      expect not better.is_possible()
    }
  }
}

// A group loses its drawn shape only if it can't have it while the keeps are met, and the groups
// that kept their shapes do.
fn check_shapes(sample: Sample) {
  layout = sample.layout()
  for is_vertical in [false, true] {
    drawn = edges_of(sample.drawn, is_vertical)
    tidied = edges_of(layout.tidied(), is_vertical)
    groups = rigid_groups(layout)
    kept = groups.filter(boxes => shape_of(boxes, tidied) == shape_of(boxes, drawn))

    var leeway = leeway_of(sample, layout, is_vertical)
    for box in kept_boxes(sample, layout, is_vertical) { leeway.keep_shape([box], drawn) }
    for boxes in kept { leeway.keep_shape(boxes, drawn) }
    expect leeway.is_possible()

    for shaved in groups.filter(boxes => not kept.has(boxes)) {
      var better = copy leeway
      better.keep_shape(shaved, drawn)
      expect not better.is_possible()
    }
  }
}

// Overlapping pairs in a row, each about touching the last. Some are a card and its badge, with
// another such row poking out of the card.
fn crowd(edit rng: random.Rng, area: Rect, depth: Int, edit boxes: List<Rect>) {
  count = 1 + rng.below(3)
  width = area.width / count
  for at in 0..count {
    off = List.filled_by(4, _ => rng.below(4) - 1)
    (x, y) = (area.x + at * width - off[0], area.y - off[1])
    card = Rect(x, y, width * 7 / 8, area.height * 7 / 8)
    (right, bottom) = (area.x + (at + 1) * width + off[2], area.y + area.height + off[3])
    boxes.push(card)
    boxes.push(Rect(right - width / 3, bottom - area.height / 3, width / 3, area.height / 3))
    if depth > 0 and rng.below(2) == 0 {
      crowd(
        edit rng,
        Rect { ..card, height: card.height - rng.below(2) * 30 },
        depth - 1,
        edit boxes,
      )
    }
  }
}

fn crowded_sample(edit rng: random.Rng) -> Sample {
  var drawn = List<Rect>()
  crowd(edit rng, Rect(0, 0, 900, 300), 2, edit drawn)
  margin = rng.below(2) * 20
  frame = Rect(-margin, -margin, 900 + 2 * margin, 300 + 2 * margin)
  Sample { drawn, frame, tolerance: rng.below(5) }
}

fn sloppy_sample(edit rng: random.Rng) -> Sample {
  noise = rng.below(4)
  drawn = sloppy_page(edit rng, noise)
  Sample { drawn, tolerance: rng.below(7) }
}

test "a kept box has its drawn length unless it can't" (seed: u64) {
  var rng = random.new(seed)
  sample = each(crowded_sample(edit rng), sloppy_sample(edit rng))
  check_keeps(with_keeps(sample, edit rng))
}

test "a rigid group in a crowd keeps its drawn shape unless it can't" (seed: u64) {
  var rng = random.new(seed)
  sample = crowded_sample(edit rng)
  check_shapes(sample)
  check_shapes(with_keeps(sample, edit rng))
}

test "a rigid group in a sloppy page keeps its drawn shape unless it can't" (seed: u64) {
  var rng = random.new(seed)
  sample = sloppy_sample(edit rng)
  check_shapes(sample)
  check_shapes(with_keeps(sample, edit rng))
}

// One edge for each end of a track. The boxes that were tidied to that end are kept at it.
fn Leeway.keep_ends(edit self, track: [Int], tidied: [Int]) -> (Int, Int) {
  (starts, ends) = (track.map(box => 2 * box), track.map(box => 2 * box + 1))
  first = starts.min_by(edge => tidied[edge]) else panic("a track has a box")
  last = ends.max_by(edge => tidied[edge]) else panic("a track has a box")
  for edge in starts {
    if tidied[edge] == tidied[first] { @fix(first, edge, 0) } else { @keep_apart(first, edge, 0) }
  }

  for edge in ends {
    if tidied[edge] == tidied[last] { @fix(edge, last, 0) } else { @keep_apart(edge, last, 0) }
  }

  (first, last)
}

// A group's gaps are left uneven only if they can't be evened without undoing what comes first:
// keeps, rigid shapes, hairlines, which boxes are outermost, and the gaps of the groups before it.
fn check_gaps(sample: Sample) {
  layout = sample.layout()
  for is_vertical in [false, true] {
    drawn = edges_of(sample.drawn, is_vertical)
    tidied = edges_of(layout.tidied(), is_vertical)
    var leeway = leeway_of(sample, layout, is_vertical)
    for box in kept_boxes(sample, layout, is_vertical) { leeway.keep_shape([box], drawn) }
    for boxes in rigid_groups(layout) { leeway.keep_shape(boxes, tidied) }
    for box in 0..sample.drawn.size {
      if drawn[2 * box + 1] - drawn[2 * box] <= sample.tolerance {
        leeway.keep_shape([box], tidied)
      }
    }

    var groups = List<List<(Int, Int)>>()
    for id in 0..layout.nodes.size {
      var tracks = List<(Int, Int)>()
      for track in boxes_by_track(layout, id, is_vertical) {
        tracks.push(leeway.keep_ends(track, tidied))
      }

      groups.push(List.filled_by(max(tracks.size - 1, 0), at => (tracks[at].1, tracks[at + 1].0)))
    }

    for id, gaps in groups {
      node = layout.nodes[id]
      widths = gaps.map(((from, to)) => tidied[to] - tidied[from])
      is_even = widths.all(width => width == widths[0])
      placement = if is_vertical { node.vertical } else { node.horizontal }
      expect placement.gap == if is_even { widths.first() } else { none }
      if gaps.size < 2 { continue }

      if is_even {
        for (from, to) in gaps { leeway.fix(from, to, widths[0]) }
        continue
      }

      for width in widths[0] - 4 * sample.tolerance..=widths[0] + 4 * sample.tolerance {
        var better = copy leeway
        for (from, to) in gaps { better.fix(from, to, width) }
        expect not better.is_possible()
      }
    }
  }
}

// A row whose gaps drift, and whose items leave little to take that up: lines, hairlines, rigid
// pairs, and sometimes a box or a row of its own.
fn stiff_row(edit rng: random.Rng, left: Int, gap: Int, edit boxes: List<Rect>) -> Int {
  var x = left
  for at in 0..3 + rng.below(6) {
    if at > 0 { x += gap + (at / 3 % 2) * rng.below(5) }
    match rng.below(8) {
      0 if gap > 10 => x = stiff_row(edit rng, x, 3, edit boxes)
      1 | 2 => {
        boxes.extend([Rect(x, 10, 20, 30), Rect(x + 10, 25, 20, 30)])
        x += 30
      }
      kind => {
        width = if kind == 3 { 20 } else { rng.below(2) }
        boxes.push(Rect(x, 10, width, 45))
        x += width
      }
    }
  }

  x
}

test "a stiff row's gaps are evened unless they can't be" (seed: u64) {
  var rng = random.new(seed), drawn = List<Rect>()
  right = stiff_row(edit rng, 0, 20, edit drawn)
  sample = Sample { drawn, frame: Rect(0, 0, right, 60), tolerance: 1 + rng.below(2) }
  check_gaps(sample)
  check_gaps(with_keeps(sample, edit rng))
}

test "a sloppy page's gaps are evened unless they can't be" (seed: u64) {
  var rng = random.new(seed)
  sample = sloppy_sample(edit rng)
  check_gaps(sample)
  check_gaps(with_keeps(sample, edit rng))
}
