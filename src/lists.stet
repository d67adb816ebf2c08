// Finds lists, such as a feed's posts or a carousel's cards, and the cuts that would split one.
import ./geometry { Axis, Rect, are_alike }
import ./nesting { Sketch }
import ./slicing { Cut, Slicing }

// The lists that run along one axis. Each of their boxes but the last has a link.
pub type Lists { links: List<Link?> }

// `list` is a number that all the links of one list share.
data Link { next: Int, list: Int }

// Boxes are tried three at a time, so lists that share a gap become one. No cut could go through
// just one of them without splitting the other.
pub fn Lists.new(sketch: Sketch, axis: Axis) -> Lists {
  var links = List<Link?>.filled(sketch.drawn.size, none)
  link(sketch, sketch.outermost, axis, edit links)
  for siblings in sketch.contents { link(sketch, siblings, axis, edit links) }
  Lists { links }
}

fn link(sketch: Sketch, siblings: [Int], axis: Axis, edit links: List<Link?>) {
  if siblings.size < 3 { return }

  tolerance = sketch.tolerance
  var boxes = siblings.sorted()
  boxes.sort_by_int(box => sketch.drawn[box].along(axis).start)
  rects = boxes.map(box => sketch.drawn[box])
  nexts = next_lined_up(rects, axis, tolerance)
  for first in reverse 0..boxes.size {
    second = nexts[first] else continue
    third = nexts[second] else continue
    (a, b, c) = (rects[first], rects[second], rects[third])
    if not are_alike(gap_between(a, b, axis), gap_between(b, c, axis), tolerance) { continue }
    if not line_up(a, c, axis, tolerance) { continue }
    if has_between(rects, a, b, axis, tolerance) or has_between(rects, b, c, axis, tolerance) {
      continue
    }

    list = links[boxes[second]]?.list else boxes[second]
    links[boxes[first]] = Link { next: boxes[second], list }
    links[boxes[second]] = Link { next: boxes[third], list }
  }
}

// The steps from a bin to itself and its neighbors. A box's own bin is searched first, because all
// that's in it lines up, which gives the searches of the others a place to stop.
const bin_steps = [0, -1, 1].flat_map(start => [0, -1, 1].map(end => (start, end)))

// For each of the rectangles, which are in order along the axis, the first that's after it and
// lines up with it.
fn next_lined_up(rects: [Rect], axis: Axis, tolerance: Int) -> List<Int?> {
  // Side edges that are alike fall in the same bin, or in neighboring ones.
  keys = rects.map(rect => {
    side = rect.along(axis.other())
    (side.start.floor_div(2 * tolerance + 1), side.end.floor_div(2 * tolerance + 1))
  })

  bins = List.filled_by(rects.size, at => at).group_by(at => keys[at])
  var nexts = List<Int?>.filled(rects.size, none)
  for (start, end), bin in bins {
    for (start_step, end_step) in bin_steps {
      others = bins.get((start + start_step, end + end_step)) else continue
      for at in bin {
        from =
          others.partition_point(other => not is_before(rects[at], rects[other], axis, tolerance))
        for other in others[from..] {
          if nexts[at] is some(next) and next < other { break }
          if line_up(rects[at], rects[other], axis, tolerance) { nexts[at] = other }
        }
      }
    }
  }

  nexts
}

// Whether one of the rectangles, which are in order along the axis, is after `a` and before `b`,
// and isn't off to one side of them.
fn has_between(rects: [Rect], a: Rect, b: Rect, axis: Axis, tolerance: Int) -> Bool {
  from = rects.partition_point(rect => not is_before(a, rect, axis, tolerance))
  to = rects.partition_point(rect => rect.along(axis).start < b.along(axis).start)
  rects[from..to].any(rect => {
    is_before(rect, b, axis, tolerance)
      and not is_beside(rect, a, axis, tolerance)
      and not is_beside(rect, b, axis, tolerance)
  })
}

fn gap_between(a: Rect, b: Rect, axis: Axis) -> Int { b.along(axis).start - a.along(axis).end }

// As across a cut, they may overlap by the tolerance.
fn is_before(a: Rect, b: Rect, axis: Axis, tolerance: Int) -> Bool {
  a.along(axis).start < b.along(axis).start and gap_between(a, b, axis) >= -tolerance
}

fn is_beside(a: Rect, b: Rect, axis: Axis, tolerance: Int) -> Bool {
  is_before(a, b, axis.other(), tolerance) or is_before(b, a, axis.other(), tolerance)
}

// Whether they share both of their side edges.
fn line_up(a: Rect, b: Rect, axis: Axis, tolerance: Int) -> Bool {
  (one, other) = (a.along(axis.other()), b.along(axis.other()))
  are_alike(one.start, other.start, tolerance) and are_alike(one.end, other.end, tolerance)
}

// One of a list's gaps, between the boxes at two positions in a slicing. It can hold several bands,
// if there are small boxes beside it.
data Gap { list: Int, from: Int, to: Int }

// Removes from the slicing every cut through a list that `chosen` would cut at only some of its
// gaps. Returns whether there's such a list, and then some of `chosen` is among what's removed.
pub fn Lists.close_if_split(self, edit slicing: Slicing, chosen: [Cut]) -> Bool {
  if chosen.is_empty() { return false }

  gaps = @gaps_in(slicing)
  var cut = Set<Int>(), uncut = Set<Int>()
  for gap in gaps {
    (first, end) = gap.cuts_among(chosen)
    if first < end { cut.add(gap.list) } else { uncut.add(gap.list) }
  }

  split = cut.intersection(uncut)
  var closed = Set<Int>()
  for gap in gaps {
    if not split.has(gap.list) { continue }
    (first, end) = gap.cuts_among(slicing.cuts)
    for band in slicing.cuts[first..end] { closed.add(band.at) }
  }

  slicing.cuts.retain(band => not closed.has(band.at))
  not split.is_empty()
}

// The gaps that have both of their boxes in the slicing.
fn Lists.gaps_in(self, slicing: Slicing) -> List<Gap> {
  if slicing.boxes.all(box => @links[box] is none) { return [] }

  var positions = Map<Int, Int>()
  for at, box in slicing.boxes { positions[box] = at }
  positions.filter_map((box, at) => {
    Link { next, list } = try @links[box]
    next_at = try positions.get(next)

    // A slicing is in the order of the cores, which can differ for tiny boxes.
    Gap { list, from: min(at, next_at), to: max(at, next_at) }
  })
}

// Where the cuts that go through this gap start and end.
fn Gap.cuts_among(self, cuts: [Cut]) -> (Int, Int) {
  (cuts.partition_point(cut => cut.at <= @from), cuts.partition_point(cut => cut.at <= @to))
}
