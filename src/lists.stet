// Finds lists, such as a feed's posts or a carousel's cards, and the cuts that would split one.
import ./geometry { Axis, Rect, are_alike, are_all_alike }
import ./nesting { Sketch, Zone }
import ./slicing { Cut, Slicing, are_in_order }

// For each axis, a link from every box that's in a list to the next one, if there is one.
pub type Lists { links: List<List<Link?>>, tolerance: Int }

data Link { next: Int, list: ListId }

// A list is named by its axis and the box before its last.
pub type ListId = (Axis, Int)

pub fn Lists.new(sketch: Sketch) -> Lists {
  links = Axis.all.map(axis => {
    var found = List<Link?>.filled(sketch.drawn.size, none)
    for zone in Zone.all { link(sketch, sketch.outermost_in(zone), axis, edit found) }
    for siblings in sketch.contents { link(sketch, siblings, axis, edit found) }
    found
  })

  Lists { links, tolerance: sketch.tolerance }
}

// The box that follows this one in a list, on each axis where one does.
pub fn Lists.next_after(self, box: Int) -> List<Int> {
  @links.filter_map(links => links[box]?.next)
}

// Whether a box is in a list with some of its siblings.
pub fn Lists.has(self, box: Int, siblings: [Int]) -> Bool {
  not @next_after(box).is_empty() or siblings.any(other => @next_after(other).has(box))
}

// Boxes are tried three at a time, so lists that share a gap become one. No cut could go through
// just one of them without splitting the other.
fn link(sketch: Sketch, siblings: [Int], axis: Axis, edit links: List<Link?>) {
  if siblings.size < 3 { return }

  tolerance = sketch.tolerance
  var boxes = siblings.sorted()
  boxes.sort_by_int(box => sketch.drawn[box].along(axis).start)
  rects = boxes.map(box => sketch.drawn[box])
  nexts = next_lined_up(rects, axis, tolerance)
  for first in reverse 0..boxes.size {
    second = nexts[first] else continue
    third = nexts[second] else continue
    (a, b, c) = (rects[first], rects[second], rects[third])
    if not are_alike(gap_between(a, b, axis), gap_between(b, c, axis), tolerance) { continue }
    if not line_up(a, c, axis, tolerance) { continue }
    if has_between(rects, a, b, axis, tolerance) or has_between(rects, b, c, axis, tolerance) {
      continue
    }

    list = links[boxes[second]]?.list else (axis, boxes[second])
    links[boxes[first]] = Link { next: boxes[second], list }
    links[boxes[second]] = Link { next: boxes[third], list }
  }
}

// The steps from a bin to itself and its neighbors. A box's own bin is searched first, because all
// that's in it lines up, which gives the searches of the others a place to stop.
const bin_steps = [0, -1, 1].flat_map(start => [0, -1, 1].map(end => (start, end)))

// For each of the rectangles, which are in order along the axis, the first that's after it and
// lines up with it.
fn next_lined_up(rects: [Rect], axis: Axis, tolerance: Int) -> List<Int?> {
  // Side edges that are alike fall in the same bin, or in neighboring ones.
  keys = rects.map(rect => {
    side = rect.along(axis.other())
    (side.start.floor_div(2 * tolerance + 1), side.end.floor_div(2 * tolerance + 1))
  })

  bins = List.filled_by(rects.size, at => at).group_by(at => keys[at])
  var nexts = List<Int?>.filled(rects.size, none)
  for (start, end), bin in bins {
    for (start_step, end_step) in bin_steps {
      others = bins.get((start + start_step, end + end_step)) else continue
      for at in bin {
        from =
          others.partition_point(other => not is_before(rects[at], rects[other], axis, tolerance))
        for other in others[from..] {
          if nexts[at] is some(next) and next < other { break }
          if line_up(rects[at], rects[other], axis, tolerance) { nexts[at] = other }
        }
      }
    }
  }

  nexts
}

// Whether one of the rectangles, which are in order along the axis, is after `a` and before `b`,
// and isn't off to one side of them.
fn has_between(rects: [Rect], a: Rect, b: Rect, axis: Axis, tolerance: Int) -> Bool {
  from = rects.partition_point(rect => not is_before(a, rect, axis, tolerance))
  to = rects.partition_point(rect => rect.along(axis).start < b.along(axis).start)
  rects[from..to].any(rect => {
    is_before(rect, b, axis, tolerance)
      and not is_beside(rect, a, axis, tolerance)
      and not is_beside(rect, b, axis, tolerance)
  })
}

fn gap_between(a: Rect, b: Rect, axis: Axis) -> Int { b.along(axis).start - a.along(axis).end }

// As across a cut, they may overlap by the tolerance.
fn is_before(a: Rect, b: Rect, axis: Axis, tolerance: Int) -> Bool {
  a.along(axis).start < b.along(axis).start and gap_between(a, b, axis) >= -tolerance
}

fn is_beside(a: Rect, b: Rect, axis: Axis, tolerance: Int) -> Bool {
  is_before(a, b, axis.other(), tolerance) or is_before(b, a, axis.other(), tolerance)
}

// Whether they share both of their side edges.
fn line_up(a: Rect, b: Rect, axis: Axis, tolerance: Int) -> Bool {
  (one, other) = (a.along(axis.other()), b.along(axis.other()))
  are_alike(one.start, other.start, tolerance) and are_alike(one.end, other.end, tolerance)
}

// One of a list's gaps, between the boxes at two positions in a slicing. It can hold several bands,
// if there are small boxes beside it.
data Gap { list: ListId, from: Int, to: Int }

spec fn Gap.is_cut_by(self, cuts: [Cut]) -> Bool {
  any cut in cuts { @from < cut.at <= @to }
}

// Whether one of the slicing's cuts goes through a list.
pub spec fn Lists.is_cut_in(self, slicing: Slicing, list: ListId) -> Bool {
  @gaps_in(slicing) returns _
    and any gap in @gaps_in(slicing) { gap.list == list and gap.is_cut_by(slicing.cuts) }
}

// The lists that `chosen`, which are among the slicing's cuts, would cut at only some gaps.
pub fn Lists.split_by(self, slicing: Slicing, chosen: [Cut]) -> Set<ListId> {
  claim if slicing.offers(chosen) {
    every list in result { @is_cut_in(slicing, list) }
  }

  if chosen.is_empty() or chosen.size == slicing.boxes.size - 1 { return Set() }

  var cut = Set<ListId>(), uncut = Set<ListId>()
  for gap in @gaps_in(slicing) {
    invariant if slicing.offers(chosen) {
      every list in cut { @is_cut_in(slicing, list) }
    }

    if gap.cuts_among(chosen).is_empty() { uncut.add(gap.list) } else { cut.add(gap.list) }
  }

  cut.intersection(uncut)
}

// The lists that any cut through them would split, since a gap has no band or the bands are unlike.
pub fn Lists.uneven_in(self, slicing: Slicing) -> Set<ListId> {
  claim if slicing.is_in_order() {
    every list in result { @is_cut_in(slicing, list) }
  }

  var uneven = Set<ListId>()
  for list, gaps in @gaps_in(slicing).group_by(gap => gap.list) {
    widths = gaps.filter_map(gap => gap.cuts_among(slicing.cuts).map(cut => cut.gap).max())
    if 0 < widths.size < gaps.size or not are_all_alike(widths, @tolerance) { uneven.add(list) }
  }

  uneven
}

// Removes every cut that goes through one of these lists.
pub fn Lists.close(self, edit slicing: Slicing, lists: Set<ListId>) {
  claim slicing.is_part_of(old slicing) and slicing.cuts.size <= old slicing.cuts.size
  claim if (old slicing).is_in_order() and any list in lists { @is_cut_in(old slicing, list) } {
    slicing.cuts.size < old slicing.cuts.size
  }

  if lists.is_empty() { return }

  var closed = Set<Int>()
  gaps = @gaps_in(slicing)
  for done, gap in gaps {
    invariant if slicing.is_in_order()
        and gaps[..done].any(each => lists.has(each.list) and each.is_cut_by(slicing.cuts)) {
      any cut in slicing.cuts { closed.has(cut.at) }
    }

    if not lists.has(gap.list) { continue }
    closed.extend(gap.cuts_among(slicing.cuts).map(cut => cut.at))
  }

  slicing.cuts.retain(cut => not closed.has(cut.at))
}

// The gaps that have both of their boxes in the slicing.
fn Lists.gaps_in(self, slicing: Slicing) -> List<Gap> {
  links = @links[Int(slicing.axis)]
  if slicing.boxes.all(box => links[box] is none) { return [] }

  var positions = Map<Int, Int>()
  for at, box in slicing.boxes { positions[box] = at }
  positions.filter_map((box, at) => {
    Link { next, list } = try links[box]
    next_at = try positions.get(next)

    // A slicing is in the order of the cores, which can differ for tiny boxes.
    Gap { list, from: min(at, next_at), to: max(at, next_at) }
  })
}

// The cuts that go through this gap.
fn Gap.cuts_among(self, cuts: [Cut]) -> [Cut] {
  claim if are_in_order(cuts) {
    (every cut in result { cuts.has(cut) and @from < cut.at <= @to })
      and result.is_empty() != @is_cut_by(cuts)
  }

  cuts[cuts.partition_point(cut => cut.at <= @from)..cuts.partition_point(cut => cut.at <= @to)]
}
