// Checks a layout against the rules of NOTES.md, through the package's public names. The checks are
// slow and plain, and share no code with the package.
import sketchlayout { Axis, Layout, Rect, Side, infer, max_magnitude }

import ./inputs { Sample }
import ./reading {
  boxes_under, cover, frames_for, is_inside, may_cross_edge, members_of, parents_in, span,
  tracks_of, visible_gaps,
}
import ./samples { without_dropped }

// The rules that hold at every size.
fn check_arrangement(layout: Layout, drawn: [Rect], rects: [Rect]) {
  expect rects.size == drawn.size
  for box, rect in rects {
    expect rect.width.sign() == drawn[box].width.sign()
    expect rect.height.sign() == drawn[box].height.sign()
  }

  for id, node in layout.nodes {
    for is_vertical in [false, true] {
      gaps = visible_gaps(layout, rects, id, is_vertical)
      expect gaps.all(gap => gap >= 0)

      placement = if is_vertical { node.vertical } else { node.horizontal }
      if placement.gap is some(judged) {
        expect gaps.all(gap => gap == gaps[0])
        expect gaps[0] == judged or placement.spreads
      }

      if node.kind is :box(box) {
        expect cover(layout, rects, [id], is_vertical) == span(rects[box], is_vertical)
      }
    }
  }
}

// Whether some line, at an edge of one of the rectangles, has them on both sides and crosses none.
fn can_be_cut(rects: [Rect]) -> Bool {
  [false, true].any(is_vertical => {
    spans = rects.map(rect => span(rect, is_vertical))
    spans.any(((_, line)) => {
      0 < spans.count(each => each.1 <= line) < spans.size
        and spans.all(each => each.1 <= line or each.0 >= line)
    })
  })
}

// Whether the two overlap by more than sloppiness explains.
fn are_entangled(a: Rect, b: Rect, tolerance: Int) -> Bool {
  [false, true].all(is_vertical => {
    (first, second) = (span(a, is_vertical), span(b, is_vertical))
    min(first.1, second.1) - max(first.0, second.0) > 2 * tolerance
  })
}

fn check_rigid_groups(layout: Layout, drawn: [Rect], tolerance: Int) {
  for id, node in layout.nodes {
    if node.kind is :rigid {
      // What's nested in a member goes with it, even a line that lies on its edge.
      expect not can_be_cut(node.children.map(child => drawn[boxes_under(layout, child)[0]]))
    } else {
      parts = node.children.map(child => boxes_under(layout, child))
      for at, part in parts {
        for other in parts[..at].flatten() {
          expect not part.any(box => are_entangled(drawn[box], drawn[other], tolerance))
        }
      }
    }
  }
}

// No box is nested, at any depth, in one that it crosses and is twice as long as.
fn check_crossings(layout: Layout, drawn: [Rect]) {
  for parent, id in layout.node_of_box {
    for box in boxes_under(layout, id) {
      for is_vertical in [false, true] {
        (inner, outer) = (span(drawn[box], is_vertical), span(drawn[parent], is_vertical))
        if inner.0 < outer.0 and outer.1 < inner.1 {
          expect inner.1 - inner.0 < 2 * (outer.1 - outer.0)
        }
      }
    }
  }
}

fn are_alike(values: [Int], tolerance: Int) -> Bool {
  values.all(a => values.all(b => a - b <= 2 * tolerance))
}

// Whether boxes that run along an axis share both of their side edges.
fn line_up(rects: [Rect], is_vertical: Bool, tolerance: Int) -> Bool {
  sides = rects.map(rect => span(rect, not is_vertical))
  are_alike(sides.map(each => each.0), tolerance)
    and are_alike(sides.map(each => each.1), tolerance)
}

fn gap_between(a: Rect, b: Rect, is_vertical: Bool) -> Int {
  span(b, is_vertical).0 - span(a, is_vertical).1
}

fn is_before(a: Rect, b: Rect, is_vertical: Bool, tolerance: Int) -> Bool {
  span(a, is_vertical).0 < span(b, is_vertical).0 and gap_between(a, b, is_vertical) >= -tolerance
}

// The first box after this one that lines up with it, if there's no box between them.
fn next_after(box: Int, siblings: [Int], drawn: [Rect], is_vertical: Bool, tolerance: Int) -> Int? {
  later = siblings.filter(other => is_before(drawn[box], drawn[other], is_vertical, tolerance))
  lined_up = later.filter(other => line_up([drawn[box], drawn[other]], is_vertical, tolerance))
  next = try lined_up.min_by(other => (span(drawn[other], is_vertical).0, other))
  for other in later.map(other => drawn[other]) {
    is_beside = [drawn[box], drawn[next]].any(end => {
      is_before(end, other, not is_vertical, tolerance)
        or is_before(other, end, not is_vertical, tolerance)
    })

    if is_before(other, drawn[next], is_vertical, tolerance) and not is_beside { return none }
  }

  next
}

// Three boxes that are a list. A longer list is checked three boxes at a time.
pub data Trio { boxes: [Int; 3], is_vertical: Bool }

pub fn trios_among(siblings: [Int], drawn: [Rect], tolerance: Int) -> List<Trio> {
  [false, true].flat_map(is_vertical => siblings.filter_map(first => {
    second = try next_after(first, siblings, drawn, is_vertical, tolerance)
    third = try next_after(second, siblings, drawn, is_vertical, tolerance)
    rects = [drawn[first], drawn[second], drawn[third]]
    gaps = [0, 1].map(at => gap_between(rects[at], rects[at + 1], is_vertical))
    is_list = are_alike(gaps, tolerance) and line_up(rects, is_vertical, tolerance)
    if is_list { Trio { boxes: [first, second, third], is_vertical } } else { none }
  }))
}

fn cuts_just_one_gap(layout: Layout, id: Int, trio: Trio) -> Bool {
  tracks = tracks_of(layout, id, trio.is_vertical)
    .map(ids => ids.flat_map(child => members_of(layout, child)))
  places = trio.boxes.filter_map(box => tracks.find_where(track => track.has(box)))
  places is [first, second, third] and (first == second) != (second == third)
}

// A group is cut at only some of a list's gaps only if it has no band but the gaps of lists.
fn check_lists(layout: Layout, drawn: [Rect], tolerance: Int) {
  var trios = List.filled(layout.nodes.size, List<Trio>())
  for id, node in layout.nodes {
    for child in node.children {
      trios[child] = if node.kind is :frame | :box(_) {
        trios_among(members_of(layout, child), drawn, tolerance)
      } else {
        trios[id]
      }
    }

    members = members_of(layout, id)
    nearby = trios[id].filter(trio => members.has(trio.boxes[1]))
    if not nearby.any(trio => cuts_just_one_gap(layout, id, trio)) { continue }

    for is_vertical in [false, true] {
      spans = members.map(box => span(drawn[box], is_vertical))
      for (_, line) in spans {
        is_band =
          spans.any(each => each.0 > line) and spans.all(each => each.1 <= line or each.0 > line)
        expect not is_band or nearby.any(trio => {
          trio.is_vertical == is_vertical
            and trio.boxes.count(box => span(drawn[box], is_vertical).0 > line) is 1 | 2
        })
      }
    }
  }
}

pub fn check_rules(drawn: [Rect], frame: Rect, tolerance: Int) {
  layout = infer(drawn, frame, tolerance)
  expect boxes_under(layout, 0).sorted() == List.filled_by(drawn.size, box => box)

  tidied = layout.tidied()
  for box, rect in tidied {
    for is_vertical in [false, true] {
      (before, after) = (span(drawn[box], is_vertical), span(rect, is_vertical))
      expect (after.0 - before.0).abs() <= tolerance and (after.1 - before.1).abs() <= tolerance
    }

    if frame.contains(drawn[box]) { expect frame.contains(rect) }
  }

  check_rigid_groups(layout, drawn, tolerance)
  check_crossings(layout, drawn)
  check_lists(layout, drawn, tolerance)
  check_refits(layout, drawn, frame)
}

// The rules that hold whatever the hints.
pub fn check_refits(layout: Layout, drawn: [Rect], frame: Rect) {
  tidied = layout.tidied()
  check_arrangement(layout, drawn, tidied)
  expect layout.refit(frame.width, frame.height) == tidied

  (min_width, min_height) = layout.minimum_size()
  expect min_width <= frame.width and min_height <= frame.height
  expect layout.refit(0, 0) == layout.refit(min_width, min_height)
  for (width, height) in [
    (min_width, (min_height + frame.height) / 2),
    ((min_width + frame.width) / 2, min_height),
    (max(frame.width - 1, min_width), min(frame.height + 1, max_magnitude)),
    (min(frame.width * 2 + 7, max_magnitude), max_magnitude),
  ] {
    check_refit(layout, drawn, frame, Rect { ..frame, width, height })
  }
}

fn check_refit(layout: Layout, drawn: [Rect], frame: Rect, new_frame: Rect) {
  tidied = layout.tidied()
  rects = layout.refit(new_frame.width, new_frame.height)
  check_arrangement(layout, drawn, rects)
  for is_vertical in [false, true] {
    excused = may_cross_edge(layout, frame, is_vertical)
    for box, rect in rects {
      expect excused.has(box) or is_inside(rect, new_frame, is_vertical)
    }
  }

  for id, node in layout.nodes {
    if node.kind is not :rigid { continue }
    members = boxes_under(layout, id)
    (right, down) =
      (rects[members[0]].x - tidied[members[0]].x, rects[members[0]].y - tidied[members[0]].y)
    for box in members {
      expect rects[box] == Rect { ..tidied[box], x: tidied[box].x + right, y: tidied[box].y + down }
    }
  }
}

// A box's anchor and margins say where the ends of its room must be. All the boxes in a track have
// to agree on that, with one another and with the box or the frame that they're in.
pub fn check_anchors(layout: Layout, frame: Rect, axis: Axis) {
  rects = layout.refit(frame.width, frame.height)
  has_grown = frame.along(axis).size() > layout.nodes[0].along(axis).span.size()
  for node in layout.nodes {
    for track in node.along(axis).tracks {
      var starts = Set<Int>(), ends = Set<Int>(), centered = List<Rect>()
      if node.kind is :frame | :box(_) {
        outer = (if node.kind is :box(box) { rects[box] } else { frame }).along(axis)
        starts.add(outer.start)
        ends.add(outer.end)
      }

      for member in track.members {
        :box(box) = layout.nodes[member].kind else continue
        (was, now) = (layout.nodes[member].along(axis), rects[box].along(axis))

        // An overhang that can't shrink any more runs further past the edge that cuts its track.
        overhangs = track.room != track.span and min(was.before, was.after) < 0
        if overhangs and not has_grown and now.size() == was.min_size { continue }
        if was.anchor is :start | :stretch | :fixed { starts.add(now.start - was.before) }
        if was.anchor is :end | :stretch | :fixed { ends.add(now.end + was.after) }
        if was.anchor is :center { centered.push(rects[box]) }
        if has_grown and was.anchor is not :stretch { expect now.size() == was.span.size() }
      }

      expect starts.size <= 1 and ends.size <= 1
      if starts.keys() is [start] and ends.keys() is [end] and end - start != track.room.size() {
        for rect in centered {
          expect (end - rect.along(axis).end) - (rect.along(axis).start - start) is 0 | 1
        }
      }
    }
  }
}

// A box's distance from one side of its parent.
fn margin(rects: [Rect], frame: Rect, parents: [Int?], box: Int, side: Side) -> Int {
  (inner, outer) = (rects[box], parents[box].map(parent => rects[parent]) else frame)
  match side {
    :left => inner.x - outer.x
    :top => inner.y - outer.y
    :right => outer.x + outer.width - inner.x - inner.width
    :bottom => outer.y + outer.height - inner.y - inner.height
  }
}

fn check_met(sample: Sample, layout: Layout, frame: Rect) {
  (tidied, rects) = (layout.tidied(), layout.refit(frame.width, frame.height))
  parents = parents_in(layout)
  for hint in without_dropped(sample, layout).hints {
    match hint {
      :keep(box, :width) => expect rects[box].width == sample.drawn[box].width
      :keep(box, :height) => expect rects[box].height == sample.drawn[box].height
      :pin(box, side) => expect margin(rects, frame, parents, box, side)
        == margin(tidied, sample.frame, parents, box, side)
      :float(box) => expect layout.nodes[layout.node_of_box[box]].floats
    }
  }
}

pub fn check_hints(sample: Sample) {
  layout = sample.layout()
  check_refits(layout, sample.drawn, sample.frame)
  check_met(sample, layout, sample.frame)
  for frame in frames_for(layout) {
    check_met(sample, layout, frame)
    for axis in Axis.all { check_anchors(layout, frame, axis) }
  }
}
