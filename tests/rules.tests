// The rules of NOTES.md, checked on random sketches through the package's public names. The checks
// are slow and plain, and share no code with the package.
import random
import sketchlayout { Layout, Rect, infer, max_magnitude }

// Start and end, from left to right or from top to bottom.
pub fn span(rect: Rect, is_vertical: Bool) -> (Int, Int) {
  if is_vertical { (rect.y, rect.y + rect.height) } else { (rect.x, rect.x + rect.width) }
}

pub fn boxes_under(layout: Layout, id: Int) -> List<Int> {
  below = layout.nodes[id].children.flat_map(child => boxes_under(layout, child))
  if layout.nodes[id].kind is :box(box) { [box] + below } else { below }
}

// What the boxes under some nodes cover.
fn cover(layout: Layout, rects: [Rect], ids: [Int], is_vertical: Bool) -> (Int, Int) {
  spans = ids.flat_map(id => boxes_under(layout, id)).map(box => span(rects[box], is_vertical))
  (spans.map(each => each.0).sorted()[0], spans.map(each => each.1).sorted()[spans.size - 1])
}

// A node's children, in the sets that the tree puts one after another on an axis.
pub fn tracks_of(layout: Layout, id: Int, is_vertical: Bool) -> List<List<Int>> {
  node = layout.nodes[id]
  var tracks = Map<Int, List<Int>>()
  for at, child in node.children {
    track = match node.kind {
      :row => if is_vertical { 0 } else { at }
      :column => if is_vertical { at } else { 0 }
      :grid(columns) => if is_vertical { at / columns } else { at % columns }
      else => 0
    }

    tracks.get_or_insert(track, []).push(child)
  }

  tracks.values()
}

// The bands that can be seen between a node's children.
pub fn visible_gaps(layout: Layout, rects: [Rect], id: Int, is_vertical: Bool) -> List<Int> {
  covers = tracks_of(layout, id, is_vertical).map(ids => cover(layout, rects, ids, is_vertical))
  List.filled_by(max(covers.size - 1, 0), at => covers[at + 1].0 - covers[at].1)
}

// The rules that hold at every size.
fn check_arrangement(layout: Layout, drawn: [Rect], rects: [Rect]) {
  expect rects.size == drawn.size
  for box, rect in rects {
    expect rect.width.sign() == drawn[box].width.sign()
    expect rect.height.sign() == drawn[box].height.sign()
  }

  for id, node in layout.nodes {
    for is_vertical in [false, true] {
      gaps = visible_gaps(layout, rects, id, is_vertical)
      expect gaps.all(gap => gap >= 0)

      placement = if is_vertical { node.vertical } else { node.horizontal }
      if placement.gap is some(judged) {
        expect gaps.all(gap => gap == gaps[0])
        expect gaps[0] == judged or placement.spreads
      }

      if node.kind is :box(box) {
        expect cover(layout, rects, [id], is_vertical) == span(rects[box], is_vertical)
      }
    }
  }
}

// Whether some line, at an edge of one of the rectangles, has them on both sides and crosses none.
fn can_be_cut(rects: [Rect]) -> Bool {
  [false, true].any(is_vertical => {
    spans = rects.map(rect => span(rect, is_vertical))
    spans.any(((_, line)) => {
      0 < spans.count(each => each.1 <= line) < spans.size
        and spans.all(each => each.1 <= line or each.0 >= line)
    })
  })
}

// Whether the two overlap by more than sloppiness explains.
fn are_entangled(a: Rect, b: Rect, tolerance: Int) -> Bool {
  [false, true].all(is_vertical => {
    (first, second) = (span(a, is_vertical), span(b, is_vertical))
    min(first.1, second.1) - max(first.0, second.0) > 2 * tolerance
  })
}

fn check_rigid_groups(layout: Layout, drawn: [Rect], tolerance: Int) {
  for id, node in layout.nodes {
    if node.kind is :rigid {
      // What's nested in a member goes with it, even a line that lies on its edge.
      expect not can_be_cut(node.children.map(child => drawn[boxes_under(layout, child)[0]]))
    } else {
      parts = node.children.map(child => boxes_under(layout, child))
      for at, part in parts {
        for other in parts[..at].flatten() {
          expect not part.any(box => are_entangled(drawn[box], drawn[other], tolerance))
        }
      }
    }
  }
}

// No box is nested, at any depth, in one that it crosses and is twice as long as.
fn check_crossings(layout: Layout, drawn: [Rect]) {
  for parent, id in layout.node_of_box {
    for box in boxes_under(layout, id) {
      for is_vertical in [false, true] {
        (inner, outer) = (span(drawn[box], is_vertical), span(drawn[parent], is_vertical))
        if inner.0 < outer.0 and outer.1 < inner.1 {
          expect inner.1 - inner.0 < 2 * (outer.1 - outer.0)
        }
      }
    }
  }
}

fn are_alike(values: [Int], tolerance: Int) -> Bool {
  values.all(a => values.all(b => a - b <= 2 * tolerance))
}

// Whether boxes that run along an axis share both of their side edges.
fn line_up(rects: [Rect], is_vertical: Bool, tolerance: Int) -> Bool {
  sides = rects.map(rect => span(rect, not is_vertical))
  are_alike(sides.map(each => each.0), tolerance)
    and are_alike(sides.map(each => each.1), tolerance)
}

fn gap_between(a: Rect, b: Rect, is_vertical: Bool) -> Int {
  span(b, is_vertical).0 - span(a, is_vertical).1
}

fn is_before(a: Rect, b: Rect, is_vertical: Bool, tolerance: Int) -> Bool {
  span(a, is_vertical).0 < span(b, is_vertical).0 and gap_between(a, b, is_vertical) >= -tolerance
}

// The first box after this one that lines up with it, if there's no box between them.
fn next_after(box: Int, siblings: [Int], drawn: [Rect], is_vertical: Bool, tolerance: Int) -> Int? {
  later = siblings.filter(other => is_before(drawn[box], drawn[other], is_vertical, tolerance))
  lined_up = later.filter(other => line_up([drawn[box], drawn[other]], is_vertical, tolerance))
  next = try lined_up.min_by(other => (span(drawn[other], is_vertical).0, other))
  for other in later.map(other => drawn[other]) {
    is_beside = [drawn[box], drawn[next]].any(end => {
      is_before(end, other, not is_vertical, tolerance)
        or is_before(other, end, not is_vertical, tolerance)
    })

    if is_before(other, drawn[next], is_vertical, tolerance) and not is_beside { return none }
  }

  next
}

// Three boxes that are a list. A longer list is checked three boxes at a time.
pub data Trio { boxes: [Int; 3], is_vertical: Bool }

pub fn trios_among(siblings: [Int], drawn: [Rect], tolerance: Int) -> List<Trio> {
  [false, true].flat_map(is_vertical => siblings.filter_map(first => {
    second = try next_after(first, siblings, drawn, is_vertical, tolerance)
    third = try next_after(second, siblings, drawn, is_vertical, tolerance)
    rects = [drawn[first], drawn[second], drawn[third]]
    gaps = [0, 1].map(at => gap_between(rects[at], rects[at + 1], is_vertical))
    is_list = are_alike(gaps, tolerance) and line_up(rects, is_vertical, tolerance)
    if is_list { Trio { boxes: [first, second, third], is_vertical } } else { none }
  }))
}

// The boxes that a node is made of, without what's nested in them.
pub fn members_of(layout: Layout, id: Int) -> List<Int> {
  if layout.nodes[id].kind is :box(box) { return [box] }
  layout.nodes[id].children.flat_map(child => members_of(layout, child))
}

fn cuts_just_one_gap(layout: Layout, id: Int, trio: Trio) -> Bool {
  tracks = tracks_of(layout, id, trio.is_vertical)
    .map(ids => ids.flat_map(child => members_of(layout, child)))
  places = trio.boxes.filter_map(box => tracks.find_where(track => track.has(box)))
  places is [first, second, third] and (first == second) != (second == third)
}

// A group is cut at only some of a list's gaps only if it has no band but the gaps of lists.
fn check_lists(layout: Layout, drawn: [Rect], tolerance: Int) {
  var trios = List.filled(layout.nodes.size, List<Trio>())
  for id, node in layout.nodes {
    for child in node.children {
      trios[child] = if node.kind is :frame | :box(_) {
        trios_among(members_of(layout, child), drawn, tolerance)
      } else {
        trios[id]
      }
    }

    members = members_of(layout, id)
    nearby = trios[id].filter(trio => members.has(trio.boxes[1]))
    if not nearby.any(trio => cuts_just_one_gap(layout, id, trio)) { continue }

    for is_vertical in [false, true] {
      spans = members.map(box => span(drawn[box], is_vertical))
      for (_, line) in spans {
        is_band =
          spans.any(each => each.0 > line) and spans.all(each => each.1 <= line or each.0 > line)
        expect not is_band or nearby.any(trio => {
          trio.is_vertical == is_vertical
            and trio.boxes.count(box => span(drawn[box], is_vertical).0 > line) is 1 | 2
        })
      }
    }
  }
}

pub fn check_rules(drawn: [Rect], frame: Rect, tolerance: Int) {
  layout = infer(drawn, frame, tolerance)
  expect boxes_under(layout, 0).sorted() == List.filled_by(drawn.size, box => box)

  tidied = layout.tidied()
  for box, rect in tidied {
    for is_vertical in [false, true] {
      (before, after) = (span(drawn[box], is_vertical), span(rect, is_vertical))
      expect (after.0 - before.0).abs() <= tolerance and (after.1 - before.1).abs() <= tolerance
    }

    if frame.contains(drawn[box]) { expect frame.contains(rect) }
  }

  check_rigid_groups(layout, drawn, tolerance)
  check_crossings(layout, drawn)
  check_lists(layout, drawn, tolerance)
  check_refits(layout, drawn, frame)
}

// The rules that hold whatever the hints.
pub fn check_refits(layout: Layout, drawn: [Rect], frame: Rect) {
  tidied = layout.tidied()
  check_arrangement(layout, drawn, tidied)
  expect layout.refit(frame.width, frame.height) == tidied

  (min_width, min_height) = layout.minimum_size()
  expect min_width <= frame.width and min_height <= frame.height
  expect layout.refit(0, 0) == layout.refit(min_width, min_height)
  for (width, height) in [
    (min_width, (min_height + frame.height) / 2),
    ((min_width + frame.width) / 2, min_height),
    (max(frame.width - 1, min_width), min(frame.height + 1, max_magnitude)),
    (min(frame.width * 2 + 7, max_magnitude), max_magnitude),
  ] {
    check_refit(layout, drawn, frame, Rect { ..frame, width, height })
  }
}

fn is_inside(rect: Rect, frame: Rect, is_vertical: Bool) -> Bool {
  (inner, outer) = (span(rect, is_vertical), span(frame, is_vertical))
  outer.0 <= inner.0 and inner.1 <= outer.1
}

// The boxes that overhang on an axis, and those that go with one.
pub fn may_cross_edge(layout: Layout, frame: Rect, is_vertical: Bool) -> Set<Int> {
  overhangs = layout.tidied().map(rect => not is_inside(rect, frame, is_vertical))
  var boxes = Set<Int>()
  for id, node in layout.nodes {
    under = boxes_under(layout, id)
    if not under.any(box => overhangs[box]) { continue }
    if node.kind is :box(_) | :rigid { boxes.extend(under) }
    for track in tracks_of(layout, id, is_vertical) {
      in_track = track.flat_map(child => boxes_under(layout, child))
      if in_track.any(box => overhangs[box]) {
        boxes.extend(under.filter(box => not in_track.has(box)))
      }
    }
  }

  boxes
}

fn check_refit(layout: Layout, drawn: [Rect], frame: Rect, new_frame: Rect) {
  tidied = layout.tidied()
  rects = layout.refit(new_frame.width, new_frame.height)
  check_arrangement(layout, drawn, rects)
  for is_vertical in [false, true] {
    excused = may_cross_edge(layout, frame, is_vertical)
    for box, rect in rects {
      expect excused.has(box) or is_inside(rect, new_frame, is_vertical)
    }
  }

  for id, node in layout.nodes {
    if node.kind is not :rigid { continue }
    members = boxes_under(layout, id)
    (right, down) =
      (rects[members[0]].x - tidied[members[0]].x, rects[members[0]].y - tidied[members[0]].y)
    for box in members {
      expect rects[box] == Rect { ..tidied[box], x: tidied[box].x + right, y: tidied[box].y + down }
    }
  }
}

type Small = Int where 0 <= it <= 24
type Jumble = List<(Small, Small, Small, Small)> where it.size <= 12

test "the rules hold for a jumble of small boxes" (jumble: Jumble, tolerance: Small) {
  drawn = jumble.map(((x, y, width, height)) => Rect(2 * x - 4, 2 * y - 4, width, height))
  check_rules(drawn, Rect(0, 0, 50, 50), tolerance / 4)
}

test "the rules hold for thin boxes that lie across one another" (seed: u64) {
  var rng = random.new(seed)
  drawn = List.filled_by(5, at => Rect(10 * at, rng.below(4), 100 - 20 * at, 1 + rng.below(6)))
  turned = drawn.map(box => Rect(box.y, box.x, box.height, box.width))
  check_rules(each(drawn, turned), Rect(0, 0, 100, 100), 1 + rng.below(3))
}

// Fills an area with boxes, nested boxes, grids and overlapping pairs.
fn fill(edit rng: random.Rng, area: Rect, depth: Int, edit boxes: List<Rect>) {
  match if depth == 0 { rng.below(3) } else { 2 + rng.below(5) } {
    0 => boxes.push(area)
    1 => boxes.push(Rect { ..area, width: rng.below(area.width + 1) })
    2 => {
      boxes.push(Rect { ..area, width: area.width * 2 / 3, height: area.height * 2 / 3 })
      boxes.push(
        Rect(area.x + area.width / 2, area.y + area.height / 2, area.width / 2, area.height / 2)
      )
    }
    3 => {
      boxes.push(area)
      inset = rng.below(min(area.width, area.height) / 4 + 1)
      inside = Rect(area.x + inset, area.y + inset, area.width - 2 * inset, area.height - 2 * inset)
      fill(edit rng, inside, depth - 1, edit boxes)
    }
    else => {
      (columns, rows, gap) = (1 + rng.below(4), 1 + rng.below(3), rng.below(30))
      (width, height) = ((area.width + gap) / columns - gap, (area.height + gap) / rows - gap)
      if min(width, height) < 0 { return }
      for at in 0..columns * rows - rng.below(2) {
        x = area.x + (at % columns) * (width + gap)
        y = area.y + (at / columns) * (height + gap)
        fill(edit rng, Rect(x, y, width, height), rng.below(depth), edit boxes)
      }
    }
  }
}

pub fn sloppy_page(edit rng: random.Rng, noise: Int) -> List<Rect> {
  var boxes = List<Rect>()
  fill(edit rng, Rect(10, 10, 380, 280), 3, edit boxes)
  for edit box in boxes {
    off = List.filled_by(4, _ => rng.below(2 * noise + 1) - noise)
    box = Rect(
      box.x + off[0],
      box.y + off[1],
      max(box.width + off[2], 0),
      max(box.height + off[3], 0),
    )
  }

  rng.shuffle(edit boxes)
  boxes
}

test "the rules hold for a sloppy page" (seed: u64) {
  var rng = random.new(seed)
  noise = rng.below(4)
  drawn = sloppy_page(edit rng, noise)
  check_rules(drawn, Rect(0, 0, 400, 300), rng.below(7))
}

test "the rules hold for a page that runs past its frame" (seed: u64) {
  var rng = random.new(seed)
  noise = rng.below(4)
  drawn = sloppy_page(edit rng, noise)
  crops = List.filled_by(4, _ => rng.below(2) * rng.below(120))
  frame = Rect(crops[0], crops[1], 400 - crops[0] - crops[2], 300 - crops[1] - crops[3])
  check_rules(drawn, frame, rng.below(7))
}

// Three to six boxes from top to bottom, whose edges stray by up to the noise.
fn sloppy_list(edit rng: random.Rng, x: Int, noise: Int) -> List<Rect> {
  (gap, variety) = (rng.below(30), rng.below(2) * 40)
  var boxes = List<Rect>(), y = rng.below(2) * rng.below(100)
  for _ in 0..3 + rng.below(4) {
    off = List.filled_by(3, _ => rng.below(noise + 1))
    height = 30 + rng.below(variety + 1)
    boxes.push(Rect(x + off[0], y + off[1], 80 - off[0] + off[2], height))
    y += height + gap
  }

  boxes
}

// Lists on either axis, among boxes that close or narrow their gaps.
pub fn page_of_lists(edit rng: random.Rng) -> List<Rect> {
  noise = rng.below(4)
  var drawn = List<Rect>()
  for at in 0..1 + rng.below(3) {
    x = 100 * at + rng.below(15)
    drawn.extend(sloppy_list(edit rng, x, noise))
  }

  for _ in 0..rng.below(4) {
    drawn.push(Rect(rng.below(400), rng.below(400), rng.below(100), rng.below(200)))
  }

  rng.shuffle(edit drawn)
  turned = drawn.map(box => Rect(box.y, box.x, box.height, box.width))
  each(drawn, turned)
}

test "the rules hold for lists among boxes that close or narrow their gaps" (seed: u64) {
  var rng = random.new(seed)
  drawn = page_of_lists(edit rng)
  check_rules(drawn, Rect(0, 0, 400, 400), rng.below(5))
}

test "the rules hold at the largest numbers" (seed: u64) {
  var rng = random.new(seed)
  sizes = [0, 1, max_magnitude / 3, max_magnitude - 1, max_magnitude]
  rects = List.filled_by(7, _ => {
    (x, y) = (sizes[rng.below(5)] - sizes[rng.below(5)], sizes[rng.below(5)] - sizes[rng.below(5)])
    Rect(x, y, sizes[rng.below(5)], sizes[rng.below(5)])
  })

  check_rules(rects[1..], rects[0], sizes[rng.below(5)])
}

test "the rules hold for a sloppy page that's as large as can be" (seed: u64) {
  var rng = random.new(seed)
  noise = rng.below(4)
  unit = max_magnitude / 420
  shift = (rng.below(3) - 1) * rng.below(420)
  drawn = sloppy_page(edit rng, noise).map(box => {
    x = (box.x + shift).clamp(-420, 420)
    Rect(unit * x, unit * box.y, unit * box.width, unit * box.height)
  })

  frame = Rect(0, 0, unit * rng.below(421), unit * 300)
  check_rules(drawn, frame, unit * [0, 2, 6, 420][rng.below(4)])
}
