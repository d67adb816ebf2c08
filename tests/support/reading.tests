// Reads a layout through the package's public names, and shares no code with it.
import sketchlayout { Hint, Kind, Layout, Node, Rect, infer_with_hints }

// Start and end, from left to right or from top to bottom.
pub fn span(rect: Rect, is_vertical: Bool) -> (Int, Int) {
  if is_vertical { (rect.y, rect.y + rect.height) } else { (rect.x, rect.x + rect.width) }
}

pub fn boxes_under(layout: Layout, id: Int) -> List<Int> {
  below = layout.nodes[id].children.flat_map(child => boxes_under(layout, child))
  if layout.nodes[id].kind is :box(box) { [box] + below } else { below }
}

// The boxes that a node is made of, without what's nested in them.
pub fn members_of(layout: Layout, id: Int) -> List<Int> {
  if layout.nodes[id].kind is :box(box) { return [box] }
  layout.nodes[id].children.flat_map(child => members_of(layout, child))
}

// What the boxes under some nodes cover.
pub fn cover(layout: Layout, rects: [Rect], ids: [Int], is_vertical: Bool) -> (Int, Int) {
  spans = ids.flat_map(id => boxes_under(layout, id)).map(box => span(rects[box], is_vertical))
  (spans.map(each => each.0).sorted()[0], spans.map(each => each.1).sorted()[spans.size - 1])
}

// A node's children, in the sets that the tree puts one after another on an axis.
pub fn tracks_of(layout: Layout, id: Int, is_vertical: Bool) -> List<List<Int>> {
  node = layout.nodes[id]
  var tracks = Map<Int, List<Int>>()
  for at, child in node.children {
    track = match node.kind {
      :row => if is_vertical { 0 } else { at }
      :column => if is_vertical { at } else { 0 }
      :grid(columns) => if is_vertical { at / columns } else { at % columns }
      else => 0
    }

    tracks.get_or_insert(track, []).push(child)
  }

  tracks.values()
}

// The bands that can be seen between a node's children.
pub fn visible_gaps(layout: Layout, rects: [Rect], id: Int, is_vertical: Bool) -> List<Int> {
  covers = tracks_of(layout, id, is_vertical).map(ids => cover(layout, rects, ids, is_vertical))
  List.filled_by(max(covers.size - 1, 0), at => covers[at + 1].0 - covers[at].1)
}

pub fn is_inside(rect: Rect, frame: Rect, is_vertical: Bool) -> Bool {
  (inner, outer) = (span(rect, is_vertical), span(frame, is_vertical))
  outer.0 <= inner.0 and inner.1 <= outer.1
}

// The boxes that overhang on an axis, and those that go with one.
pub fn may_cross_edge(layout: Layout, frame: Rect, is_vertical: Bool) -> Set<Int> {
  overhangs = layout.tidied().map(rect => not is_inside(rect, frame, is_vertical))
  var boxes = Set<Int>()
  for id, node in layout.nodes {
    under = boxes_under(layout, id)
    if not under.any(box => overhangs[box]) { continue }
    if node.kind is :box(_) | :rigid { boxes.extend(under) }
    for track in tracks_of(layout, id, is_vertical) {
      in_track = track.flat_map(child => boxes_under(layout, child))
      if in_track.any(box => overhangs[box]) {
        boxes.extend(under.filter(box => not in_track.has(box)))
      }
    }
  }

  boxes
}

// The node whose children are just these boxes, in this order.
pub fn group_of(layout: Layout, boxes: [Int]) -> Node? {
  kinds = boxes.map(box => Kind.box(box))
  layout.nodes.first_where(node => node.children.map(id => layout.nodes[id].kind) == kinds)
}

// The box that each box is nested in, if there is one.
pub fn parents_in(layout: Layout) -> List<Int?> {
  var parents = List<Int?>.filled(layout.node_of_box.size, none)
  for parent, id in layout.node_of_box {
    for box in layout.nodes[id].children.flat_map(child => members_of(layout, child)) {
      parents[box] = parent
    }
  }

  parents
}

// Frames at or above the minimum size.
pub fn frames_for(layout: Layout) -> List<Rect> {
  (width, height) = layout.minimum_size()
  [(width, height), ((width + 400) / 2, (height + 300) / 2), (401, 301), (1009, 907)].map(
    size => Rect(0, 0, size.0, size.1)
  )
}

// A layout that drops none of its hints.
pub fn met(boxes: [Rect], frame: Rect, hints: [Hint]) -> Layout {
  layout = infer_with_hints(boxes, frame, 2, hints)
  expect layout.dropped == []
  layout
}

// The left edge and the width of each box, in a frame of another width.
pub fn across(layout: Layout, width: Int) -> List<(Int, Int)> {
  layout.refit(width, layout.nodes[0].rect().height).map(rect => (rect.x, rect.width))
}
