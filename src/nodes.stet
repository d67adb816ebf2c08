// The inferred tree, as callers see it.
import ./geometry { Axis, Rect, Sides, Span, length_of }
import ./tree { Kind }

pub data Node {
  kind: Kind,
  // Positions in the layout's `nodes`.
  children: List<Int>,
  horizontal: Placement,
  vertical: Placement,
  // Whether it's made of floating boxes.
  floats: Bool = false,
}

// What a node does when its track changes size. One that's pinned or centered keeps its own size,
// unless the track gets too small for it, or it has a `title`. One that overhangs the frame and
// can't shrink any more runs further past the edge. A title, and what's on each side of it, are
// anchored to the box that they're nested in, and their tracks go with them.
pub type Anchor =
  // Pinned to the left or the top.
  | start
  | center
  // Pinned to the right or the bottom.
  | end
  // Keeps both of its margins.
  | stretch
  // Keeps both of its margins too, but its track never grows, so neither does it.
  | fixed

// A node on one axis.
pub data Placement {
  // Where it is once it's tidied, in the same coordinates as the input.
  span: Span,
  anchor: Anchor = :fixed,
  // Its margins in its track's room. One is negative where the node overhangs that room.
  before: Int = 0,
  after: Int = 0,
  // How small a refit can make it.
  min_size: Int,
  // Where its children sit, in order. A row has a track for each child from left to right, and one
  // for them all from top to bottom. A grid's tracks are its columns or its rows.
  tracks: List<Track> = [],
  // The gap between its tracks, if it has several and the gaps were judged equal.
  gap: Int? = none,
  // Whether extra room goes to the gaps, and not to the tracks.
  spreads: Bool = false,
  spread: Spread = Spread {},
  // Only a row that's made of a title and all its siblings has this.
  title: Title? = none,
  // Whether it's a box whose length a hint keeps. A dropped keep doesn't count.
  is_kept: Bool = false,
  // The pins that it's anchored by. A group has those of its boxes. It leaves out dropped ones, and
  // some that are met anyway, such as a parked box's.
  pins: Sides = Sides {},
}

// How gaps spread, if they do. Only pins make it differ from the defaults.
pub data Spread {
  // How many gaps at each end keep their lengths. That's only ever some of them if they're uneven.
  held_before: Size = 0,
  held_after: Size = 0,
  leftover: Leftover = :both_ends,
}

// Where the units go that the gaps can't share evenly, if no track takes them.
pub type Leftover = both_ends | start | end | first_gap

pub spec fn spreading_in(node: Placement) -> Int {
  if node.spreads {
    node.tracks.size - 1 - node.spread.held_before - node.spread.held_after
  } else {
    0
  }
}

// How many of a node's gaps change when it's resized.
internal fn Placement.spreading_gaps(self) -> Int {
  if @spreads { @tracks.size - 1 - @spread.held_before - @spread.held_after } else { 0 }
}

// How a row keeps its title centered. The title is at one end of a pair, with what's on its nearer
// side, and the pair takes about half of any change in their parent's width. If the row stretches,
// the pair is its growing track. Otherwise the row is the pair.
pub data Title {
  // Whether the title is at the end of its pair, and not the start.
  is_last: Bool,
  // How much further it is from its parent's right side than from its left, once it's tidied.
  skew: Int,
  // How much the pair's gap can shrink.
  give: Size,
}

// How much the pair grows when the title's parent grows by this much.
internal fn Title.share_of(self, growth: Int) -> Int {
  shift = (growth + @skew).floor_div(2)
  max(if @is_last { shift } else { growth - shift }, -@give)
}

pub data Track {
  span: Span,
  // What its members are anchored to. That's its whole span, unless it crosses the frame's edge and
  // has boxes that must stay inside. Then it's just the part that's inside.
  room: Span,
  // The children that sit in it, as positions in the layout's `nodes`.
  members: List<Int>,
  min_size: Int,
  // Whether it shares in extra room. If the gaps spread, that's only what they can't share evenly.
  grows: Bool,
}

internal fn is_large(track: Track, largest: Int) -> Bool { 3 * track.span.size() >= 2 * largest }

// Where it is once it's tidied.
pub fn Node.rect(self) -> Rect { Rect.of_spans(@horizontal.span, @vertical.span) }

pub fn Node.along(self, axis: Axis) -> read Placement {
  match axis {
    :horizontal => @horizontal
    :vertical => @vertical
  }
}

// Whether it has a gap just when it has several tracks that are evenly spaced, and that's their
// gap.
pub spec fn Placement.has_its_gap(self) -> Bool {
  is_even = every at in 1..@tracks.size { gap_before(@tracks, at) == gap_before(@tracks, 1) }
  if @tracks.size >= 2 and is_even {
    @gap is some(gap) and gap == gap_before(@tracks, 1)
  } else {
    @gap is none
  }
}

pub spec fn gap_before(tracks: [Track], at: Int) -> Int {
  if 0 < at < tracks.size { tracks[at].span.start - tracks[at - 1].span.end } else { 0 }
}

pub spec fn kept_by(node: Placement) -> Int {
  match node.anchor {
    :start => node.before + min(node.after, 0)
    :center => min(node.before + node.after, 0)
    :end => node.after + min(node.before, 0)
    :stretch | :fixed => node.before + node.after
  }
}

// How much of its track a node leaves free, however tight that gets. It's negative for a node that
// bleeds over the frame's edge.
internal fn Placement.kept_margins(self) -> Int {
  match @anchor {
    :start => @before + min(@after, 0)
    :center => min(@before + @after, 0)
    :end => @after + min(@before, 0)
    :stretch | :fixed => @before + @after
  }
}

// The smallest room in which a node can keep to its anchor.
internal fn Placement.min_room(self) -> Int { @min_size + @kept_margins() }

internal fn gaps_between(tracks: [Track]) -> List<Int> {
  claim result.size == max(tracks.size - 1, 0)
    and every at, gap in result { gap == gap_before(tracks, at + 1) }
  claim tracks.is_empty()
    or result.sum() + tracks.sum(track => length_of(track.span))
      == tracks[tracks.size - 1].span.end - tracks[0].span.start

  gaps =
    List.filled_by(max(tracks.size - 1, 0), at => tracks[at + 1].span.start - tracks[at].span.end)
  prove every count in 1..=tracks.size {
    gaps[..count - 1].sum() + tracks[..count].sum(track => length_of(track.span))
      == tracks[count - 1].span.end - tracks[0].span.start
  }

  gaps
}

spec fn narrowest_gap(tracks: [Track], count: Int) -> Int {
  claim every at in 1..count { result <= gap_before(tracks, at) }
  claim count < 2 or any at in 1..count { result == gap_before(tracks, at) }

  last = gap_before(tracks, count - 1)
  if count <= 2 { last } else { min(narrowest_gap(tracks, count - 1), last) }
}

pub spec fn give_of(tracks: [Track]) -> Int {
  opaque

  claim if every at in 1..tracks.size { gap_before(tracks, at) >= 0 } {
    result >= 0 and every at in 1..tracks.size { result <= gap_before(tracks, at) }
  }

  narrowest = narrowest_gap(tracks, tracks.size)
  narrowest - narrowest.ceil_div(10)
}

// How much can be taken from each gap that spreads.
internal fn gap_give(tracks: [Track]) -> Int {
  claim result == give_of(tracks)

  narrowest = gaps_between(tracks).min() else return 0
  give_in(narrowest)
}

// A tenth of a gap stays, so that its sides don't merge.
internal fn give_in(gap: Int) -> Int { gap - gap.ceil_div(10) }
