// Rectangles, and the spans that they cover on each axis. Most of the package works on one axis at
// a time.

// x grows to the right and y grows downward, in whatever unit the caller likes.
pub data Rect { x: Int, y: Int, width: Int, height: Int }

pub type Axis = horizontal | vertical

// A stretch of one axis.
pub data Span { start: Int, end: Int }

// The start of an axis, its end, both or neither.
pub data Sides { start: Bool = false, end: Bool = false }

internal fn Sides.any(self) -> Bool { @start or @end }

internal fn Sides.both(self) -> Bool { @start and @end }

internal fn Sides.union(self, other: Sides) -> Sides {
  Sides { start: @start or other.start, end: @end or other.end }
}

internal fn Sides.intersection(self, other: Sides) -> Sides {
  Sides { start: @start and other.start, end: @end and other.end }
}

internal fn Sides.without(self, other: Sides) -> Sides {
  Sides { start: @start and not other.start, end: @end and not other.end }
}

// Those of a group's sides that are also sides of one of its `count` tracks.
internal fn Sides.of_track(self, at: Int, count: Int) -> Sides {
  Sides { start: @start and at == 0, end: @end and at == count - 1 }
}

pub fn Axis.other(self) -> Axis {
  match self {
    :horizontal => :vertical
    :vertical => :horizontal
  }
}

pub fn Rect.new(x: Int, y: Int, width: Int, height: Int) -> Rect { Rect { x, y, width, height } }

pub fn Rect.of_spans(horizontal: Span, vertical: Span) -> Rect {
  Rect(horizontal.start, vertical.start, horizontal.size(), vertical.size())
}

pub fn Rect.along(self, axis: Axis) -> Span {
  match axis {
    :horizontal => Span { start: @x, end: @x + @width }
    :vertical => Span { start: @y, end: @y + @height }
  }
}

// A rectangle's edges for claims, where they can't overflow.
pub spec fn start_of(rect: Rect, axis: Axis) -> Int {
  if axis is :horizontal { rect.x } else { rect.y }
}

pub spec fn end_of(rect: Rect, axis: Axis) -> Int {
  if axis is :horizontal { rect.x + rect.width } else { rect.y + rect.height }
}

pub spec fn is_inside(inner: Rect, outer: Rect) -> Bool {
  outer.x <= inner.x
    and outer.y <= inner.y
    and inner.x + inner.width <= outer.x + outer.width
    and inner.y + inner.height <= outer.y + outer.height
}

pub fn Rect.contains(self, inner: Rect) -> Bool {
  @along(:horizontal).contains(inner.along(:horizontal))
    and @along(:vertical).contains(inner.along(:vertical))
}

internal fn Rect.widened(self, margin: Int) -> Rect {
  Rect(@x - margin, @y - margin, @width + 2 * margin, @height + 2 * margin)
}

// Whether one of the two ends no later than the other starts.
internal fn Rect.is_clear_of(self, other: Rect, axis: Axis) -> Bool {
  @along(axis).end <= other.along(axis).start or other.along(axis).end <= @along(axis).start
}

// The smallest rectangle that contains both.
pub fn Rect.hull(self, other: Rect) -> Rect {
  Rect.of_spans(
    @along(:horizontal).hull(other.along(:horizontal)),
    @along(:vertical).hull(other.along(:vertical)),
  )
}

pub fn Span.size(self) -> Int { @end - @start }

pub spec fn length_of(span: Span) -> Int { span.end - span.start }

pub fn Span.shifted(self, distance: Int) -> Span {
  Span { start: @start + distance, end: @end + distance }
}

pub fn Span.contains(self, inner: Span) -> Bool { @start <= inner.start and inner.end <= @end }

pub fn Span.hull(self, other: Span) -> Span {
  Span { start: min(@start, other.start), end: max(@end, other.end) }
}

// The part that's in both of two spans that meet.
internal fn Span.intersection(self, other: Span) -> Span {
  require @start <= other.end and other.start <= @end

  Span { start: max(@start, other.start), end: min(@end, other.end) }
}

// Whether two hand-placed positions or lengths could both be within the tolerance of one value.
pub fn are_alike(a: Int, b: Int, tolerance: Int) -> Bool { (a - b).abs() <= 2 * tolerance }

// Whether two margins seem meant to be equal. An odd amount of room leaves them 1 apart.
pub fn is_centered(before: Int, after: Int, tolerance: Int) -> Bool {
  before.sign() == after.sign()
    and (are_alike(before, after, tolerance) or (before - after).abs() == 1)
}

pub fn are_all_alike(values: [Int], tolerance: Int) -> Bool {
  low = values.min() else return true
  values.all(value => are_alike(value, low, tolerance))
}

// The lower of the two middle values if there's an even number, so it's always one of the values.
pub fn median(values: [Int]) -> Int {
  require not values.is_empty()

  values.sorted()[(values.size - 1) / 2]
}

// Like `median`, but between two middle values it goes as near to the mean as it can.
pub fn middle(values: [Int]) -> Int {
  require not values.is_empty()

  sorted = values.sorted()
  (low, high) = (sorted[(sorted.size - 1) / 2], sorted[sorted.size / 2])
  total = values.sum(value => i128(value - low))
  (low + Int((total + (values.size - 1) / 2) / values.size)).clamp(low, high)
}
