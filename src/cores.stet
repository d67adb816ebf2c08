// A box's core is a place that it could be tidied to. It starts as what's left when as much as
// possible is shaved off the box: up to the tolerance on each side, but never its middle. Nesting
// then grows it around the cores inside it, or presses it into a box that it pokes out of.
import ./geometry { Axis, Rect, Span, end_of, start_of }

// Where a core may be: near its box, and no further out of the frame.
pub data Limits { tolerance: Int, frame: Rect }

pub spec fn is_core(core: Rect, drawn: Rect, limits: Limits) -> Bool {
  is_core_along(core, drawn, limits, :horizontal) and is_core_along(core, drawn, limits, :vertical)
}

spec fn is_core_along(core: Rect, drawn: Rect, limits: Limits, axis: Axis) -> Bool {
  (start, end) = (start_of(core, axis), end_of(core, axis))
  (end - start).sign() == (end_of(drawn, axis) - start_of(drawn, axis)).sign() >= 0
    and (start - start_of(drawn, axis)).abs() <= limits.tolerance
    and (end - end_of(drawn, axis)).abs() <= limits.tolerance
    and (start_of(drawn, axis) < start_of(limits.frame, axis)
      or start >= start_of(limits.frame, axis))
    and (end_of(drawn, axis) > end_of(limits.frame, axis) or end <= end_of(limits.frame, axis))
}

pub spec fn are_cores(cores: [Rect], drawn: [Rect], limits: Limits) -> Bool {
  cores.size == drawn.size and every box, core in cores { is_core(core, drawn[box], limits) }
}

pub fn Limits.allow(self, core: Rect, drawn: Rect) -> Bool {
  claim if result and min(drawn.width, drawn.height) >= 0 { is_core(core, drawn, self) }

  @allow_along(core, drawn, :horizontal) and @allow_along(core, drawn, :vertical)
}

fn Limits.allow_along(self, core: Rect, drawn: Rect, axis: Axis) -> Bool {
  (now, was, sides) = (core.along(axis), drawn.along(axis), @frame.along(axis))
  if now.start < sides.start <= was.start or was.end <= sides.end < now.end { return false }

  now.size().sign() == was.size().sign()
    and max((now.start - was.start).abs(), (now.end - was.end).abs()) <= @tolerance
}

pub fn core_of(rect: Rect, tolerance: Int) -> Rect {
  Rect.of_spans(
    shaved(rect.along(:horizontal), tolerance),
    shaved(rect.along(:vertical), tolerance),
  )
}

fn shaved(span: Span, tolerance: Int) -> Span {
  depth = min(tolerance, max(span.size() - 1, 0) / 2)
  Span { start: span.start + depth, end: span.end - depth }
}

// The part of a core that's within the bounds. If none is, it's a sliver just inside them.
pub fn pressed_into(bounds: Rect, core: Rect) -> Rect {
  claim is_pressed(result, bounds, core)

  Rect.of_spans(
    pressed(bounds.along(:horizontal), core.along(:horizontal)),
    pressed(bounds.along(:vertical), core.along(:vertical)),
  )
}

fn pressed(bounds: Span, core: Span) -> Span {
  sliver = core.size().sign()
  Span {
    start: max(min(core.start, bounds.end - sliver), bounds.start),
    end: min(max(core.end, bounds.start + sliver), bounds.end),
  }
}

pub spec fn is_pressed(now: Rect, bounds: Rect, was: Rect) -> Bool {
  is_pressed_along(now, bounds, was, :horizontal) and is_pressed_along(now, bounds, was, :vertical)
}

spec fn is_pressed_along(now: Rect, bounds: Rect, was: Rect, axis: Axis) -> Bool {
  (low, high) = (start_of(bounds, axis), end_of(bounds, axis))
  sliver = (end_of(was, axis) - start_of(was, axis)).sign()
  start_of(now, axis) == max(min(start_of(was, axis), high - sliver), low)
    and end_of(now, axis) == min(max(end_of(was, axis), low + sliver), high)
}
