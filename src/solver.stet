// Places edges on one axis, each within its own range, under rules that are added one at a time. A
// rule that can't hold together with the earlier ones is refused, and changes nothing. That's what
// keeps many small corrections from adding up to a move that's too large.
//
// Every rule is made of links of the form "b is at least this far past a". Each edge is kept at the
// lowest position that the links allow, so a new link only ever pushes edges up, and it can hold
// unless it pushes one out of its range or pushes its own start.
import graph { UnionFind }

import ./geometry { Span, median }

// The distance from one edge to another, which are named by what `add_edge` returned. Where several
// measures are given one length, this one is `extra` longer than that.
pub data Measure { from: Int, to: Int, extra: Int = 0 }

// While a length is on trial, `slope` is how much the distance would grow if that were 1 longer.
data Link { to: Int, distance: Int, slope: Int = 0 }

// An edge that's always at 0, to measure positions from.
const origin = 0

pub type Solver {
  // For each edge: where it was drawn, where it may go, and where it is now.
  drawn: List<Int>,
  pub readonly ranges: List<Span>,
  positions: List<Int>,
  // The links that start at each edge.
  links: List<List<Link>>,
  // Edges whose distance from each other is settled, so that they move as one.
  ties: UnionFind,
}
  // No rule takes an edge out of its range.
  claim @positions.size == @ranges.size
  claim every edge, position in @positions { is_within(@ranges, edge, position) }

pub spec fn is_within(ranges: [Span], edge: Int, position: Int) -> Bool {
  0 <= edge < ranges.size and ranges[edge].start <= position <= ranges[edge].end
}

// Where a trial pushes an edge, and how much further it would if the length were 1 longer.
data Push { position: Int, slope: Int }

// Links that are being tried, and their effect. The solver itself is only changed if they all hold.
type Trial { links: Map<Int, List<Link>> = Map(), pushes: Map<Int, Push> = Map() }

spec fn Trial.is_within(self, ranges: [Span]) -> Bool {
  every edge, push in @pushes { is_within(ranges, edge, push.position) }
}

// A trial pushed an edge too far by `excess`, which would grow by `slope` with a length 1 longer.
data Conflict { excess: Int, slope: Int }

pub fn Solver.new() -> Solver {
  Solver {
    drawn: [0],
    ranges: [Span { start: 0, end: 0 }],
    positions: [0],
    links: [[]],
    ties: UnionFind.new(),
  }
}

// Adds an edge that can go anywhere in `range`, including its ends, and is best left at `drawn`.
pub fn Solver.add_edge(edit self, drawn: Int, range: Span) -> Int {
  require range.start <= range.end
  claim result == old @ranges.size and @ranges == old @ranges + [range]

  @drawn.push(drawn)
  @ranges.push(range)
  @positions.push(range.start)
  @links.push([])
  @ranges.size - 1
}

pub fn Solver.drawn_length(self, measure: Measure) -> Int {
  @drawn[measure.to] - @drawn[measure.from] - measure.extra
}

// Keeps `to` at least `distance` past `from`, or returns false if it can't.
pub fn Solver.keep_apart(edit self, from: Int, to: Int, distance: Int) -> Bool {
  var trial = Trial {}
  @try_link(edit trial, from, Link { to, distance }) catch _ { return false }
  @accept(trial)
  true
}

// Gives the measure exactly this length, or returns false if it can't have it.
pub fn Solver.fix(edit self, measure: Measure, length: Int) -> Bool { @fix_all([measure], length) }

// Gives all the measures exactly this length, or returns false if they can't all have it.
pub fn Solver.fix_all(edit self, measures: [Measure], length: Int) -> Bool {
  trial = @try_length(measures, length) catch _ { return false }
  @accept(trial)
  true
}

// Gives all the measures one length, as near to `preferred` as can be, or returns false if there's
// none that they can all have.
pub fn Solver.equalize(edit self, measures: [Measure], preferred: Int) -> Bool {
  var length = preferred
  loop {
    trial = @try_length(measures, length) catch conflict {
      // A conflict rules out every length on one side of the one that would just clear it. So if it
      // points back toward the lengths that were ruled out before, there's none left.
      if conflict.slope == 0 or conflict.slope.sign() == (length - preferred).sign() {
        return false
      }

      length -= conflict.slope.sign() * conflict.excess.ceil_div(conflict.slope.abs())
      continue
    }

    @accept(trial)
    return true
  }
}

// Gives one measure the length nearest to `preferred` that it can have.
pub fn Solver.settle(edit self, measure: Measure, preferred: Int) {
  if not @equalize([measure], preferred) { panic("a measure can keep the length that it has") }
}

// Uses up what freedom is left to put the edges near where they were drawn, and returns their
// positions. Edges that move as one go where most of them would like to. An edge that was
// added later gets its way first.
pub fn Solver.finish(take self) -> List<Int> {
  claim result.size == old @ranges.size
  claim every edge, position in result { is_within(old @ranges, edge, position) }

  leaders = @ties.labels(@ranges.size)
  latest_first = List.filled_by(@ranges.size, edge => edge).reversed()
  for _, tied in latest_first.group_by(edge => leaders[edge]) {
    shift = median(tied.map(edge => @drawn[edge] - @positions[edge]))
    @settle(Measure { from: origin, to: tied[0] }, @positions[tied[0]] + shift)
  }

  @positions
}

fn Solver.try_length(self, measures: [Measure], length: Int) -> Trial {
  claim if succeeds { result.is_within(@ranges) }

  var trial = Trial {}
  for measure in measures {
    distance = length + measure.extra
    @try_link(edit trial, measure.from, Link { to: measure.to, distance, slope: 1 })
    @try_link(edit trial, measure.to, Link { to: measure.from, distance: -distance, slope: -1 })
  }

  trial
}

// An edge that a link has to push, and by how much.
data Step { edge: Int, push: Push, rise: Int }

spec fn are_within(steps: Heap<Step>, ranges: [Span]) -> Bool {
  every step in steps.items() { is_within(ranges, step.edge, step.push.position) }
}

fn rises_more(a: Step, b: Step) -> Bool { a.rise > b.rise }

// Adds a link to the trial and follows its effect. A push only gets smaller as it's passed on, so
// taking the largest first moves each edge once, as in Dijkstra's algorithm.
fn Solver.try_link(self, edit trial: Trial, from: Int, link: Link) {
  proved require trial.is_within(@ranges)
  claim trial.is_within(@ranges)

  trial.links.get_or_insert(from, []).push(link)
  start = @place_in(trial, from)
  var steps = Heap<Step>()
  @follow(trial, start, [link], edit steps)
  while steps.pop(rises_more) is some(Step { edge, push, rise }) {
    invariant are_within(steps, @ranges)
    invariant trial.is_within(@ranges)

    if push.position <= @place_in(trial, edge).position { continue }
    if edge == from {
      fail Conflict { excess: rise, slope: push.slope - start.slope }
    }

    trial.pushes[edge] = push
    @follow(trial, push, @links[edge], edit steps)
    if trial.links.get(edge) is some(links) { @follow(trial, push, links, edit steps) }
  }
}

// A push out of range fails here, and not when its turn comes, since a track can have thousands of
// members to go through.
fn Solver.follow(self, trial: Trial, from: Push, links: [Link], edit steps: Heap<Step>) {
  proved require trial.is_within(@ranges)
  claim if are_within(old steps, @ranges) { are_within(steps, @ranges) }

  for link in links {
    invariant if are_within(old steps, @ranges) { are_within(steps, @ranges) }

    push = Push { position: from.position + link.distance, slope: from.slope + link.slope }
    rise = push.position - @place_in(trial, link.to).position
    if rise <= 0 { continue }

    excess = push.position - @ranges[link.to].end
    if excess > 0 { fail Conflict { excess, slope: push.slope } }
    steps.push(Step { edge: link.to, push, rise }, rises_more)
  }
}

fn Solver.place_in(self, trial: Trial, edge: Int) -> Push {
  trial.pushes.get(edge) else Push { position: @positions[edge], slope: 0 }
}

fn Solver.accept(edit self, trial: Trial) {
  proved require trial.is_within(@ranges)

  for edge, push in trial.pushes { @positions[edge] = push.position }
  for from, links in trial.links {
    for link in links {
      @links[from].push(Link { ..link, slope: 0 })

      // Only the links of a length have a slope, and they come in pairs that hold both ways.
      if link.slope != 0 { _ = @ties.union(from, link.to) }
    }
  }
}
