// Places edges on one axis, each within its own range, under rules that are added one at a time. A
// rule that can't hold together with the earlier ones is refused, and changes nothing. That's what
// keeps many small corrections from adding up to a move that's too large.
//
// Every rule is made of links of the form "b is at least this far past a". Each edge is kept at the
// lowest position that the links allow, so a new link only ever pushes edges up, and it can hold
// unless it pushes one out of its range or pushes its own start.
import graph { UnionFind }

import ./geometry { Span, median }

// The distance from one edge to another, which are named by what `add_edge` returned. Where several
// measures are given one length, this one is `extra` longer than that.
pub data Measure { from: Int, to: Int, extra: Int = 0 }

data Edge { drawn: Int, range: Span, position: Int }

// While a length is on trial, `slope` is how much the distance would grow if that were 1 longer.
data Link { to: Int, distance: Int, slope: Int = 0 }

// An edge that's always at 0, to measure positions from.
const origin = 0

pub type Solver {
  edges: List<Edge>,
  // The links that start at each edge.
  links: List<List<Link>>,
  // Edges whose distance from each other is settled, so that they move as one.
  ties: UnionFind,
}

// Where a trial pushes an edge, and how much further it would if the length were 1 longer.
data Push { position: Int, slope: Int }

// Links that are being tried, and their effect. The solver itself is only changed if they all hold.
type Trial { links: Map<Int, List<Link>> = Map(), pushes: Map<Int, Push> = Map() }

// A trial pushed an edge too far by `excess`, which would grow by `slope` with a length 1 longer.
data Conflict { excess: Int, slope: Int }

pub fn Solver.new() -> Solver {
  edge = Edge { drawn: 0, range: Span { start: 0, end: 0 }, position: 0 }
  Solver { edges: [edge], links: [[]], ties: UnionFind.new() }
}

// Adds an edge that can go anywhere in `range`, including its ends, and is best left at `drawn`.
pub fn Solver.add_edge(edit self, drawn: Int, range: Span) -> Int {
  require range.start <= range.end

  @edges.push(Edge { drawn, range, position: range.start })
  @links.push([])
  @edges.size - 1
}

pub fn Solver.drawn_length(self, measure: Measure) -> Int {
  @edges[measure.to].drawn - @edges[measure.from].drawn - measure.extra
}

// Keeps `to` at least `distance` past `from`, or returns false if it can't.
pub fn Solver.keep_apart(edit self, from: Int, to: Int, distance: Int) -> Bool {
  var trial = Trial {}
  @try_link(edit trial, from, Link { to, distance }) catch _ { return false }
  @accept(trial)
  true
}

// Gives the measure exactly this length, or returns false if it can't have it.
pub fn Solver.fix(edit self, measure: Measure, length: Int) -> Bool {
  trial = @try_length([measure], length) catch _ { return false }
  @accept(trial)
  true
}

// Gives all the measures one length, as near to `preferred` as can be, or returns false if there's
// none that they can all have.
pub fn Solver.equalize(edit self, measures: [Measure], preferred: Int) -> Bool {
  var length = preferred
  loop {
    trial = @try_length(measures, length) catch conflict {
      // A conflict rules out every length on one side of the one that would just clear it. So if it
      // points back toward the lengths that were ruled out before, there's none left.
      if conflict.slope == 0 or conflict.slope.sign() == (length - preferred).sign() {
        return false
      }

      length -= conflict.slope.sign() * conflict.excess.ceil_div(conflict.slope.abs())
      continue
    }

    @accept(trial)
    return true
  }
}

// Gives one measure the length nearest to `preferred` that it can have.
pub fn Solver.settle(edit self, measure: Measure, preferred: Int) {
  if not @equalize([measure], preferred) { panic("a measure can keep the length that it has") }
}

// Holds an edge as near to `position` as it can be, and returns where that is.
pub fn Solver.pin(edit self, edge: Int, position: Int) -> Int {
  @settle(Measure { from: origin, to: edge }, position)
  @edges[edge].position
}

// Uses up what freedom is left to put the edges near where they were drawn, and returns their
// positions. Edges that move as one go where most of them would like to. An edge that was
// added later gets its way first.
pub fn Solver.finish(take self) -> List<Int> {
  leaders = @ties.labels(@edges.size)
  latest_first = List.filled_by(@edges.size, edge => edge).reversed()
  for _, tied in latest_first.group_by(edge => leaders[edge]) {
    shift = median(tied.map(edge => @edges[edge].drawn - @edges[edge].position))
    _ = @pin(tied[0], @edges[tied[0]].position + shift)
  }

  @edges.map(edge => edge.position)
}

fn Solver.try_length(self, measures: [Measure], length: Int) -> Trial {
  var trial = Trial {}
  for measure in measures {
    distance = length + measure.extra
    @try_link(edit trial, measure.from, Link { to: measure.to, distance, slope: 1 })
    @try_link(edit trial, measure.to, Link { to: measure.from, distance: -distance, slope: -1 })
  }

  trial
}

// An edge that a link has to push, and by how much.
data Step { edge: Int, push: Push, rise: Int }

fn rises_more(a: Step, b: Step) -> Bool { a.rise > b.rise }

// Adds a link to the trial and follows its effect. A push only gets smaller as it's passed on, so
// taking the largest first moves each edge once, as in Dijkstra's algorithm.
fn Solver.try_link(self, edit trial: Trial, from: Int, link: Link) {
  trial.links.get_or_insert(from, []).push(link)
  start = @place_in(trial, from)
  var steps = Heap<Step>()
  @follow(trial, start, [link], edit steps)
  while steps.pop(rises_more) is some(Step { edge, push, rise }) {
    if push.position <= @place_in(trial, edge).position { continue }
    if edge == from {
      fail Conflict { excess: rise, slope: push.slope - start.slope }
    }

    trial.pushes[edge] = push
    @follow(trial, push, @links[edge], edit steps)
    if trial.links.get(edge) is some(links) { @follow(trial, push, links, edit steps) }
  }
}

// A push out of range fails here, and not when its turn comes, since a track can have thousands of
// members to go through.
fn Solver.follow(self, trial: Trial, from: Push, links: [Link], edit steps: Heap<Step>) {
  for link in links {
    push = Push { position: from.position + link.distance, slope: from.slope + link.slope }
    rise = push.position - @place_in(trial, link.to).position
    if rise <= 0 { continue }

    excess = push.position - @edges[link.to].range.end
    if excess > 0 { fail Conflict { excess, slope: push.slope } }
    steps.push(Step { edge: link.to, push, rise }, rises_more)
  }
}

fn Solver.place_in(self, trial: Trial, edge: Int) -> Push {
  trial.pushes.get(edge) else Push { position: @edges[edge].position, slope: 0 }
}

fn Solver.accept(edit self, trial: Trial) {
  for edge, push in trial.pushes { @edges[edge].position = push.position }
  for from, links in trial.links {
    for link in links {
      @links[from].push(Link { ..link, slope: 0 })

      // Only the links of a length have a slope, and they come in pairs that hold both ways.
      if link.slope != 0 { _ = @ties.union(from, link.to) }
    }
  }
}
