// Places edges on one axis, each within its own range, under rules that are added one at a time. A
// rule that can't hold together with the earlier ones is refused, and changes nothing. That's what
// keeps many small corrections from adding up to a move that's too large.
//
// Every rule is made of links of the form "b is at least this far past a". Each edge is kept at the
// lowest position that the links allow, so a new link only ever pushes edges up, and it can hold
// unless it pushes one out of its range or pushes its own start.
part proofs/solver

import ./geometry { Span, median }
import ./ties { Ties }

// The distance from one edge to another, which are named by what `add_edge` returned. Where several
// measures are given one length, this one is `extra` longer than that.
pub data Measure { from: Int, to: Int, extra: Int = 0 }

// While a length is on trial, `slope` is how much the distance would grow if that were 1 longer.
data Link { to: Int, distance: Int, slope: Int = 0 }

// An edge that's always at 0, to measure positions from.
pub const origin = 0

pub type Solver {
  // For each edge: where it was drawn, where it may go, and where it is now.
  drawn: List<Int>,
  pub readonly ranges: List<Span>,
  pub readonly positions: List<Int>,
  // The links that start at each edge.
  links: List<List<Link>>,
  pub readonly ties: Ties,
}
  // No rule takes an edge out of its range.
  claim @positions.size == @ranges.size
  claim every edge, position in @positions { is_within(@ranges, edge, position) }
  claim @links.size == @ranges.size
  claim every links in @links {
    every link in links { 0 <= link.to < @ranges.size and link.slope == 0 }
  }
  // The positions keep every rule, and are the lowest that do.
  claim are_kept(@links, Arrangement { edges: @positions })
  claim every other: Arrangement {
    if other.is_within(@ranges) and are_kept(@links, other) {
      every edge, position in @positions { position <= other.at(edge) }
    }
  }
  // The rules keep tied edges as far apart as they are now.
  claim are_true_ties(@ties.bundle_of, @ranges, @links, @positions)

// Any choice of a position for each edge.
pub spec data Arrangement { edges: [Int] }

pub spec fn Arrangement.at(self, edge: Int) -> Int { @edges.get(edge) else 0 }

pub spec fn Arrangement.length(self, measure: Measure) -> Int {
  @at(measure.to) - @at(measure.from) - measure.extra
}

pub spec fn Arrangement.gives(self, measures: [Measure], length: Int) -> Bool {
  every measure in measures { @length(measure) == length }
}

spec fn Arrangement.gives_at_least(self, measures: [Measure], length: Int) -> Bool {
  every measure in measures { @length(measure) >= length }
}

pub spec fn Arrangement.evens(self, measures: [Measure]) -> Bool {
  measures.is_empty() or @gives(measures, @length(measures[0]))
}

spec fn Arrangement.is_within(self, ranges: [Span]) -> Bool {
  every edge, range in ranges { range.start <= @at(edge) <= range.end }
}

spec fn are_kept(links: [List<Link>], arrangement: Arrangement) -> Bool {
  every from, outgoing in links {
    every link in outgoing {
      arrangement.at(link.to) >= arrangement.at(from) + link.distance
    }
  }
}

spec fn are_true_ties(
  bundle_of: [Int],
  ranges: [Span],
  links: [List<Link>],
  positions: [Int],
) -> Bool {
  bundle_of.size == positions.size and every way: Arrangement {
    if way.is_within(ranges) and are_kept(links, way) {
      every a, bundle in bundle_of {
        every b, other in bundle_of {
          if bundle == other { way.at(a) - way.at(b) == positions[a] - positions[b] }
        }
      }
    }
  }
}

// Whether an arrangement has each edge in its range, and keeps all the rules so far.
pub spec fn Solver.allows(self, arrangement: Arrangement) -> Bool {
  opaque

  arrangement.is_within(@ranges) and are_kept(@links, arrangement)
}

// The arrangement that it has now.
pub spec fn Solver.lowest(self) -> Arrangement {
  claim @allows(result) and result.edges.size == @ranges.size
  claim every edge, range in @ranges { range.start <= result.at(edge) <= range.end }

  Arrangement { edges: @positions }
}

// That `to` is at least `distance` past `from`.
pub spec data Constraint { from: Int, to: Int, distance: Int }

pub spec fn Constraint.is_about(self, measures: [Measure]) -> Bool {
  any measure in measures {
    (@from == measure.from and @to == measure.to) or (@from == measure.to and @to == measure.from)
  }
}

pub spec fn Solver.has(self, rule: Constraint) -> Bool {
  opaque

  claim if result {
    0 <= rule.from < @ranges.size and 0 <= rule.to < @ranges.size
  }

  @links.get(rule.from) is some(links) and has_link(links, rule)
}

// An arrangement is allowed if it's in range, and does as well by each rule as one that is.
pub proof fn is_allowed_too(solver: Solver, allowed: Arrangement, other: Arrangement) {
  require solver.allows(allowed)
  require every edge, range in solver.ranges {
    other.at(edge) == allowed.at(edge) or range.start <= other.at(edge) <= range.end
  }

  require every rule: Constraint {
    if solver.has(rule) {
      other.at(rule.to) - other.at(rule.from)
        >= min(rule.distance, allowed.at(rule.to) - allowed.at(rule.from))
    }
  }

  claim solver.allows(other)

  prove every from, links in solver.links {
    every link in links {
      solver.has(Constraint { from, to: link.to, distance: link.distance })
    }
  }
}

// Whether it has no new rule, except between the two edges of one of these measures.
pub spec fn Solver.adds_only(self, measures: [Measure], earlier: Solver) -> Bool {
  every rule: Constraint {
    if @has(rule) { earlier.has(rule) or rule.is_about(measures) }
  }
}

// Whether all that it has newly ruled out is other lengths for these measures.
pub spec fn Solver.only_settles(self, measures: [Measure], earlier: Solver) -> Bool {
  every way: Arrangement {
    every other: Arrangement {
      if @allows(way)
          and earlier.allows(other)
          and every measure in measures { other.length(measure) == way.length(measure) } {
        @allows(other)
      }
    }
  }
}

// Whether it still has every rule that it had.
pub spec fn Solver.narrows(self, earlier: Solver) -> Bool {
  every arrangement: Arrangement {
    if @allows(arrangement) { earlier.allows(arrangement) }
  }
}

pub spec fn is_within(ranges: [Span], edge: Int, position: Int) -> Bool {
  0 <= edge < ranges.size and ranges[edge].start <= position <= ranges[edge].end
}

// Where a trial pushes an edge, and how much further it would if the length were 1 longer.
data Push { position: Int, slope: Int }

// Links that are being tried, and their effect. The solver itself is only changed if they all hold.
type Trial { links: Map<Int, List<Link>> = Map(), pushes: Map<Int, Push> = Map() }

// A trial pushed an edge too far by `excess`, which would grow by `slope` with a length 1 longer.
data Conflict { excess: Int, slope: Int }

// How much the length would have to change.
fn Conflict.steps_to_clear(self) -> Int { @excess.ceil_div(@slope.abs()) }

pub fn Solver.new() -> Solver {
  claim result.ranges.size == 1 and result.allows(Arrangement { edges: [0] })

  var ties = Ties()
  ties.add_edge()
  Solver { drawn: [0], ranges: [Span { start: 0, end: 0 }], positions: [0], links: [[]], ties }
}

// Adds an edge that can go anywhere in `range`, including its ends, and is best left at `drawn`.
pub fn Solver.add_edge(edit self, drawn: Int, range: Span) -> Int {
  require range.start <= range.end
  claim result == old @ranges.size and @ranges == old @ranges + [range]
  claim every rule: Constraint { @has(rule) == (old self).has(rule) }
  claim every way: Arrangement {
    @allows(way) == ((old self).allows(way) and range.start <= way.at(result) <= range.end)
  }

  @drawn.push(drawn)
  @ranges.push(range)
  @positions.push(range.start)
  @links.push([])
  @ties.add_edge()
  @ranges.size - 1
}

pub fn Solver.drawn_length(self, measure: Measure) -> Int {
  @drawn[measure.to] - @drawn[measure.from] - measure.extra
}

pub fn Solver.drawn_lengths(self, measures: [Measure]) -> List<Int> {
  measures.map(measure => @drawn_length(measure))
}

pub fn Solver.length_now(self, measure: Measure) -> Int {
  @positions[measure.to] - @positions[measure.from] - measure.extra
}

// Whether the edges' ranges are close enough for a length of 0. Other rules may still forbid it.
pub fn Solver.is_in_reach(self, measure: Measure) -> Bool {
  claim every way: Arrangement {
    if @allows(way) and way.length(measure) == 0 { result }
  }

  -@room_above(measure.to) <= @length_now(measure) <= @room_above(measure.from)
}

// Keeps `to` at least `distance` past `from`, or returns false if it can't.
pub fn Solver.keep_apart(edit self, from: Int, to: Int, distance: Int) -> Bool {
  claim every rule: Constraint {
    if @has(rule) {
      (old self).has(rule) or rule == Constraint { from, to, distance }
    }
  }

  claim every way: Arrangement {
    is_kept = way.at(to) >= way.at(from) + distance
    @allows(way) == ((old self).allows(way) and is_kept == result)
  }

  claim if not result { identical(self, old self) }

  var trial = Trial {}
  @try_link(edit trial, from, Link { to, distance }) catch _conflict {
    prove every arrangement: Arrangement {
      not Rival { arrangement, longer: 0 }.clears(_conflict)
        and (not @allows(arrangement) or not Rival { arrangement, longer: 0 }.keeps_all(trial))
    }

    return false
  }

  @accept(trial)
  true
}

// Whether `keep_apart` would succeed.
pub fn Solver.can_keep_apart(self, from: Int, to: Int, distance: Int) -> Bool {
  var trial = Trial {}
  @try_link(edit trial, from, Link { to, distance }) catch _ { return false }
  true
}

// Gives the measure exactly this length, or returns false if it can't have it.
pub fn Solver.fix(edit self, measure: Measure, length: Int) -> Bool { @fix_all([measure], length) }

// Gives all the measures exactly this length, or returns false if they can't all have it.
pub fn Solver.fix_all(edit self, measures: [Measure], length: Int) -> Bool {
  claim @adds_only(measures, old self)
  claim every way: Arrangement {
    @allows(way) == ((old self).allows(way) and way.gives(measures, length) == result)
  }

  claim if not result { identical(self, old self) }

  is_so_already = measures.all(measure => {
    @ties.are_tied(measure.from, measure.to) and @length_now(measure) == length
  })

  if is_so_already { return true }

  trial = @try_length(measures, length) catch _conflict {
    prove every arrangement: Arrangement {
      not Rival { arrangement, longer: 0 }.clears(_conflict)
        and (not @allows(arrangement) or not arrangement.gives(measures, length))
    }

    return false
  }

  @accept(trial)
  @tie(measures)
  true
}

// Gives all the measures one length, as near to `preferred` as can be, or returns false if there's
// none that they can all have.
pub fn Solver.equalize(edit self, measures: [Measure], preferred: Int) -> Bool {
  claim @narrows(old self) and @adds_only(measures, old self)
  claim @only_settles(measures, old self)
  claim terminates
  claim every way: Arrangement {
    if @allows(way) { way.evens(measures) == result }
  }

  claim if not result { identical(self, old self) }

  var length = preferred, reach = Int.max_value()
  loop {
    // The length only ever moves away from the preferred one.
    decreases (1 << 64) - (length - preferred).abs()
    invariant every way: Arrangement {
      if @allows(way) and way.evens(measures) and not measures.is_empty() {
        (length <= preferred or way.length(measures[0]) >= length)
          and (length >= preferred or way.length(measures[0]) <= length)
      }
    }

    trial = @try_length(measures, length) catch conflict {
      prove not measures.is_empty() by {
        prove not Rival { arrangement: @lowest(), longer: 0 }.clears(conflict)
      }

      prove every arrangement: Arrangement {
        if @allows(arrangement) and arrangement.evens(measures) {
          Rival { arrangement, longer: arrangement.length(measures[0]) - length }.clears(conflict)
        }
      }

      // A conflict rules out every length on one side of the one that would just clear it. So if it
      // points back toward the lengths that were ruled out before, there's none left.
      if conflict.slope == 0 or conflict.slope.sign() == (length - preferred).sign() {
        return false
      }

      is_first = length == preferred
      direction = -conflict.slope.sign()
      length += direction * conflict.steps_to_clear()
      if not is_first {
        length += direction * @skip_ahead(measures, length, direction, edit reach)
      }

      continue
    }

    @accept(trial)
    @tie(measures)
    return true
  }
}

// A trial stops at its first conflict, which may rule out very few lengths in a fine unit. So this
// tries one that's halfway to `reach`, which is as far as the answer can be, and halves that. It
// returns how many lengths that rules out.
fn Solver.skip_ahead(
  self,
  measures: [Measure],
  length: Int,
  direction: Int,
  edit reach: Int,
) -> Int {
  proved require direction == 1 or direction == -1, not measures.is_empty()
  claim result >= 0
  claim every way: Arrangement {
    if result > 0 and @allows(way) and way.evens(measures) {
      direction * (way.length(measures[0]) - length) >= result
    }
  }

  Measure { from, to, .. } = measures[0]
  reach = min(reach, @ranges[from].size() + @ranges[to].size()) / 2
  if reach <= 0 { return 0 }

  further = length + direction * reach
  _ = @try_length(measures, further) catch conflict {
    prove every arrangement: Arrangement {
      if @allows(arrangement) and arrangement.evens(measures) {
        Rival { arrangement, longer: arrangement.length(measures[0]) - further }.clears(conflict)
      }
    }

    if conflict.slope.sign() == -direction { return reach + conflict.steps_to_clear() }
  }

  0
}

// Gives one measure the length nearest to `preferred` that it can have.
pub fn Solver.settle(edit self, measure: Measure, preferred: Int) {
  claim @narrows(old self) and @adds_only([measure], old self)

  if @ties.are_tied(measure.from, measure.to) { return }

  is_settled = @equalize([measure], preferred)

  // A measure can always keep the length that it has.
  prove is_settled
}

// Uses up what freedom is left to put the edges near where they were drawn, and returns their
// positions. Edges that move as one go where most of them would like to. An edge that was
// added later gets its way first.
pub fn Solver.finish(take self) -> List<Int> {
  claim result.size == old @ranges.size
  claim every edge, position in result { is_within(old @ranges, edge, position) }
  claim (old self).allows(Arrangement { edges: result })

  latest_first = List.filled_by(@ranges.size, edge => edge).reversed()
  for _, tied in latest_first.group_by(edge => @ties.bundle_of[edge]) {
    invariant @narrows(old self)

    shift = median(tied.map(edge => @drawn[edge] - @positions[edge]))
    @settle(Measure { from: origin, to: tied[0] }, @positions[tied[0]] + shift)
  }

  @positions
}

fn Solver.try_length(self, measures: [Measure], length: Int) -> Trial {
  claim if succeeds {
    every rule: Constraint {
      if result.has(rule) { rule.is_about(measures) }
    }
  }

  claim if succeeds {
    result.is_within(@ranges) and @will_settle(result, []) and @is_forced(result)
  }

  claim if succeeds {
    every rival: Rival {
      rival.keeps_all(result) == rival.arrangement.gives(measures, length + rival.longer)
    }
  }

  claim if fails conflict {
    conflict.excess > 0 and every rival: Rival {
      if @allows(rival.arrangement) and rival.arrangement.gives(measures, length + rival.longer) {
        rival.clears(conflict)
      }
    }
  }

  @check_rings(measures, length)

  // The measures may be a chain, as the heights of a list's rows are. Adding each way's links in
  // the order that they push means that no push runs back along the ones that are already there.
  var trial = Trial {}
  for at, measure in measures {
    invariant every rival: Rival {
      rival.keeps_all(trial)
        == rival.arrangement.gives_at_least(measures[..at], length + rival.longer)
    }

    distance = length + measure.extra
    @try_link(edit trial, measure.from, Link { to: measure.to, distance, slope: 1 })
  }

  for at, measure in reverse measures {
    invariant every rival: Rival {
      rival.keeps_all(trial)
        == (rival.arrangement.gives_at_least(measures, length + rival.longer)
          and rival.arrangement.gives(measures[at..], length + rival.longer))
    }

    distance = length + measure.extra
    @try_link(edit trial, measure.to, Link { to: measure.from, distance: -distance, slope: -1 })
  }

  trial
}

// Measures make a ring if each is tied to the next, and the last to the first, as the widths of the
// cards in a row do once its ends and its gaps are settled. Their total can't change, so this fails
// for any length but their mean. A trial would push every other row before it found that out.
fn Solver.check_rings(self, measures: [Measure], length: Int) {
  claim if fails conflict {
    conflict.excess > 0 and every rival: Rival {
      if @allows(rival.arrangement) and rival.arrangement.gives(measures, length + rival.longer) {
        rival.clears(conflict)
      }
    }
  }

  var start = origin, end = origin, count = 0, total = 0
  for measure in measures {
    invariant every rival: Rival {
      way = rival.arrangement
      if @allows(way) and way.gives(measures, length + rival.longer) {
        count * (length + rival.longer) - total
          == way.at(end) - way.at(start) - (@lowest().at(end) - @lowest().at(start))
      }
    }

    if not @ties.are_tied(end, measure.from) { (start, count, total) = (measure.from, 0, 0) }
    end = measure.to
    count += 1
    total += @length_now(measure)
    if not @ties.are_tied(start, end) { continue }

    (longest, shortest) = (total.floor_div(count), total.ceil_div(count))
    if length > longest { fail Conflict { excess: length - longest, slope: 1 } }
    if length < shortest { fail Conflict { excess: shortest - length, slope: -1 } }
  }
}

// An edge that a link has to push, and by how much.
data Step { edge: Int, push: Push, rise: Int }

// The edge that the link on trial starts at, and where that is.
data Source { edge: Int, place: Push }

fn rises_more(a: Step, b: Step) -> Bool { a.rise > b.rise }

// Adds a link to the trial and follows its effect. A push only gets smaller as it's passed on, so
// taking the largest first moves each edge once, as in Dijkstra's algorithm.
fn Solver.try_link(self, edit trial: Trial, from: Int, link: Link) {
  require 0 <= from < @ranges.size and 0 <= link.to < @ranges.size
  proved require trial.is_within(@ranges), @will_settle(trial, []), @is_forced(trial)
  claim every rule: Constraint {
    if trial.has(rule) {
      (old trial).has(rule) or rule == Constraint { from, to: link.to, distance: link.distance }
    }
  }

  claim every rival: Rival {
    rival.keeps_all(trial) == (rival.keeps_all(old trial) and rival.keeps(from, link))
  }

  claim if succeeds {
    trial.is_within(@ranges) and @will_settle(trial, []) and @is_forced(trial)
  }

  claim if fails conflict {
    conflict.excess > 0 and every rival: Rival {
      if @allows(rival.arrangement) and rival.keeps_all(trial) { rival.clears(conflict) }
    }
  }

  spec before = trial
  trial.links.get_or_insert(from, []).push(link)
  prove trial.links_from(from) == before.links_from(from) + [link]
  prove every rival: Rival {
    rival.keeps_all(trial) == (rival.keeps_all(before) and rival.keeps(from, link))
  }

  start = @place_in(trial, from)
  prove every rival: Rival {
    if @allows(rival.arrangement) and rival.keeps_all(trial) { rival.lead(from, start) >= 0 }
  }

  source = Source { edge: from, place: start }
  var steps = Heap<Step>()
  @follow(trial, source, start, [link], edit steps)
  spec tried = trial
  spec var queued = steps.items()
  while steps.pop(rises_more) is some(step) {
    decreases (trial.headroom(@positions, @ranges), steps.items().size)
    invariant queued == steps.items(), identical(trial.links, tried.links)
    invariant are_within(queued, @ranges), trial.is_within(@ranges)
    invariant @will_settle(trial, queued)
    invariant every rival: Rival {
      if @allows(rival.arrangement) and rival.keeps_all(tried) {
        rival.is_ahead_of(trial) and rival.leads_by(queued, rival.lead(from, start))
      }
    }

    Step { edge, push, .. } = step
    spec (earlier, left) = (trial, steps.items())
    prove queued.has(step), every each in queued { each == step or left.has(each) }
    prove every each in left { queued.has(each) }
    prove every rival: Rival {
      if @allows(rival.arrangement) and rival.keeps_all(tried) {
        rival.lead(edge, push) >= rival.lead(from, start) >= 0
          and rival.leads_by(left, rival.lead(from, start))
          and (every next in @links[edge] { rival.keeps(edge, next) })
          and every next in trial.links_from(edge) { rival.keeps(edge, next) }
      }
    }

    if push.position <= @place_in(trial, edge).position {
      proof step_is_taken(self, earlier, trial, queued, step, left)
      spec queued = left
      continue
    }

    trial.pushes[edge] = push
    proof push_uses_headroom(earlier, trial, @positions, @ranges, edge)
    @follow(trial, source, push, @links[edge], edit steps)
    if trial.links.get(edge) is some(links) { @follow(trial, source, push, links, edit steps) }
    proof step_is_taken(self, earlier, trial, queued, step, steps.items())
    spec queued = steps.items()
  }
}

// A push that's out of range, or has come back to the source's bundle, fails here and not when its
// turn comes, since a track can have thousands of members to go through.
fn Solver.follow(
  self,
  trial: Trial,
  source: Source,
  from: Push,
  links: [Link],
  edit steps: Heap<Step>,
) {
  proved require trial.is_within(@ranges), end_within(links, @ranges.size)
  claim every step in old steps.items() { steps.items().has(step) }
  claim every step in steps.items() {
    (old steps.items()).has(step)
      or (is_within(@ranges, step.edge, step.push.position)
        and step.rise == step.push.position - trial.position(@positions, step.edge))
  }

  claim every rival: Rival {
    every edge in 0..@ranges.size {
      if every link in links { rival.keeps(edge, link) } {
        every step in steps.items() {
          (old steps.items()).has(step)
            or rival.lead(step.edge, step.push) >= rival.lead(edge, from)
        }
      }
    }
  }

  claim if succeeds {
    trial.will_meet(@positions, steps.items(), from.position, links)
  }

  claim if fails conflict {
    conflict.excess > 0 and every rival: Rival {
      every edge in 0..@ranges.size {
        if @allows(rival.arrangement)
            and rival.lead(edge, from) >= rival.lead(source.edge, source.place) >= 0
            and every link in links { rival.keeps(edge, link) } {
          rival.clears(conflict)
        }
      }
    }
  }

  for link in links {
    push = Push { position: from.position + link.distance, slope: from.slope + link.slope }
    if @ties.are_tied(link.to, source.edge) {
      lift = push.position - @positions[link.to] + @positions[source.edge] - source.place.position
      if lift > 0 {
        fail Conflict { excess: lift, slope: push.slope - source.place.slope }
      }
    }

    rise = push.position - @place_in(trial, link.to).position
    if rise <= 0 { continue }

    excess = push.position - @positions[link.to] - @room_above(link.to)
    if excess > 0 { fail Conflict { excess, slope: push.slope } }
    steps.push(Step { edge: link.to, push, rise }, rises_more)
  }
}

// How far an edge can be pushed before it, or one that's tied to it, is out of range.
fn Solver.room_above(self, edge: Int) -> Int {
  claim result <= @ranges[edge].end - @positions[edge]
  claim every way: Arrangement {
    if @allows(way) { way.at(edge) <= @positions[edge] + result }
  }

  // Its own range counts too, so that no proof depends on which edge is the tightest.
  tightest = @ties.tightest(edge)
  min(@ranges[edge].end - @positions[edge], @ranges[tightest].end - @positions[tightest])
}

fn Solver.place_in(self, trial: Trial, edge: Int) -> Push {
  trial.pushes.get(edge) else Push { position: @positions[edge], slope: 0 }
}

fn Solver.accept(edit self, trial: Trial) {
  proved require trial.is_within(@ranges), @will_settle(trial, []), @is_forced(trial)
  claim every rule: Constraint {
    if @has(rule) { (old self).has(rule) or trial.has(rule) }
  }

  claim every arrangement: Arrangement {
    @allows(arrangement)
      == ((old self).allows(arrangement) and Rival { arrangement, longer: 0 }.keeps_all(trial))
  }

  spec was = self
  for edge, push in trial.pushes {
    invariant @positions.size == was.positions.size
    invariant every each, position in @positions {
      position
        == if _rest.has(each) { was.positions[each] } else { trial.position(was.positions, each) }
    }

    @positions[edge] = push.position
  }

  for from, links in trial.links {
    invariant @links.size == was.links.size
    invariant every each, outgoing in @links {
      outgoing
        == was.links[each] + if _rest.has(each) { [] } else { settled(trial.links_from(each)) }
    }

    spec before = @links
    for at, link in links {
      invariant @links == before.with_item_at(from, before[from] + settled(links[..at]))

      @links[from].push(Link { ..link, slope: 0 })
    }
  }

  proof trial_is_accepted(was, trial, @positions, @links)
}

// Records that the lengths of these measures are settled.
fn Solver.tie(edit self, measures: [Measure]) {
  proved require every way: Arrangement {
    if @allows(way) {
      every measure in measures { way.length(measure) == @lowest().length(measure) }
    }
  }

  claim every way: Arrangement { @allows(way) == (old self).allows(way) }
  claim every rule: Constraint { @has(rule) == (old self).has(rule) }

  for Measure { from, to, .. } in measures {
    if @room_above(from) <= @room_above(to) { @ties.join(from, to) } else { @ties.join(to, from) }
  }
}
