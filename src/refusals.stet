// Remembers how short each track has refused to be, how late it has refused to start, and which
// twins it has refused to meet. The solver may visit all of a track's members to find that out, and
// thousands of them may ask.
import ./geometry { Sides }
import ./solver { Measure, Solver, origin }

pub type Refusals { too_close: Map<(Int, Int), Refusal> }

// How often the solver has refused to bring two edges closer, and a distance that's too short.
data Refusal { count: Int = 0, distance: Int? = none }

pub fn Refusals.new() -> Refusals { Refusals { too_close: Map() } }

// Makes a member's margins 0 on these sides of its track, or returns false if the solver refuses,
// or would.
pub fn Refusals.align(
  edit self,
  edit solver: Solver,
  before: Measure,
  after: Measure,
  sides: Sides,
) -> Bool {
  require sides.any()
  claim solver.narrows(old solver)

  margins: [Measure] = if sides.both() {
    [before, after]
  } else if sides.start {
    [before]
  } else {
    [after]
  }

  of_track = Squeeze.of_track(solver, before, after, sides)
  of_margins = margins.filter_map(margin => Squeeze.between(solver, margin.from, margin.to, 0))
  if (of_track is some(squeeze) and @has(squeeze)) or of_margins.any(each => @has(each)) {
    return false
  }

  if solver.fix_all(margins, 0) { return true }

  // A member may be tied to twins, which will ask the same of their margins.
  if margins.size == 1 and of_margins is [own] {
    @too_close.get_or_insert((own.from, own.to), Refusal {}).distance = own.distance
  }

  if of_track is some(squeeze) { @suspect(solver, squeeze) }
  false
}

fn Refusals.has(self, squeeze: Squeeze) -> Bool {
  @too_close.get((squeeze.from, squeeze.to))?.distance is some(known) and squeeze.distance <= known
}

// It takes a trial to tell that a squeeze was at fault, and some dozens to find the longest that
// would be. That only pays once the same edges have been refused about as often.
const refusals_before_trial = 8
const refusals_per_search = 64

fn Refusals.suspect(edit self, solver: Solver, squeeze: Squeeze) {
  Squeeze { from, to, distance } = squeeze
  edit refusal = @too_close.get_or_insert((from, to), Refusal {})
  refusal.count += 1
  if refusal.count < refusals_before_trial { return }
  if solver.can_keep_apart(to, from, -distance) {
    refusal.count = 0
    return
  }

  // In a fine unit, each member may ask for just a little more than the last.
  is_due = refusal.count % refusals_per_search == 0
  refusal.distance = if is_due { squeeze.longest_refused(solver) } else { distance }
}

// Two edges that would have to come closer, and how close.
data Squeeze { from: Int, to: Int, distance: Int }

// Returns none if the two edges are already as close as this.
fn Squeeze.between(solver: Solver, first: Int, second: Int, distance: Int) -> Squeeze? {
  closer = solver.positions[second] - solver.positions[first] - distance
  if closer <= 0 { return none }

  // A bundle is named for one of its edges, so edges that are tied together share their refusals.
  (from, to) = (solver.ties.bundle_of[first], solver.ties.bundle_of[second])
  Squeeze { from, to, distance: solver.positions[to] - solver.positions[from] - closer }
}

// What lining a member up would ask of its track.
fn Squeeze.of_track(solver: Solver, before: Measure, after: Measure, sides: Sides) -> Squeeze? {
  start = if sides.start { before.to } else { before.from }
  end = if sides.end { after.from } else { after.to }
  if solver.ties.are_tied(start, end) {
    Squeeze.between(solver, before.from, after.to, solver.positions[end] - solver.positions[start])
  } else if not sides.end and not solver.ties.are_tied(after.from, after.to) {
    Squeeze.between(solver, before.from, origin, -solver.positions[start])
  } else {
    none
  }
}

fn Squeeze.longest_refused(self, solver: Solver) -> Int {
  var refused = @distance, allowed = solver.positions[@to] - solver.positions[@from]
  while allowed - refused > 1 {
    decreases allowed - refused

    halfway = refused + (allowed - refused) / 2
    if solver.can_keep_apart(@to, @from, -halfway) { allowed = halfway } else { refused = halfway }
  }

  refused
}
