// What's true of a trial while its pushes are passed on.
part of solver

// Whether the links all end at one of the first `count` edges.
spec fn end_within(links: [Link], count: Int) -> Bool {
  every link in links { 0 <= link.to < count }
}

spec fn Trial.links_from(self, edge: Int) -> [Link] {
  if @links.get(edge) is some(links) { links } else { [] }
}

spec fn has_link(links: [Link], rule: Constraint) -> Bool {
  any link in links { link.to == rule.to and link.distance == rule.distance }
}

spec fn Trial.has(self, rule: Constraint) -> Bool { has_link(@links_from(rule.from), rule) }

spec fn Trial.position(self, positions: [Int], edge: Int) -> Int {
  if @pushes.get(edge) is some(push) { push.position } else { positions.get(edge) else 0 }
}

spec fn Trial.is_within(self, ranges: [Span]) -> Bool {
  (every edge, push in @pushes { is_within(ranges, edge, push.position) })
    and every edge, links in @links { 0 <= edge < ranges.size and end_within(links, ranges.size) }
}

spec fn are_within(steps: [Step], ranges: [Span]) -> Bool {
  every step in steps { is_within(ranges, step.edge, step.push.position) }
}

// Whether one of the steps will push the edge this far.
spec fn will_reach(steps: [Step], edge: Int, position: Int) -> Bool {
  any step in steps { step.edge == edge and step.push.position >= position }
}

// Whether these links, from an edge at `start`, hold now or will when the steps are taken.
spec fn Trial.will_meet(self, positions: [Int], steps: [Step], start: Int, links: [Link]) -> Bool {
  every link in links {
    @position(positions, link.to) >= start + link.distance
      or will_reach(steps, link.to, start + link.distance)
  }
}

spec fn Solver.will_settle(self, trial: Trial, steps: [Step]) -> Bool {
  every edge in 0..@links.size {
    trial.will_meet(@positions, steps, trial.position(@positions, edge), @links[edge])
      and trial.will_meet(
        @positions,
        steps,
        trial.position(@positions, edge),
        trial.links_from(edge),
      )
  }
}

// An arrangement in which the length that's on trial is `longer` than it is in the trial.
spec data Rival { arrangement: Arrangement, longer: Int }

spec fn Rival.keeps(self, from: Int, link: Link) -> Bool {
  @arrangement.at(link.to) >= @arrangement.at(from) + link.distance + link.slope * @longer
}

spec fn Rival.keeps_all(self, trial: Trial) -> Bool {
  every from, links in trial.links {
    every link in links { @keeps(from, link) }
  }
}

// How much further along an edge is in this arrangement than a push has to take it.
spec fn Rival.lead(self, edge: Int, push: Push) -> Int {
  @arrangement.at(edge) - push.position - push.slope * @longer
}

spec fn Rival.is_ahead_of(self, trial: Trial) -> Bool {
  every edge, push in trial.pushes { @lead(edge, push) >= 0 }
}

spec fn Rival.leads_by(self, steps: [Step], lead: Int) -> Bool {
  every step in steps { @lead(step.edge, step.push) >= lead }
}

spec fn Rival.clears(self, conflict: Conflict) -> Bool {
  conflict.excess + conflict.slope * @longer <= 0
}

// No edge has been pushed further than it has to be.
spec fn Solver.is_forced(self, trial: Trial) -> Bool {
  every rival: Rival {
    if @allows(rival.arrangement) and rival.keeps_all(trial) { rival.is_ahead_of(trial) }
  }
}

// Taking a step leaves no link behind, if the links from its edge have been followed.
proof fn step_is_taken(
  solver: Solver,
  was: Trial,
  now: Trial,
  queued: [Step],
  step: Step,
  left: [Step],
) {
  spec (positions, edge) = (solver.positions, step.edge)

  require 0 <= edge < solver.links.size, solver.will_settle(was, queued)
  require identical(was.links, now.links)
  require every each in queued { each == step or left.has(each) }
  require every other in 0..positions.size {
    other == edge or now.position(positions, other) == was.position(positions, other)
  }

  require now.position(positions, edge) >= max(step.push.position, was.position(positions, edge))
  require now.is_within(solver.ranges)
  require now.position(positions, edge) == was.position(positions, edge)
    or (now.will_meet(positions, left, now.position(positions, edge), solver.links[edge])
      and now.will_meet(positions, left, now.position(positions, edge), now.links_from(edge)))

  claim solver.will_settle(now, left)
}

spec fn settled(links: [Link]) -> [Link] { links.map(link => Link { ..link, slope: 0 }) }

proof fn trial_is_accepted(was: Solver, trial: Trial, positions: [Int], links: [List<Link>]) {
  require trial.is_within(was.ranges), was.will_settle(trial, []), was.is_forced(trial)
  require positions.size == links.size == was.links.size
  require every edge, position in positions { position == trial.position(was.positions, edge) }
  require every edge, outgoing in links {
    outgoing == was.links[edge] + settled(trial.links_from(edge))
  }

  claim every arrangement: Arrangement {
    are_kept(links, arrangement)
      == (are_kept(was.links, arrangement) and Rival { arrangement, longer: 0 }.keeps_all(trial))
  } by {
    prove every edge, outgoing in links {
      (every at, link in was.links[edge] { outgoing[at] == link })
        and every at, link in trial.links_from(edge) {
          outgoing[was.links[edge].size + at] == Link { ..link, slope: 0 }
        }
    }
  }

  claim are_kept(links, Arrangement { edges: positions })
  claim every other: Arrangement {
    if other.is_within(was.ranges) and are_kept(links, other) {
      every edge, position in positions { position <= other.at(edge) }
    }
  }
}

// How much further the edges could be pushed, all told.
spec fn Trial.headroom(self, positions: [Int], ranges: [Span]) -> Int {
  claim result >= 0

  range_list(0, ranges.size).sum(edge => max(ranges[edge].end - @position(positions, edge), 0))
}

proof fn push_uses_headroom(was: Trial, now: Trial, positions: [Int], ranges: [Span], edge: Int) {
  require 0 <= edge < ranges.size
  require was.position(positions, edge) < now.position(positions, edge) <= ranges[edge].end
  require every other in 0..ranges.size {
    other == edge or now.position(positions, other) == was.position(positions, other)
  }

  claim now.headroom(positions, ranges) < was.headroom(positions, ranges)

  sum_differs_at(
    range_list(0, ranges.size),
    edge,
    each => max(ranges[each].end - was.position(positions, each), 0),
    each => max(ranges[each].end - now.position(positions, each), 0),
  )
}
