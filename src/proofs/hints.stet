// What's assured of a tree holds of every refit, by induction down the tree.
import ../assurance { Assurance, are_assured, is_steady }
import ../geometry { Axis, Rect, Span, length_of }
import ../hints { Hint }
import ../motion { passed_on }
import ../nodes { Node }
import ../plan { Plan, is_plan_of, responds }
import ../promises { Change, has_directly }
import ../tree { track_index }
import ./promises as proofs { Refit, look_at, show }

// A refit whose frame starts where it did, and what's assured of its tree.
spec data Trial { refit: Refit, assurance: Assurance }

spec fn Trial.is_valid(self) -> Bool {
  @refit.is_valid()
    and @refit.spans[0].start == @refit.plan.placements[0].span.start
    and @assurance.axis == @refit.plan.axis
    and @assurance.motions.size == @assurance.steady.size == @refit.nodes.size
    and @assurance.is_true_of(@refit.nodes)
}

// How far the start or the end of a node has moved.
spec fn Trial.shift(self, id: Int, is_start: Bool) -> Int {
  was = @refit.plan.placements.get(id) else return 0
  now = @refit.spans.get(id) else return 0
  if is_start { now.start - was.span.start } else { now.end - was.span.end }
}

spec fn Trial.is_steady_at(self, id: Int, is_start: Bool) -> Bool {
  @assurance.steady.get(id) is some(steady) and if is_start { steady.start } else { steady.end }
}

spec fn Trial.keeps_to_motion(self, id: Int) -> Bool {
  @assurance.motions.get(id) is some(own)
    and @refit.plan.placements.get(id) is some(was)
    and @refit.spans.get(id) is some(now)
    and own.allows(was.span, now)
}

spec fn Trial.change(self) -> Change {
  Change { was: @refit.tidied, now: @refit.rects, axis: @refit.plan.axis, growth: @shift(0, false) }
}

// One step of both inductions.
proof fn child_keeps_to_it(trial: Trial, id: Int, child: Int, is_start: Bool) {
  require trial.is_valid(), trial.keeps_to_motion(id), trial.refit.nodes[id].children.has(child)
  claim trial.keeps_to_motion(child)
  claim if trial.is_steady_at(child, is_start) {
    trial.shift(child, is_start) == trial.shift(id, is_start)
      and (trial.refit.nodes[id].kind is :frame | :box(_) or trial.is_steady_at(id, is_start))
  }

  Refit { plan, nodes, spans, .. } = trial.refit
  Assurance { motions, steady, .. } = trial.assurance
  look_at(trial.refit, id)
  at = nodes[id].children.find(child) else return
  (parent, index) = (plan.placements[id], track_index(nodes[id].kind, plan.axis, at))
  prove 0 <= index < parent.tracks.size and parent.tracks[index].members.has(child) by {
    unfold plan.is_sound_at(id)
  }

  prove is_steady(steady, motions, nodes, plan.axis, id, index, child)
  prove motions[child].covers(
    passed_on(motions[id], parent, parent.tracks[index], plan.placements[child])
  )
  prove responds(parent, index, plan.placements[child], spans[id], spans[child])
  look_at(trial.refit, child)
}

proof fn keeps_to_its_motion(trial: Trial, id: Int) {
  require trial.is_valid(), 0 <= id < trial.refit.nodes.size
  decreases id
  claim trial.keeps_to_motion(id)

  if trial.refit.plan.branches[..id].find_where(branch => branch.children.has(id)) is some(parent) {
    keeps_to_its_motion(trial, parent)
    child_keeps_to_it(trial, parent, id, true)
  }
}

// Whether this is the one node of a box.
spec fn is_home(nodes: [Node], home: Int, box: Int) -> Bool {
  0 <= home < nodes.size
    and every id, node in nodes { (node.kind is :box(own) and own == box) == (id == home) }
}

proof fn moves_with(trial: Trial, id: Int, box: Int, home: Int, is_start: Bool) {
  spec nodes = trial.refit.nodes

  require trial.is_valid(),
    has_directly(nodes, id, box),
    is_home(nodes, home, box),
    trial.is_steady_at(home, is_start)
  decreases nodes.size - id

  claim trial.shift(home, is_start) == trial.shift(id, is_start)
  claim nodes[id].kind is :frame | :box(_) or trial.is_steady_at(id, is_start)

  keeps_to_its_motion(trial, id)
  if nodes[id].children.has(home) {
    child_keeps_to_it(trial, id, home, is_start)
  } else if nodes[id].children.first_where(child => {
    id < child < nodes.size and nodes[child].kind is not :box(_) and has_directly(nodes, child, box)
  }) is some(child) {
    look_at(trial.refit, child)
    moves_with(trial, child, box, home, is_start)
    child_keeps_to_it(trial, id, child, is_start)
  }
}

proof fn pin_is_met(trial: Trial, box: Int, home: Int, is_start: Bool) {
  spec nodes = trial.refit.nodes

  require trial.is_valid(), is_home(nodes, home, box), trial.is_steady_at(home, is_start)

  claim trial.change().keeps_margin(nodes, box, is_start)

  prove every id in 0..nodes.size {
    if has_directly(nodes, id, box) { trial.shift(home, is_start) == trial.shift(id, is_start) }
  } by {
    moves_with(trial, id, box, home, is_start)
  }
}

proof fn hint_is_met(trial: Trial, hint: Hint, node_of_box: List<Int>) {
  require trial.is_valid(), trial.assurance.covers(hint, node_of_box)
  require every box, home in node_of_box { is_home(trial.refit.nodes, home, box) }
  claim trial.change().meets(trial.refit.nodes, hint)

  home = node_of_box[hint.box()]
  keeps_to_its_motion(trial, home)
  if hint is :pin(box, side) and side.axis == trial.assurance.axis {
    pin_is_met(trial, box, home, side.is_start)
  }
}

pub proof fn all_are_met(
  nodes: [Node],
  node_of_box: List<Int>,
  hints: [Hint],
  dropped: [Int],
  tidied: [Rect],
  spans: [Span],
  rects: [Rect],
  axis: Axis,
) {
  spec own = nodes.map(node => node.along(axis).span)

  require any plan: Plan { is_plan_of(plan, nodes, axis) and plan.is_followed_by(spans) }
  require tidied.size == rects.size, show(tidied, nodes, own, axis), show(rects, nodes, spans, axis)
  require own[0].start == spans[0].start, are_assured(hints, dropped, nodes, node_of_box, axis)
  require every box, home in node_of_box { is_home(nodes, home, box) }

  spec change = Change { was: tidied, now: rects, axis, growth: spans[0].end - own[0].end }
  claim change.meets_all(nodes, hints, dropped)

  prove every plan: Plan {
    every assurance: Assurance {
      if is_plan_of(plan, nodes, axis)
          and plan.is_followed_by(spans)
          and assurance.axis == axis
          and assurance.is_true_of(nodes) {
        every hint in hints {
          not assurance.covers(hint, node_of_box) or change.meets(nodes, hint)
        }
      }
    }
  } by {
    trial = Trial { refit: Refit { plan, nodes, spans, tidied, rects }, assurance }
    prove trial.is_valid() and trial.change() == change
    prove every hint in hints {
      if assurance.covers(hint, node_of_box) { change.meets(nodes, hint) }
    } by {
      hint_is_met(trial, hint, node_of_box)
    }
  }
}
