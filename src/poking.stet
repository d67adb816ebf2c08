// Decides what to do with a box that could go in a parent, but holds a thin box that pokes out of
// it, as a row may hold a divider on its edge.
part of nesting

// Either the parent's edge can go out to the thin box, or that's brought in. It returns false, and
// changes nothing, if neither can be done.
fn Nests.make_room(edit self, survey: Survey, box: Int, parent: Int) -> Bool {
  proved require 0 <= parent < survey.ranks.size, @are_sound(survey, survey.ranks[parent])
  proved require @needs_parent.get(box) == true
  claim @are_sound(survey, survey.ranks[parent]) and @needs_parent == old @needs_parent
  claim if result and @cores[parent].hull(@cores[box]) returns grown {
    is_inside(@cores[box], survey.drawn[parent])
      or is_core(grown, survey.drawn[parent], survey.limits)
  }

  outer = survey.drawn[parent]
  if not outer.widened(survey.limits.tolerance).contains(@reaches[box]) { return false }

  @can_go_out(survey, box, parent)
    or bring_in(box, outer, survey.drawn, @contents, survey.limits, @parents, edit @cores)
}

// Whether the parent's core can grow around the box's, and cost no other box its cut from it.
fn Nests.can_go_out(self, survey: Survey, box: Int, parent: Int) -> Bool {
  Survey { drawn, zones, limits, turns, .. } = survey
  limits.allow(@cores[parent].hull(@cores[box]), drawn[parent])
    and not survey.index.any_in_the_way(
      drawn[parent],
      @cores[box],
      drawn,
      limits.tolerance,
      other => {
        is_unnested = @needs_parent[other] or turns[other] > turns[parent]
        is_unnested and other != box and zones[other] == zones[box]
      },
    )
}

// Presses the cores of a box and all that's in it into the bounds. It returns false, and changes
// nothing, if one can't go that far, or would close a band that was drawn between two siblings.
fn bring_in(
  box: Int,
  bounds: Rect,
  drawn: [Rect],
  contents: [List<Int>],
  limits: Limits,
  parents: ProofOnly<List<Int>>,
  edit cores: List<Rect>,
) -> Bool {
  proved require are_cores(cores, drawn, limits), nest_in(cores, parents)
  proved require lists_each_once(contents, parents),
    contents.size == parents.size,
    parents.get(box) == -1
  proved require bounds.width >= 0, bounds.height >= 0
  claim are_cores(cores, drawn, limits) and nest_in(cores, parents)
  claim if result { is_inside(cores[box], bounds) }
  claim every other, core in cores {
    other == box or parents[other] != -1 or core == (old cores)[other]
  }

  family = with_contents([box], contents)
  pressed = Map.of(family, each => (each, pressed_into(bounds, cores[each])))
  if not family.all(each => limits.allow(pressed[each], drawn[each])) { return false }
  if family.any(each => closes_a_band(contents[each], drawn, cores, pressed)) { return false }

  prove every inner, outer in parents {
    if 0 <= outer < parents.size { family.has(inner) == family.has(outer) }
  }

  prove every each in family {
    pressed.get(each) is some(core) and is_pressed(core, bounds, cores[each])
  }

  for done, each in family {
    invariant cores.size == drawn.size and every other, core in cores {
      if family[..done].has(other) {
        pressed.get(other) == core
      } else {
        core == (old cores)[other]
      }
    }

    cores[each] = pressed[each]
  }

  prove every other, core in cores {
    if family.has(other) {
      is_pressed(core, bounds, (old cores)[other]) and is_core(core, drawn[other], limits)
    } else {
      core == (old cores)[other]
    }
  }

  true
}

// Whether some siblings that were drawn clear of each other no longer are, once they're pressed.
fn closes_a_band(siblings: [Int], drawn: [Rect], cores: [Rect], pressed: Map<Int, Rect>) -> Bool {
  siblings.filter(box => not cores[box].contains(pressed[box])).any(moved => {
    siblings.any(other => Axis.all.any(axis => {
      drawn[moved].is_clear_of(drawn[other], axis)
        and not pressed[moved].is_clear_of(pressed[other], axis)
    }))
  })
}
