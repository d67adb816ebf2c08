// Keeps twins alike. They're siblings that were drawn exactly the same size, at the same x or y.
import graph { UnionFind }

import ./geometry { Axis, Span }
import ./nesting { Sketch, Zone }
import ./scaffold { Scaffold }
import ./solver { Measure }
import ./tree { Branch }

// The branches of some twins, and of their twins, and so on.
pub type Family = List<Int>

// A family on one axis, in the sets that were drawn at the same place, and the length to give it.
pub data Match { lines: List<List<Int>>, length: Int }

pub fn find(sketch: Sketch, branches: [Branch]) -> List<Family> {
  parents = tree.parents_of(branches)
  var families = UnionFind(), firsts = Map<(Int, Int, Axis, Span, Int), Int>(), twins = Set<Int>()
  for id, branch in branches {
    :box(box) = branch.kind else continue
    rect = sketch.drawn[box]
    for axis in Axis.all {
      line =
        (parents[id], Int(branch.zone), axis, rect.along(axis), rect.along(axis.other()).size())
      first = firsts.get_or_insert(line, id)
      if first == id { continue }
      _ = families.union(first, id)
      twins.extend([first, id])
    }
  }

  twins.keys().sorted().group_by(id => families.find(id)).values()
}

// The families that are to be matched on one axis, and those that haven't needed it so far.
pub data Matching { matches: List<Match> = [], waiting: List<Family> }

// Returns whether these tidied spans leave any of the waiting families unalike. Each of those is
// then matched at its drawn length, and the rest of its zone's at the lengths that they have. Other
// zones' go on waiting, since one zone mustn't affect another.
pub fn Matching.review(edit self, spans: [Span], scaffold: Scaffold) -> Bool {
  var zones = Set<Zone>(), alike = List<(Family, Match)>()
  for family in replace(edit @waiting, []) {
    lines = family.group_by(id => scaffold.parts[id].ends.drawn.start).values()
    length = spans[family[0]].size()
    is_alike = lines.all(line => {
      spans[line[0]].size() == length and line.all(id => spans[id] == spans[line[0]])
    })

    if is_alike {
      alike.push((family, Match { lines, length }))
    } else {
      zones.add(scaffold.zones[family[0]])
      @matches.push(Match { lines, length: scaffold.parts[family[0]].ends.drawn.size() })
    }
  }

  for (family, as_it_is) in alike {
    if zones.has(scaffold.zones[family[0]]) {
      @matches.push(as_it_is)
    } else {
      @waiting.push(family)
    }
  }

  not zones.is_empty()
}

// Ties the twins in each line together, and then gives each family one length, as far as it can.
pub fn match_all(edit scaffold: Scaffold, matches: [Match]) {
  claim scaffold.narrows(old scaffold)

  for line in matches.flat_map(family => family.lines) {
    first = scaffold.parts[line[0]].ends
    for id in line[1..] {
      other = scaffold.parts[id].ends
      _ = scaffold.solver.fix(Measure { from: first.start, to: other.start }, 0)
      _ = scaffold.solver.fix(Measure { from: first.end, to: other.end }, 0)
    }
  }

  for Match { lines, length } in matches {
    // A kept box's twins can't change length either, so they're seated as it is.
    family = lines.flatten()
    if family.any(id => scaffold.kept.has(id)) { scaffold.kept.extend(family) }

    // One line already has one length, which is left to the later guesses.
    sizes = lines.map(line => scaffold.parts[line[0]].ends.size())
    if sizes.size < 2 or scaffold.solver.equalize(sizes, length) { continue }
    for size in sizes { scaffold.solver.settle(size, length) }
  }
}
