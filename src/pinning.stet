// Works out what pins mean for the groups around them, on one axis. It only proposes, and
// anchoring.stet keeps the rules that must always hold.
part dropping

import ./geometry { Sides }
import ./hints { Wish }
import ./nodes { Anchor, Leftover, Placement, Spread, is_large }
import ./tally { Count, Tally, Verdict }
import ./tree { Branch }

// Whether a node or a track can change size, and if so, whether it would usually take extra room.
type Flex = rigid | if_needed | freely

// `usual` is how each branch is placed with the keeps, but without the pins.
data Pinning { branches: [Branch], usual: [Placement], wishes: List<Wish>, flexes: List<Flex> }

// A track's flex, and an anchor for each of its members.
data Seating { flex: Flex, anchors: List<Anchor> }

// What takes a group's extra room.
data Sharing { flex: Flex, tracks: List<Int> = [], spread: Spread? = none }

// Completes the wishes of the boxes, whose pins can all be met, with those of the groups.
pub fn plan(branches: [Branch], usual: [Placement], wishes: [Wish]) -> List<Wish> {
  var pinning = Pinning(branches, usual, wishes)
  for id in reverse 0..branches.size { pinning.settle(id) }
  pinning.wishes
}

// A group has the pins of all its boxes, but not of what's nested in them.
fn Pinning.new(branches: [Branch], usual: [Placement], wishes: [Wish]) -> Pinning {
  var pinning = Pinning { branches, usual, wishes, flexes: List.filled(branches.size, Flex.rigid) }
  for id, branch in reverse branches {
    if branch.kind is :frame | :box(_) { continue }
    for child in branch.children {
      pinning.wishes[id].pins = pinning.wishes[id].pins.union(pinning.wishes[child].pins)
    }
  }

  for id in 0..branches.size { pinning.loosen_members(id) }
  pinning
}

// A pinned group needn't reach a gap that it doesn't touch, or that another member is sure to.
fn Pinning.loosen_members(edit self, id: Int) {
  for at, track in @usual[id].tracks {
    var needs = @needs(id, at, @wishes[id].loose)
    for member in track.members { needs = needs.without(@surely_followed_by(member)) }

    for member in track.members {
      if @wishes[member].pins.any() and @branches[member].kind is :row | :column | :grid(_) {
        @wishes[member].loose = Sides {
          start: not needs.start or @usual[member].before != 0,
          end: not needs.end or @usual[member].after != 0,
        }
      }
    }
  }
}

fn Pinning.surely_followed_by(self, member: Int) -> Sides {
  anchor = @usual_anchor(member)
  is_sure =
    not @wishes[member].pins.any() or (@branches[member].kind is :box(_) and anchor is :stretch)
  if is_sure { @followed_by(member, anchor) } else { Sides {} }
}

// The ends of a track that some member has to follow, since a gap is measured to them.
fn Pinning.needs(self, id: Int, at: Int, loose_ends: Sides) -> Sides {
  if @branches[id].kind is :frame | :box(_) { return Sides {} }

  tracks = @usual[id].tracks
  loose = loose_ends.of_track(at, tracks.size)
  Sides {
    start: not loose.start and tracks[at].room.start == tracks[at].span.start,
    end: not loose.end and tracks[at].room.end == tracks[at].span.end,
  }
}

// The ends of its track that a member would follow with this anchor.
fn Pinning.followed_by(self, member: Int, anchor: Anchor) -> Sides {
  Sides {
    start: @usual[member].before == 0 and anchor is :start | :stretch,
    end: @usual[member].after == 0 and anchor is :end | :stretch,
  }
}

fn Pinning.usually_resizes(self, id: Int) -> Bool {
  node = @usual[id]
  match @branches[id].kind {
    :frame | :box(_) => node.span.size() > 0 and not node.is_kept
    :row | :column | :grid(_) => node.spreads or node.tracks.any(track => track.grows)
    :rigid => false
  }
}

// What a node would do without pins, if its track grew.
fn Pinning.usual_anchor(self, id: Int) -> Anchor {
  node = @usual[id]
  fills = node.anchor is :fixed or node.before == node.after == 0 or node.title is not none
  if not fills { node.anchor } else if @usually_resizes(id) { :stretch } else { :center }
}

fn Pinning.pinned_anchor(self, id: Int) -> Anchor {
  anchor = @usual_anchor(id)
  match (@wishes[id].pins.start, @wishes[id].pins.end) {
    (false, false) => anchor
    (true, true) => :stretch
    _ if anchor is :stretch and @flexes[id] is :freely => :stretch
    (true, false) => :start
    (false, true) => :end
  }
}

// Gives a branch its flex, and its children their anchors, once they have their flexes.
fn Pinning.settle(edit self, id: Int) {
  @flexes[id] = if @usually_resizes(id) { :freely } else { :rigid }
  if @branches[id].kind is :frame | :box(_) {
    for child in @branches[id].children {
      if @wishes[child].pins.any() { @wishes[child].anchor = @pinned_anchor(child) }
    }
  } else if @branches[id].kind is not :rigid and @wishes[id].pins.any() {
    @settle_group(id)
  }
}

fn Pinning.settle_group(edit self, id: Int) {
  (first, last) = @free_tracks(id)
  seatings = List.filled_by(@usual[id].tracks.size, at => @seat(id, at))
  sharing = @share(id, first, last, seatings.map(seating => seating.flex))
  @flexes[id] = sharing.flex
  @wishes[id].spread = sharing.spread

  growing = Set.of(sharing.tracks)
  for at, track in @usual[id].tracks {
    for place, member in track.members {
      edit wish = @wishes[member]
      anchor = seatings[at].anchors[place]
      if anchor is not :center { wish.anchor = anchor }
      wish.track = if growing.has(at) {
        :grows
      } else if first <= at <= last {
        :shrinks
      } else {
        :held
      }
    }
  }
}

// The first and last of a group's tracks that aren't between a pinned box and its side.
fn Pinning.free_tracks(self, id: Int) -> (Int, Int) {
  tracks = @usual[id].tracks
  first = tracks.find_last_where(track => track.members.any(member => @wishes[member].pins.start))
  last = tracks.find_where(track => track.members.any(member => @wishes[member].pins.end))
  (first else 0, last else (tracks.size - 1))
}

// Anchors a track's members as their pins say, and then so that its ends are followed.
//
// `Ledger.tally_of` and `Tally.judge` predict from counts whether this finds the track rigid, to
// tell which pins to drop. So a change here or in `send_to` needs one there. pinning.tests compares
// them.
fn Pinning.seat(self, id: Int, at: Int) -> Seating {
  track = @usual[id].tracks[at]
  anchors = track.members.map(member => @pinned_anchor(member))
  var followed = Sides {}
  for place, member in track.members {
    followed = followed.union(@followed_by(member, anchors[place]))
  }

  lacking = @needs(id, at, @wishes[id].loose).without(followed)
  if not lacking.any() {
    uses_room = followed.both() or anchors.has(:stretch) or track.room != track.span
    return Seating { flex: if track.grows and uses_room { :freely } else { :if_needed }, anchors }
  }

  // One member may be able to follow either end, but not both, so the order matters.
  ends = [Anchor.start, Anchor.end].filter(end => if end is :start {
    lacking.start
  } else {
    lacking.end
  })

  for order in [ends, ends.reversed()] {
    var changed = copy anchors
    if order.all(end => @send_to(end, track.members, edit changed)) {
      return Seating { flex: :if_needed, anchors: changed }
    }
  }

  Seating { flex: :rigid, anchors }
}

// Has a member that's at one end of its track follow that end, or returns false if none can.
fn Pinning.send_to(self, end: Anchor, members: [Int], edit anchors: List<Anchor>) -> Bool {
  places = List.filled_by(members.size, place => place).filter(place => {
    node = @usual[members[place]]
    (if end is :start { node.before } else { node.after }) == 0
  })

  for place in places {
    if not @wishes[members[place]].pins.any() and anchors[place] == @usual_anchor(members[place]) {
      anchors[place] = end
      return true
    }
  }

  place = places.first_where(each => @flexes[members[each]] is not :rigid) else return false
  anchors[place] = :stretch
  true
}

// Chooses among the tracks from `first` to `last`, and the gaps between them.
//
// `Ledger.can_share` predicts whether this finds the group rigid, to tell which pins to drop. So a
// change here needs one there. pinning.tests compares them.
fn Pinning.share(self, id: Int, first: Int, last: Int, flexes: [Flex]) -> Sharing {
  (node, pins) = (@usual[id], @wishes[id].pins)
  able = List.filled_by(last + 1 - first, at => first + at).filter(at => flexes[at] is not :rigid)
  willing = able.filter(at => flexes[at] is :freely)
  exact = exact_spread(node, first, last)

  if node.spreads and (exact is not none or last - first == node.tracks.size - 1) {
    if not pins.both() and not node.tracks.any(track => track.grows) {
      leftover: Leftover = if pins.start { :end } else { :start }
      return Sharing { flex: :freely, spread: Spread { ..(exact else Spread {}), leftover } }
    }

    if exact is not none or not willing.is_empty() {
      return Sharing { flex: :freely, tracks: willing, spread: exact else Spread {} }
    }

    if not able.is_empty() {
      return Sharing { flex: :if_needed, tracks: able, spread: Spread {} }
    }
  }

  // Where gaps spread, tracks only take the odd units, apart from a title's pair.
  if not willing.is_empty() and (not node.spreads or node.title is not none) {
    return Sharing { flex: :freely, tracks: willing }
  }

  if pins.both() and exact is not none { return Sharing { flex: :if_needed, spread: exact } }
  if able.is_empty() { return Sharing { flex: :rigid } }
  Sharing { flex: :if_needed, tracks: if pins.both() { @best_of(node, able) } else { able } }
}

// How the gaps from track `first` to track `last` can take any amount by themselves, if they can.
fn exact_spread(node: Placement, first: Int, last: Int) -> Spread? {
  if first >= last { return none }
  if node.tracks.size == 2 { return Spread {} }
  if node.gap is not none { return none }
  Spread { held_before: first, held_after: node.tracks.size - 1 - last, leftover: :first_gap }
}

// The large ones of these tracks, out of those with no pin if there are any.
fn Pinning.best_of(self, node: Placement, tracks: [Int]) -> List<Int> {
  unpinned =
    tracks.filter(at => not node.tracks[at].members.any(member => @wishes[member].pins.any()))
  choices = if unpinned.is_empty() { tracks } else { unpinned[..] }
  largest = choices.map(at => node.tracks[at].span.size()).max() else panic("there's a track")
  choices.filter(at => is_large(node.tracks[at], largest))
}
