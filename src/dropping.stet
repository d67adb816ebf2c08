// Finds the end pins that the start pins leave no way to meet, in a parent that grows. They're
// admitted one at a time, and one that's refused changes nothing, so it can't cost another its
// place.
part of pinning

// Returns those of these boxes' branches whose end pins can't be met. `wishes` has no end pins.
pub fn find_unmet(
  branches: [Branch],
  usual: [Placement],
  wishes: [Wish],
  boxes: [Int],
) -> Set<Int> {
  var ledger = Ledger(Pinning(branches, usual, wishes))
  var waiting = ledger.in_order(Set.of(boxes).keys())

  // A pin lets its group be rearranged, which can make way for one that was refused.
  loop {
    decreases waiting.size

    var refused = List<Int>()
    for id in waiting {
      if not ledger.admit(id) { refused.push(id) }
    }

    if refused.size == waiting.size { return Set.of(refused) }
    waiting = refused
  }
}

// What `settle` would find with the pins so far. It's kept up to date a branch at a time, since
// settling a group again for each of its pins would take too long. It has to agree with
// `Pinning.seat` and `Pinning.share`, or a pin would be dropped needlessly, or admitted and not
// met.
data Ledger { pinning: Pinning, entries: List<Entry> }

data Entry {
  // The track that it's in, unless that's the frame's or a box's.
  slot: Slot? = none,
  // What it adds to that track's tally.
  own: Tally = Tally {},
  tracks: List<Tally> = [],
  // Its last track with a start pin, or else 0, and its first with an end pin.
  first: Int = 0,
  last: Int? = none,
  // The next track after `first` that can grow while it has no end pin.
  next_open: Int? = none,
  // Whether its gaps usually take all of its extra room, and leave the odd units unused.
  only_spreads: Bool = false,
}

const both_sides = Sides { start: true, end: true }

data Slot { id: Int, track: Int }

fn Ledger.new(take pinning: Pinning) -> Ledger {
  (branches, usual) = (pinning.branches, pinning.usual)
  var ledger = Ledger { pinning, entries: List.filled(branches.size, Entry {}) }
  for id, node in usual {
    if branches[id].kind is :frame | :box(_) { continue }
    ledger.entries[id].tracks = List.filled(node.tracks.size, Tally {})
    ledger.entries[id].first = ledger.pinning.free_tracks(id).0
    ledger.entries[id].only_spreads = node.spreads and not node.tracks.any(track => track.grows)
    for at, track in node.tracks {
      for member in track.members { ledger.entries[member].slot = Slot { id, track: at } }
    }
  }

  for id in reverse 0..branches.size {
    for at in reverse ledger.entries[id].first + 1..ledger.entries[id].tracks.size {
      if ledger.judge_track(id, at, Sides {}) is :open { ledger.entries[id].next_open = at }
    }

    ledger.set_last(id, none)
  }

  ledger
}

// A box that shares a smaller group with a start pin is tried later. Otherwise the last is first.
fn Ledger.in_order(self, boxes: [Int]) -> List<Int> {
  var rivals = List<Int>()
  for id, entry in @entries {
    is_pinned = @pinning.wishes[id].pins.start
    rivals.push(if entry.slot is some(slot) and not is_pinned { rivals[slot.id] } else { id })
  }

  boxes.sorted_by(id => (rivals[id], -id))
}

// Gives a box an end pin, or changes nothing and returns false if some pin couldn't then be met.
fn Ledger.admit(edit self, box: Int) -> Bool {
  var changed = List<(Int, Int?)>(), slot = Slot { id: box, track: 0 }
  loop {
    decreases slot.id

    Entry { own, last, slot: outer, .. } = @entries[slot.id]
    changed.push((slot.id, last))
    @set_last(slot.id, min(last else slot.track, slot.track))
    if @entries[slot.id].own.judge(Sides {}) is :stuck { break }
    if last is not none and @entries[slot.id].own == own { return true }

    next = outer else return true
    if @judge_track(next.id, next.track, both_sides) is :stuck { break }
    if next.id >= slot.id { panic("a node comes before its children") }
    slot = next
  }

  for (id, last) in changed { @set_last(id, last) }
  false
}

// Says which is the first of a branch's tracks to have an end pin, and counts the branch again.
fn Ledger.set_last(edit self, id: Int, last: Int?) {
  @entries[id].last = last
  @pinning.wishes[id].pins.end = last is not none

  own = @tally_of(id)
  was = replace(edit @entries[id].own, own)
  if @entries[id].slot is some(slot) { @entries[slot.id].tracks[slot.track].exchange(was, own) }
}

// The ends of its track that `seat` can have a branch follow.
fn Ledger.tally_of(self, id: Int) -> Tally {
  (flush, pins) = (@pinning.followed_by(id, :stretch), @pinning.wishes[id].pins)
  Tally(@pinning.surely_followed_by(id), needs => {
    match @judge(id, both_sides.without(needs.intersection(flush))) {
      :open => Count.of(flush)
      :rigid if pins.any() => Count.of(flush.intersection(pins))
      :rigid => if flush.both() { Count { either: 1 } } else { Count.of(flush) }
      :stuck => Count { stuck: 1 }
    }
  })
}

// What a branch can do, if it needn't keep a box at its `loose` ends.
fn Ledger.judge(self, id: Int, loose: Sides) -> Verdict {
  pins = @pinning.wishes[id].pins
  is_pinned_group = pins.any() and @pinning.branches[id].kind is :row | :column | :grid(_)
  if is_pinned_group {
    // Its other tracks don't depend on `loose`, and were judged as each pin was admitted.
    for at in [0, @entries[id].tracks.size - 1] {
      if @judge_track(id, at, loose) is :stuck { return :stuck }
    }
  }

  is_open = if is_pinned_group { @can_share(id, loose) } else { @pinning.usually_resizes(id) }
  if is_open { :open } else if pins.both() { :stuck } else { :rigid }
}

// Whether `share` would find something to take a pinned group's extra room.
fn Ledger.can_share(self, id: Int, loose: Sides) -> Bool {
  (node, pins, entry) = (@pinning.usual[id], @pinning.wishes[id].pins, @entries[id])
  (first, last) = (entry.first, entry.last else (node.tracks.size - 1))
  if first > last { return false }

  gaps_can = if exact_spread(node, first, last) is none {
    entry.only_spreads and not pins.both() and last - first == node.tracks.size - 1
  } else {
    node.spreads or pins.both()
  }

  gaps_can
    or (entry.next_open is some(at) and at < last)
    or [first, last].any(end => @judge_track(id, end, loose) is :open)
}

fn Ledger.judge_track(self, id: Int, at: Int, loose: Sides) -> Verdict {
  @entries[id].tracks[at].judge(@pinning.needs(id, at, loose))
}
