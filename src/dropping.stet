// Finds the end pins that the start pins leave no way to meet, in a parent that grows.
part of pinning

// Returns whether each branch has to let go of its end pins.
pub fn find_unmet(branches: [Branch], usual: [Placement], wishes: [Wish]) -> List<Bool> {
  var pinning = Pinning(branches, usual, wishes)

  // This has the flex of each branch once it has let go, so nothing has to be settled twice.
  var released = copy pinning
  for edit wish in released.wishes { wish.pins.end = false }
  for id in reverse 0..branches.size {
    released.settle(id)
    if pinning.wishes[id].pins.both() { pinning.resolve(id, released.flexes) }
    pinning.settle(id)
  }

  var is_unmet = pinning.wishes.map(wish => not wish.pins.end)
  for id, branch in branches {
    if branch.kind is :frame | :box(_) or not is_unmet[id] { continue }
    for child in branch.children { is_unmet[child] = true }
  }

  is_unmet
}

// Lets go of a branch's end pins, a track at a time, until something between its pins can take any
// amount of room.
fn Pinning.resolve(edit self, id: Int, released: [Flex]) {
  if @branches[id].kind is :box(_) | :rigid {
    @wishes[id].pins.end = @usually_resizes(id)
    return
  }

  first = @free_tracks(id).0
  for at, track in @usual[id].tracks {
    if exact_spread(@usual[id], first, at) is not none { break }

    // It may be enough to free one member to follow the track's start.
    pinned = track.members.filter(member => @wishes[member].pins.end)
    at_start = pinned.filter(member => @usual[member].before == 0)
    for members in [at_start.first_items(1), pinned[..]] {
      if at >= first and @seat(id, at).flex is not :rigid { break }
      for member in members {
        @wishes[member].pins.end = false
        @flexes[member] = released[member]
      }
    }

    if at >= first and @seat(id, at).flex is not :rigid { break }
  }

  @wishes[id].pins.end = @branches[id].children.any(child => @wishes[child].pins.end)
}
