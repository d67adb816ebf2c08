// Works out from a tree's anchors what any refit can do to each node's length, on one axis.
import ./geometry { Span, length_of }
import ./nodes { Placement, Track, spreading_in }

// Whether a refit may change a node's length, and may make it longer.
pub data Motion { resizes: Bool, grows: Bool }

pub spec fn Motion.allows(self, was: Span, now: Span) -> Bool {
  (@resizes or length_of(now) == length_of(was)) and (@grows or length_of(now) <= length_of(was))
}

pub spec fn Motion.covers(self, other: Motion) -> Bool {
  (@resizes or not other.resizes) and (@grows or not other.grows)
}

pub spec fn is_still(track: Track) -> Bool {
  not track.grows and track.min_size == length_of(track.span)
}

// What a parent's motion can do to a member of one of its tracks.
pub spec fn passed_on(
  motion: Motion,
  parent: Placement,
  track: Track,
  member: Placement,
) -> Motion {
  track_resizes = motion.resizes and not is_still(track)
  has_extra = motion.grows or spreading_in(parent) > 1 or parent.title is not none
  grows = track_resizes
    and (member.title is not none or (member.anchor is :stretch and track.grows and has_extra))
  Motion { resizes: grows or (track_resizes and member.min_size < length_of(member.span)), grows }
}

pub spec fn are_motions(motions: [Motion], placements: [Placement], count: Int) -> Bool {
  motions.size == placements.size
    and motions.first() == Motion { resizes: true, grows: true }
    and every id, parent in placements {
      id >= count or every track in parent.tracks {
        every member in track.members { is_passed_on(motions, placements, id, track, member) }
      }
    }
}

pub spec fn is_passed_on(
  motions: [Motion],
  placements: [Placement],
  id: Int,
  track: Track,
  member: Int,
) -> Bool {
  0 <= id < member < motions.size == placements.size
    and motions[member].covers(passed_on(motions[id], placements[id], track, placements[member]))
}

// Returns a motion for each node.
pub fn find(placements: [Placement]) -> List<Motion> {
  claim are_motions(result, placements, placements.size)

  var motions = List.filled(placements.size, Motion { resizes: false, grows: false })
  motions[0] = Motion { resizes: true, grows: true }
  for id, parent in placements {
    // Even in a smaller frame, tracks take the units that gaps can't share, or that center a title.
    own = motions[id]
    has_extra = own.grows or parent.spreading_gaps() > 1 or parent.title is not none
    for at, track in parent.tracks {
      invariant are_motions(motions, placements, id), motions[id] == own
      invariant every done in parent.tracks[..at] {
        every member in done.members { is_passed_on(motions, placements, id, done, member) }
      }

      track_resizes = own.resizes and can_change(track)
      for member in track.members {
        if member <= id { panic("a node comes before its children") }
        Placement { anchor, title, span, min_size, .. } = placements[member]
        if track_resizes
            and (title is not none or (anchor is :stretch and track.grows and has_extra)) {
          motions[member] = Motion { resizes: true, grows: true }
        } else if track_resizes and min_size < span.size() {
          motions[member].resizes = true
        }
      }
    }
  }

  motions
}

pub fn can_change(track: Track) -> Bool { track.grows or track.min_size != track.span.size() }
