// Gathers what can be read from the sketch before any guess is made.
import ../geometry { Axis }
import ../nesting { Sketch, Zone }
import ../scaffold { Scaffold }
import ../tree { Branch, is_cut_from }
import ../twins { Matching }
import ../usual { UsualLengths }
import ./seats { Seat, seats_in }

// What the guesses on one axis go by. It's the same with the keeps as without them.
pub type Clues {
  sketch: read Sketch,
  branches: [Branch],
  axis: Axis,
  pub readonly seats: List<Seat>,
  pub readonly sizes: Habits,
  // The usual gaps and margins.
  pub readonly spaces: Habits,
  pub twins: Matching,
}
  claim is_cut_from(@branches, @sketch)

// Returns the clues for each axis.
pub fn gather(
  sketch: Sketch,
  branches: [Branch],
  across: Scaffold,
  down: Scaffold,
) -> (Clues, Clues) {
  from sketch, branches
  proved require is_cut_from(branches, sketch)

  (seats_across, seats_down) = (seats_in(across, down), seats_in(down, across))

  // Both axes share their spaces, so that a padding is the same all round. They don't share their
  // sizes, since one box's width says nothing about another's height.
  spaces =
    Habits(drawn_spaces(across, seats_across) + drawn_spaces(down, seats_down), sketch.tolerance)
  (widths, heights) =
    (Habits(drawn_sizes(across), sketch.tolerance), Habits(drawn_sizes(down), sketch.tolerance))
  matching = Matching { waiting: twins.find(sketch, branches) }
  (
    Clues {
      sketch,
      branches,
      axis: across.axis,
      seats: seats_across,
      sizes: widths,
      spaces,
      twins: matching,
    },
    Clues {
      sketch,
      branches,
      axis: down.axis,
      seats: seats_down,
      sizes: heights,
      spaces,
      twins: matching,
    },
  )
}

// A new scaffold with no keeps, to find out what tidying would do without them.
pub fn Clues.unkept(self) -> Scaffold { Scaffold(@sketch, @branches, @axis) }

// Each zone has its own usual lengths, so that what's parked or floats doesn't change the page.
pub type Habits { by_zone: List<UsualLengths> }

fn Habits.new(drawn: [(Zone, Int)], tolerance: Int) -> Habits {
  by_zone = Zone.all.map(zone => {
    lengths = drawn.filter_map(((own, length)) => if own == zone { length } else { none })
    UsualLengths(lengths, tolerance)
  })

  Habits { by_zone }
}

pub fn Habits.in_zone(self, zone: Zone) -> read UsualLengths { @by_zone[Int(zone)] }

fn drawn_sizes(scaffold: Scaffold) -> List<(Zone, Int)> {
  var sizes = List<(Zone, Int)>()
  for id, part in scaffold.parts {
    if part.kind is :box(_) { sizes.push((scaffold.zones[id], part.ends.drawn.size())) }
  }

  sizes
}

// The gaps, and the margins that hold a part in place.
fn drawn_spaces(scaffold: Scaffold, seats: [Seat]) -> List<(Zone, Int)> {
  var spaces = List<(Zone, Int)>()
  for id, part in scaffold.parts {
    for gap in scaffold.solver.drawn_lengths(part.gaps()) { spaces.push((scaffold.zones[id], gap)) }
  }

  for seat in seats {
    if seat.alignment is :padded | :near_start | :near_end {
      spaces.push((scaffold.zones[seat.part], seat.margin))
    }
  }

  spaces
}
