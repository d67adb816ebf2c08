# Notes

## Open questions about the spec
There are none.

## Rules that must always hold
These hold whatever the hints. README.md defines their terms. The floating boxes are a second
sketch, and rules 3, 7 and 8 apply within each of the two.

1. Every box that I pass in is in the tree exactly once.
2. At the original size, no edge of any box moves by more than my tolerance. Each of the four edges
   is measured by itself, so a width can change by up to twice the tolerance.
3. Boxes that no straight cut can separate stay together, and a resize never changes their sizes or
   their distances from each other. No other boxes form a rigid group.
4. Gaps that the tree calls equal are exactly equal, at every frame size.
5. At every size, a box stays inside the box that it's nested in, and boxes that a cut separated
   stay in order and don't overlap. No box vanishes or turns inside out, and a line, which has no
   width or no height, stays a line.
6. Tidying takes no edge out of the frame if I drew it inside. At or above the minimum size, a box
   that was inside the frame on an axis stays inside on that axis, unless it goes with an overhang.
7. A list is cut at only some of its gaps only where no other band can be cut.
8. At or above the minimum size, adding parked boxes changes the rectangle of no box that isn't
   parked, and adding floating boxes changes that of no box that doesn't float.
9. At or above the minimum size, every keep and every pin is met exactly, unless it's listed as
   dropped. A keep holds the length that I drew, and a pin holds the tidied distance. No pin is
   dropped only because of another hint that's dropped.
10. Repeating hints, or changing their order, changes no rectangle.

## Other rules
Nesting:
- A box may poke out of its parent by the tolerance, even if that makes it the larger. Tidying then
  brings it in, or moves the parent's edge out.
- Boxes are compared by their width plus their height. Of two that could each go in the other, the
  smaller is inside, or else the later.
- A box is only nested in one that its middle is in, so a hairline just outside a box stays outside.
- A box isn't nested in one that something inside it runs across, as a tick does its axis.

Cutting:
- A cut may pass through an overlap that's within the tolerance, so hairlines that meet at a table's
  border may be cut apart. But it never takes off a box's middle, or the middle of any box inside it,
  so a thin box at an edge can make a rigid group of neighbors that overlap by less than that.
- A group is cut only at the bands that are like its widest, so closer boxes form an inner group.
- Where both axes can be cut, the one that keeps more boxes in grids wins, then the wider band, and
  then the column.
- The next box in a list is the first that's after the last and lines up with it. A box that lies in
  the gap between them, such as a heading, ends the list. One that's off to the side doesn't, nor
  does one that reaches out of the gap, such as a floating button.
- If the second choice of cut would split a list too, the lists that can't be cut at every gap are
  all left out before any that can.
- A list that has been split still counts in each part, with just the gaps that are in that part.
- A grid has at least two rows and two columns, and either its columns or its rows are alike in
  size. Its last row may be short if all its cells are alike. A refit never changes its number of
  columns.
- Captions above the top row of four pictures and below the bottom row aren't among them, so they're
  kept out of their cells.

Parked boxes:
- A box whose middle is exactly on the frame's edge is on the inner side of it.
- Whether an edge is clear goes by the lists and rigid groups of the whole sketch, at any depth.
- A parked box isn't lined up with the frame's left or right edge.
- A parked hairline that's tidied to wholly inside the frame counts toward the minimum width, so
  that it stays inside.

Titles:
- A title is judged as it's drawn, and is centered when it's tidied, if the tolerance allows.
- Its parent's contents are cut next to it first, even where another band is wider.
- If two boxes in one parent could be titles, which takes a tiny parent, the left one is.

Tidying:
- A rigid group is tidied as a whole. It keeps its drawn shape on an axis unless no moves within the
  tolerance can clear a sloppy overlap, with a neighbor or a parent, while the keeps are met and the
  groups that kept their shapes still do. Outer and earlier groups come first. Otherwise its edges
  are kept in shape from the middle outward, so what gives way is its rim. What's nested in its
  members is still tidied.
- A hairline, which is no thicker than the tolerance, keeps its thickness if it can. Another box's
  keep outranks that too.
- A group's gaps are left uneven only if they can't be evened within the tolerance without changing
  a kept length, a rigid group's shape, a hairline's thickness, which box is outermost in a track, or
  the gaps of a group that's outside it or before it.
- A margin within the tolerance of 0 becomes 0. Between neighbors, edges up to twice that apart are
  lined up.
- Sizes, gaps and margins that recur are drawn toward one usual value, even if each was exact. The
  page, what's parked on its left and what's parked on its right each have their own.
- Centering in an odd amount of room may leave one more unit after the box than before it.

Refitting:
- A node stretches if it comes within a tenth of both sides of its track, or is centered and fills
  two thirds of it. Otherwise it's centered, or pinned to the nearer side.
- A box that doesn't go with an overhang is measured against only the part of its track that's inside
  the frame. A group that holds such a box and crosses the edge stretches if what's inside fills two
  thirds of its room, and is otherwise pinned to that edge.
- Extra room goes to the gaps if they make up a quarter of the group, or if no large track can grow.
  Otherwise it goes to the tracks that are at least two thirds the size of the largest. A track
  that crosses the frame's edge counts at its full size here, so that equal cards stay equal.
- Units that the gaps can't share evenly are left at the group's ends. If that would change a gap
  next to the group, its tracks take them, so a box may grow even in a smaller frame.
- In a smaller frame, gaps that spread shrink to a tenth, growing tracks to a half, and then all
  tracks as far as they can, down to boxes of one unit. Padding, pinned margins and other gaps stay.
- Text isn't known about, so nothing wraps, and nothing keeps its proportions but a rigid group.

Hints:
- Where a kept box can't be lined up with both sides of its track, its moves are measured to the
  track's outermost drawn edges, in whole units. If the tolerance only allows the larger of the two,
  it makes that one. If neither side is nearer, the left or the top is first. It's centered after
  its group's sizes are made equal, and before the usual lengths are tried.
- Where twins have to be made alike, a kept box's twins are centered or lined up as it is.
- What would usually take room, or stretch, is what does with the keeps and without the pins. Tracks
  that only take the units that gaps can't share don't count.
- If nothing between opposite pins would usually take the room, the gaps there do, if there's just
  one or they're uneven. Otherwise the large tracks do, out of those with no pin if there are any.
- Where a pinned group has to grow next to a gap, a box at that end of it follows the gap. A kept box
  leaves the center to do so, or else one that's pinned to the other side stretches.
- In a group that's pinned to one side, units that the gaps can't share are left at its other end.
  If it's pinned to both, its tracks take them, or the first gap that's free, if its gaps are uneven.
- A box that's pinned to an edge that it overhangs may count toward the minimum size, since it can't
  run further past that edge.
- Of two right or bottom pins that can't both be met, the one that shares a smaller group with an
  opposite pin is dropped, or else the one that's earlier in the tree.
- Each repeat of a dropped hint is listed.
