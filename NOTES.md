# Notes

## Open questions about the spec
- **Are coordinates whole numbers?** The spec doesn't say. They are here, since floats can't be
  "exactly equal". A caller with fractions picks a finer unit, such as a hundredth of a pixel.
- **What does "moves" measure?** Here, each of a box's four edges by itself. So a width can change
  by up to twice the tolerance.
- **May a cut pass through a sloppy overlap?** Here it may, if the overlap is within the tolerance.
  Otherwise two cells that overlap by one pixel would freeze into a rigid group.
- **What if the new frame is too small?** Here the boxes keep their smallest arrangement and run
  past the frame's right or bottom edge. They never pile up.

## Rules that must always hold
1. Every box that I pass in is in the tree exactly once.
2. At the original size, no edge of any box moves by more than my tolerance.
3. Boxes that no straight cut can separate stay together, and a resize never changes their sizes
   or their distances from each other.
4. Gaps that the tree calls equal are exactly equal, at every frame size.
5. At every size, a box stays inside the box that it's nested in, and boxes that a cut separated
   stay in order and don't overlap.
6. No box vanishes or turns inside out.
