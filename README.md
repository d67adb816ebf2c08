# sketchlayout
A Stet package that recovers nested rows, columns, grids, gaps and alignments from hand-placed
rectangles. You give it the boxes, their frame and a tolerance for sloppy placement. It gives you
the tree that it inferred, the boxes tidied, and the boxes for a frame of any other size.

Add it to your project with `stet add DIR local/sketchlayout`, where DIR is this folder.

```stet
import local/sketchlayout { Rect }

fn main() {
  // Three cards and a button, each as x, y, width and height.
  boxes = [
    Rect(20, 21, 112, 99),
    Rect(143, 20, 112, 100),
    Rect(268, 20, 112, 100),
    Rect(161, 140, 80, 30),
  ]

  layout = sketchlayout.infer(boxes, Rect(0, 0, 400, 300), 2)
  Console.print(layout.outline())
  Console.print("{layout.tidied()[3]}")
  Console.print("{layout.refit(700, 300)[3]}")
}
```
```
frame 400x300
  column 360x150 (stretch, start) gap 20
    row 360x100 (stretch, stretch) gap 12
      box 0 112x100 (stretch, stretch)
      box 1 112x100 (stretch, stretch)
      box 2 112x100 (stretch, stretch)
    box 3 80x30 (center, fixed)

Rect { x: 160, y: 140, width: 80, height: 30 }
Rect { x: 310, y: 140, width: 80, height: 30 }
```

demo/main.stet is a larger example. Build it with `stet build demo/main.stet -o tmp/demo`, and
`tmp/demo svg > tmp/demo.svg` draws a page as it was sketched, tidied, wider and narrower.

| Call | What it gives |
|-|-|
| `infer(boxes, frame, tolerance)` | A `Layout`. It fails with `InvalidInput` for a negative size or tolerance, or a number beyond 10^16. |
| `layout.tidied()` | The boxes at the original size, in the order that you gave them. |
| `layout.refit(width, height)` | The same for another frame size. It fails for a size that `infer` would refuse. |
| `layout.minimum_size()` | The width and height below which a refit squeezes no further, so boxes may overrun the frame. |
| `layout.nodes` | The tree as a list, with the frame first. Each node has a `kind`, `children`, a `rect()`, and a `horizontal` and `vertical` placement with its anchor, margins, tracks and gap (src/nodes.stet). |
| `layout.node_of_box` | Where each of your boxes is in `nodes`. |
| `layout.outline()` | The tree as text. |

Coordinates are whole numbers in any unit, so use hundredths of a pixel if you have fractions. A
nested box's are absolute, and not relative to its parent. The tolerance is how far an edge may
move. Set it to about twice as far as your edges stray, to leave room for the corrections.

## How it guesses
1. Each box goes in the smallest box that contains it. Parked boxes are set apart from the page.
2. Boxes with the same parent are cut along their widest empty bands, into a row, a column, or a
   grid if the cells line up and repeat. A list is cut at all of its gaps or at none. What can't be
   cut is a rigid group.
3. Gaps, edges, sizes and margins that are nearly equal are made equal, in that order. A guess that
   would move any edge too far is dropped, and a group whose gaps can't be evened has no `gap`.
4. On each axis, a node is pinned to the start or the end, centered, stretched or fixed. A group's
   extra room goes to its large tracks, or to its gaps if those are wide or next to a title.

NOTES.md has the thresholds. A page of 20,000 boxes takes about 0.1 s to infer and 3 ms to refit,
though some pages of sloppy rows take about a second. The time can grow with the square of the count
if thousands of boxes overlap, a group has thousands of rows of several boxes, or the tree is
thousands of levels deep.

## Lists
A list is three or more boxes with the same parent, each next after the last on one axis, whose gaps
are alike and whose two side edges line up, all to within twice the tolerance. The boxes' lengths
may differ. A feed's posts are a list, and so are a carousel's cards.

**A row, a column or a grid is cut at all of a list's gaps or at none of them.** If the usual cut
would go through only some, as when a sidebar closes the others, it's chosen again from the other
bands on either axis, and again if that would split another list. If no band is left, the usual cut
stands, so a list never makes a rigid group.

Two lists that share a gap count as one. Two that share just one box, as when one starts where the
other ends or they cross, are each judged by themselves.

The limit is that boxes which aren't a list can still be split in this way, such as chat bubbles of
different widths, posts with uneven gaps, or posts that are each several loose boxes.

## Thin boxes
**A box that pokes out of its parent within the tolerance is nested, whatever it holds,** so long as
nothing in it pokes out beyond the tolerance. If it has a divider on that edge, tidying moves the
divider or the parent's edge.

The limit is a parent with no room to grow, because its edge is about level with the frame's edge or
the near edge of another box. The divider then has to move in. If that would close the band between
it and another thin box, or take it out of the frame, the box isn't nested, and may make a rigid
group with its parent.

**A box isn't nested in another if, on either axis, it sticks out on both sides and is at least
twice as long as that box.** So ticks and their axis are a rigid group, unless a cut separates them.

The limit is that a shorter tick, or one that sticks out on just one side, is still nested and
trimmed if its middle is in the axis and the rest is within the tolerance. A tick at the very end of
its axis may be cut from it, and an axis that's in a rigid group doesn't stretch.

## Titles
A box is a title if it's centered across the box that it's nested in, with margins that differ by up
to twice the tolerance, and has siblings, all wholly to its left or right. Each gap next to it must
be at least a tenth of that parent's width. One that's in a list, or has alike gaps on both sides,
isn't a title.

**A title keeps its width and stays centered in its parent.** What's on each side keeps its distance
from that side of the parent. That holds until a gap next to the title has shrunk to a tenth of what
it was. Then the title leaves the center, until the other gap has too, or if there's none, until it
reaches the parent's side. After that, the title and its siblings shrink in proportion.

The title's horizontal anchor is `center`, and what's beside it has `start` or `end`. Each gap next
to it is the gap of a row of two, and the outer row has a `title` (src/nodes.stet).

The limits:
- A title needs a parent box, so one that lies directly on the frame isn't kept centered. Nor is a
  box that's centered from top to bottom.
- A title with a subtitle under it isn't one, unless a box is drawn around the two.
- Nor is a box that lies over a gap in a list of its siblings, since that list's gaps stay equal.

## Parked boxes
A closed drawer, or a stray box beside the frame, is parked. The frame's left or right edge,
extended up and down, is clear if no box, as drawn, reaches more than the tolerance to both sides of
it, and no list or rigid group has boxes on both sides. An outermost box whose middle is past a
clear edge is parked, with all that's nested in it.

**The other boxes are tidied and refitted as if the parked ones weren't there.** Parked boxes are
tidied too. At or above the minimum size, each keeps its tidied width and its distance from its
edge. Vertically it refits by the usual rules, so it counts toward the minimum height, but not the
minimum width.

All that's parked on one side is one child of the frame, before or after the page's, with the
horizontal anchor `start` on the left and `end` on the right. So the frame has up to three children.

The limits:
- Pages scroll, so lying above or below the frame doesn't park a box.
- One banner or carousel that crosses an edge, at any height, stops everything from being parked on
  that side. A drawer there is an overhang, and takes the page with it.
- Two cards aren't a list, so a carousel's second and last card is parked if it's wholly hidden.
- Boxes that are parked on the same side are grouped, so they can affect one another.

## Boxes that run past the frame
A box overhangs if, once it's tidied, it lies partly or wholly past the frame's edge. Some boxes go
with it: those nested in it, those in a rigid group with it, and those that the tree puts before or
after it on that axis, such as a carousel's other cards. They may cross the edge in a refit.

Unless they're parked, their rule is that **the overhang is a negative margin.** They're pinned,
centered or stretched with that margin, so a carousel that stretches and ends 237 past the edge
still does in a wider frame. Where they can't shrink enough for the boxes beside them, they run
further past the edge.

Every other box is anchored to just the part of its track that's inside the frame, which is the
track's `room`. At or above the minimum size, it stays inside the frame.

## What's proved and what's tested
Proved, for every call that doesn't panic:
- `infer` and `refit` end, and refuse input only if a number is out of range.
- The nodes form one tree, whose root is your frame. Each box is in it exactly once.
- No edge of a tidied box is further than the tolerance from where you drew it, and a box that you
  drew inside the frame is still inside. A refit to the original size gives the tidied boxes.
- At every size:
  - A rigid group, with all that's nested in it, is only moved from where it was tidied.
  - Where a node has a `gap`, the gaps that you see between its boxes are exactly equal. They're
    that `gap`, unless the node's gaps spread and the frame was resized on that axis.
  - A box is inside each box that it's nested in, and boxes that a cut separated are in order and
    don't overlap.
  - No box vanishes or turns inside out, and a line stays a line.
- At or above the minimum size, a box stays in the frame unless it overhangs or goes with one that
  does. The minimum size is no larger than your frame.
- A node has a `gap` just when it has several tracks and they're evenly spaced.
- The tidying step evens a group's gaps unless that would break a rule that it was given, or change
  the gaps of an earlier group. That's claimed of the step, and not of `infer`. That those rules
  are no stricter than NOTES.md says is only tested.
- Every tree can be made true within the tolerance, and a refit never gives a node less room than
  it needs.

The proofs stop in three places. They hold for whatever tree was inferred, and don't say that it's
the right one. They don't say that a refit follows the anchors, or uses a larger frame at all. And
they don't rule out a panic from an overflow, a bad index or a helper's `require`, which are checked
at run time.

Only tested, on examples and random sketches:
- Which box is nested in which, dividers and ticks included, and that boxes form a rigid group just
  where no cut separates them.
- A rigid group keeps its drawn shape when it's tidied, unless it has to be shaved. A slow search
  looks for an arrangement that would have kept it, and for one that would have evened more gaps.
- A list is cut at all of its gaps or at none, unless no other band is left.
- The guesses: what counts as a grid, what's lined up or given one size, each anchor, how extra room
  is shared, and how small the minimum size is.
- A refit does to each box what its anchor says.
- Which boxes are titles, that they stay centered, and that their siblings keep their distances.
- Which boxes are parked, that they keep their widths and distances, and that they change no others.
- That a call doesn't panic, up to the largest numbers allowed, and how long it takes.

The claims are in sketchlayout.stet, in the terms of src/promises.stet. src/plan.stet says what
anchoring guarantees to a refit, and the lemmas are in src/proofs/.
