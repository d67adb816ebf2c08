# sketchlayout
Design tools and document importers get boxes with fixed coordinates, and no record of how they were
meant to relate. This Stet package works that out. It finds the rows, columns and grids in a sketch
of hand-placed rectangles, takes the sloppiness out of it, and refits it to a frame of any size.

Add it to your project with `stet add DIR local/sketchlayout`, where DIR is this folder.

## Infer, tidy and refit
You pass `infer` your boxes, the frame that they were drawn in, and a tolerance for sloppy placement.
It returns a layout, which has the tree that it inferred, the tidied boxes, and the boxes for any
other size of frame.

```stet
import local/sketchlayout { Rect }

fn main() {
  // Three cards and a button, each as x, y, width and height.
  boxes = [
    Rect(20, 21, 112, 99),
    Rect(143, 20, 112, 100),
    Rect(268, 20, 112, 100),
    Rect(161, 140, 80, 30),
  ]

  // Infer the layout, in a frame of 400 by 300 and with a tolerance of 2.
  layout = sketchlayout.infer(boxes, Rect(0, 0, 400, 300), 2)
  Console.print(layout.outline())

  // Tidying lines the cards up, evens their gaps and centers the button.
  for rect in layout.tidied() { Console.print("tidied {rect}") }

  // In a wider frame, the cards stretch and the button stays centered.
  for rect in layout.refit(700, 300) { Console.print("refitted {rect}") }
}
```
It prints this:
```
frame 400x300
  column 360x150 (stretch, start) gap 20
    row 360x100 (stretch, stretch) gap 12
      box 0 112x100 (stretch, stretch)
      box 1 112x100 (stretch, stretch)
      box 2 112x100 (stretch, stretch)
    box 3 80x30 (center, fixed)

tidied Rect { x: 20, y: 20, width: 112, height: 100 }
tidied Rect { x: 144, y: 20, width: 112, height: 100 }
tidied Rect { x: 268, y: 20, width: 112, height: 100 }
tidied Rect { x: 160, y: 140, width: 80, height: 30 }
refitted Rect { x: 20, y: 20, width: 212, height: 100 }
refitted Rect { x: 244, y: 20, width: 212, height: 100 }
refitted Rect { x: 468, y: 20, width: 212, height: 100 }
refitted Rect { x: 310, y: 140, width: 80, height: 30 }
```

Coordinates are whole numbers in any unit, so use hundredths of a pixel if you have fractions. A
nested box's are absolute, and not relative to its parent. A box may lie partly or wholly outside
the frame. The tolerance is how far an edge may move. Set it to about twice as far as your edges
stray, to leave room for the corrections.

If a guess is wrong, you can correct it with a [hint](#hints). A *keep* holds a box's width or
height, a *pin* holds its distance from one side of its parent, and a *float* sets it apart from the
boxes that it lies over.

| Call | What it does |
|-|-|
| `infer(boxes, frame, tolerance)` | It returns a `Layout`. It fails with `InvalidInput` for a negative size or tolerance, or a number beyond 10^16. It checks the tolerance, then the frame, and then the boxes. |
| `infer_with_hints(boxes, frame, tolerance, hints)` | It does the same with hints. After those checks, it fails with `InvalidHint` for the first hint that names no box. |
| `layout.tidied()` | It returns the boxes at the original size, in the order that you gave them. |
| `layout.refit(width, height)` | It returns the boxes for another frame size. It fails for a size that `infer` would refuse. |
| `layout.minimum_size()` | It returns the width and height below which a refit squeezes no further. In a smaller frame, the boxes keep that arrangement and never pile up, so they may run past its right or bottom edge. |
| `layout.outline()` | It returns the tree as text. |
| `layout.nodes` | This is the tree as a list, with the frame first. Each node has a `kind`, `children`, `floats`, a `rect()`, and a `horizontal` and `vertical` placement with its anchor, margins, tracks and gap (src/nodes.stet). |
| `layout.node_of_box` | This says where each of your boxes is in `nodes`. |
| `layout.dropped` | This lists the positions of the hints that couldn't be met, in order. |

demo/main.stet is a larger example. Build it with `stet build demo/main.stet -o tmp/demo`, and
`tmp/demo svg > tmp/demo.svg` draws a page as it was sketched, tidied, wider and narrower.

## Reading the tree
Each line of an outline is a node, with its tidied size, its two anchors and any gap.
- A *node* is the frame, one of your boxes, or a group. A box's *parent* is the box that it's nested
  in, or else the frame, and boxes with the same parent are *siblings*.
- A *group* is a row, a column or a grid. It's made by *cuts*, which are straight lines along the
  empty *bands* between siblings. Boxes that no cut can separate are a *rigid group*.
- A *track* is the stretch of one axis that a child sits in. From left to right, a row has a track
  for each child, and from top to bottom it has one for them all. A grid's tracks are its columns and
  its rows. The frame or a box is itself the track of what's in it. A *gap* is the space between two
  tracks.
- An *anchor* says what a node does when its track changes size. With `start` or `end`, it keeps its
  distance from that side, and with `center` it stays in the middle. With `stretch` it keeps both
  margins, and grows. With `fixed` it keeps both too, but its track never grows. The outline has the
  horizontal anchor first.
- A box *overhangs* if it lies past the frame's edge once it's tidied.
- Two lengths or edges are *alike* if they differ by up to twice the tolerance.

## What's proved and what's tested
These promises are proved, whatever the hints, for every call that doesn't panic:
- `infer` and `refit` end, and refuse input only if a number is out of range or a hint names no box.
- The nodes form one tree, whose root is your frame. Each box is in it exactly once.
- No edge of a tidied box is further than the tolerance from where you drew it, and a box that you
  drew inside the frame is still inside. A refit to the original size gives the tidied boxes.
- A node has a `gap` just when it has several rows or columns that are evenly spaced once tidied.
- At every size:
  - A rigid group, with all that's nested in it, is only moved from where it was tidied.
  - Where a node has a `gap`, the gaps that you see between its boxes are exactly equal. They're
    that `gap`, unless the node's gaps spread and the frame was resized on that axis.
  - A box is inside each box that it's nested in, and boxes that a cut separated are in order and
    don't overlap.
  - No box vanishes or turns inside out, and a line stays a line.
- At or above the minimum size, a box stays in the frame unless it overhangs or goes with one that
  does. The minimum size is no larger than your frame.
- A kept box is tidied to the length that you drew, unless the keep is listed as dropped. Only keeps
  and pins are dropped.

These two are partly proved:
- At or above the minimum size, every keep holds the drawn length and every pin its tidied distance,
  unless it's listed as dropped. This rule is checked on every call: `infer_with_hints` looks over
  its own answer, and panics if a hint might not hold. It's proved that a layout which passes meets
  its hints at every such size. That it always passes is only tested.
- A group's gaps are made equal whenever the tolerance and NOTES.md's rules for tidying allow. It's
  proved that tidying evens them unless its own constraints, or an earlier group's gaps, are in the
  way. That those constraints are no stricter than NOTES.md says is only tested.

The proofs leave some things out:
- They hold for whatever tree was inferred, and don't say that it's the right one.
- They promise nothing for a dropped hint, and don't say that it had to be dropped. So look at
  `layout.dropped`.
- They don't say that a refit follows the anchors, or how it uses a larger frame.
- They don't say how long a call takes, or rule out a panic from an overflow, a bad index or another
  check that's made at run time.

The rest is only tested, on examples and random sketches. Later sections explain these rules.
- Each box is nested in the right parent, dividers and ticks included, and boxes form a rigid group
  just where no cut separates them.
- A rigid group keeps its drawn shape when it's tidied, unless it has to be shaved. A slow search
  looks for an arrangement that would have kept it, and for one that would have evened more gaps.
- A list is cut at all of its gaps or at none, unless no other band is left.
- A box next to a grid stays out of its cells, identical boxes stay alike, and an edge that's near
  the frame's goes to it beside an overhang.
- The guesses are as described. That covers what counts as a grid, what's lined up or given one size,
  each anchor, how extra room is shared, and how small the minimum size is.
- A refit does to each box what its anchor says.
- The right boxes are titles. They stay centered, and their siblings keep their distances.
- The right boxes are parked. They keep their widths and distances, and change no other box.
- A keep is dropped only if it can't be met. The same search looks for a way to meet it.
- A kept box goes to the right place if it can't be lined up with both sides of its track.
- The right pins are dropped, and none only because of another hint that's dropped. Leaving out all
  the dropped hints gives the same layout, and the right tracks take the room that pins leave free.
- Keeps and pins don't change the tree's shape, and a keep changes nothing on the other axis. Pins
  change no tidied box, and nor do keeps that tidying would have met anyway, but for a rare
  [exception](#limits).
- A pin never stops its parent from growing, and the order of the hints doesn't matter.
- Floating boxes and the others have no effect on each other, but for the minimum size.
- A call doesn't panic, up to the largest numbers allowed.
- A call takes about as long as [Speed](#speed) says, in units down to a millionth of a pixel.

## Limits
The package only sees rectangles, so it sometimes guesses wrong. These are the cases that you're most
likely to meet.
- **A table of left-aligned text loses its columns in a refit,** if the texts have different widths.
  Draw a box around each cell, as wide as its column.
- **A table's rows can drift out of line in a taller frame,** if some of its columns are alike. Those
  become a grid by themselves. Draw a box around each row.
- **A background freezes a page that scrolls.** It makes a rigid group with the post that crosses its
  edge, so nothing stretches. Give the background a `:float` hint.
- **A box that's centered in the frame doesn't stay so under a heading on the left,** since it's only
  judged against its track. Float the box, or draw the heading across the page.
- **Keeping a banner's width can stop the content under it from stretching.** Pin the content to the
  left and the right.
- **Repeated items in different parents aren't always tidied alike,** since each is lined up with its
  own neighbors. Keep their widths and heights.
- **A generous tolerance erases differences that you meant.** At 4, a form's labels of 20 high and
  fields of 36 all become 28. Use a smaller tolerance, or keep those heights.
- **Rarely, a keep has a surprising effect.** One that tidying had already met can move boxes by a
  unit, so leave out a keep that you don't need. One can also be dropped to hold one edge of an
  overhanging box in the frame, so look at `layout.dropped`.

## Hints
A hint corrects a guess about one box, which it names by its position.

```stet
import local/sketchlayout { Hint, Rect }

fn main() {
  // A sidebar, the content, and a button that lies over both.
  boxes = [Rect(0, 0, 400, 600), Rect(416, 0, 584, 600), Rect(380, 520, 56, 56)]
  hints: List<Hint> = [:keep(0, :width), :float(2), :pin(2, :left), :pin(0, :right), :pin(1, :left)]

  layout = sketchlayout.infer_with_hints(boxes, Rect(0, 0, 1000, 600), 2, hints)
  Console.print("{layout.refit(1400, 600).map(rect => (rect.x, rect.width))}")
  Console.print("{layout.dropped}")  // Pinned to the right, the sidebar would cross the content.
}
```
```
[(0, 400), (416, 984), (380, 56)]
[3]
```

Keeps and pins don't change the tree's shape, and pins change no tidied box. They outrank every
guess, a title's centering included, and the minimum size allows for them. What they leave free
refits as the other sections say, and the tree's anchors still say what a refit does. Repeating hints
or changing their order changes no rectangle.

**`:keep(box, :width)`, or `:height`, gives a box the length that you drew,** in the tidied boxes, in
the tree and at every size. It changes nothing on the other axis.
- Tidying may still move the box as a whole, and still tidies what's nested in it. Other boxes may
  move or resize to meet a guess, and a guess that would need a kept length to change is given up.
- If tidying with no keeps would have lined it up with both sides of its track, and now can't, it's
  centered there or lined up with the nearer side, if the tolerance allows. It takes the smaller
  move, as it and the track are drawn, and a tie goes to the side.
- In a refit, it's anchored and given room on that axis as a rigid group is, so what's nested in it
  only moves with it.

**`:pin(box, :left)`, or `:right`, `:top` or `:bottom`, keeps its tidied distance from that side of
its parent,** which is the box that it's nested in, or the frame.
- The tracks and gaps between it and that side keep their lengths. So do gaps that are equal to
  those.
- A box or a group with pins to opposite sides stretches. NOTES.md says what takes the room if
  nothing between the pins usually would.
- With pins to just one side, it still stretches if it would have, and something in it that would
  usually take room is free to. Otherwise it's pinned to that side.
- Pinning a member of a rigid group pins the group. A pin never stops its parent from growing.

**`:float(box)` puts a box in a second sketch over the same frame.** Mark each one, a button's icon
too. Each sketch is nested, cut, parked, tidied and refitted as if the other weren't there. In the
tree, the frame's floating children come last, and they and all under them have `floats`. The
minimum size is the larger of the two on each axis, and below it, both refit as they do at it.

**A keep or a pin that can't be met is dropped.** It's listed in `layout.dropped`, and the layout is
otherwise as if you hadn't given it.
- A keep is dropped only if no moves within the tolerance can clear a sloppy overlap, with a neighbor
  or a parent, while it and the keeps before it in the tree are met and no edge leaves the frame. So
  if a box that's 104 wide is nested in one that's 100 wide, and you keep both widths, the inner keep
  is dropped.
- An outermost parked box loses a pin to the frame's other edge.
- Of other pins, only a right or bottom one is dropped, and only for a left or top pin in the same
  parent, if that can grow. Something between the two has to be able to take any amount of room. A
  kept box, a line and a rigid group can't, and nor can several equal gaps by themselves.
- Those pins are tried one at a time, and each is kept if it can be met along with the ones kept so
  far. So **a pin is never dropped because of another hint that's dropped.** NOTES.md has the order.

Hints have these limits:
- A group that a keep stops from filling its track isn't centered, as a kept box is. So a column
  whose widest box is kept is lined up with the left, if it can be.
- A keep doesn't change the lengths that tidying aims for. So in a column of rows, a field may still
  be trimmed toward the height of the kept icon beside it, unless you keep its height too.
- A gap is measured to the outermost boxes beside it, so a track next to one only grows if a box at
  that end can follow it. If those are all kept and pinned to the other side, a right pin may be
  dropped even though no boxes would meet. A group with no pin in it isn't rearranged to help.
- A pin only acts inside its parent. To make the parent move or stretch, pin that too.
- There's one floating sketch, so floating boxes are grouped, and can affect one another. A floating
  box doesn't follow the box that it lies over.

## How it guesses
1. Each box goes in the smallest box that contains it. Boxes that are [parked](#parked-boxes) beside
   the frame are set apart from the page.
2. Siblings are cut along their widest bands, which is the *usual cut*. That makes a row, a column,
   or a grid if the cells line up and repeat. A title, a list or a box next to a grid can overrule
   it.
3. Gaps, edges, sizes and margins that are nearly equal are made equal, in that order. A guess that
   would move any edge too far is dropped, and a group whose gaps can't be evened has no `gap`.
   Boxes that you drew identical and in line stay so.
4. On each axis, each node gets its anchor. A group's extra room goes to its large tracks, or to its
   gaps if those are wide or next to a title. Gaps that take the room are said to *spread*.

NOTES.md has the thresholds. The rest of this section has the special cases.

### Lists
A list is three or more boxes with the same parent, each next after the last on one axis, whose gaps
are alike and whose two side edges line up, all to within twice the tolerance. The boxes' lengths
may differ. A feed's posts are a list, and so are a carousel's cards.

**A row, a column or a grid is cut at all of a list's gaps or at none of them.** If the usual cut
would go through only some, as when a sidebar closes the others, it's chosen again from the other
bands on either axis, and again if that would split another list. If no band is left, the usual cut
stands, so a list never makes a rigid group.

Two lists that share a gap count as one. Two that share just one box, as when one starts where the
other ends or they cross, are each judged by themselves.

The limit is that boxes which aren't a list can still be split in this way, such as chat bubbles of
different widths, posts with uneven gaps, or posts that are each several separate boxes.

### Boxes next to a grid
A block is siblings of alike size in rows and columns, with no other sibling among them. A gallery's
cards are one. Pictures with a caption under each aren't, so each shares a cell with its caption.

**If the usual cut would put another box in one of a block's cells, it's chosen again from the bands
that go through no block.** So a heading, a link or an icon stays out of a grid, however close it is.

The rule has these limits:
- Lists come first. If the new cut would split one, the usual cut stands. That can happen to a
  heading that's as wide as a card, if the gap under it is like the grid's.
- A badge or an odd card among the others stops them from being a block. A box that's a card's size
  and in line with one counts as a card.
- Alike columns of a table are a block too, such as five stars in each row. A box that would have
  shared their cell goes in a column of its own, and the table becomes a row of columns. Each column
  refits by itself, so the table's rows can drift out of line in a taller frame.
- A grid can still be cut into whole rows or columns, as when it has both a sidebar and a heading
  that's no closer than its cards are to each other.

### Identical boxes
Twins are boxes with one parent that you drew exactly the same size, and at exactly the same x or y.
One may be in a rigid group.

**Twins are tidied to one size, and stay in line.** If the usual guesses on an axis wouldn't leave
them so, that comes before every guess but equal gaps. Twins that follow one another on that axis
then get the length that you drew, or the nearest that they can all have.

The rule has these limits:
- Keeps and equal gaps come first, and so does clearing a sloppy overlap. Each group in turn gets a
  gap that suits the twins, if there is one. Other combinations aren't searched, so with uneven gaps,
  twins may now and then differ where they needn't have.
- Twins may be resized together, so use a keep for an exact size.
- Boxes that differ by one unit aren't twins. Nor are a parked or floating box and one on the page.
- It's a rule for tidying. In a refit, each twin follows its own anchors.

### Thin boxes
**A box that pokes out of its parent within the tolerance is nested, whatever it holds,** so long as
nothing in it pokes out beyond the tolerance. If it has a divider on that edge, tidying moves the
divider or the parent's edge.

The limit is a parent with no room to grow, because its edge is about level with the frame's edge or
the near edge of another box. The divider then has to move in. If that would close the band between
it and another thin box, or take it out of the frame, the box isn't nested, and may make a rigid
group with its parent.

**A box isn't nested in another if, on either axis, it sticks out on both sides and is at least
twice as long as that box.** So ticks and their axis are a rigid group, unless a cut separates them.

The limit is that a shorter tick, or one that sticks out on just one side, is still nested and
trimmed if its middle is in the axis and the rest is within the tolerance. A tick at the very end of
its axis may be cut from it, and an axis that's in a rigid group doesn't stretch.

### Titles
A box is a title if it's centered across the box that it's nested in, with margins that differ by up
to twice the tolerance, and has siblings, all wholly to its left or right. Each gap next to it must
be at least a tenth of that parent's width. One that's in a list, or has alike gaps on both sides,
isn't a title.

**A title keeps its width and stays centered in its parent.** What's on each side keeps its distance
from that side of the parent. That holds until a gap next to the title has shrunk to a tenth of what
it was. Then the title leaves the center, until the other gap has too, or if there's none, until it
reaches the parent's side. After that, the title and its siblings shrink in proportion.

The title's horizontal anchor is `center`, and what's beside it has `start` or `end`. Each gap next
to it is the gap of a row of two, and the outer row has a `title` (src/nodes.stet).

The rule has these limits:
- A title needs a parent box, so one that lies directly on the frame isn't kept centered. Nor is a
  box that's centered from top to bottom.
- A title with a subtitle under it isn't one, unless a box is drawn around the two.
- Nor is a box that lies over a gap in a list of its siblings, since that list's gaps stay equal.

### Parked boxes
A closed drawer, or a stray box beside the frame, is parked. The frame's left or right edge,
extended up and down, is clear if no box, as drawn, reaches more than the tolerance to both sides of
it, and no list or rigid group has boxes on both sides. An outermost box whose middle is past a
clear edge is parked, with all that's nested in it.

**The other boxes are tidied and refitted as if the parked ones weren't there.** Parked boxes are
tidied too. At or above the minimum size, each keeps its tidied width and its distance from its
edge. Vertically it refits by the usual rules, so it counts toward the minimum height, but not the
minimum width.

All that's parked on one side is one child of the frame, before or after the page's, with the
horizontal anchor `start` on the left and `end` on the right. So the frame has up to three children,
and three more if boxes float.

The rule has these limits:
- Pages scroll, so lying above or below the frame doesn't park a box.
- One banner or carousel that crosses an edge, at any height, stops everything from being parked on
  that side. A drawer there is an overhang, and takes the page with it.
- Two cards aren't a list, so a carousel's second and last card is parked if it's wholly hidden.
- Boxes that are parked on the same side are grouped, so they can affect one another.

### Boxes that run past the frame
A box overhangs if, once it's tidied, it lies partly or wholly past the frame's edge. Some boxes go
with it: those nested in it, those in a rigid group with it, and those that the tree puts before or
after it on that axis, such as a carousel's other cards. They may cross the edge in a refit.

Unless they're parked, their rule is that **the overhang is a negative margin.** They're pinned,
centered or stretched with that margin, so a carousel that stretches and ends 237 past the edge
still does in a wider frame. Where they can't shrink enough for the boxes beside them, they run
further past the edge.

Every other box is anchored to just the part of its track that's inside the frame, which is the
track's `room`. At or above the minimum size, it stays inside the frame.

**Beside an overhang, an edge that's drawn within the tolerance of the frame's is tidied to it,**
from either side. So a sidebar that's one unit too high refits as if you had drawn it exactly. That
leaves out a box that's in line with an overhang, as a post is with the next, or whose own track
doesn't run past the frame, or that's nested in another box.

## Speed
A page of 20,000 boxes takes about 0.1 s to infer and 3 ms to refit, though some pages of sloppy rows
take about a second. With a hint on each box, it takes up to about five times as long as with none,
which is usually about half a second or less. The time can grow with the square of the count if
thousands of boxes overlap, a group has thousands of rows of several boxes, or the tree is thousands
of levels deep.

The unit matters little: a sloppy page takes up to about three times as long in millionths of a pixel
as in hundredths. The exception is thousands of rows that each stray a little further than the last,
if they have keeps or several boxes each. In a fine unit, 20,000 such boxes can take half a minute.

## Finding your way in the code
sketchlayout.stet has the public names and their claims, in the terms of src/promises.stet. It runs
these steps, which are in src/:
1. nesting.stet finds which box is in which.
2. building.stet makes the tree that tree.stet describes, and cutting.stet chooses each cut.
3. scaffold.stet gives the solver the rules that make the tree true. Then tidying.stet makes the
   guesses of guesses/, in order.
4. hinting.stet judges the keeps and pins, and has anchoring.stet choose the anchors. assurance.stet
   checks that the hints will be met.
5. fitting.stet refits the tree, relying on what plan.stet says that anchoring guarantees.

The lemmas are in src/proofs/. The tests in tests/ use only the public names, and share the helpers
in tests/support/. The scripts in test/ time large pages.
