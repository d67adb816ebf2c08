# Reviews

## 2027-01-08, at 671c300
Boxes are x, y, width, height, and each frame starts at 0, 0. Times are from an optimized build, on a
noisy machine.

**What I tried,** through a caller that isn't committed:
- About 690,000 random pages and jumbles with hints. I checked keeps and pins from the rectangles,
  and compared answers after shuffling hints, leaving out dropped ones, moving the origin, splitting
  off floats and resizing by one unit. Another 370,000 checked where kept boxes are seated.
- 26,000 pages with their boxes shuffled, and scaled up toward 10^16. Nothing panicked.
- About 5,800 repeating pages of 6,000 or 20,000 boxes, timed with and without hints, in units from
  a pixel to a billionth of one.
- Several of the limits that README.md and NOTES.md name.

### Bugs, worst first
**1. A plain list takes minutes in a fine unit.** This is one column of rows that don't overlap, with
each edge up to half a pixel off. There are `u` units to a pixel, and no hints.

```python
def sketch(n, u):
    seed, z, boxes = 1, u // 2, []
    for i in range(n):
        e = []
        for _ in range(4):
            seed = seed * 48271 % 2147483647
            e.append(seed % (2 * z + 1) - z)
        boxes.append((16*u + e[0], 16*u + 40*u*i + e[1], 344*u - e[0] + e[2], 28*u - e[1] + e[3]))
    return boxes, (0, 0, 376*u, 40*u*n + 20*u), 2*u  # The boxes, the frame and the tolerance.
```

| `u` | `n` | `infer` took |
|-|-|-|
| 100 | 20,000 | 0.15 to 0.3 s |
| 9,525 (an Office document's unit) | 20,000 | 3.7 s |
| 65,536 (16.16 fixed point) | 20,000 | 7 to 14 s |
| 1,000,000 | 5,000 | 7 to 10 s |
| 1,000,000 | 20,000 | 117 to 142 s |

Each should take a second at most. README.md allows "any unit", gives 0.1 s to about a second for
20,000 boxes, and names no exception that fits. The time varies a lot from one drawing to the next:
with `u` at 12,700, it's 0.3 s. Single rows and tables of two or three columns were slow too.

**2. Keeps make an exact page 35 times as slow in a fine unit.** With `u` at 1,000,000, take 10,000
rows, of which row `i` has (0, (56i + 1)u, 24u, 30u) and (32u, (56i + 4)u, 264u, 24u). The frame is
296u by 560,000u, and the tolerance is 2u. Keep the height of each row's first box. README.md says
that hints take up to three or four times as long. It took 3.5 s, against 0.1 s with no hints. With
`u` at 100, both take 0.1 s.

**3. A pin that can be met is dropped, because of another pin that's dropped too.** README.md says
that what's dropped "can't be met", and that the layout is as if you hadn't given it. That held
whenever I left out all the dropped hints, but not always when I left out one. Its order of dropping
may be meant to allow this, but then those two promises need to say so. The tolerance is 2.
- Frame 600 by 400, with (0, 0, 600, 126), (93, 134, 187, 57), (320, 138, 280, 55) and
  (2, 202, 598, 198). The hints are `:pin(0, :top)`, `:pin(2, :bottom)`, `:keep(1, :height)`,
  `:keep(0, :height)` and `:pin(1, :bottom)`. Only the last can't be met: without it nothing is
  dropped, and at 1200 by 800 box 2 is (920, 138, 280, 456). With it, `dropped` is [1, 4], and box 2
  is (920, 138, 280, 56).
- Frame 292 by 56, with (16, 12, 80, 32), (112, 12, 80, 32), (208, 12, 32, 32) and (244, 12, 32, 32).
  Keep all four widths, and then pin box 0 left, box 2 right and box 3 right. `dropped` should be
  [5], and is [5, 6]. Yet at 600 by 56, box 3 is at x 552, which meets the pin that's called dropped.

**4. A keep that tidying had already met moves the boxes.** Frame 12 by 12, tolerance 4, with
(12, 10, 2, 9), (11, 5, 10, 8) and (10, 5, 9, 12). With no hints, all three are tidied to x 10, and
the last is 9 wide, as drawn. README.md says that such a keep changes no tidied box, but
`:keep(2, :width)` moves all three to x 11. It's slight, and I saw it just once.

### For the owner to decide
README.md or NOTES.md names each of these, but a user could be hurt. The tolerance is 2, and unless
it's given, the frame is 376 by 812 and is refitted to 768 by 812.
- **Keeping a banner's width stops the content under it from stretching** (NOTES.md's question 2).
  Take (2, 0, 372, 56) and (16, 80, 344, 400). With no hint, the content becomes 740 wide. Keep the
  banner's width, and it stays 344 wide, at x 14. The documents only mention the move to the left.
  Pinning the content to both sides makes it stretch again.
- **A keep that's one unit too long is lost altogether** (question 1). In a frame of 400 by 300, take
  (0, 0, 400, 60) and (0, 30, 401, 20), and keep the second's width. It's dropped, since the parent
  can't leave the frame, and at 700 by 300 the box is 700 wide.
- **Keeping icons' heights still trims the fields beside them,** which is close to the ticket's own
  complaint. In three rows of (16, 16 + 60i, 24, 24) and (56, 12 + 60i, 264, 32), each field becomes
  28 high. One such row by itself is left as drawn.
- **A closed drawer comes into view if a banner bleeds over its edge.** Take a bar (0, 0, 376, 56), a
  drawer (-280, 0, 280, 812) and a banner (-10, 80, 396, 100). They're one rigid group, so the drawer
  goes to x 112 and the bar to x 392.
- **A title with a subtitle goes far off center.** In a bar (0, 0, 376, 56) with (16, 16, 24, 24),
  (128, 8, 120, 20), (148, 32, 80, 14) and (300, 16, 60, 24), the title goes to x 520, and not 324.
- **The hidden card of a two-card carousel stays hidden.** Take (16, 16, 250, 150) and
  (400, 16, 250, 150), over (16, 200, 344, 100). The second goes to x 792, though there's room for it.

## 2027-01-08, again, at 691b14f
The last review was mostly about hints and units, so this one is about the guesses with no hints.
Boxes and frames are written as above, and the tolerance is 2.

**What I tried,** through a caller that isn't committed:
- About 100 ordinary screens, such as tables, calendars, galleries, tabs and scrolling pages. In 31,
  I moved each edge and each box by one unit and compared the refits. For 19, I compared 3,000
  sloppy copies with the exact drawing.
- About 680,000 random pages with known grids and titles, exact, sloppy and mirrored. I checked
  nesting, rigid groups, gaps, titles, equal cells and resizing by one unit. Nothing panicked.
- An empty sketch, an empty frame, repeated boxes and a huge tolerance.
- 25 kinds of page with 20,000 boxes, such as words, masonry, treemaps and skewed scans, in pixels
  and hundredths. Each took under 0.5 s, but for sloppy one-pixel boxes at up to 2.8 s. Of the slow
  cases that README.md names, 20,000 boxes in one pile took 4 to 8 s, and a table of 4,000 rows 0.2 s.

### Bugs, worst first
All three are wrong guesses, and none breaks a proved rule.

**1. A box next to a grid becomes part of a cell, and a refit pulls the grid apart.** SPEC.md says
that repeated grids are recognized. Cards that were drawn identical and exactly lined up should stay
so, with the heading outside their grid.
- Frame 376 by 400, with a heading (16, 16, 120, 24) and four cards of 164 by 160, at x 16 and 196
  and y 48 and 224. The tree is a grid whose first cell is the heading and the first card. At 376 by
  600, the top two cards are (16, 48, 164, 269) and (196, 157, 164, 160). Both should be at y 48 and
  260 high, as they are if the heading is 200 wide, or is at y 8. A grid of nine fails likewise.
- The same frame, with an icon (16, 16, 32, 32) and four cards of 144 by 100, at x 56 and 216 and
  y 16 and 132. At 768 by 400, the left two are (56, 16, 363, 100) and (275, 132, 144, 100). Both
  should be at x 56 and 340 wide, as they are if the icon is at x 8.

**2. Beside a feed or a carousel, a box that's one unit past the frame doesn't refit.** That unit is
within the tolerance, and NOTES.md says that such a margin becomes 0. So the box should be tidied to
the edge and stretch, as it does when nothing else overhangs.
- Frame 800 by 600, with a sidebar (0, 0, 200, 601) and five posts of 552 by 160 at x 224, with y 24,
  200, 376, 552 and 728. The sidebar stays 601 high when it's tidied, at 800 by 400 and at 800 by
  1000. It should be 600, 400 and 1000 high, as it is if it's drawn 600 high or there are three
  posts. With every edge of that page up to 1 off, it didn't stretch in 661 of 3,000 copies.
- Frame 376 by 812, with a header (0, 0, 377, 56), its icon (336, 16, 24, 24) and four cards of 140 by
  180 at y 72, with x 16, 168, 320 and 472. The header stays 377 wide at 768 and at 320, where its
  icon is off the screen at x 337, though the minimum width is given as 0. Drawn 376 wide, the header
  fills both frames, and the icon goes to x 728 and 280.

**3. A badge on one icon makes tidying distort the others.** Frame 376 by 56, with four icons of 24 by
24 at y 16, with x 32, 128, 224 and 320, and a badge (144, 12, 12, 12) on the second. README.md says
that tidying makes nearly equal sizes, edges and gaps equal, so icons that were exactly equal should
stay so, as they do without the badge. They're tidied to (32, 14, 22, 28), (126, 18, 24, 24),
(226, 14, 24, 28) and (322, 14, 22, 28), which is three sizes and two top edges.

### For the owner to decide
Each follows from a rule in README.md or NOTES.md, but a user could be hurt. The frame is 376 by 812,
and is refitted to 768 by 812.
- **A table of left-aligned text loses its columns,** since cells of different widths aren't a list.
  Take cells 16 high at x 16, 136 and 256 and y 16, 40 and 64, whose widths by row are (60, 60, 60),
  (100, 40, 80) and (50, 70, 104). The last column's cells go to x 256, 648 and 413. If the second
  cell is 40 wide, it's the middle column that comes apart, to x 136, 136 and 528.
- **A background freezes a page that scrolls.** Take (0, 0, 376, 812) and five posts of 344 by 200 at
  x 16, with y 72, 288, 504, 720 and 936. The fourth post and the background are a rigid group, so
  nothing stretches, and all move 196 to the right. At 376 by 600, the last post is 2 high and the
  rest are 200. Floating the background cures both, but README.md doesn't suggest it.
- **A box that's centered in the frame isn't kept there under a heading on the left,** since it's
  only judged against its track. With (16, 16, 200, 24) over it, (128, 100, 120, 40) stays at x 128.
  Alone, it goes to x 324.
