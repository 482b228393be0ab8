# Notes

## Open questions about the spec
- **May an outline have dents?** The spec doesn't say. Outlines are convex here, so a game can draw
  each as a triangle fan. The empty area between a star's arms isn't saved.
- **What does a corner cost?** The user says, as a number of pixels. It's paid at each appearance,
  for each corner beyond the rectangle's four. A triangle earns no refund.
- **Does a plain rectangle count against the budget?** Yes, as four corners. A budget too small to
  give every sprite an outline is refused.
- **What does a sprite with no visible pixel get?** Its plain rectangle. A blank mask may be a bad
  export, and then any smaller outline would cut the real picture.
- **Is extending edges tight enough?** It's the spec's method, and with five corners or more it's
  usually within a few percent of the smallest outline. But it misses many triangles, so a budget under
  four corners a sprite may be refused though it could be met: one pixel in the middle of 3x3 is
  refused three corners. And a thin diagonal can get a loose four-cornered outline: pixels 8,1 and 2,8
  of a 9x10 sprite get an area of 36, where 9,0 9,2 3,9 0,9 has 19.5. README.md has more figures. An
  exact search for three and four corners would close most of the gap, but isn't the spec's method, and
  would be slower on large sprites.

## Rules that must always hold
1. No visible pixel is cut off, even partly, in any frame of its animation.
2. An outline never crosses itself.
3. An outline's corners are whole-number points, and it never leaves the sprite's rectangle.
4. Every sprite gets an outline, and together they have no more corners than the budget.
5. No sprite gets a polygon that saves less than its extra corners cost.
6. Corners go where they save the most, counting how often each sprite appears.
7. A sprite that has visible pixels and appears, run alone with no corner cost and a budget of four or
   more, gets no more area than its cut box. That's the box around its visible pixels, with as many
   corners as the budget allows cut off at 45 degrees, each as deep as the pixels allow, deepest first.
8. No sprite, run alone with no corner cost, gets more area than it would from the outlines of
   `outlines.by_extending` alone, which must never get looser.

## Other rules that a user would notice
- The corners are shared to maximize the sum of appearances × (area saved − cost of extra corners).
- A sprite takes more corners only if that leaves it strictly better off. So a polygon that just
  breaks even loses to the rectangle, and some of the budget may go unused.
- An outline of three or four corners costs nothing extra, so a blank margin is trimmed for free. Only
  a triangle may be larger than the box around the visible pixels, where that frees a corner or the
  sprite never appears.
- A sprite with no appearances gets the outline with the fewest corners, except that it takes a fourth
  where a triangle would break rule 8.
- Four corners for each sprite are always enough. Fewer will do only where triangles are found.
- Where two sprites would gain the same from a corner, the one listed later gets it.
- Names have to be unique and not blank. An unknown field in sprites.json is refused.
- Names are compared exactly, so `a` and `a ` are two sprites. The table shows a control character in a
  name as U+FFFD, and the JSON keeps it.
- A mask has to be inside the folder, even through a link, and its path can't have a `..` part.
  A file holds one frame.
- A list is refused if its appearances add up to more than about 9 × 10^17 pixels, which the report
  couldn't count exactly.
