# Notes

## Open questions about the spec
- **Is rule 8 meant for a sprite that never appears?** It's read as written, so yes. Such a sprite
  otherwise gets its fewest corners, which may be a triangle that's larger than its box. So run alone
  with no corner cost, one pixel in 3x3 that never appears gets its box, but in any other run a
  triangle. If the rule isn't meant for it, `plans.is_idle_alone` and its uses can go.

## Rules that must always hold
1. No visible pixel is cut off, even partly, in any frame of its animation.
2. An outline never crosses itself.
3. An outline's corners are whole-number points, and it never leaves the sprite's rectangle.
4. Every sprite gets an outline, and together they have no more corners than the budget.
5. No sprite gets a polygon that saves less than its extra corners cost.
6. Corners go where they save the most, counting how often each sprite appears.
7. A sprite that has visible pixels and appears, run alone with no corner cost and a budget of four or
   more, gets no more area than its cut box. That's the box around its visible pixels, with as many
   corners as the budget allows cut off at 45 degrees, each as deep as the pixels allow, deepest first.
8. No sprite, run alone with no corner cost, gets more area than it would from the outlines of
   `outlines.by_extending` alone, which must never get looser.

## Other rules that a user would notice
- Outlines are convex, so a game can draw each as a triangle fan. The empty area between a star's arms
  isn't saved.
- An outline starts at the leftmost of its topmost corners.
- A triangle earns no refund of the corner cost.
- A sprite with no visible pixel keeps its plain rectangle. A blank mask may be a bad export, and then
  any smaller outline would cut the real picture.
- The corners are shared to maximize the sum of appearances × (area saved − cost of extra corners).
- A sprite takes more corners only if that leaves it strictly better off. So a polygon that just
  breaks even loses to the rectangle, and some of the budget may go unused.
- An outline of three or four corners costs nothing extra, so a blank margin is trimmed for free. Only
  a triangle may be larger than the box around the visible pixels, where that frees a corner or the
  sprite never appears.
- A sprite with no appearances gets the outline with the fewest corners, except that it takes a fourth
  where a triangle would break rule 8.
- Four corners for each sprite are always enough. Fewer will do only where triangles are found.
- Where two sprites would gain the same from a corner, the one listed later gets it.
- Names have to be unique and not blank. An unknown field in sprites.json is refused.
- Names are compared exactly, so `a` and `a ` are two sprites. The table shows a control character in a
  name as U+FFFD, and the JSON keeps it.
- A mask has to be inside the folder, even through a link, and its path can't have a `..` part.
  A file holds one frame.
- A list is refused if its appearances add up to more than about 9 × 10^17 pixels, which the report
  couldn't count exactly.
