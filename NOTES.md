# Notes

## Rules that must always hold
1. No visible pixel is cut off, even partly, in any frame of its animation.
2. An outline never crosses or touches itself.
3. An outline's corners are whole-number points, and it never leaves the sprite's rectangle.
4. Every sprite gets an outline, and together they have no more corners than the budget.
5. No sprite gets a polygon that saves less than its extra corners cost.
6. Corners go where they save the most, counting how often each sprite appears.
7. A sprite that has visible pixels and appears, run alone with no corner cost and a budget of four or
   more, gets no more area than its cut box. That's the box around its visible pixels, with as many
   corners as the budget allows cut off at 45 degrees, each as deep as the pixels allow, deepest first.
8. No sprite that appears, run alone with no corner cost, gets more area than it would from the outlines
   of `outlines.by_extending` alone, which must never get looser.
9. A sprite's triangles cover its outline exactly. Each is clockwise and has some area, none overlaps
   another, and none reaches outside.
10. Adding `--dents` never lowers the total saved after paying for corners, and never gets a budget
    refused that's met without it.
11. With `--padding N`, every pixel of the sprite's rectangle that's at most N across and at most N up or
    down from a visible pixel, in any frame, lies wholly inside the outline. Those pixels are the margin,
    and they count as visible pixels in every other rule on this page.
12. `--padding 0` gives the same answers as no `--padding`, and neither spends any time on margins.

## Other rules that a user would notice
- Without `--dents`, outlines are convex, so a game can draw each as a triangle fan.
- An outline starts at the leftmost of its topmost corners, and no corner lies straight between its
  neighbors.
- A dented outline is one loop with no holes, of at most 32 corners. Separate pieces are joined by a neck
  that never narrows to a point.
- With `--dents`, a level or upright gap of two pixels or more opens the hollow behind it, within
  README.md's limits. Those go by the box around the visible pixels, and not by the sprite's rectangle.
- With `--dents` and 6, 8 or 12 corners, at most one sprite of two or three sparks in 200 differs by over
  10% in area between its quarter turns and their mirror images.
- With `--dents`, pixel art of up to 20x20 takes less time than the same shapes at 128x128.
- An inward corner counts and costs like any other. A dented outline is chosen only if it's smaller than
  every convex one found with no more corners.
- With `--dents`, where the visible pixels with holes filled form one piece whose edge has at most 32
  corners and never touches itself, that edge is among the sprite's choices.
- `--dents` may also find a convex outline that's smaller than any found without it.
- With `--dents --json`, every sprite has its triangles: each is three positions in the outline in rising
  order, and the list is sorted. A convex outline gets the fan from its first corner.
- A triangle earns no refund of the corner cost.
- A sprite with no visible pixel keeps its plain rectangle. A blank mask may be a bad export, and then
  any smaller outline would cut the real picture.
- The corners are shared to maximize the sum of appearances × (area saved − cost of extra corners).
- A sprite takes more corners only if that leaves it strictly better off. So a polygon that just
  breaks even loses to the rectangle, and some of the budget may go unused.
- An outline of three or four corners costs nothing extra, so blank space is trimmed for free. Only
  a triangle may be larger than the box around the visible pixels, where that frees a corner or the
  sprite never appears.
- A sprite with no appearances gets the outline with the fewest corners, in every run.
- Four corners for each sprite are always enough. Fewer will do only where triangles are found.
- Where two sprites would gain the same from a corner, the one listed later gets it.
- Names have to be unique and not blank. An unknown field in sprites.json is refused.
- Names are compared exactly, so `a` and `a ` are two sprites. The table shows a control character in a
  name as U+FFFD, and the JSON keeps it.
- A mask has to be inside the folder, even through a link, and its path can't have a `..` part.
  A file holds one frame.
- A drawing whose first line holds only white space is refused with "line 1 is empty", if pixels follow.
- `P2` or `P5` is a bad header unless white space or a comment follows it.
- A list is refused if its appearances add up to more than about 9 × 10^17 pixels, which the report
  couldn't count exactly.
